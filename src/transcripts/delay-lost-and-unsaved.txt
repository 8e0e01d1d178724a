Inventory: 4 pages
  docs.example/          3 links
  docs.example/guide-1   1 link
  docs.example/team-2    1 link
  docs.example/prices-3  1 link

Timeline of docs.example, which requires a pause of 0.250s
   1.525s           c3  takes over with 0 visited and 1 queued
   1.817s           c3  GET / 200
   2.255s  +0.438s  c3  GET /guide-1 200
   7.512s           c4  takes over with 2 visited and 2 queued
   9.226s  +6.971s  c4  GET /team-2 200 (answer lost)
  10.671s  +1.445s  c4  GET /team-2 200 (answer lost)
  11.377s  +0.706s  c4  GET /team-2 429 retry after 4.250s (answer lost)
  12.285s  +0.908s  c4  GET /team-2 429 retry after 6.250s (answer lost)
  12.984s  +0.699s  c4  GET /team-2 429 retry after 5.250s
  13.501s           c3  takes over with 2 visited and 2 queued, and must wait 0.209s
  15.176s  +2.192s  c3  GET /team-2 429 retry after 6.250s (answer lost)
  16.433s  +1.257s  c3  GET /team-2 200
  16.742s  +0.309s  c3  GET /prices-3 429 retry after 2.250s
  19.186s  +2.444s  c3  GET /prices-3 200

Incidents
   2.200s  c4 joins
   3.200s  c1 crashes
   4.000s  c2 crashes
   7.100s  c2 restarts
  10.200s  c1 restarts
  12.500s  the network cuts off c2, c3
  17.400s  c5 joins

Requests, at 0.271s a column (> takeover, | request, ! retry delay)
  docs.example  c3  .....>|.|........................................>......!...|!........|.
                c4  ...........................>......|....|.!...!.!........................

Sites
  site          pages  requests   pause  shortest gap  owners
  docs.example      4        11  0.250s        0.309s  c3 c4 c3

The crawl finished at 19.500s.
Every pause was kept, and no page is listed twice.
Of 0 acknowledged links, none was lost.
3 requests came during a retry delay that the last owner hadn't managed to save.
3 requests came during a retry delay whose answer was lost.
