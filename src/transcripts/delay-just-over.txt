Inventory: 4 pages
  docs.example/          1 link
  docs.example/guide-1   1 link
  docs.example/team-2    3 links  also from docs.example/story-4
  docs.example/prices-3  0 links

Timeline of docs.example, which requires a pause of 2.000s
   1.709s           c3  takes over with 0 visited and 1 queued
   2.087s           c3  GET / 429 retry after 4.000s (answer lost)
   4.505s  +2.418s  c3  GET / 200
   6.665s  +2.160s  c3  GET /guide-1 200
   9.091s           c4  takes over with 2 visited and 1 queued, and must wait 1.656s
  15.128s  +8.463s  c4  GET /story-4 301 to docs.example/team-2 (answer lost)
  21.437s  +6.309s  c4  GET /story-4 429 retry after 8.000s (answer lost)
  24.140s  +2.703s  c4  GET /story-4 429 retry after 7.000s (answer lost)
  29.067s  +4.927s  c4  GET /story-4 301 to docs.example/team-2
  34.319s  +5.252s  c4  GET /team-2 200
  37.873s  +3.554s  c4  GET /prices-3 429 retry after 4.000s (answer lost)
  41.873s  +4.000s  c4  GET /prices-3 200

Incidents
   7.500s  c4 joins
  13.300s  c2 crashes
  16.700s  c2 restarts
  22.200s  c1 crashes
  25.400s  c5 joins
  26.200s  c1 restarts
  30.500s  c3 crashes
  37.300s  c3 restarts

Requests, at 0.584s a column (> takeover, | request, ! retry delay)
  docs.example  c3  ..>!...|...|............................................................
                c4  ...............>.........|..........!....!.......|........|.....!......|

Sites
  site          pages  requests   pause  shortest gap  owners
  docs.example      4        10  2.000s        2.160s  c3 c4

The crawl finished at 42.000s.
Every pause was kept, and no page is listed twice.
Of 0 acknowledged links, none was lost.
3 requests came during a retry delay whose answer was lost.
