Inventory: 4 pages
  docs.example/          5 links
  docs.example/guide-1   3 links  also from docs.example/events-5
  docs.example/team-2    2 links
  docs.example/prices-3  1 link

Dead links
  docs.example/story-4

Timeline of docs.example, which requires a pause of 0.250s
   1.576s            c3  takes over with 0 visited and 1 queued
   1.693s            c3  GET / 200 (answer lost)
   6.566s            c4  takes over with 0 visited and 1 queued
  19.736s            c6  takes over with 0 visited and 1 queued, and must wait 2.271s
  24.705s  +23.012s  c6  GET / 200
  27.004s   +2.299s  c6  GET /guide-1 200
  28.787s            c6  takes over with 2 visited and 4 queued, and must wait 2.576s
  28.840s   +1.836s  c6  GET /team-2 200 (sent before the takeover)
  32.278s   +3.438s  c6  GET /team-2 200 (earlier visit not saved in time)
  32.793s   +0.515s  c6  GET /prices-3 200
  34.646s   +1.853s  c6  GET /story-4 404
  37.510s   +2.864s  c6  GET /events-5 429 retry after 4.250s
  42.151s   +4.641s  c6  GET /events-5 301 to docs.example/guide-1

Incidents
   3.100s  c4 joins
   3.500s  c1 crashes
   8.000s  c1 restarts
   8.300s  the network cuts off c2
  10.900s  c5 joins
  16.700s  c6 joins
  22.800s  c5 crashes
  28.200s  the network heals
  31.800s  c5 restarts
  33.300s  the network cuts off c5
  34.000s  the network heals

Requests, at 0.591s a column (> takeover, | request, ! retry delay)
  docs.example  c3  ..|.....................................................................
                c4  ...........>............................................................
                c6  .................................>.......|...|..|.....||..|....!.......|

Sites
  site          pages  requests   pause  shortest gap  owners
  docs.example      4         9  0.250s        0.515s  c3 c4 c6 c6

The crawl finished at 42.500s.
Every pause was kept, and no page is listed twice.
Of 0 acknowledged links, none was lost.
