Inventory: 6 pages
  docs.example/          2 links
  docs.example/guide-1   1 link   also from docs.example/prices-3
  docs.example/team-2    1 link
  shop.example/          1 link
  shop.example/team-1    1 link   also from shop.example/story-3
  shop.example/prices-2  2 links  also from shop.example/events-4

Timeline of docs.example, which requires a pause of 1.000s
   1.560s           c3  takes over with 0 visited and 1 queued
   2.007s           c3  GET / 200 (answer lost)
   3.269s  +1.262s  c3  GET / 200
   4.562s  +1.293s  c3  GET /prices-3 301 to docs.example/guide-1
   6.393s           c4  takes over with 2 visited and 1 queued, and must wait 1.559s
   8.207s  +3.645s  c4  GET /guide-1 429 retry after 4.000s
  12.576s  +4.369s  c4  GET /guide-1 200
  15.060s  +2.484s  c4  GET /team-2 200
  33.847s           c5  takes over with 4 visited and 0 queued
  39.790s           c5  takes over with 4 visited and 0 queued
  46.185s           c4  takes over with 4 visited and 0 queued

Timeline of shop.example, which requires a pause of 1.500s
   1.618s            c1  takes over with 0 visited and 1 queued
   2.427s            c1  GET / 429 retry after 7.500s (answer lost)
   6.130s   +3.703s  c1  GET / 429 retry after 3.500s
  11.974s            c3  takes over with 0 visited and 1 queued, and must wait 0.875s
  15.383s            c1  takes over with 0 visited and 1 queued
  16.219s  +10.089s  c1  GET / 200
  20.007s   +3.788s  c1  GET /team-1 200 (answer lost)
  22.296s   +2.289s  c1  GET /team-1 429 retry after 7.500s
  29.928s   +7.632s  c1  GET /team-1 200
  31.505s   +1.577s  c1  GET /story-3 301 to shop.example/team-1 (answer lost)
  33.510s   +2.005s  c1  GET /story-3 429 retry after 7.500s
  35.340s            c3  takes over with 2 visited and 2 queued, and must wait 0.531s
  36.389s   +2.879s  c3  GET /prices-2 429 retry after 3.500s
  39.999s            c1  takes over with 2 visited and 2 queued, and must wait 1.106s
  42.880s   +6.491s  c1  GET /story-3 301 to shop.example/team-1
  44.688s   +1.808s  c1  GET /prices-2 200
  46.824s   +2.136s  c1  GET /events-4 429 retry after 3.500s
  50.407s   +3.583s  c1  GET /events-4 301 to shop.example/prices-2

Incidents
   4.500s  c4 joins
   9.200s  c1 crashes
  12.700s  c1 restarts
  14.600s  c3 crashes
  19.700s  c5 joins
  23.700s  c3 restarts
  30.300s  c4 crashes
  33.300s  the network cuts off c1
  39.500s  the network heals
  42.700s  c4 restarts

Requests, at 0.702s a column (> takeover, | request, ! retry delay)
  docs.example  c3  ..|.|.|.................................................................
                c4  .........>.!.....|...|...........................................>......
                c5  ................................................>.......>...............
  shop.example  c1  ..>!....!............>.|....|..!..........|.|..!........>....|.|..!....|
                c3  .................>................................>!....................

Sites
  site          pages  requests   pause  shortest gap  owners
  docs.example      3         6  1.000s        1.262s  c3 c4 c5 c5 c4
  shop.example      3        13  1.500s        1.577s  c1 c3 c1 c3 c1

The crawl finished at 50.500s.
Every pause was kept, and no page is listed twice.
Of 1 acknowledged link, none was lost.
1 request came during a retry delay that the last owner hadn't managed to save.
1 request came during a retry delay whose answer was lost.
