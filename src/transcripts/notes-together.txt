Inventory: 4 pages
  docs.example/          4 links
  docs.example/guide-1   3 links
  docs.example/team-2    3 links
  docs.example/prices-3  0 links

Dead links
  docs.example/faq-6
  docs.example/report-7

Endless redirects
  docs.example/story-4
  docs.example/events-5

Timeline of docs.example, which requires a pause of 0.500s
   1.561s           c3  takes over with 0 visited and 1 queued
   2.679s           c3  GET / 200
   5.962s           c4  takes over with 1 visited and 3 queued, and must wait 2.334s
   9.583s  +6.904s  c4  GET /guide-1 200
  10.391s  +0.808s  c4  GET /team-2 200
  12.927s  +2.536s  c4  GET /story-4 301 to docs.example/events-5
  15.462s  +2.535s  c4  GET /prices-3 200
  17.337s  +1.875s  c4  GET /faq-6 404
  17.895s  +0.558s  c4  GET /report-7 404
  20.463s           c3  takes over with 6 visited and 2 queued, and must wait 1.050s
  21.580s           c4  takes over with 7 visited and 1 queued, and must wait 2.822s
  22.005s  +4.110s  c3  GET /report-7 404 (sent before the takeover) (earlier visit not saved in time)
  24.462s  +2.457s  c4  GET /events-5 429 retry after 2.500s
  27.481s  +3.019s  c4  GET /events-5 301 to docs.example/story-4

Incidents
   3.500s  c4 joins
   9.400s  c1 crashes
  16.000s  c1 restarts
  18.000s  the network cuts off c2, c3
  21.200s  the network heals
  27.100s  c5 joins

Requests, at 0.389s a column (> takeover, | request, ! retry delay)
  docs.example  c3  ....>.|.............................................>...|...............
                c4  ...............>........|.|......|.....|....|.|........>......!.......|.

Sites
  site          pages  requests   pause  shortest gap  owners
  docs.example      4        10  0.500s        0.558s  c3 c4 c3 c4

The crawl finished at 28.000s.
Every pause was kept, and no page is listed twice.
Of 0 acknowledged links, none was lost.
