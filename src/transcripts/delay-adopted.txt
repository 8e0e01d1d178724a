Inventory: 2 pages
  docs.example/         4 links
  docs.example/guide-1  3 links  also from docs.example/team-2

Timeline of docs.example, which requires a pause of 3.000s
   1.555s           c3  takes over with 0 visited and 1 queued
   1.620s           c3  GET / 429 retry after 9.000s
   3.561s           c1  takes over with 0 visited and 1 queued, and must wait 2.161s
   6.656s           c1  takes over with 0 visited and 1 queued, and must wait 4.045s
  10.717s  +9.097s  c1  GET / 429 retry after 4.000s
  14.761s  +4.044s  c1  GET / 429 retry after 7.000s
  21.841s  +7.080s  c1  GET / 200
  24.885s  +3.044s  c1  GET /team-2 429 retry after 8.000s
  32.946s  +8.061s  c1  GET /team-2 301 to docs.example/guide-1
  36.039s  +3.093s  c1  GET /guide-1 429 retry after 4.000s
  40.097s  +4.058s  c1  GET /guide-1 429 retry after 6.000s
  46.167s  +6.070s  c1  GET /guide-1 200

Incidents
  1.634s  the network cuts off c3
  3.934s  the network heals
  4.534s  c3 crashes
  4.834s  c1 crashes
  4.834s  c1 restarts

Requests, at 0.646s a column (> takeover, | request, ! retry delay)
  docs.example  c3  ..!.....................................................................
                c1  .....>....>.....!.....!..........|....!............|...!......!........|

Sites
  site          pages  requests   pause  shortest gap  owners
  docs.example      2         9  3.000s        3.044s  c3 c1 c1

The crawl finished at 46.500s.
Every pause was kept, and no page is listed twice.
Of 0 acknowledged links, none was lost.
