Inventory: 3 pages
  docs.example/         4 links
  docs.example/guide-1  4 links
  docs.example/team-2   0 links

Timeline of docs.example, which requires a pause of 1.000s
  1.509s           c1  takes over with 0 visited and 1 queued
  1.567s           c1  GET / 200
  2.623s  +1.056s  c1  GET /guide-1 200
  3.696s  +1.073s  c1  GET /team-2 200 (answer lost)
  5.179s  +1.483s  c1  GET /team-2 200

Requests, at 0.077s a column (> takeover, | request, ! retry delay)
  docs.example  c1  ...................>|.............|.............|..................|....

Sites
  site          pages  requests   pause  shortest gap  owners
  docs.example      3         4  1.000s        1.056s  c1

The crawl finished at 5.500s.
Every pause was kept, and no page is listed twice.
Of 0 acknowledged links, none was lost.
