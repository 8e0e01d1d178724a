Inventory: 3 pages
  docs.example/         2 links
  docs.example/guide-1  2 links
  docs.example/team-2   0 links

Timeline of docs.example, which requires a pause of 0.250s
  1.518s           c1  takes over with 0 visited and 1 queued
  1.606s           c1  GET / 200
  1.873s  +0.267s  c1  GET /guide-1 200
  2.211s  +0.338s  c1  GET /team-2 429 retry after 3.250s
  5.537s  +3.326s  c1  GET /team-2 200

Requests, at 0.084s a column (> takeover, | request, ! retry delay)
  docs.example  c1  ..................>|..|...!......................................|......

Sites
  site          pages  requests   pause  shortest gap  owners
  docs.example      3         4  0.250s        0.267s  c1

The crawl finished at 6.000s.
Every pause was kept, and no page is listed twice.
Of 0 acknowledged links, none was lost.
