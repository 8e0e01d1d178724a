Inventory: 3 pages
  docs.example/         4 links
  docs.example/guide-1  0 links
  docs.example/team-2   1 link   also from docs.example/prices-3

Timeline of docs.example, which requires a pause of 2.000s
   1.508s            c1  takes over with 0 visited and 1 queued
   5.566s            c1  GET / 200
   7.593s   +2.027s  c1  GET /guide-1 200
  17.675s  +10.082s  c1  GET /prices-3 301 to docs.example/team-2
  19.724s   +2.049s  c1  GET /team-2 200 (answer lost)
  23.734s   +4.010s  c1  GET /team-2 200 (answer lost)
  27.724s   +3.990s  c1  GET /team-2 200

Requests, at 0.389s a column (> takeover, | request, ! retry delay)
  docs.example  c1  ...>..........|....|.........................|....|..........|.........|

Sites
  site          pages  requests   pause  shortest gap  owners
  docs.example      3         6  2.000s        2.027s  c1

The crawl finished at 28.000s.
Every pause was kept, and no page is listed twice.
Of 0 acknowledged links, none was lost.
