Inventory: 3 pages
  docs.example/         4 links
  docs.example/guide-1  2 links
  docs.example/team-2   2 links

Timeline of docs.example, which requires a pause of 2.000s
  1.521s           c1  takes over with 0 visited and 1 queued
  1.942s           c1  GET / 200
  4.303s  +2.361s  c1  GET /guide-1 200
  6.898s  +2.595s  c1  GET /team-2 200

Requests, at 0.105s a column (> takeover, | request, ! retry delay)
  docs.example  c1  ..............>...|.....................|........................|......

Sites
  site          pages  requests   pause  shortest gap  owners
  docs.example      3         3  2.000s        2.361s  c1

The crawl finished at 7.500s.
Every pause was kept, and no page is listed twice.
Of 0 acknowledged links, none was lost.
