Inventory: 8 pages
  docs.example/          6 links
  docs.example/guide-1   0 links
  docs.example/team-2    2 links
  shop.example/          4 links
  shop.example/team-1    4 links
  shop.example/prices-2  3 links
  shop.example/story-3   1 link
  shop.example/events-4  1 link

Not reached
  docs.example/prices-3
  docs.example/story-4
  shop.example/faq-5

Timeline of docs.example, which requires a pause of 2.000s
  1.564s           c3  takes over with 0 visited and 1 queued
  4.162s           c3  GET / 200
  6.221s  +2.059s  c3  GET /guide-1 200
  8.288s  +2.067s  c3  GET /team-2 200

Timeline of shop.example, which requires a pause of 1.500s
   1.555s           c1  takes over with 0 visited and 1 queued
   1.661s           c1  GET / 200
   3.220s  +1.559s  c1  GET /team-1 429 retry after 3.500s
   7.252s  +4.032s  c1  GET /team-1 200
   8.809s  +1.557s  c1  GET /story-3 200
  10.350s  +1.541s  c1  GET /events-4 200
  11.938s  +1.588s  c1  GET /prices-2 200

Incidents
  12.000s  c1 crashes
  12.000s  c2 crashes
  12.000s  c3 crashes

Requests, at 8.501s a column (> takeover, | request, ! retry delay)
  docs.example  c3  |.......................................................................
  shop.example  c1  !|......................................................................

Sites
  site          pages  requests   pause  shortest gap  owners
  docs.example      3         3  2.000s        2.059s  c3
  shop.example      5         6  1.500s        1.541s  c1

The crawl got stuck, and was given up at 612.000s. The inventory may be incomplete.
Too few keepers are up and in touch: 0 of 3, with 2 needed.
Every pause was kept, and no page is listed twice.
