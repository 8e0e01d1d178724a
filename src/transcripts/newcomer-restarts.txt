Inventory: 10 pages
  docs.example/          6 links
  docs.example/guide-1   0 links
  docs.example/team-2    2 links
  docs.example/prices-3  2 links
  docs.example/story-4   2 links
  shop.example/          4 links
  shop.example/team-1    4 links  also from shop.example/faq-5
  shop.example/prices-2  3 links
  shop.example/story-3   1 link
  shop.example/events-4  1 link

Timeline of docs.example, which requires a pause of 2.000s
   1.564s           c3  takes over with 0 visited and 1 queued
   4.538s           c4  takes over with 0 visited and 1 queued, and must wait 0.213s
   4.766s           c4  GET / 200
   6.843s  +2.077s  c4  GET /guide-1 200
   7.629s           c4  takes over with 2 visited and 1 queued, and must wait 2.084s
   9.747s  +2.904s  c4  GET /team-2 200
  11.829s  +2.082s  c4  GET /prices-3 200
  13.912s  +2.083s  c4  GET /story-4 200

Timeline of shop.example, which requires a pause of 1.500s
   1.555s           c1  takes over with 0 visited and 1 queued
   1.661s           c1  GET / 200
   3.208s  +1.547s  c1  GET /team-1 200
   3.811s           c1  takes over with 2 visited and 3 queued, and must wait 1.784s
   5.604s  +2.396s  c1  GET /story-3 200
   7.209s  +1.605s  c1  GET /events-4 200
   7.811s           c1  takes over with 4 visited and 2 queued, and must wait 1.786s
  12.323s           c3  takes over with 4 visited and 2 queued
  12.424s  +5.215s  c3  GET /faq-5 301 to shop.example/team-1
  13.970s  +1.546s  c3  GET /prices-2 200

Incidents
   3.000s  c4 joins to replace c1
   3.000s  c5 joins to replace c2
   3.000s  c5 crashes
   7.000s  c5 restarts
   9.000s  c1 crashes
  10.000s  c2 crashes

Replacements
  c4 for c1: done at 3.552s
  c5 for c2: done at 7.552s

Requests, at 0.202s a column (> takeover, | request, ! retry delay)
  docs.example  c3  .......>................................................................
                c4  ......................>|.........|...>..........|.........|.........|...
  shop.example  c1  .......>|......|..>........|.......|..>.................................
                c3  .............................................................|.......|..

Sites
  site          pages  requests   pause  shortest gap  owners
  docs.example      5         5  2.000s        2.077s  c3 c4 c4
  shop.example      5         6  1.500s        1.546s  c1 c1 c1 c3

The crawl finished at 14.500s.
Every pause was kept, and no page is listed twice.
Of 2 acknowledged links, none was lost.
