Incidents
   6.900s  c4 joins
  11.400s  c1 crashes
  15.200s  c1 restarts
  16.700s  c3 crashes

Requests, at 0.848s a column (> takeover, | request, ! retry delay)
  docs.example  c3  .!......................................................................
                c4  .........>..|..|.|..|.!.....|.....|.|..|.|..|.|.|..|.!.........|..|..|.|
  shop.example  c1  .|.|..|!...||.......|..|.|.||.|.|.!.|.|.|.|.|...........................
                c3  ...............|........................................................
  blog.example  c2  .||||||||.|||!......|||||...............................................
  help.example  c3  .>....|.|.|.|.||.|.|....................................................
                c1  ......................!..|.|.|.|.|.|.||.................................
  jobs.example  c2  .|.|||.!........>|...>|||.|||||.|..|||..................................
                c3  ........>.........>.....................................................
  news.example  c1  .|.|||.|................................................................
                c4  ..........||.|.|||.!.||.||||.|..........................................

Sites
  site          pages  requests   pause  shortest gap  owners
  docs.example     12        20  2.000s        2.044s  c3 c4
  shop.example     12        20  1.500s        1.540s  c1 c3 c1
  blog.example     12        22  0.500s        0.540s  c2
  help.example     12        17  1.500s        1.534s  c3 c1
  jobs.example     12        18  1.000s        1.049s  c2 c3 c2 c3 c2
  news.example     12        19  1.000s        1.038s  c1 c4

The crawl finished at 61.000s.
Every pause was kept, and no page is listed twice.
Of 26 acknowledged links, none was lost.
2 requests came during a retry delay whose answer was lost.
