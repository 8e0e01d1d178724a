Incidents
   4.400s  c4 joins
   6.800s  c3 crashes
   9.400s  c3 restarts
  16.200s  the network cuts off c2, c4
  20.500s  the network heals

Requests, at 0.702s a column (> takeover, | request, ! retry delay)
  docs.example  c3  ..||.|...................|.||...........................................
                c4  ........||||..||||..||!......>.|........................................
  shop.example  c1  ..||.||..||.||.||.|.||.|!......>...||.||.|..|.||........................
                c2  .............................>..........................................
  blog.example  c2  ..|...|....|...|...|..........>|...|....|...|....|...|...|....|....|...|
                c1  .........................|..............................................
  help.example  c3  ..|..||.!......>...||.||.||.|>..|.|.|.||.||.|.|!..|.||..................
                c1  ............>...........................................................
  jobs.example  c2  ..||||......>...........................................................
                c3  ......>|||.....>...|||!....||.>||!.....!....||..........................
                c4  .............................>..........................................
  news.example  c1  ..|!.....................||.............................................
                c4  ........>|..||||||.||||......>..........................................

Sites
  site          pages  requests   pause  shortest gap  owners
  docs.example     12        24  0.500s        0.538s  c3 c4 c3 c4
  shop.example     12        23  1.000s        1.032s  c1 c2 c1
  blog.example     12        16  3.000s        3.033s  c2 c1 c2
  help.example     12        24  1.000s        1.025s  c3 c1 c3 c3
  jobs.example     12        21  0.500s        0.541s  c2 c3 c2 c3 c4 c3
  news.example     12        18  0.500s        0.531s  c1 c4 c1 c4

The crawl finished at 50.500s.
Every pause was kept, and no page is listed twice.
Of 33 acknowledged links, none was lost.
2 requests came during a retry delay that the last owner hadn't managed to save.
