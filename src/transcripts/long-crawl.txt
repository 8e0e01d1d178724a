Requests, at 91.278s a column (> takeover, | request, ! retry delay)
  docs.example   c1  !!!!!!!!!!!!!!!!!!!!!!!!!!!!!!!!!!!!!!!!!!!!!!!!...|....!........|......
  shop.example   c1  !!!!!!!!!!!!!!!!!!!!!!!!!!!!!!!!!!!!!!!!!!..............................
  blog.example   c1  !!!!!!!!!!!!!!!!!!!!!!!!!!!!!!!!!!!!!!|....|!!...............!..........
  help.example   c1  !!!!!!!!!!!!!!!!!!!!!!!!!!!!!!!!!!!!!.!..|.......|.......!..............
  jobs.example   c1  !!!!!!!!!!!!!!!!!!!!!!!!!!!!!!!!!!!!!!!!!!!!!!!!!......!............!...
  news.example   c1  !!!!!!!!!!!!!!!!!!!!..!!.||!!!.|.!...!|.!.......!....!.............!....
  wiki.example   c1  !!!!!!!!!!!!!!!!!!!!.!!!!..!|..!..|..|.|!.|.|.|..!.....!.!..............
  labs.example   c1  !!!!!!!!!!!!!!!!!!!!!!!!!!!!!!!!!!|!..!!........!....|..................
  maps.example   c1  !!!!!!!!!!!!!!!!!!!!!!!!!!!!!!!!!!!!!!!!!!!!!!!!!!!!!!!!!!!!!!!!!!!!!!..
  press.example  c1  !!!!!!!!!!!!!!!!!!!!!!!!!!!!!!!!!!!!!|!|....|................|..........
  docs2.example  c1  !!!!!!!!!!!!!!!!!!!!!!!!!!!!!!!!!!!!!!!!!!!!!!!!!!!!!!!!!!!!!!!!!!......
  shop2.example  c1  !!!!!!!!!!!!!!!!!!!!!!!!!!!!!!!!!!!!!!!!!!!!!!!!!!!!!!!!!!!!!!!!!!!!!!!!

Sites
  site           pages  requests   pause  shortest gap  owners
  docs.example     300      1044  2.000s        2.016s  c1
  shop.example     300      1069  1.500s        1.525s  c1
  blog.example     300      1012  1.500s        1.516s  c1
  help.example     300      1129  1.000s        1.020s  c1
  jobs.example     300      1058  2.000s        2.017s  c1
  news.example     300      1091  0.250s        0.266s  c1
  wiki.example     300       909  0.250s        0.268s  c1
  labs.example     300      1162  1.000s        1.015s  c1
  maps.example     300      1120  3.000s        3.014s  c1
  press.example    300       972  1.500s        1.522s  c1
  docs2.example    300      1062  3.000s        3.019s  c1
  shop2.example    300      1166  3.000s        3.010s  c1

The crawl finished at 6572.000s.
Every pause was kept, and no page is listed twice.
Of 2,034 acknowledged links, none was lost.
2,059 requests came during a retry delay whose answer was lost.
