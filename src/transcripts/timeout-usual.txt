Incidents
  4.000s  c1 crashes
  5.000s  c4 joins to replace c1

Replacements
  c4 for c1: done at 6.322s

Requests, at 0.396s a column (> takeover, | request, ! retry delay)
  docs.example  c3  ....|....|..............................................................
                c4  ................>....|.....|....|.....|......!....................|....|
  shop.example  c1  .....>|.................................................................
                c3  ..................>|...|.....|....|...|...|...|...|.....................

Sites
  site          pages  requests   pause  shortest gap  owners
  docs.example      6         9  2.000s        2.035s  c3 c4
  shop.example      6         9  1.500s        1.547s  c1 c3

The crawl finished at 28.500s.
Every pause was kept, and no page is listed twice.
Of 5 acknowledged links, none was lost.
