Incidents
  2.000s  c6 joins
  5.000s  the network cuts off c1, c2, c6
  6.000s  c3 crashes

Requests, at 8.417s a column (> takeover, | request, ! retry delay)
  docs.example  c4  |.......................................................................
                c6  |.......................................................................
  shop.example  c1  |.......................................................................

Sites
  site          pages  requests   pause  shortest gap  owners
  docs.example      2         2  2.000s        3.119s  c4 c6
  shop.example      2         3  1.500s        1.593s  c1

The crawl got stuck, and was given up at 606.000s. The inventory may be incomplete.
Too few keepers are up and in touch: 2 of 5, with 3 needed.
Every pause was kept, and no page is listed twice.
