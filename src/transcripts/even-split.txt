Incidents
  5.000s  the network cuts off c1, c2

Requests, at 8.403s a column (> takeover, | request, ! retry delay)
  docs.example  c4  |.......................................................................
  shop.example  c1  |.......................................................................

Sites
  site          pages  requests   pause  shortest gap  owners
  docs.example      2         2  2.000s        2.069s  c4
  shop.example      2         2  1.500s        1.596s  c1

The crawl got stuck, and was given up at 605.000s. The inventory may be incomplete.
Too few keepers are up and in touch: 2 of 4, with 3 needed.
Every pause was kept, and no page is listed twice.
