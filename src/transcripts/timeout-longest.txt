Requests, at 8.334s a column (> takeover, | request, ! retry delay)
  docs.example  c1  >.......................................................................

Sites
  site          pages  requests   pause  shortest gap  owners
  docs.example      0         0  2.000s             -  c1

The crawl got stuck, and was given up at 600.000s. The inventory may be incomplete.
Enough keepers are up, but no new address was answered for ten minutes.
Every pause was kept, and no page is listed twice.
