Incidents
  1.000s  c2 joins to replace c1
  2.000s  c3 joins to replace c2
  3.000s  c3 crashes

Replacements
  c2 for c1: not done
  c3 for c2: not done

Requests, at 8.376s a column (> takeover, | request, ! retry delay)
  docs.example  c1  >.......................................................................

Sites
  site          pages  requests   pause  shortest gap  owners
  docs.example      0         0  2.000s             -  c1

The crawl got stuck, and was given up at 603.000s. The inventory may be incomplete.
Enough keepers are up, but no new address was answered for ten minutes.
Every pause was kept, and no page is listed twice.
