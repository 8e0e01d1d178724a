Incidents
  1.000s  c2 joins to replace c1
  2.000s  c2 crashes

Replacements
  c2 for c1: not done

Requests, at 8.362s a column (> takeover, | request, ! retry delay)
  docs.example  c1  >.......................................................................

Sites
  site          pages  requests   pause  shortest gap  owners
  docs.example      0         0  2.000s             -  c1

The crawl got stuck, and was given up at 602.000s. The inventory may be incomplete.
Too few keepers are up and in touch: 0 of 1, with 1 needed.
Every pause was kept, and no page is listed twice.
