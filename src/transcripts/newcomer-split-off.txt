Incidents
  0.000s  c3 crashes
  0.000s  the network cuts off c1, c2
  1.000s  c6 joins to replace c1
  2.000s  c7 joins to replace c6

Replacements
  c6 for c1: not done
  c7 for c6: not done

Requests, at 8.362s a column (> takeover, | request, ! retry delay)

Sites
  site          pages  requests   pause  shortest gap  owners
  docs.example      0         0  2.000s             -

The crawl got stuck, and was given up at 602.000s. The inventory may be incomplete.
Too few keepers are up and in touch: 2 of 5, with 3 needed.
Every pause was kept, and no page is listed twice.
