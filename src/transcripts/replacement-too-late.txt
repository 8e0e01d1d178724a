Inventory: 0 pages

Timeline of docs.example, which requires a pause of 2.000s

Incidents
  0.000s  c1 crashes
  0.000s  c2 crashes
  5.000s  c4 joins to replace c1

Replacements
  c4 for c1: not done

Requests, at 8.403s a column (> takeover, | request, ! retry delay)

Sites
  site          pages  requests   pause  shortest gap  owners
  docs.example      0         0  2.000s             -

The crawl got stuck, and was given up at 605.000s. The inventory may be incomplete.
Too few keepers are up and in touch: 1 of 3, with 2 needed.
Every pause was kept, and no page is listed twice.
