Requests, at 0.195s a column (> takeover, | request, ! retry delay)
  docs.example  c3  ........|..........!........................................|..........|

Sites
  site          pages  requests   pause  shortest gap  owners
  docs.example      2         4  2.000s        2.070s  c3

The crawl finished at 14.000s.
Every pause was kept, and no page is listed twice.
Of 0 acknowledged links, none was lost.
