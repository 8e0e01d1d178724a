# Notes

## Open questions
- **Should a crawler that joins also keep copies?** The spec doesn't say where a failed crawler's
  lists survive. Here the crawlers that start the crawl are its *keepers*, and each holds a copy of
  every site's lists. Later ones own sites but keep no copies. So while half or more of the keepers
  are down, the crawl stands still, however many others have joined.
- **Must a retry delay outlive a crawler that fails just as it hears of it?** Nobody else can know of
  that delay, so here it binds a new owner only once most keepers have saved it. The site's
  required pause holds either way.

## Rules that must always hold
1. A site never gets two requests closer together than its required pause, whoever sends them.
2. A link that was acknowledged is never lost, however often its site changes owner.
3. Each page is in the inventory once, however many links or redirects lead to it.
4. A site that says "try again later" is left alone for that long by the crawler that it told, and
   by every other once the delay is saved.
5. If most keepers stay up and in touch, the crawl ends, with every page that can be reached.
