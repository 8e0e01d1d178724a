# Notes
README.md explains the words that are used here.

## Rules that must always hold
1. A site never gets two requests closer together than its required pause, whoever sends them.
   That includes a request that arrives after its crawler has given up on it.
2. A link that was acknowledged is never lost, however often its site changes owner. It's on most
   of the present keepers' disks, however late an old message arrives, so a keeper is never needed
   again once its replacement is done.
3. Each page is in the inventory once, however many links or redirects lead to it. Even a stuck
   crawl's full report shows every acknowledged link once: as a page, as a redirect to one, or as
   dead, endless or not reached.
4. A site that says "try again later" is left alone for that long by the crawler that it told, by
   each running crawler that has had a later heartbeat from that one, and by all once it's saved.
   An owner that learns of a delay from a heartbeat, or from its own disk, saves it in its next
   round, without waiting for other work, and before it lets the site go.
5. If most keepers stay up and in touch, the crawl ends, with every page that can be reached,
   unless it's so slow that it's given up. While a replacement is under way, its place counts only
   in a group that has both the old keeper and the newcomer. If the newcomer is with most keepers,
   the replacement gets done, within five seconds on a faultless network.
6. An answer that's back less than `--timeout` after its request was sent is used, unless its
   crawler has crashed since asking, and a later one never is. A crawler that has been shut out of
   the site since asking obeys any retry delay in it, but doesn't keep the visit, even if it owns
   the site again. The timeout changes nothing in the sites or the network.
7. In a run that breaks no rule, the verdict's two counts of requests during a retry delay are
   exactly what a reader gets from the timelines.
8. Standard output never depends on the computer's speed. Only the lines of progress do.

## Other rules
### Crawling
- Every crawler knows the sites, their home pages and their pauses in advance.
- A crawler listens for 1.5 s before it takes any site, and takes a peer for failed after 1.5 s of
  silence. Sites are shared evenly, so a join or a crash can also move some between other crawlers.
- A redirect takes a request of its own, and its target is queued like any link.
- A pause or a retry delay is counted from the answer, and a pause from the timeout if there's no
  answer. So gaps are a little longer than required, and a slow message lengthens a new owner's
  wait.
- A site is reserved for a request's whole timeout, or 500 ms if that's longer, and then its pause.
  A new owner waits that out even if the request was answered.
- A page may be requested again if its owner failed or was shut out before saving the visit, and a
  slow network is enough for that. An owner that only hears of a replacement keeps such a visit.
- Time passes in whole milliseconds. With a timeout such as 50.5ms, an answer that's back at 50 ms
  counts, and the crawler gives up at 51 ms.

### Incidents
- A new split replaces the last.
- Invented incidents begin with a join and a crash, and never include a replacement. A heal and
  restarts are added after them if the crawl couldn't otherwise finish.
- Invented joins can take a run past 100 crawlers, and those repairs past 1000 incidents. Any number
  of incidents can be given by hand.
- Replacements take their turns in the incidents' order, and can't be called off. So one that's
  never done holds up the rest, and can stop a crawl that would otherwise have finished.
- The keeper that's being replaced may be one of those that the newcomer copies from. The other
  keepers can elect an owner without the newcomer, if they're enough.
- A crawler that joins or restarts is told who the keepers are then. A newcomer that restarts is
  also told if its turn has come, and carries on where it left off.

### The end of a run
- A run ends when no address is left to visit, even if a replacement isn't done, and later incidents
  don't happen. The ten minutes before a crawl is given up start no sooner than its last incident.
  A crawl that's only very slow is given up too, as with `--busy 99` or `--loss 80`.
- A finished crawl's inventory comes from the keepers that are up at the end, and a stuck crawl's
  lists and page counts from those that are down too. In both, a newcomer whose replacement is under
  way is read like a keeper, and a replaced keeper never is.
- To say why a crawl is stuck, the report takes the largest group of keepers that are up at the end
  and that no split separates, counted as in rule 5. It says why even with `--brief`.

### What's printed
- A timeline has each request at the time when it reached the site. Its answer is shown as lost even
  if a crash or the end of the run was the cause.
- A takeover is above a request that arrives in the same millisecond, and an *earlier* request is
  one that's higher in the timeline, whenever its answer came.
- A takeover's counts are of the site's own addresses. Links that are yet to be passed on move too.
- A request that's a breach of a retry delay has its own line in the verdict, and is in neither
  count. For a breach, a delay runs from when its crawler got the answer.
- A line of progress that can't be written is dropped.
