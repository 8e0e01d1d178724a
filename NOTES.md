# Notes

## Open questions
None.

## Rules that must always hold
1. A site never gets two requests closer together than its required pause, whoever sends them.
   That includes a request that arrives after its crawler has given up on it.
2. A link that was acknowledged is never lost, however often its site changes owner.
3. Each page is in the inventory once, however many links or redirects lead to it.
4. A site that says "try again later" is left alone for that long by the crawler that it told, by
   each running crawler that has had a later heartbeat from that one, and by all once it's saved.
   An owner that learns of a delay from a heartbeat, or from its own disk, saves it in its next
   round, without waiting for other work, and before it lets the site go.
5. If most keepers stay up and in touch, the crawl ends, with every page that can be reached,
   unless it's so slow that it's given up (see below). While a replacement is under way, its place
   counts only in a group that has both the old keeper and the newcomer. If the newcomer is with
   most keepers, the replacement gets done, within five seconds on a faultless network.
6. A stuck crawl's full report shows every acknowledged link once: as a page, as a redirect to one,
   or as dead, endless or not reached.
7. A replaced keeper is never needed again. From the moment that a replacement is done, each
   acknowledged link is on most of the present keepers' disks, however late an old message arrives.
8. An answer that's back less than `--timeout` after its request was sent is used, unless its
   crawler has crashed since asking. A later one never is. A crawler that has been shut out of the
   site since asking gets the answer and obeys any retry delay in it, but doesn't keep the visit,
   even if it owns the site again. The timeout changes nothing in the sites or the network, so a
   request that reaches its site is in the timeline even if it was given up on.
9. In a run that breaks no rule, the verdict's two counts of requests during a retry delay are
   exactly what a reader gets from the timelines.
10. Standard output never depends on the computer's speed. Only the lines of progress do.

## Other rules
- The crawlers that start the crawl are its first *keepers*, and each has a copy of every site's
  lists. A crawler that only joins keeps no copies. So while half or more of the keepers are down,
  the crawl stands still, however many others have joined.
- `replace:N` has a newcomer join, and take cN's place as a keeper. N must be a starting crawler or
  an earlier replacement's newcomer, that no earlier replacement names. None is ever invented.
- Replacements go one at a time, in the incidents' order, so one that's never done holds up the
  rest. It's done when the newcomer has the copies of most keepers, of whom cN may be one. A
  newcomer that crashes carries on when it restarts. A replacement can't be called off, so one that
  fails can stop a crawl that would otherwise have finished.
- A newcomer that has to wait is told when its turn comes, along with who the keepers are, or at its
  restart if it's down.
- Only the newcomer is told of a replacement, and the others hear of it over the network. But a
  crawler that joins or restarts is told who the keepers are then.
- An owner that hears of a replacement asks the new keepers for its sites, and keeps what it hadn't
  saved. So the timelines show it taking them over again.
- A retry delay may be missed if the only crawler that knows of it fails or is cut off. The verdict
  counts those requests (`--seed 279`). The site's required pause holds either way.
- A request that's a breach of a retry delay has its own line in the verdict, and is in neither
  count. For a breach, a delay runs from when its crawler got the answer.
- Every crawler knows the sites, their home pages and their pauses in advance.
- A pause is counted from the answer, or from the timeout, so gaps are a little longer than required.
  A request can take up to 500 ms to arrive, so after a shorter timeout it's counted from then.
  A retry delay is counted from the answer too, and a slow message lengthens it for a new owner.
- A site is reserved for a request's whole timeout, or 500 ms if that's longer, and then its pause.
  So a long timeout also makes a new owner wait longer, even if the last request was answered.
- Time passes in whole milliseconds. With a timeout such as 50.5ms, an answer that's back at 50 ms
  counts, and the crawler gives up at 51 ms.
- A page may be requested again if its answer was lost, or if its owner failed or was shut out
  before saving the visit. A slow network is enough for that.
- A redirect takes a request of its own, and its target is queued like any link. Dead links and
  endless redirects are listed apart from the pages.
- A timeline has the requests that reached the site, at the time when they reached it. An answer is
  shown as lost unless its crawler got it, even if a crash or the end of the run was the cause.
- A takeover is above a request that arrives in the same millisecond, and an *earlier* request is
  one that's higher in the timeline, whenever its answer came.
- A takeover's counts are of the site's own addresses. Links that are yet to be passed on move too.
- A crawler listens for 1.5 s before it takes any site, and takes a peer for failed after 1.5 s of
  silence. Sites are shared evenly, so a join or a crash can also move some between other crawlers.
- A crashed crawler keeps its disk for a restart. A finished crawl's inventory comes from the
  keepers that are up at the end. A stuck crawl's inventory, other lists and page counts come from
  every keeper's disk, whether it's up or down. In both, a newcomer whose replacement is under way
  is read like a keeper, and a replaced keeper never is.
- A split cuts crawlers off from each other, and not from the sites. A new split replaces the last.
- Invented incidents begin with a join and a crash. A heal and restarts are added after them if the
  crawl couldn't otherwise finish.
- The limits in README.md count only what's given. Invented joins can take a run past 100 crawlers,
  and repairs past 1000 incidents. Any number of incidents can be given by hand. A replacement
  counts as a join.
- No run is refused or stopped for taking long in real time. Lines of progress come only while it's
  simulating, and one that can't be written is dropped.
- A run ends when no address is left to visit, even if a replacement isn't done, and later incidents
  don't happen. It's given up as stuck after ten simulated minutes with no new address answered,
  once its last incident is past. That goes for a crawl that's only very slow too, as with
  `--busy 99` or `--loss 80`.
- A stuck crawl's report says why, even with `--brief`. It takes the largest group of keepers that
  are up at the end and that no split separates, counted as in rule 5. If that isn't more than half
  of the keepers, it says that there are too few. Otherwise it says that no new address was
  answered.
