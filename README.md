# Polite Crawler Handover

Simulated crawlers index invented websites over a faulty network. Each site has one owner at a time.
When a crawler joins or fails, sites move, along with their visited lists, queues and waiting
periods. The command prints a page inventory, a request timeline for every site, and a check of the
rules. The same options always give the same run.

## Running it
`stet build` writes the program to tmp/main.

    tmp/main                                         # 6 sites, 3 crawlers, 4 invented incidents
    tmp/main --brief --sites 4 join@6s crash:2@14s   # your own incidents, and just the overview
    tmp/main --brief split:1@5s heal@20s             # c1 can reach its sites, but not its peers
    tmp/main --brief crash:1@5s replace:1@8s         # c4 becomes a keeper in place of c1
    tmp/main --late 80 --timeout 2s                  # wait longer for a slow network's answers
    tmp/main --brief --seed 7 --crawlers 5 --incidents 20 --loss 30 --late 20
    tmp/main --help

The second one's chart shows docs.example moving to the newcomer, and blog.example after the crash:

    Requests, at 0.744s a column (> takeover, | request, ! retry delay)
      docs.example  c3  ..|..|..................................................................
                    c4  ..........>.|..|.|......|.!......|..|..|.|..|...|.|..|......|.|..|..|..|
      shop.example  c1  ..|.!....|.|.|.|.|.|.!.......|.|....|.|.|.|.!........|.|.|.|............
      blog.example  c2  ..>.|....|..|.|.|.......................................................
                    c4  ....................>|.|.|.|.|.|.|.|..!.......|..|.|.|..................
      help.example  c3  ..>.||.||.||.||.||.||.||.||.||.|.......................|................

It exits with 0 if the crawl finished, 1 if it got stuck, 2 for a wrong command line, and 3 if a rule
was broken. If its output can't be written, it exits with 101, or with 141 for a closed pipe.

An accepted run can take hours or days. Many crawlers, long outages and bad networks make it slow,
even well inside the limits. While it's simulating, it writes a line to standard error about every
ten seconds, with the simulated time and how many different pages a crawler has got a 200 for:

    crawl: still running at 1234.500s, with 310 of 10000 pages answered

A run that's over one of these limits is refused before it starts, with exit 2. Each newcomer adds a
copy of the lists, which stays on its disk even if it's replaced in turn, so replacements are
limited as starting crawlers are. A crawler that only joins keeps no copy, and isn't counted there.

| What | Limit |
|-|-|
| `--sites` | 10000 |
| `--crawlers`, plus any joins and replacements that are given | 100 |
| `--incidents` | 1000 |
| `--sites` times `--pages` times `--crawlers` | 1000000 |
| `--sites` times `--pages` times the given replacements | 1000000 |
| A given incident's time | 24h |
| `--timeout` | from 50ms to 10s |

A stuck crawl still lists all that the keepers saved, and says whether too few of them were up and
in touch, or whether there were enough but no new address was answered for ten minutes.

## Reading the report
A request's line in a timeline ends with each of these that applies, in this order:

- **(answer lost):** its crawler didn't get the answer.
- **(sent before the takeover):** it was sent in an earlier millisecond than the nearest takeover
  above it, whoever took over. It was already on its way, so it can come during that owner's wait.
- **(earlier visit not saved in time):** a crawler got an answer other than 429 to an earlier
  request for that address.

The verdict counts requests during a retry delay as the site sees them: those that come after a 429
in its timeline, by less than that delay. Each counts once, in the first of these lines if a crawler
got the answer with any such delay, and otherwise in the second. A count of 0 is left out.

    1 request came during a retry delay that the last owner hadn't managed to save.
    2 requests came during a retry delay whose answer was lost.

Neither breaks a rule, or changes the exit code.

## Choosing a timeout
`--timeout TIME` says how long every crawler waits for an answer. TIME is like `2s` or `750ms`, and
is 500ms by default. An answer counts if it's back less than TIME after its request was sent.
Otherwise the crawler gives up at TIME, and the address is asked for again later. The sites and the
network don't change, so a request that reaches its site is in the timeline either way, with
"(answer lost)" if its answer didn't count.

A crawler that has been shut out of a site since asking gets the answer and obeys any retry delay in
it, but doesn't keep the visit, even if it owns the site again. So that address is asked for again.

- **A short timeout wastes answers.** With `--incidents 0 --loss 0 --late 80`, 55 of 164 requests
  are wasted at 500ms, 339 of 447 at 250ms, and none at 1s. If hardly any are in time, the crawl is
  given up as stuck. Giving up before 500 ms doesn't bring the next request forward, since the last
  one may be on its way for that long, and the pause is counted from then.
- **A long timeout wastes time.** A lost request or answer holds its site up for all of it. So can
  a change of owner, since the new one can't know whether the old one is still waiting.

## How a handover works
There's no coordinator, and the crawlers' clocks don't agree. The crawlers that start the crawl are
also its first *keepers*, and each has a copy of every site's lists on disk.

1. Heartbeats tell each crawler who is alive, and so which sites should be its own (src/peers.stet).
   An owner that should give a site up finishes its request, saves and lets go.
2. A new owner asks the keepers for the site. They shut out earlier owners, and send their lists and
   what's left of the wait. It starts once most have replied, and the wait is over (src/tenure.stet).
3. Before each request, an owner has most keepers reserve the site until that request and its pause
   are over. So the next owner waits for it, even if this one dies or is cut off (src/mandate.stet).
4. A link to another site is sent to that site's owner until it's acknowledged, which happens only
   when most keepers have it.
5. A retry delay is saved as part of the wait. In case its owner is replaced first, the crawler that
   was told also repeats it in its heartbeats, and whoever owns the site then obeys and saves it.

src/crawler.stet is the whole node, and src/simulation.stet is the world that it runs in.

## Replacing a keeper
A crawl stands still unless most of its keepers are up and in touch. With `replace:N@TIME`, a
newcomer joins, and becomes a keeper in place of cN, which may be up, down or cut off. N is a
starting crawler or an earlier replacement's newcomer, and can be replaced only once. This crawl
loses two of its three first keepers, and still finishes:

    tmp/main --brief crash:1@5s replace:1@8s crash:2@15s replace:2@18s

    Replacements
      c4 for c1: done at 8.815s
      c5 for c2: done at 18.596s

Replacements go one at a time. Each needs most of the keepers, so it can't rescue a crawl that has
already lost half of them. Until it's done, count on cN's place only if both cN and the newcomer are
up and in touch.

1. When its turn comes, the newcomer is told the next *roster* of keepers, which begins a new
   *epoch* (src/roster.stet). A crawler passes it on to any peer whose heartbeat is behind.
2. A keeper that has the new roster answers no owner of an earlier epoch. Only then does it give the
   newcomer its lists and waits.
3. The newcomer answers nobody until it has those of most keepers. Then the replacement is done,
   since whatever most keepers saved, one of those had.
4. Each owner asks the new roster's keepers for its sites, so the timelines show it taking them over
   again. The other keepers can elect it without the newcomer, if they're enough.

## What's proved
src/cluster.stet runs the same Crawler as the command does, and proves the first three rules for any
number of crawlers and sites, and any timeout, through any joins, replacements, crashes, restarts
and splits, however messages are lost, delayed or repeated. A *later* owner is one whose term the
keepers rank higher.

- **Requests to a site stay at least its pause apart,** whoever sends them, and even if one
  arrives after its crawler gave up. A later owner also leaves the site alone until each earlier
  owner's request has had its whole timeout.
- **An acknowledged link is never lost.** From then on most of the present keepers have it on disk,
  and every later owner takes over with it and keeps it. From the moment that a replacement is done,
  that counts the newcomer and not the keeper that it replaced. An owner has each of its links
  queued until its lists say that the link was visited or passed on.
- **A saved retry delay binds every later owner.** It counts as saved once the owner that was told
  of it has heard that most keepers have it.
- **A crawler obeys a retry delay that it was told of.** It keeps the delay on its own disk, and
  sends the site nothing until it's over.
- **An owner saves a retry delay promptly,** whether it's from its own disk or from a heartbeat. It
  sends the delay to the keepers at its next tick, or if it's already saving something, at the first
  tick after that. This leaves out a delay that ends within the pause after its own last request,
  since that pause is already reserved. An owner should also keep the site until the delay is saved,
  unless the keepers shut it out. It's proved not to let go sooner at a tick. That no message or
  replacement makes it let go sooner, and that the reserved pause is enough, are only tested.
- **Each page is in the inventory once,** if the sites' lists record a visit to it. Every other
  address in those lists appears once, where its chain of redirects ends: under its page, or as
  dead, endless or not reached.
- **Each of a timeline's requests is rightly found to be during a retry delay or not,** and under
  the right one of the verdict's two lines. Adding those up and printing them are only tested.
- **No run is started with too many sites, starting crawlers or pages,** whatever the command line
  says, or with too many replacements for its pages. That joins and replacements count toward the
  100 crawlers, the limits on incidents, times and the timeout, and that a run within the limits is
  accepted, are only tested.

### Where the proofs stop
- They assume that clocks run at the same rate, that a disk is written before any message leaves and
  survives a restart, and that messages aren't forged. A request has to arrive within 500 ms or
  never, and to be answered or time out at most once. It can end before it arrives only by timing
  out, once the whole timeout has passed. A replacement begins only when the one before is done,
  with a newcomer that has no copies. That the simulation is such a world, and tells the crawlers
  each site's true pause, the true timeout and only real rosters, is only tested.
- They say what never happens, so a crawler that did nothing would meet them. That a crawl finishes,
  that each link is in the end acknowledged and visited, that a round of saving ends, and that a
  replacement gets done, are only tested. So is the absence of panics and endless loops.
- That a new owner or a newcomer gets the visited list, and that heartbeats pass on a retry delay
  that wasn't saved, are only tested.
- A site can still get a request during a retry delay. If the answer with the delay is lost, or
  comes after the timeout, no crawler learns of it. A delay can also be missed if the only crawler
  that knows of it fails or is cut off. The site's required pause holds either way.
- Deciding whether an answer is in time, recording what it said, gathering the lists from the
  keepers' disks, saying why a crawl got stuck, and printing the report are only tested.

## What's checked on every run, and tested
An audit (src/audit.stet) watches each run from outside. It checks every gap between requests, that
each acknowledged link is on most keepers' disks, reaches every later owner and is in the report's
lists, and that a finished inventory has exactly the invented pages. It counts each link's copies
again whenever a replacement is done. A request during a retry delay is a breach if that crawler
was told of the delay, or it was saved. Otherwise it's only counted in the verdict.

The tests run the audit over hundreds of mixes of joins, crashes, splits and network faults, and
expect each crawl to finish. In others that lose most keepers, they expect the report to show each
address on any keeper's disk once. Hundreds more have replacements, and a model says from the
incidents which keepers are up and in touch. If most are, the crawl has to finish. If the newcomer
is with them on a faultless network, it has to be done within five seconds.

Over a hundred more have timeouts from 50ms to 10s. One burst of requests is also sent under many
timeouts. The site has to see the same each time, and just the answers that are in time count.

A separate reader goes through the printed timelines of 200 troubled crawls. The verdict's counts
and each line's notes have to be what it works out. On a fake slow computer, a run has to say how
far it is every ten seconds, and print the same report as on a quick one.

Other tests keep those honest. They make a crawler misbehave in a real run, and expect the audit to
name each kind of breach. They check that clocks disagree, that messages are lost, repeated and
reordered, and that crashes and splits take effect. And they show histories that the proofs cover in
which a gap is exactly the pause, and a link has just enough copies.

Scripts run the built program at its limits, and time the lines of progress of four slow runs. The
largest crawls take a few minutes in all, even with the usual network and few incidents, so the gate
leaves them out: run `PROGRAM=tmp/main slow/largest.sh`.
