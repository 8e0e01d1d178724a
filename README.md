# Polite Crawler Handover

This program simulates several crawlers that index invented websites over a faulty network. Each
site requires a pause between requests, and has one crawler as its *owner* at a time. When a crawler
joins or fails, sites move to new owners, along with their visited lists, queues and waiting
periods. The program shows that such a move never floods a site or loses a link.

## Running a crawl
Run `stet build`, which writes the program to tmp/main. The command below crawls one site of four
pages, and crashes the site's owner, crawler c3, after five simulated seconds. The same options
always give the same report.

    tmp/main --seed 3 --sites 1 --pages 4 crash:3@5s

It prints this:

    Inventory: 4 pages
      docs.example/          5 links  also from docs.example/story-4
      docs.example/guide-1   2 links
      docs.example/team-2    1 link
      docs.example/prices-3  1 link

    Timeline of docs.example, which requires a pause of 2.000s
       1.570s           c3  takes over with 0 visited and 1 queued
       1.692s           c3  GET / 200
       3.808s  +2.116s  c3  GET /guide-1 200
       6.831s           c1  takes over with 2 visited and 3 queued, and must wait 0.623s
      10.242s  +6.434s  c1  GET /team-2 200 (answer lost)
      12.508s  +2.266s  c1  GET /team-2 200
      14.578s  +2.070s  c1  GET /story-4 301 to docs.example/
      16.642s  +2.064s  c1  GET /prices-3 200

    Incidents
      5.000s  c3 crashes

    Requests, at 0.237s a column (> takeover, | request, ! retry delay)
      docs.example  c3  ......>|........|.......................................................
                    c1  ............................>..............|........|........|........|.

    Sites
      site          pages  requests   pause  shortest gap  owners
      docs.example      4         6  2.000s        2.064s  c3 c1

    The crawl finished at 17.000s.
    Every pause was kept, and no page is listed twice.
    Of 0 acknowledged links, none was lost.

The inventory lists each page once. The timeline shows that c1 takes the site over with the two
pages that c3 visited, and that requests stay at least two seconds apart across the change. The last
lines are the *verdict*, which says whether the rules were kept.

With no arguments, three crawlers index six sites through four invented incidents. `--brief` leaves
out the inventory and the timelines, and `--help` lists the other options. To choose what happens,
give any of these incidents:

| Incident | What happens |
|-|-|
| `join@6s` | A new crawler joins. |
| `crash:2@8s` | c2 crashes. |
| `restart:2@12s` | c2 starts again, with only what's on its disk. |
| `split:1,3@5s` | c1 and c3 can reach each other and the sites, but no other crawler. |
| `heal@20s` | The split ends. |
| `replace:1@8s` | A *newcomer* joins, and takes c1's place as a keeper, which is explained below. |

The program exits with 0 if the crawl finished, 1 if it got stuck, 2 for a wrong command line, and 3
if a rule was broken. If its output can't be written, it exits with 101, or 141 for a closed pipe.

## How a handover works
There's no coordinator, and the crawlers' clocks don't agree. Instead, the crawlers that start the
crawl are also its *keepers*, and each has a copy of every site's lists on disk. A crawler that only
joins keeps no copy. The crawl stands still unless most keepers, meaning more than half, are up and
in touch.

1. Heartbeats tell each crawler who is alive, and so which sites should be its own. An owner that
   should give a site up finishes its request, saves its lists with the keepers and lets go.
2. A new owner asks the keepers for the site. They shut out earlier owners, and send their lists and
   what's left of the wait. Once most have replied, it *takes over*, and sits out that wait.
3. Before each request, an owner has most keepers reserve the site until that request and its pause
   are over. So the next owner waits for it, even if this one dies or is cut off.
4. A link to another site is sent to that site's owner until it's *acknowledged*, which happens only
   when most keepers have it.
5. A busy site answers with a 429 and a *retry delay*, which the owner saves as part of the wait. In
   case it's shut out first, it also repeats the delay in its heartbeats, and whoever owns the site
   then obeys and saves it.

## What's proved
The first three rules are proved in src/cluster.stet, of the same crawler that the command runs.
They hold for any number of crawlers and sites and any timeout, through any incidents, however
messages are lost, delayed or repeated. A *later* owner is one that the keepers rank higher.

- **Requests to a site stay at least its pause apart,** whoever sends them, and even if one
  arrives after its crawler gave up. A later owner also leaves the site alone until each earlier
  owner's request has had its whole timeout.
- **An acknowledged link is never lost.** From then on most of the present keepers have it on disk,
  and every later owner takes over with it and keeps it. From the moment that a replacement is done,
  that counts the newcomer and not the keeper that it replaced. An owner has each of its links
  queued until its lists say that the link was visited or passed on.
- **A saved retry delay binds every later owner.** It counts as saved once the owner that was told
  of it has heard that most keepers have it.
- **A crawler obeys a retry delay that it was told of.** It keeps the delay on its own disk, and
  sends the site nothing until it's over.
- **An owner saves a retry delay promptly,** whether it's from its own disk or from a heartbeat. It
  sends the delay to the keepers at the next tick of its timer, or if it's already saving something,
  at the first tick after that. No tick lets the site go before the delay is saved. This leaves out
  a delay that ends within the pause after its own last request, which is already reserved.
- **Each page is in the inventory once,** if the sites' lists record a visit to it. Every other
  address in those lists appears once, where its chain of redirects ends: under its page, or as
  dead, endless or not reached.
- **Each of a timeline's requests is rightly found to be during a retry delay or not,** and under
  the right one of the verdict's two counts.
- **No run is started with too many sites, starting crawlers or pages,** whatever the command line
  says, or with too many replacements for its pages.

The proofs assume that clocks run at the same rate, that a disk is written before any message leaves
and survives a restart, and that messages aren't forged. A request has to arrive within 500 ms or
never, and to be answered or time out at most once. It can end before it arrives only by timing out,
once the whole timeout has passed. A replacement begins only when the one before is done, with a
newcomer that has no copies.

A site can still get a request during a retry delay, though its pause holds. If the answer with the
delay is lost or late, no crawler learns of it. A delay can also be missed if the only crawler that
knows of it fails or is cut off.

## What's only tested
The proofs don't cover these points.

- The simulation is a world such as the proofs assume, and tells the crawlers each site's true
  pause, the true timeout and only real lists of keepers.
- A crawl finishes, each link is in the end acknowledged and visited, a round of saving ends, and a
  replacement gets done. The proofs only say what never happens, so a crawler that did nothing would
  meet them. Nor do they rule out panics or endless loops.
- A new owner or a newcomer gets the visited list, and heartbeats pass on a delay that wasn't saved.
- Unless the keepers shut it out, no message or replacement makes an owner let go before it has
  saved a delay. The reserved pause is enough for a delay that ends within it.
- The program rightly decides whether an answer is in time, records what it said, gathers the lists
  from the keepers' disks, adds up the verdict's counts, says why a crawl got stuck, and prints the
  report.
- Joins and replacements count toward the 100 crawlers, the limits on incidents, times and the
  timeout are kept, and a run within the limits is accepted.

An audit also watches every run from outside. It checks each gap between requests, that a finished
inventory has exactly the invented pages, and that each acknowledged link is on most keepers' disks,
reaches every later owner and is in the report. It calls a request during a retry delay a breach if
that crawler was told of the delay, or it was saved.

`stet test --scripts` runs that audit over hundreds of mixes of incidents, faults and timeouts, and
compares the results with separate models. Other tests make a crawler misbehave to show that the
audit notices, and check that the simulated world is as harsh as it's said to be. The largest crawls
take a few minutes, so run those by hand, with `PROGRAM=tmp/main slow/largest.sh`.

## Details
### Notes in the report
A request's line in a timeline ends with each of these that applies, in this order:

- **(answer lost):** its crawler didn't get the answer.
- **(sent before the takeover):** it was sent in an earlier millisecond than the nearest takeover
  above it, whoever took over. It was already on its way, so it can come during that owner's wait.
- **(earlier visit not saved in time):** a crawler got an answer other than 429 to an earlier
  request for that address.

The verdict counts the requests that come after a 429 in a site's timeline, by less than its delay.
Each counts once, in the first of these lines if a crawler got the answer with any such delay, and
otherwise in the second. A count of 0 is left out, and neither count changes the exit code.

    1 request came during a retry delay that the last owner hadn't managed to save.
    2 requests came during a retry delay whose answer was lost.

A stuck crawl still lists all that the keepers saved. Its verdict says whether too few of them were
up and in touch, or whether there were enough but no new address was answered for ten minutes.

### Replacing a keeper
`replace:N@TIME` works whether cN is up, down or cut off. N is a starting crawler or an earlier
replacement's newcomer, and can be replaced only once. This crawl loses two of its three first
keepers, and still finishes:

    tmp/main --brief crash:1@5s replace:1@8s crash:2@15s replace:2@18s

Replacements go one at a time. When its turn comes, the newcomer alone is told who the next keepers
are, and the others hear of it over the network. A keeper that has heard shuts out the present
owners, and then gives the newcomer copies of its lists and waits. Each owner asks the new keepers
for its sites, so the timelines show it taking them over again. The replacement is done once the
newcomer has the copies of most keepers, so it can't rescue a crawl that has lost half of them.

### Choosing a timeout
`--timeout TIME` says how long every crawler waits for an answer, and is 500ms by default. An answer
counts if it's back less than TIME after its request was sent. Otherwise the crawler gives up, and
the address is asked for again later. A request that reaches its site is in the timeline either way.

- **A short timeout wastes answers.** With `--incidents 0 --loss 0 --late 80`, 55 of 164 requests
  are wasted at 500ms, 339 of 447 at 250ms, and none at 1s. If hardly any are in time, the crawl is
  given up as stuck. Giving up before 500 ms doesn't bring the next request forward, since the last
  one may be on its way for that long, and the pause is counted from then.
- **A long timeout wastes time.** A lost request or answer holds its site up for all of it. So can
  a change of owner, since the new one can't know whether the old one is still waiting.

### Limits and slow runs
A run that's over one of these limits is refused before it starts. src/limits.stet says why.

| What | Limit |
|-|-|
| `--sites` | 10000 |
| `--crawlers`, plus any joins and replacements that are given | 100 |
| `--incidents` | 1000 |
| `--sites` times `--pages` times `--crawlers` | 1000000 |
| `--sites` times `--pages` times the given replacements | 1000000 |
| A given incident's time | 24h |
| `--timeout` | from 50ms to 10s |

Many crawlers, long outages and bad networks can make a run take hours or days, even well inside the
limits. So while it's simulating, it writes a line to standard error about every ten seconds, with
the simulated time and how many different pages a crawler has got a 200 for:

    crawl: still running at 1234.500s, with 310 of 10000 pages answered

### Finding your way in the code
Start with src/crawler.stet, which has the rules that each crawler follows, and src/simulation.stet,
which is the world that it runs in. Each file begins by saying what it's for, and has its tests
beside it. Whole crawls are tested in src/crawls.tests, and whole reports in src/transcripts.tests.
