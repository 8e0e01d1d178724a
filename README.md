# Polite Crawler Handover

Simulated crawlers index invented websites over a faulty network. Each site has one owner at a time.
When a crawler joins or fails, sites move, along with their visited lists, queues and waiting
periods. The command prints a page inventory, a request timeline for every site, and a check of the
rules. The same options always give the same run.

## Running it
`stet build` writes the program to tmp/main.

    tmp/main                                         # 6 sites, 3 crawlers, 4 invented incidents
    tmp/main --brief --sites 4 join@6s crash:2@14s   # your own incidents, and just the overview
    tmp/main --brief split:1@5s heal@20s             # c1 can reach its sites, but not its peers
    tmp/main --brief --seed 7 --crawlers 5 --incidents 20 --loss 30 --late 20
    tmp/main --help

The second one's chart shows docs.example moving to the newcomer, and blog.example after the crash:

    Requests, at 0.632s a column (> takeover, | request, ! retry delay)
      docs.example  c3  ..|...|.................................................................
                    c4  ...........>..|..|...|..|...|..|..|...|......|..|..|...|..|..|..|...|..|
      shop.example  c1  ..|..!....|..|.|..|.|..|.|..|..|.|.|..|.|..!.........|..|..|............
      blog.example  c2  ..>..|.....|..|..|.|..|.................................................
                    c4  ..........................|..|.!.......|.|..|.|..|..|..|.|..|...........
      help.example  c3  ..>..||.|.||.|.|.||..|.|!.......|.|...|.|.|.||.!.........|.|............

It exits with 0 if the crawl finished, 1 if it got stuck, 2 for a wrong command line, and 3 if a rule
was broken.

## How a handover works
There's no coordinator, and the crawlers' clocks don't agree. The crawlers that start the crawl are
also its *keepers*, and each has a copy of every site's lists on disk.

1. Heartbeats tell each crawler who is alive, and so which sites should be its own (src/peers.stet).
   An owner that should give a site up finishes its request, saves and lets go.
2. A new owner asks the keepers for the site. They shut out earlier owners, and send their lists and
   what's left of the wait. It starts once most have replied, and the wait is over (src/tenure.stet).
3. Before each request, an owner has most keepers reserve the site until that request and its pause
   are over. So the next owner waits for it, even if this one dies or is cut off (src/mandate.stet).
4. A link to another site is sent to that site's owner until it's acknowledged, which happens only
   when most keepers have it.

src/crawler.stet is the whole node, and src/simulation.stet is the world that it runs in.

## What's proved
- **Requests to a site stay a pause apart, across any number of takeovers,** however messages are
  lost, delayed or repeated. This is proved of the whole Crawler, as src/cluster.stet runs it. It
  assumes that clocks run at the same rate, that disks survive a restart, and that a request arrives
  within 500 ms or never.
- **A keeper never forgets a link or a visit,** has whatever it says it saved, and gives a new owner
  all of it. Merging two copies loses nothing and makes nothing up. That an owner saves a link before
  acknowledging it, and merges enough copies when it takes over, is only tested.
- **The inventory lists each visited page once,** and nothing else. Gathering the visits from the
  sites' lists, following redirects and printing are only tested.

## What's checked on every run, and tested
An audit (src/audit.stet) watches each run from outside. It checks every gap between requests, every
retry delay, that each acknowledged link is on most keepers' disks and reaches every later owner, and
that a finished inventory has exactly the invented pages. The tests run it over hundreds of mixes of
joins, crashes, splits and network faults, and expect each crawl to finish. Retry delays across a
takeover, and that a crawl finishes, aren't proved.
