# Reviews

## 2027-01-07, at c1bdfd8
I found one bug, in running time. I saw no wrong answer, lost link, broken pause or panic.

### Bug: some runs that the limits accept take most of an hour, or far longer
README.md and `--help` say that a run near the limits "can take minutes", and README.md says that
the largest crawls take "a few minutes in all". So each of these should end within minutes, or else
be refused with exit 2. All are accepted, and print nothing while they run.

| Input, with `--brief` | What the program did |
|-|-|
| `--crawlers 1 --sites 1 --pages 1000000`, and `join@1s` 99 times | Still running at 40 minutes, when I stopped it |
| `--crawlers 100 --sites 1 --pages 10000` | Finished correctly after 49 minutes (44 of processor time) |
| `--crawlers 100 --sites 10000 --pages 1 --late 100` | Still running at 25 minutes, in 3.5 GB, when I stopped it |

The first takes 19 s with `--incidents 0` in place of the joins. With the joins and only 100 pages
it takes 31 s, so I estimate days for the whole run. The second takes 199 s with `--pages 1000
--incidents 0`, a tenth of the limit. Each was timed once, with other runs on the other cores.

### For the owner to decide
These look deliberate, but could hurt a user.

1. **Should the verdict count requests during a retry delay whose answer was lost or late?** With
   `--seed 3`, a site says "retry after 4.500s" at 29.230s, the answer is lost, and c1 asks again at
   31.206s. The verdict doesn't mention it. That happens in 19 of the first 100 seeds with the
   default options, and a short `--timeout` loses more answers. No crawler could have known, but
   someone who compares timeouts doesn't see this cost. README.md said that every request during a
   delay is a breach or is counted, and I'm correcting that.
2. **Is it all right to miss a delay that wasn't saved?** With `--seed 279`, a site says "retry after
   3.500s" to c4 at 16.079s, and c3 asks 2.061 s later. The verdict counts it, and the exit code is 0.
   SPEC.md has retry delays move with a site.
3. **Should a failed replacement be able to stop a crawl that would have finished?** `crash:3@1s`
   finishes. `crash:3@1s replace:1@5s crash:4@5.3s` gets stuck, with "1 of 3" keepers, though c1 and
   c2 are up and in touch. A replacement can't be called off, and it holds up every later one.
4. **Is an answer "used" if its visit can't be saved?** This is the open question in NOTES.md. With
   `--sites 1 --pages 3 --loss 0 --late 0 --repeats 0 --busy 0 split:3@1650ms`, c3 is cut off, gets
   the home page in time and never crashes, but c1 requests it again. It costs one request.
5. **Should a slow crawl be given up while it's still sending requests?** `--seed 4 --crawlers 10
   --incidents 0 --loss 40 --late 100` exits with 1, with 71 of 72 pages, six seconds after its last
   request. The report does warn that the inventory may be incomplete.

### What I tried
- 6,314 random runs, with 1 to 7 keepers, timeouts from 50ms to 10s, network faults, and up to 20
  given incidents of every kind, many at the same moment. A separate script checked each printed
  report: the pauses, the retry delays that were heard, each address being listed once and where its
  redirects end, the page count, and the reason for being stuck. All passed. The 209 that were stuck
  with enough keepers all had a timeout of 250ms or less.
- 500 random runs with no `--timeout` or with 500ms printed just what the build before it does.
- About 70 odd command lines: the edges of `--timeout`, huge numbers, missing values, invalid UTF-8,
  and incidents that tie or can't happen. README.md's sample outputs and figures match.
- Up to 25 crawlers with up to 50% loss, a day-long outage, and large runs of several shapes.
- In a scratch copy, I made a crawler drop a site at the heartbeat that reassigns it, without
  saving its retry delay. Every claim was still proved, and a test failed. So that rule is partly
  only tested, and I'm correcting README.md to say so.

## 2027-01-07, a second review, at 656145e
I found two bugs: more runs that take far too long, and an answer that's in time but is thrown away.
I saw no wrong inventory, lost link, broken pause or panic.

### Bug 1: runs that are well inside the limits take a quarter of an hour, or longer
README.md and `--help` warn only that a run *near* the limits can take minutes. The runs in the
review above have 100 crawlers. These start with the default three, and have from 3% to 30% of the
most pages that are allowed. Like their neighbors in the last column, they should take seconds, or
a few minutes at worst. They print nothing while they run.

| Input, with `--brief` | What the program did | For comparison |
|-|-|-|
| `--sites 1 --pages 10000 --incidents 1000` | Still running at 25 minutes, when I stopped it | 1.3 s with the default incidents |
| `--sites 10000 --pages 1 crash:1@2s crash:2@2s restart:1@24h` | Still running at 25 minutes, when I stopped it | See the next row |
| `--sites 1000 --pages 10 crash:1@5s crash:2@5s restart:1@24h` | Finished in 7 minutes | 0.6 s with `restart:1@1m` |
| `--sites 1 --pages 100000 --late 100` | Finished in 15 minutes | 52 s with `--sites 100 --pages 1000` |
| `--sites 1 --pages 100000 --loss 40` | Finished in 11 minutes | 17 s with the default loss |

In the two outages, the crawl stands still for nearly all of the run. With `--loss 40`, the time
grows with about the square of the pages: 27 s for 20,000, and 100 s for 40,000. Each was timed
once, with other runs on the other cores.

### Bug 2: a site's owner throws away an answer that's in time
`--seed 585 --incidents 30 --timeout 2s --late 30` has this in help.example's timeline:

    12.586s            c3  takes over with 12 visited and 5 queued, and must wait 2.813s
    12.745s   +0.833s  c3  GET /report-4 200
    15.452s   +2.707s  c3  GET /report-4 200

The first answer is in time, and c3 hasn't crashed. So TICKET.md and rule 8 of NOTES.md say that
it's used, and /report-4 should be requested once. It's requested twice. The open question in
NOTES.md excuses a crawler that can't save the visit, and output that mustn't change at 500ms. But
c3 owns the site when the answer comes, and the timeout is 2s. It costs one request, and is rare.

The same lines also seem to show a broken wait: c3 "must wait 2.813s", and its request comes 0.159 s
later. The site's pause is kept, but nothing tells a reader that the request was already on its way.

### For the owner to decide
1. **Should a run that needs over 12 GB be accepted?** `--crawlers 1 --sites 1000 --pages 1000`
   takes 1.2 GB. With `replace:1@4000s` to `replace:99@4000s`, it passed 12 GB within a minute, and
   I stopped it. From smaller runs I estimate 17 GB. README.md implies this, but `--help` doesn't,
   and the limits were added so that a command line couldn't fill the memory.
2. **Should the verdict count a request that the timeline shows after a retry delay?** `--seed 279`
   says that 3 requests came during one. Its timeline has "retry after 3.500s" at 16.079s, and then
   requests at 18.140s, 19.135s and 19.710s, so a reader counts 2. NOTES.md counts a delay from the
   answer, but the report doesn't show when that came.
3. **Question 4 above needs no incident.** With `--incidents 0 --loss 0 --late 80 --timeout 2s`, a
   page whose answer was in time is requested again in 41 of the first 500 seeds, such as `--seed
   20`. Nothing crashes, is cut off or is lost there, and the timeline gives no reason.

### What I tried
- 19,925 runs in which each incident was aimed at a request, a retry delay, a takeover or the end of
  a replacement in the run before, often to the millisecond. Each ended with every crawler up and in
  touch. All finished, with just the inventory of a faultless crawl of the same sites.
- About 12,700 more with slow or lossy networks, or invented incidents. No retry delay that a
  crawler had heard was missed in a run that had no crash or split.
- In all of those, a separate script checked the pauses, and compared the chart, the table of sites,
  the takeovers' waits and visited counts, and the verdict's count with the timelines. It found only
  what's above.
- About 45 timed runs, mostly of middling size, with up to 100 crawlers, long outages and bad
  networks. 21 ways to write a time, in both `--timeout` and an incident. Repeated options, the
  extreme seeds, and a full or closed output.
