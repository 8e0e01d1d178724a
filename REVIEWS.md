# Reviews

## 2027-01-07, at c1bdfd8
I found one bug, in running time. I saw no wrong answer, lost link, broken pause or panic.

### Bug: some runs that the limits accept take most of an hour, or far longer
README.md and `--help` say that a run near the limits "can take minutes", and README.md says that
the largest crawls take "a few minutes in all". So each of these should end within minutes, or else
be refused with exit 2. All are accepted, and print nothing while they run.

| Input, with `--brief` | What the program did |
|-|-|
| `--crawlers 1 --sites 1 --pages 1000000`, and `join@1s` 99 times | Still running at 40 minutes, when I stopped it |
| `--crawlers 100 --sites 1 --pages 10000` | Finished correctly after 49 minutes (44 of processor time) |
| `--crawlers 100 --sites 10000 --pages 1 --late 100` | Still running at 25 minutes, in 3.5 GB, when I stopped it |

The first takes 19 s with `--incidents 0` in place of the joins. With the joins and only 100 pages
it takes 31 s, so I estimate days for the whole run. The second takes 199 s with `--pages 1000
--incidents 0`, a tenth of the limit. Each was timed once, with other runs on the other cores.

### For the owner to decide
These look deliberate, but could hurt a user.

1. **Should the verdict count requests during a retry delay whose answer was lost or late?** With
   `--seed 3`, a site says "retry after 4.500s" at 29.230s, the answer is lost, and c1 asks again at
   31.206s. The verdict doesn't mention it. That happens in 19 of the first 100 seeds with the
   default options, and a short `--timeout` loses more answers. No crawler could have known, but
   someone who compares timeouts doesn't see this cost. README.md said that every request during a
   delay is a breach or is counted, and I'm correcting that.
2. **Is it all right to miss a delay that wasn't saved?** With `--seed 279`, a site says "retry after
   3.500s" to c4 at 16.079s, and c3 asks 2.061 s later. The verdict counts it, and the exit code is 0.
   SPEC.md has retry delays move with a site.
3. **Should a failed replacement be able to stop a crawl that would have finished?** `crash:3@1s`
   finishes. `crash:3@1s replace:1@5s crash:4@5.3s` gets stuck, with "1 of 3" keepers, though c1 and
   c2 are up and in touch. A replacement can't be called off, and it holds up every later one.
4. **Is an answer "used" if its visit can't be saved?** This is the open question in NOTES.md. With
   `--sites 1 --pages 3 --loss 0 --late 0 --repeats 0 --busy 0 split:3@1650ms`, c3 is cut off, gets
   the home page in time and never crashes, but c1 requests it again. It costs one request.
5. **Should a slow crawl be given up while it's still sending requests?** `--seed 4 --crawlers 10
   --incidents 0 --loss 40 --late 100` exits with 1, with 71 of 72 pages, six seconds after its last
   request. The report does warn that the inventory may be incomplete.

### What I tried
- 6,314 random runs, with 1 to 7 keepers, timeouts from 50ms to 10s, network faults, and up to 20
  given incidents of every kind, many at the same moment. A separate script checked each printed
  report: the pauses, the retry delays that were heard, each address being listed once and where its
  redirects end, the page count, and the reason for being stuck. All passed. The 209 that were stuck
  with enough keepers all had a timeout of 250ms or less.
- 500 random runs with no `--timeout` or with 500ms printed just what the build before it does.
- About 70 odd command lines: the edges of `--timeout`, huge numbers, missing values, invalid UTF-8,
  and incidents that tie or can't happen. README.md's sample outputs and figures match.
- Up to 25 crawlers with up to 50% loss, a day-long outage, and large runs of several shapes.
- In a scratch copy, I made a crawler drop a site at the heartbeat that reassigns it, without
  saving its retry delay. Every claim was still proved, and a test failed. So that rule is partly
  only tested, and I'm correcting README.md to say so.
