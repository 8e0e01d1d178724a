usage: crawl [options] [INCIDENT...]
Simulates crawlers that hand websites over to each other without flooding them.

An INCIDENT is join@TIME, replace:N@TIME, crash:N@TIME, restart:N@TIME, split:N,N@TIME or
heal@TIME, where N is a crawler's number and TIME is like 8s. If you give none, some are
invented, but never a replacement.

The crawlers that start the crawl are its keepers, and it stands still unless most are up and in
touch. With replace:N, a newcomer joins, copies from most of them, and becomes a keeper in place
of cN. Replacements go one at a time. This crawl outlives two of its three first keepers:
crawl crash:1@5s replace:1@8s crash:2@15s replace:2@18s

An answer counts only if it's back less than --timeout after its request was sent. Otherwise the
crawler gives up, and asks again later. A short timeout wastes answers, and a long one makes a
site wait longer after a lost request, or when it changes owner.

An accepted run can take hours or days. Many crawlers, long outages and bad networks make it
slow. While it's simulating, it says how far it is on standard error, about every ten seconds.

These are the limits:
--sites: 10000
--crawlers, plus any joins and replacements that are given: 100
--incidents: 1000
--sites times --pages times --crawlers: 1000000
--sites times --pages times the given replacements: 1000000
a given incident's time: 24h
--timeout: from 50ms to 10s
  --seed N        decides the sites, the faults and the invented incidents (1 by default)
  --sites N       how many sites there are (at least 1) (6 by default)
  --pages N       how many pages each site has (at least 1) (12 by default)
  --crawlers N    how many crawlers start the crawl, and keep its copies (at least 1) (3 by default)
  --incidents N   how many incidents to invent (default: 4) (at least 0)
  --loss N        percent of messages, requests and answers that are lost (0 to 100) (5 by default)
  --late N        percent of them that are held up (0 to 100) (5 by default)
  --repeats N     percent of messages that arrive twice (0 to 100) (5 by default)
  --busy N        percent of requests that get a retry delay (0 to 100) (5 by default)
  --timeout TIME  how long a crawler waits for an answer (50ms to 10s) (500ms by default)
  --brief         leave out the inventory and the timelines
  -h, --help
