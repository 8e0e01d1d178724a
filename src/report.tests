import ./audit { Audit }
import ./gate { Term }
import ./helpers { busy, url }
import ./inventory { Inventory, Page }
import ./plan { Incident }
import ./sites { Site, Web }

fn sample() -> Run {
  web = Web {
    sites: [Site { pause: 500, contents: [:page([url(1), url(2)]), :redirect(url(0)), :missing] }],
  }

  requests: List<Request> = [
    Request {
      time: 1600,
      sent_at: 1580,
      crawler: 0,
      url: url(0),
      answer: :content(web.content(url(0))),
      is_heard: true,
    },
    Request {
      time: 2150,
      sent_at: 2130,
      crawler: 0,
      url: url(1),
      answer: :busy(8000),
      is_heard: true,
    },
    Request {
      time: 10_200,
      sent_at: 10_180,
      crawler: 1,
      url: url(1),
      answer: :content(:redirect(url(0))),
      is_heard: true,
    },
    Request {
      time: 10_725,
      sent_at: 10_705,
      crawler: 1,
      url: url(2),
      answer: :content(:missing),
      is_heard: false,
    },
  ]
  takeovers: List<TakeoverRecord> = [
    TakeoverRecord { time: 1500, crawler: 0, visited: 0, queued: 1, wait: 0 },
    TakeoverRecord { time: 4000, crawler: 1, visited: 1, queued: 2, wait: 6180 },
  ]
  pages: List<Page> = [Page { url: url(0), link_count: 2, redirects: [url(1)] }]
  Run {
    web,
    keeper_count: 1,
    keepers_in_touch: 1,
    incidents: [Incident { time: 2400, action: :join }],
    replacements: [],
    timelines: [Timeline { requests, takeovers }],
    inventory: Inventory { pages, dead: [url(2)], looping: [], unsettled: [] },
    audit: Audit.new(web, 1),
    ended_at: 12_000,
    is_finished: true,
  }
}

test "a full report" {
  expect write(sample(), false) == """
    Inventory: 1 page
      docs.example/  2 links  also from docs.example/guide-1

    Dead links
      docs.example/team-2

    Timeline of docs.example, which requires a pause of 0.500s
       1.500s           c1  takes over with 0 visited and 1 queued
       1.600s           c1  GET / 200
       2.150s  +0.550s  c1  GET /guide-1 429 retry after 8.000s
       4.000s           c2  takes over with 1 visited and 2 queued, and must wait 6.180s
      10.200s  +8.050s  c2  GET /guide-1 301 to docs.example/
      10.725s  +0.525s  c2  GET /team-2 404 (answer lost)

    Incidents
      2.400s  c2 joins

    Requests, at 0.167s a column (> takeover, | request, ! retry delay)
      docs.example  c1  ........>|..!...........................................................
                    c2  .......................>.....................................|..|.......

    Sites
      site          pages  requests   pause  shortest gap  owners
      docs.example      1         4  0.500s        0.525s  c1 c2

    The crawl finished at 12.000s.
    Every pause was kept, and no page is listed twice.
    Of 0 acknowledged links, none was lost.

    """
}

// The second takeover is at 4000.
test "a request is from before a takeover if it left in an earlier millisecond, and is below it" {
  (sent_at, time, is_noted) =
    each((3990, 3999, false), (3990, 4000, true), (3999, 4010, true), (4000, 4010, false))

  var run = sample()
  run.timelines[0].requests = [Request { ..busy(time, 1000), sent_at }]
  last_line = list_timeline(run, 0).lines().last() else panic("it has a title")
  expect last_line.ends_with("(answer lost) (sent before the takeover)") == is_noted
  expect list_timeline(run, 0).count("(sent before") == Int(is_noted)
}

test "a line can have every note, even a 429's" {
  var run = sample()
  run.timelines[0].requests[1] = Request { ..busy(4010, 1000), sent_at: 3990 }
  expect list_timeline(run, 0).contains(
    "GET / 429 retry after 1.000s (answer lost) (sent before the takeover) (earlier visit not saved in time)\n"
  )
}

test "replacements follow the incidents, and their newcomers are numbered along with the joins" {
  var run = sample()
  for keeper in [0, 2] {
    run.incidents.push(Incident { time: 8000, action: :replace(keeper) })
  }

  run.replacements = [
    Replacement { keeper: 0, newcomer: 2, done_at: 8412 },
    Replacement { keeper: 2, newcomer: 3 },
  ]

  expect write(run, each(false, true)).contains("""
    Incidents
      2.400s  c2 joins
      8.000s  c3 joins to replace c1
      8.000s  c4 joins to replace c3

    Replacements
      c3 for c1: done at 8.412s
      c4 for c3: not done

    Requests
    """)
}

test "a breach takes the place of the all-clear" {
  var run = sample()
  for time in [100, 200] { run.audit.on_request(0, 0, time) }
  expect verdict(run) == """
    The crawl finished at 12.000s.
    BROKEN: docs.example got a request during its pause, at 0.200s.

    """
}

test "every breach is named, and so are requests during a delay that wasn't saved" {
  var run = sample()
  term = Term { number: 1, crawler: 0 }
  run.timelines[0].requests = [busy(0, 9000, is_heard: true), busy(1000, 1), busy(2000, 1)]
  run.audit.on_delay(0, term, 9000)
  run.audit.on_request(0, 0, 1000)
  run.audit.on_request(0, 1, 2000)
  run.audit.on_acknowledged(url(2), term, 0)
  run.audit.close(
    run.web,
    [],
    Inventory { ..run.inventory, pages: run.inventory.pages + run.inventory.pages },
    false,
  )
  expect verdict(run) == """
    The crawl finished at 12.000s.
    BROKEN: docs.example got a request during a retry delay, at 1.000s.
    BROKEN: the acknowledged link docs.example/team-2 was lost.
    BROKEN: docs.example/ isn't in the inventory as often as it should be.
    1 request came during a retry delay that the last owner hadn't managed to save.

    """
}

test "a stuck crawl isn't said to have lost no link" {
  expect verdict(Run { ..sample(), is_finished: false }) == """
    The crawl got stuck, and was given up at 12.000s. The inventory may be incomplete.
    Enough keepers are up, but no new address was answered for ten minutes.
    Every pause was kept, and no page is listed twice.

    """
}
