import ./helpers { reachable }

type Few = Int where 1 <= it <= 5
type Rate = Int where 0 <= it <= 30

// Expects a finished crawl that kept the rules. It checks again what it can without the audit.
fn expect_complete(run: Run) {
  expect run.is_finished
  expect run.audit.breaches == []
  for site, timeline in run.timelines {
    for index in 1..timeline.requests.size {
      expect timeline.requests[index].time - timeline.requests[index - 1].time
        >= run.web.sites[site].pause
    }
  }

  addresses = reachable(run.web).keys().sorted_by(url => (url.site, url.path))
  expect run.inventory.pages.map(page => page.url)
    == addresses.filter(url => run.web.content(url) is :page(_))
  expect run.inventory.unsettled == []
  others = run.inventory.pages.flat_map(page => page.redirects)
    + run.inventory.dead
    + run.inventory.looping
  expect others.sorted_by(url => (url.site, url.path))
    == addresses.filter(url => run.web.content(url) is not :page(_))
}

test "without faults, each site has one owner and each address is requested once" (
  seed: u32,
  site_count: Few,
  keeper_count: Few,
) {
  crawl = run(Scenario { seed, site_count, page_count: 4, plan: Plan.calm(keeper_count) })
  expect_complete(crawl)
  for site, timeline in crawl.timelines {
    expect timeline.handovers.size == 1
    expect timeline.requests.size == crawl.web.sites[site].contents.size
  }
}

test "a faulty network breaks no rule" (
  seed: u32,
  keeper_count: Few,
  loss: Rate,
  repeats: Rate,
  late: Rate,
  busy: Rate,
) {
  faults = Faults { loss, repeats, late }
  plan = Plan.calm(keeper_count)
  expect_complete(run(Scenario { seed, site_count: 3, page_count: 4, plan, faults, busy }))
}

test "a run gives up if nothing gets through" {
  crawl = run(Scenario {
    seed: 1,
    site_count: 2,
    page_count: 2,
    plan: Plan.calm(3),
    faults: Faults { loss: 100 },
  })

  expect not crawl.is_finished and crawl.ended_at == patience
  expect crawl.audit.breaches == [] and crawl.inventory.pages == []
}

// Six sites and three keepers, on a network that has no faults but these incidents.
fn run_with(incidents: Str, seed: Int, busy: Percent = 0) -> Run {
  parsed = incidents.words().map(word => plan.parse(word) else panic("the incidents can be read"))
  run(Scenario { seed, site_count: 6, page_count: 20, plan: Plan.of(3, parsed), busy })
}

fn Run.requests(self) -> List<Request> { @timelines.flat_map(timeline => timeline.requests) }

test "joins move sites without a repeated request or a missed retry delay" {
  crawl = run_with("join@5s join@9s join@13s", each(0..10), busy: 30)
  expect_complete(crawl)
  expect crawl.audit.unsaved_delays_missed == 0
  expect crawl.requests().count(request => request.answer is :content(_))
    == reachable(crawl.web).size

  var owners = Set<Int>()
  for timeline in crawl.timelines {
    for handover in timeline.handovers {
      owners.add(handover.crawler)
      earlier = timeline.requests.filter(request => request.time < handover.time)
      expect handover.visited == earlier.count(request => request.answer is :content(_))
    }
  }

  expect owners.size == 6
}

test "a crash costs each site at most the request that was under way" {
  crawl = run_with("crash:2@6s", each(0..10))
  expect_complete(crawl)
  expect not crawl.requests().any(request => request.crawler == 1 and request.time > 6050)
  for site, timeline in crawl.timelines {
    expect timeline.requests.size <= crawl.web.sites[site].contents.size + 1
  }
}

test "a crawler that's cut off from the others stops, though it can still reach its sites" {
  crawl = run_with("split:1@6s heal@20s", each(0..10))
  expect_complete(crawl)
  during = crawl.requests().filter(request => 6700 < request.time < 20_000)
  expect not during.is_empty() and during.all(request => request.crawler != 0)
}

test "a crawl survives every crawler's crash, however long they're down" {
  expect_complete(run_with("crash:1@6s crash:2@6s crash:3@6s restart:3@20m restart:1@20m", 1))
}

test "a crawl that loses most keepers stops, and keeps what it found" {
  crawl = run_with("join@3s crash:1@8s crash:2@8s", 1)
  expect not crawl.is_finished and crawl.audit.breaches == []
  expect crawl.requests().all(request => request.time < 8700)
  expect not crawl.inventory.pages.is_empty() and not crawl.inventory.unsettled.is_empty()
}

test "no mix of incidents and faults breaks a rule" {
  set_time_limit(120s)
  seed = each(0..200)
  var rng = random.new(seed)
  plan = Plan.invent(rng.between(1, 5), rng.between(2, 20), edit rng)
  faults = Faults { loss: rng.below(40), repeats: rng.below(30), late: rng.below(40) }
  expect_complete(run(Scenario {
    seed,
    site_count: 4,
    page_count: 15,
    plan,
    faults,
    busy: rng.below(30),
  }))
}

test "a crawl finishes though one crawler is cut off for good, with pages in its queue" {
  expect_complete(run_with("split:1@6s", 1))
}

test "a crawl finishes though its many owners are never all at rest together" {
  faults = Faults { loss: 20, late: 20 }
  expect_complete(run(Scenario {
    seed: 1,
    site_count: 200,
    page_count: 1,
    plan: Plan.calm(3),
    faults,
  }))
}

test "a crawl finishes though the keepers' replies take longer than a usual turn" {
  faults = each(Faults { late: 100 }, Faults { loss: 45, late: 50 })
  expect_complete(run(Scenario {
    seed: 54,
    site_count: 2,
    page_count: 40,
    plan: Plan.calm(5),
    faults,
  }))
}
