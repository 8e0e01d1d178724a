// Whole crawls, which are judged by what they come to.
import random
import ./draws { Rate, draw_invented, draw_trouble, draw_turnover, run_with }
import ./helpers { reachable }
import ./models { all_requests, expect_complete, has_missed_delay, largest_group }
import ./network { Faults }
import ./plan { Plan }
import ./simulation { Run, Scenario }

type Few = Int where 1 <= it <= 5

// Faulty networks

test "without faults, each site has one owner and each address is requested once" (
  seed: u32,
  site_count: Few,
  keeper_count: Few,
) {
  crawl =
    simulation.run(Scenario { seed, site_count, page_count: 4, plan: Plan.calm(keeper_count) })
  expect_complete(crawl)
  for site, timeline in crawl.timelines {
    expect timeline.takeovers.size == 1
    expect timeline.requests.size == crawl.web.sites[site].contents.size
  }
}

test "a faulty network breaks no rule" (
  seed: u32,
  keeper_count: Few,
  loss: Rate,
  repeats: Rate,
  late: Rate,
  busy: Rate,
) {
  faults = Faults { loss, repeats, late }
  plan = Plan.calm(keeper_count)
  expect_complete(simulation.run(Scenario {
    seed,
    site_count: 3,
    page_count: 4,
    plan,
    faults,
    busy,
  }))
}

test "a crawl finishes though its many owners are never all at rest together" {
  faults = Faults { loss: 20, late: 20 }
  expect_complete(simulation.run(Scenario {
    seed: 1,
    site_count: 200,
    page_count: 1,
    plan: Plan.calm(3),
    faults,
  }))
}

test "a crawl finishes though the keepers' replies take longer than a usual turn" {
  faults = each(Faults { late: 100 }, Faults { loss: 45, late: 50 })
  expect_complete(simulation.run(Scenario {
    seed: 54,
    site_count: 2,
    page_count: 40,
    plan: Plan.calm(5),
    faults,
  }))
}

test "with a long timeout, a slow network that loses nothing costs no repeated request" {
  crawl = simulation.run(Scenario {
    seed: each(0..10),
    site_count: 3,
    page_count: 10,
    plan: Plan.calm(1),
    faults: Faults { late: 100 },
    timeout: each(999, 10_000),
  })

  expect_complete(crawl)
  expect all_requests(crawl).size == reachable(crawl.web).size
}

// Joins, crashes and splits

test "joins move sites without a repeated request or a missed retry delay" {
  crawl = run_with("join@5s join@9s join@13s", each(0..10), busy: 30)
  expect_complete(crawl)
  expect not has_missed_delay(crawl)
  expect all_requests(crawl).count(request => request.answer is :content(_))
    == reachable(crawl.web).size

  var owners = Set<Int>()
  for timeline in crawl.timelines {
    for takeover in timeline.takeovers {
      owners.add(takeover.crawler)
      earlier = timeline.requests.filter(request => request.time < takeover.time)
      expect takeover.visited == earlier.count(request => request.answer is :content(_))
    }
  }

  expect owners.size == 6
}

test "an owner that's replaced as a split heals still hands its retry delay on" {
  crawl = run_with("split:{each(1..=3)}@4s heal@8600ms", 0, busy: 30)
  expect_complete(crawl)
  expect not has_missed_delay(crawl)
}

test "a crash costs each site at most the request that was under way" {
  crawl = run_with("crash:2@6s", each(0..10))
  expect_complete(crawl)
  expect not all_requests(crawl).any(request => request.crawler == 1 and request.time > 6050)
  for site, timeline in crawl.timelines {
    expect timeline.requests.size <= crawl.web.sites[site].contents.size + 1
  }
}

test "a crawl survives every crawler's crash, however long they're down" {
  expect_complete(run_with("crash:1@6s crash:2@6s crash:3@6s restart:3@20m restart:1@20m", 1))
}

test "a crawler that's cut off from the others stops, though it can still reach its sites" {
  crawl = run_with("split:1@6s heal@20s", each(0..10))
  expect_complete(crawl)
  during = all_requests(crawl).filter(request => 6700 < request.time < 20_000)
  expect not during.is_empty() and during.all(request => request.crawler != 0)
}

test "a crawl finishes though one crawler is cut off for good, with pages in its queue" {
  expect_complete(run_with("split:1@6s", 1))
}

// Everything at once

// Expects that no rule is broken, and that the crawl is complete unless it has lost most keepers.
fn run_and_judge(scenario: Scenario) -> ignorable Run {
  crawl = simulation.run(scenario)
  group = largest_group(crawl, crawl.ended_at)
  expect crawl.audit.breaches == [] and crawl.keepers_in_touch == group
  if crawl.is_finished or 2 * group > scenario.plan.keeper_count { expect_complete(crawl) }
  crawl
}

test "no mix of incidents and faults breaks a rule" {
  set_time_limit(120s)
  seed = each(0..200)
  var rng = random.new(seed)
  plan = draw_invented(edit rng)
  expect run_and_judge(draw_trouble(seed, plan, edit rng)).is_finished
}

test "no mix of replacements and faults breaks a rule, or stops a crawl that has most keepers" {
  set_time_limit(120s)
  seed = each(0..150)
  var rng = random.new(seed)
  plan = draw_turnover(edit rng)
  run_and_judge(draw_trouble(seed, plan, edit rng))
}

test "no timeout breaks a rule, or stops a crawl that has most keepers" {
  set_time_limit(120s)
  seed = each(0..120)
  timeout = [50, 120, 499, 750, 2000, 10_000][seed % 6]
  var rng = random.new(seed)
  plan = if rng.chance(0.5) { draw_turnover(edit rng) } else { draw_invented(edit rng) }
  run_and_judge(Scenario {
    ..draw_trouble(seed, plan, edit rng, loss_below: 30),
    page_count: 8,
    timeout,
  })
}
