import ./draws { draw_turnover, run_with }
import ./helpers { reachable }
import ./models { all_requests, expect_complete, has_missed_delay, largest_group }

fn Run.done_times(self) -> List<Millis?> { @replacements.map(replacement => replacement.done_at) }

// Whole crawls

test "a crawl outlives all of its first keepers, whether they're up, down or cut off" {
  incidents = each(
    "crash:1@5s replace:1@8s crash:2@15s replace:2@18s crash:3@25s replace:3@28s",
    "replace:1@3s replace:2@3s replace:3@3s crash:1@9s crash:2@9s crash:3@9s join@10s",
    "split:1@4s replace:1@5s split:1,2@8s replace:2@9s split:1,2,3@12s replace:3@13s",
  )
  crawl = run_with(incidents, each(0..5), busy: 10)
  expect_complete(crawl)
  expect crawl.done_times().count(time => time is not none) == 3
}

test "replacements cost no repeated request and no missed retry delay" {
  crawl = run_with("replace:1@5s replace:2@5s replace:4@9s replace:3@13s", each(0..20), busy: 30)
  expect_complete(crawl)
  expect not has_missed_delay(crawl)
  expect all_requests(crawl).count(request => request.answer is :content(_))
    == reachable(crawl.web).size
}

test "a newcomer that's down holds up later replacements, but not the crawl" {
  crawl = run_with("replace:1@5s replace:2@5s crash:4@{each(5000, 5100, 5240)}ms", each(0..5))
  expect_complete(crawl)
  expect crawl.done_times() == [none, none]
}

test "a newcomer that was down when its turn came carries on when it restarts" {
  crawl = run_with("replace:1@5s replace:2@5s crash:5@5s restart:5@12s", 1)
  expect_complete(crawl)
  expect crawl.done_times() is [some(first), some(second)]
    and 5000 < first <= 10_000
    and 12_000 < second <= 17_000
}

// Each site is always busy, so the crawl outlasts its incidents.
test "on a faultless network, a newcomer that's with most keepers is done within five seconds" {
  set_time_limit(120s)
  seed = each(0..150)
  var rng = random.new(seed)
  plan = draw_turnover(edit rng)
  var world = World.start(Scenario { seed, site_count: 2, page_count: 1, plan, busy: 100 })
  world.run_for((plan.incidents.last()?.time else 0) + 60_000)
  crawl = world.close(:stuck)
  expect crawl.audit.breaches == []

  times = plan.incidents.map(incident => incident.time)
  var turn_at: Millis? = 0
  for index, incident in plan.incidents.filter(incident => incident.action is :replace(_)) {
    Replacement { newcomer, done_at, .. } = crawl.replacements[index]
    previous = replace(edit turn_at, done_at)
    expect done_at is none
      or (previous is some(time) and max(time, incident.time) < (done_at else 0))
    start = max(incident.time, previous else continue)

    for from in [start] + times.filter(time => time > start) {
      moments = [from] + times.filter(time => from < time <= from + 5000)
      if moments.all(time => 2 * largest_group(crawl, time, [newcomer]) > plan.keeper_count) {
        expect done_at is some(time) and time <= from + 5000
      }
    }
  }
}

// One replacement, step by step

test "only the newcomer is told of a replacement, and who the keepers are is told at a start" {
  var world = small_world(Faults { loss: 100 })
  for action in [Action.replace(0), :replace(1), :join, :crash(2), :restart(2)] {
    world.apply(action)
  }

  world.run_for(5000)
  expect world.machines.map(machine => machine.crawler.disk.roster.epoch) == [0, 0, 0, 1, 0, 0]

  world = small_world()
  for action in [Action.crash(0), :replace(0)] { world.apply(action) }
  world.run_for(5000)
  for action in [Action.restart(0), :join] { world.apply(action) }
  expect world.machines.all(machine => machine.crawler.disk.roster.keepers == [3, 1, 2])
}

// The old keeper and one other are a majority of the old keepers, but not of the new ones.
test "a save from before a replacement can't get a majority after it, however late it arrives" {
  var world = small_world()
  world.apply(:split([0]))
  world.apply(:replace(0))
  world.run_for(1000)
  expect world.succession.roster.keepers == [3, 1, 2]
  for keeper in 0..3 {
    world.force(keeper, :send(keeper, :ask(0, rogue, save_of_link)))
  }

  world.run_for(100)
  expect world.machines.map(machine => machine.book(0).has(link)) == [true, false, false, false]
}

test "a link that only the old keeper and one other saved reaches the newcomer" {
  var world = small_world()
  world.force_save([0, 1])
  world.apply(:crash(each(0..3)))
  world.apply(:replace(0))
  world.run_for(1000)
  expect world.succession.roster.keepers == [3, 1, 2] and world.machines[3].book(0).has(link)
}
