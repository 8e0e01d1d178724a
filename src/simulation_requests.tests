import ./draws { Rate }
import ./mandate { transit_limit }

// Losses and timeouts

// The last two expects are what the proofs assume of requests.
test "requests and answers are lost and held up, but each ends once, within the timeout" {
  var world = small_world(Faults { loss: 30, late: 50 }, busy: 30)
  for _ in 0..1000 { world.force(0, :fetch(link, rogue)) }
  answers = world.run_for(1000).filter(scheduled => scheduled.event is :answer(_, _))
  requests = world.timelines[0].requests
  heard_count = requests.count(request => request.is_heard)
  expect 650 < requests.size < 750 and 350 < heard_count < 450
  expect 170 < requests.count(request => request.answer is :busy(_)) < 250
  expect requests.any(request => request.time > transit_limit - 20)
  expect answers.count(scheduled => scheduled.event is not :answer(_, :timed_out)) == heard_count

  expect requests.all(request => request.time < transit_limit)
  expect answers.size == 1000 and answers.all(scheduled => match scheduled.event {
    :answer(_, :timed_out) => scheduled.time == default_timeout
    else => scheduled.time < default_timeout
  })
}

// Sends 600 requests at time 0, each in a term of its own, and runs until all are over. Returns
// when and how each ended, by term, and what the site saw.
fn send_burst(timeout: Millis) -> (Map<Term, (Millis, Answer)>, List<Request>) {
  var world = World.start(Scenario {
    seed: 1,
    site_count: 1,
    page_count: 3,
    plan: Plan.calm(1),
    faults: Faults { loss: 10, late: 50 },
    busy: 30,
    timeout,
  })

  for number in 0..600 { world.force(0, :fetch(link, Term { number, crawler: 0 })) }
  var events = world.run_for(1400)
  world.apply(:crash(0))  // It would soon send requests of its own.
  events += world.run_for(10_000)
  expect events.map(scheduled => scheduled.time).is_sorted()

  var ends = Map<Term, (Millis, Answer)>()
  for scheduled in events {
    :answer(fetch, answer) = scheduled.event else continue
    expect not ends.has(fetch.term)
    ends[fetch.term] = (scheduled.time, answer)
  }

  expect ends.size == 600
  (ends, world.timelines[0].requests)
}

// No answer takes ten seconds, so that run shows when each one is back.
test "a timeout decides which answers count, and changes nothing in the site or the network" {
  (true_ends, true_requests) = send_burst(10_000)
  round_trips = true_ends.filter_map((_, end) => if end.1 is :timed_out { none } else { end.0 })
  expect round_trips.any(time => time > 900) and true_requests.any(request => request.time == 50)

  // Some of these are exactly when an answer is back, or just after.
  tie = round_trips[round_trips.size / 2]
  timeout = each(50, 51, 250, 499, 500, 501, 750, 2000, tie, tie + 1)
  (ends, requests) = send_burst(timeout)
  for term, (time, answer) in true_ends {
    expect ends[term] == if time < timeout { (time, answer) } else { (timeout, Answer.timed_out) }
  }

  expect requests.map(request => (request.time, request.answer))
    == true_requests.map(request => (request.time, request.answer))
  expect requests.count(request => request.is_heard) == round_trips.count(time => time < timeout)
}

// Crashes

test "a crash breaks the connection of a request that's under way" {
  is_restarted = each(false, true)
  var world = small_world(busy: 100)
  world.force(0, :fetch(link, rogue))
  world.run_for(1)
  world.apply(:crash(0))
  if is_restarted { world.apply(:restart(0)) }
  world.run_for(default_timeout)
  expect world.timelines[0].requests.size == 1
  expect world.machines[0].crawler.disk == Disk.new(0, world.setup)
}

test "a timeline shows an answer as lost if its crawler crashed before it came" {
  var world = small_world(busy: 100)
  world.force(0, :fetch(link, rogue))
  world.apply(:crash(0))
  world.run_for(default_timeout)
  expect world.timelines[0].requests.map(request => request.is_heard) == [false]
}

// Each site gets one request, and is busy. So a crawler's disk shows which answers it really got.
test "a timeline says that an answer was heard just when its crawler got it" (
  seed: u32,
  loss: Rate,
  late: Rate,
) {
  var rng = random.new(seed)
  var world = World.start(Scenario {
    seed,
    site_count: 30,
    page_count: 1,
    plan: Plan.calm(1),
    faults: Faults { loss, late },
    busy: 100,
  })

  for site in 0..30 {
    world.force(0, :fetch(sites.home(site), rogue))
    world.run_for(rng.below(30))
    if not world.machines[0].is_up() {
      world.apply(:restart(0))
    } else if rng.chance(0.2) {
      world.apply(:crash(0))
    }
  }

  world.run_for(rng.below(default_timeout))
  disk = world.machines[0].crawler.disk
  for site, timeline in world.timelines {
    expect timeline.requests.any(request => request.is_heard) == disk.retry_at.has(site)
  }
}
