// How to drive a World by hand, which the tests of its parts do too. And since a kinder world would
// pass all of src/crawls.tests, these tests check that it's as harsh as it's said to be.
import ./agenda { Scheduled }
import ./helpers { book_with }
import ./keeper { Ask, Save }
import ./peers

const rogue = Term { number: 1, crawler: 0 }
const link = Url { site: 0, path: 1 }
const save_of_link = Ask.save(Save { round: 1, changes: book_with(link), wait: 0 })

// One site and three keepers. None of them asks for the site by itself in the first 1.5 s.
fn small_world(faults: Faults = Faults {}, busy: Percent = 0) -> World {
  World.start(Scenario { seed: 1, site_count: 1, page_count: 3, plan: Plan.calm(3), faults, busy })
}

// Returns the events that came up.
fn World.run_for(edit self, length: Millis) -> ignorable List<Scheduled<Event>> {
  end = @now + length
  var events = List<Scheduled<Event>>()
  while @agenda.peek() is some(next) and next.time <= end {
    events.push(next)
    @advance()
  }

  @now = end
  events
}

// Has a crawler do this, whatever its rules say.
fn World.force(edit self, id: Int, effect: Effect) {
  @step(id, (edit _crawler, _clock, edit out) => out.push(effect))
}

// Has `keepers` save the link for the rogue, with no wait.
fn World.force_save(edit self, keepers: [Int]) {
  for keeper in keepers { @force(0, :send(keeper, :ask(0, rogue, save_of_link))) }
  @run_for(100)
}

// Runs a crawl, and also returns when each site's requests were sent, in the order that they came.
pub fn run_noting_departures(scenario: Scenario) -> (Run, List<List<Millis>>) {
  var world = World.start(scenario), sent_at = List.filled(scenario.site_count, List<Millis>())
  loop {
    if world.agenda.peek()?.event is some(:arrival(fetch)) {
      sent_at[fetch.url.site].push(fetch.sent_at)
    }

    if world.advance() is some(outcome) { return (world.close(outcome), sent_at) }
  }
}

// Messages

// Has crawler 0 send `count` numbered saves to keeper `to`. Returns the numbers in the order that
// they came, and how many replies then came back.
fn World.exchange(edit self, to: Int, count: Int) -> (List<Int>, Int) {
  probe = Term { number: 0, crawler: 0 }
  for round in 0..count {
    @force(0, :send(to, :ask(0, probe, :save(Save { round, changes: Book.new(), wait: 0 }))))
  }

  var rounds = List<Int>(), reply_count = 0
  for scheduled in @run_for(6000) {
    match scheduled.event {
      :delivery(0, _, :ask(_, term, :save(save))) if term == probe => rounds.push(save.round)
      :delivery(_, 0, :reply(_, term, _)) if term == probe => reply_count += 1
      else => {}
    }
  }

  (rounds, reply_count)
}

test "a message is delivered once, twice or never, as the faults say" {
  (faults, copies) = each((Faults {}, 1), (Faults { repeats: 100 }, 2), (Faults { loss: 100 }, 0))
  var world = small_world(faults)
  (rounds, reply_count) = world.exchange(1, 1)
  expect rounds.size == copies and reply_count == copies * copies
}

test "messages overtake each other, and a late one can outlast a peer's patience" {
  var world = small_world(Faults { late: 100 })
  expect not world.exchange(1, 20).0.is_sorted()
  for _ in 0..20 { world.force(0, :send(1, :ask(0, rogue, :take_over))) }
  world.run_for(peers.silence_limit)
  expect world.run_for(1500).any(
    scheduled => scheduled.event is :delivery(0, 1, :ask(_, term, :take_over)) and term == rogue
  )
}

test "a split stops messages across it, and no others, until it heals" {
  (cut_off, reply_count) = each((0, 0), (1, 0), (2, 1))
  var world = small_world()
  world.apply(:split([cut_off]))
  expect world.exchange(1, 1).1 == reply_count
  world.apply(:heal)
  expect world.exchange(1, 1).1 == 1
}

// Machines

// What a crawler's clock reads when it next acts, or none if it can't act.
fn World.read_clock(edit self, id: Int) -> Millis? {
  var reading: Millis? = none
  @step(id, (edit _crawler, clock, edit _out) => reading = clock)
  reading
}

test "clocks are set far apart, run at the true rate, and survive a restart" {
  var world = small_world()
  world.apply(:join)
  var readings = List<Millis>()
  for id in 0..4 {
    readings.push(world.read_clock(id) else panic("every crawler is up"))
  }

  in_order = readings.sorted()
  for index in 1..4 { expect in_order[index] - in_order[index - 1] > 10_000 }

  world.apply(:crash(1))
  world.run_for(700)
  world.apply(:restart(1))
  for id, reading in readings { expect world.read_clock(id) == reading + 700 }
}

test "a crashed crawler does nothing, and restarts with only its disk" {
  var world = World.start(Scenario { seed: 1, site_count: 3, page_count: 20, plan: Plan.calm(3) })
  world.run_for(2000)
  world.apply(:crash(1))
  crashed = world.machines[1].crawler
  expect crashed.tenures.size == 1 and crashed.disk != Disk.new(1, world.setup)
  world.run_for(100)
  expect not world.run_for(6000).any(scheduled => scheduled.event is :delivery(1, _, _))

  world.apply(:restart(1))
  restarted = world.machines[1].crawler
  expect restarted.disk == crashed.disk and restarted.tenures.is_empty()
}

// What crawlers are told, and what is recorded

test "every crawler has the timeout, though it joins, replaces a keeper or restarts" {
  plan = Plan.calm(3)
  var world = World.start(Scenario { seed: 1, site_count: 5, page_count: 20, plan, timeout: 750 })
  world.run_for(3000)
  for action in [Action.join, :replace(0), :crash(1), :restart(1)] { world.apply(action) }
  world.run_for(5000)
  for machine in world.machines {
    expect machine.crawler.tenures.values().map(owner => owner.mandate.timeout) == [750]
  }
}

// The proofs take the pauses from the Setup, and the audit takes them from the web.
test "crawlers are told each site's own pause" {
  world = World.start(Scenario { seed: 1, site_count: 40, page_count: 1, plan: Plan.calm(3) })
  expect world.setup
    == Setup { pauses: world.web.sites.map(site => site.pause), keeper_count: 3, timeout: 500 }
  expect world.machines.all(machine => machine.crawler.setup == world.setup)
  expect Set.of(world.setup.pauses).size >= 5
}

test "a takeover's queue doesn't count links that are on their way to other sites" {
  var world = small_world(), book = Book.new()
  book.note(sites.home(0), :visited(:page(2)))
  book.note(link, :waiting)
  book.note(sites.home(1), :waiting)
  world.force(0, :took_over(Takeover { site: 0, term: rogue, book, wait: 0 }))
  expect world.timelines[0].takeovers
    == [TakeoverRecord { time: 0, crawler: 0, visited: 1, queued: 1, wait: 0 }]
}
