// Runs the crawlers against the invented web, one event at a time. The seed decides everything.
//
// This file has the machines, their messages and the incidents. Each part has one more subject.
part simulation_requests, simulation_replacements, simulation_ending, simulation_audit

import random { Rng }
import ./agenda { Agenda }
import ./audit { Audit }
import ./book { Book }
import ./crawler { Crawler, Disk, Setup }
import ./gate { Term }
import ./inventory { Inventory }
import ./mandate
import ./messages { Effect, Message, Takeover }
import ./network { Faults, Network, Percent }
import ./plan { Action, Incident, Plan }
import ./roster { Roster }
import ./sites { Answer, Content, Count, Millis, Url, Web }
import ./timeline { Request, TakeoverRecord, Timeline }

const tick_interval: Millis = 25
const check_interval: Millis = 500

// A watcher is called after this many events. Most take less time than reading the real clock, but
// in a large run one can take a good part of a second, and many fall in the same millisecond.
const events_per_status = 64

pub const default_timeout: Millis = 500

pub data Scenario {
  seed: Int,
  site_count: Count,
  page_count: Count,
  plan: Plan,
  faults: Faults = Faults {},
  busy: Percent = 0,                  // How many requests a site answers with a retry delay.
  timeout: Millis = default_timeout,  // How long a crawler waits for an answer.
}

pub data Replacement { keeper: Int, newcomer: Int, done_at: Millis? = none }

pub data Run {
  web: Web,
  keeper_count: Count,
  keepers_in_touch: Int,  // The largest group that's up at the end, and that no split separates.
  incidents: List<Incident>,  // Those that happened before the run ended.
  replacements: List<Replacement>,
  timelines: List<Timeline>,  // There's one for each site.
  inventory: Inventory,
  audit: Audit,
  ended_at: Millis,
  is_finished: Bool,
}

// How far a run that's under way has come.
pub data Status { time: Millis, pages_answered: Int }

type Event =
  | tick(crawler: Int)
  | delivery(from: Int, to: Int, Message)
  | arrival(Fetch)
  | answer(Fetch, Answer)
  | incident(Action)
  | check

// Every machine's clock runs at the true rate, but is set differently.
// While it's down, only its crawler's disk counts.
data Machine { crawler: Crawler, clock_offset: Millis, up_since: Millis? }

fn Machine.is_up(self) -> Bool { @up_since is not none }

fn Machine.book(self, site: Int) -> read Book { @crawler.disk.replicas[site].book }

type World {
  // What the scenario decides.
  web: Web,
  busy: Percent,
  setup: Setup,
  network: Network,
  rng: Rng,

  // How things stand.
  now: Millis = 0,
  agenda: Agenda<Event> = Agenda.new(),
  machines: List<Machine> = [],
  split_off: List<Int> = [],
  succession: Succession,

  // What has happened, for the report.
  incidents: List<Incident> = [],
  timelines: List<Timeline>,
  audit: Audit,

  // What decides when the run is over.
  headway: Headway,
  loose_ends: List<(Int, Url)> = [],  // Addresses that were waiting in a site's book.
}

// `watch` is called very often. It can't affect the run, which has no other way to the outside.
pub fn run(scenario: Scenario, watch: fn(Status) = ignore) -> Run uses nothing {
  var world = World.start(scenario)
  world.run_to_end(watch)
}

pub fn ignore(_status: Status) {}

fn World.start(scenario: Scenario) -> World {
  var rng = random.stream(scenario.seed, 0)
  web = sites.invent(scenario.site_count, scenario.page_count, edit rng)
  keeper_count = scenario.plan.keeper_count
  var world = World {
    web,
    busy: scenario.busy,
    setup: Setup {
      pauses: web.sites.map(site => site.pause),
      keeper_count,
      timeout: scenario.timeout,
    },
    network: Network.new(scenario.faults, random.stream(scenario.seed, 1)),
    rng,
    audit: Audit.new(web, keeper_count),
    timelines: List.filled(scenario.site_count, Timeline {}),
    succession: Succession { roster: Roster.first(keeper_count) },
    headway: Headway.new(scenario.plan),
  }

  for _ in 0..keeper_count { world.add_machine() }
  for incident in scenario.plan.incidents {
    world.schedule(incident.time, :incident(incident.action))
  }

  world.schedule(check_interval, :check)
  world
}

fn World.run_to_end(edit self, watch: fn(Status) = ignore) -> Run {
  var event_count = 0
  loop {
    outcome = @advance()
    event_count += 1
    if event_count % events_per_status == 0 {
      watch(Status { time: @now, pages_answered: @headway.page_count })
    }

    if outcome is some(end) { return @close(end) }
  }
}

// Handles the next event, and says if that ends the run. Without `inline`, a large run takes about
// a quarter longer.
inline fn World.advance(edit self) -> ignorable Outcome? {
  next = @agenda.pop() else panic("a check is always scheduled")
  @now = next.time
  match next.event {
    :tick(id) => {
      @step(id, (edit crawler, clock, edit out) => crawler.tick(clock, edit out))
      @schedule(tick_interval, :tick(id))
    }
    :delivery(from, to, message) => if @split_off.has(from) == @split_off.has(to) {
      @step(to, (edit crawler, clock, edit out) => crawler.receive(from, message, clock, edit out))
      if message is :copies(_, _) { @finish_replacement_if_done() }
    }
    :arrival(fetch) => @serve(fetch)
    :answer(fetch, answer) => @deliver_answer(fetch, answer)
    :incident(action) => @apply(action)
    :check => {
      @schedule(check_interval, :check)
      return @check_for_end()
    }
  }

  none
}

fn World.schedule(edit self, delay: Millis, take event: Event) { @agenda.add(@now + delay, event) }

fn World.add_machine(edit self) {
  id = @machines.size
  clock_offset = @rng.below(3_600_000)
  started = Crawler.start(id, @setup, Disk.new(id, @setup), @now + clock_offset)
  @machines.push(Machine { crawler: started, clock_offset, up_since: @now })
  @schedule(@rng.below(tick_interval), :tick(id))
  @tell_roster(id)
}

fn World.apply(edit self, action: Action) {
  @incidents.push(Incident { time: @now, action })
  match action {
    :join => @add_machine()
    :replace(keeper) => @add_newcomer(keeper)
    :crash(id) => @machines[id].up_since = none
    :restart(id) => {
      edit machine = @machines[id]
      machine.crawler = Crawler.start(id, @setup, machine.crawler.disk, @now + machine.clock_offset)
      machine.up_since = @now
      @tell_roster(id)
    }
    :split(side) => @split_off = side
    :heal => @split_off = []
  }
}

// Lets one crawler act, if it's up, by its own clock, and carries out what it asks for.
fn World.step(edit self, id: Int, act: fn(edit Crawler, Millis, edit List<Effect>)) {
  var out = List<Effect>()
  edit machine = @machines[id]
  if not machine.is_up() { return }
  act(edit machine.crawler, @now + machine.clock_offset, edit out)
  for effect in take out {
    match take effect {
      :send(to, message) => @send(id, to, message)
      :fetch(url, term) => @begin_fetch(url, term)
      :took_over(takeover) => @note_takeover(takeover)
    }
  }
}

fn World.send(edit self, from: Int, to: Int, take message: Message) {
  @audit_message(from, message)

  // What a crawler says to itself doesn't cross the network.
  delays: List<Millis> = if from == to { [0] } else { @network.message_delays() }

  // The last delivery takes the message itself, so most messages are never copied.
  [.., last] = delays else return
  for delay in delays[..delays.size - 1] { @schedule(delay, :delivery(from, to, message)) }
  @schedule(last, :delivery(from, to, message))
}

fn World.note_takeover(edit self, takeover: Takeover) {
  @audit.on_takeover(takeover)
  @timelines[takeover.site].takeovers.push(TakeoverRecord {
    time: @now,
    crawler: takeover.term.crawler,
    visited: takeover.book.entries.count((_, progress) => progress is :visited(_)),
    queued: takeover.book.waiting().count(url => url.site == takeover.site),
    wait: takeover.wait,
  })
}
