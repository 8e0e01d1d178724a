// The rules, proved of whole crawlers, in every history.
//
// The command doesn't use this module, but a Cluster runs the same Crawler, by the same five calls,
// and adds no logic of its own. Each method is one thing that can happen. They can be called in any
// order, and the type's claim holds throughout, so the theorems below cover every history:
// - A message stays in the log for good, so it may arrive late, many times or never.
// - A crawler that's down, cut off or yet to join just takes no steps. A restart keeps its disk.
// - Each clock has its own offset, and runs at the true rate. Times here are true ones.
// - A request reaches its site within `transit_limit`. One that's lost could only widen a gap.
// - The timeout may be any length, so a crawler can give up on a request that's still on its way.
//
// The parts have the argument. Read cluster_pledges.stet for why a takeover is safe, and then
// cluster_rosters.stet for why a replacement is.
part cluster_invariants, cluster_pledges, cluster_rosters

import ./crawler { Crawler, Disk, Input, Setup }
import ./fact { Fact }
import ./gate { Term }
import ./mandate { transit_limit }
import ./messages { Effect }
import ./roster { Roster }
import ./sites { Answer, Millis, Url }
import ./tenure { Tenure }

pub type Delay = Millis where 0 <= it <= transit_limit

data Node { crawler: Crawler, offset: Millis }

// Something that a crawler did. If it's a request, it takes `delay` to reach its site.
data Entry { node: Int, time: Millis, effect: Effect, delay: Delay }

data State {
  setup: Setup,
  nodes: List<Node>,
  rosters: List<Roster>,  // There's one for each epoch that has begun.
  log: List<Entry> = [],
  answered: Set<Int> = Set(),  // The positions in the log of the requests that have ended.
  now: Millis = 0,
}

pub type Cluster { state: State }
  claim @state.is_sound()
  claim @state.keeps_places_apart()

  // A pledge that most keepers vouch for stays that way.
  claim every method {
    every pledge: Pledge {
      if is_most((old @state).vouchers(pledge)) { is_most(@state.vouchers(pledge)) }
    }
  }

// Any two requests reach a site at least its pause apart, whoever sent them.
pub proof fn requests_stay_apart(cluster: Cluster, site: Int, a: Int, b: Int) {
  require 0 <= a < b < cluster.state.log.size
  require cluster.state.log[a].requests(site), cluster.state.log[b].requests(site)
  claim (cluster.state.log[a].arrival() - cluster.state.log[b].arrival()).abs()
    >= cluster.state.pause(site)

  takeover_waits(cluster.state, a, b)
  takeover_waits(cluster.state, b, a)
}

// No later owner sends a request while an earlier one could still be waiting for its answer, which
// may bring a retry delay.
pub proof fn takeovers_outwait_timeouts(cluster: Cluster, a: Int, b: Int) {
  require 0 <= a < cluster.state.log.size, 0 <= b < cluster.state.log.size
  claim if cluster.state.log[a].effect is :fetch(url, earlier)
      and cluster.state.log[b].effect is :fetch(other_url, later)
      and url.site == other_url.site
      and earlier.is_before(later) {
    cluster.state.log[a].time + cluster.state.setup.timeout <= cluster.state.log[b].time
  }

  takeover_waits(cluster.state, a, b)
}

// From the moment that an owner acknowledges a link, it can't be lost.
pub proof fn acknowledged_links_survive(cluster: Cluster, at: Int, term: Term, url: Url) {
  require 0 <= at < cluster.state.log.size, cluster.state.log[at].acknowledges(term, url)

  // Most of the present keepers have it on disk, and none of them is counted twice.
  claim is_most(cluster.state.copies(url))
  claim every place in 0..cluster.state.setup.keeper_count {
    every other in 0..place {
      cluster.state.present_keeper(other) != cluster.state.present_keeper(place)
    }
  }

  // Every later owner of its site took over with it, and still has it.
  claim every entry in cluster.state.log {
    if entry.effect is :took_over(takeover)
        and takeover.site == url.site
        and term.is_before(takeover.term) {
      takeover.book.has(url)
    }
  }

  claim every node in cluster.state.nodes {
    if node.crawler.tenures.get(url.site) is some(owner)
        and term.is_before(owner.term)
        and owner.mandate.is_elected() {
      owner.knows(:link(url))
    }
  }

  state = cluster.state
  pledge = Pledge { site: url.site, term, fact: :link(url) }
  prove is_most(state.vouchers(pledge))
  prove every place, vouches in state.vouchers(pledge) {
    if vouches { state.vouches(state.present_keeper(place), pledge) }
  } by {
    heirs_vouch(state, pledge, state.rosters.size - 1, place)
    heirs_vouch(state, pledge, state.rosters.size - 2, place)
  }

  most_of_more(state.vouchers(pledge), state.copies(url))
  not_both(state, pledge)

  prove every id in 0..state.nodes.size {
    if state.nodes[id].crawler.tenures.get(url.site) is some(owner)
        and term.is_before(owner.term)
        and owner.mandate.is_elected() {
      owner.knows(:link(url))
    }
  } by {
    if state.nodes[id].crawler.tenures.get(url.site) is some(owner) {
      elected_in_ignorance(state, owner.term, pledge)
    }
  }
}

// When an owner has heard most keepers save a wait, such as a retry delay, they vouch for it.
pub proof fn saved_waits_are_vouched_for(cluster: Cluster, site: Int, term: Term, until: Int) {
  require cluster.state.owner(site, term) is some(owner)
    and owner.mandate.is_round_saved()
    and owner.is_saving(:quiet_until(until + cluster.state.nodes[term.crawler].offset))
  claim is_most(cluster.state.vouchers(Pledge { site, term, fact: :quiet_until(until) }))

  pledge = Pledge { site, term, fact: :quiet_until(until) }
  if cluster.state.owner(site, term) is some(owner) {
    most_of_more(owner.mandate.saved_by, cluster.state.vouchers(pledge))
  }
}

// No later owner sends a request during a wait that most keepers vouch for.
pub proof fn saved_waits_bind(cluster: Cluster, site: Int, term: Term, until: Int) {
  require is_most(cluster.state.vouchers(Pledge { site, term, fact: :quiet_until(until) }))
  claim every entry in cluster.state.log {
    if entry.effect is :fetch(url, later) and url.site == site and term.is_before(later) {
      entry.time >= until
    }
  }

  pledge = Pledge { site, term, fact: :quiet_until(until) }
  prove cluster.state.honors(pledge)
  not_both(cluster.state, pledge)  // Such a request would mean that most keepers had withheld it.
}

spec fn Entry.acknowledges(self, term: Term, url: Url) -> Bool {
  @effect is :send(_, :acknowledged(owner, batch)) and owner == term and batch.urls.has(url)
}

// A newcomer has the place from the moment that its replacement is done.
spec fn State.present_keeper(self, place: Int) -> Int {
  latest = @rosters.size - 1
  is_under_way = latest > 0 and not @has_copies(@keeper(latest, place))
  @keeper(if is_under_way { latest - 1 } else { latest }, place)
}

// For each of the present keepers, whether its disk has the link.
spec fn State.copies(self, url: Url) -> [Bool] {
  range_list(0, @setup.keeper_count).map(place => {
    keeper = @present_keeper(place)
    0 <= keeper < @nodes.size
      and @nodes[keeper].crawler.disk.replicas.get(url.site) is some(replica)
      and replica.book.has(url)
  })
}

spec fn Entry.requests(self, site: Int) -> Bool { @effect is :fetch(url, _) and url.site == site }

spec fn Entry.arrival(self) -> Int { @time + @delay }

// When a request has both arrived and run out of time.
spec fn State.over_at(self, request: Entry) -> Int {
  max(request.arrival(), request.time + @setup.timeout)
}

spec fn State.pause(self, site: Int) -> Int {
  if 0 <= site < @setup.pauses.size { @setup.pauses[site] } else { 0 }
}

// There's a crawler for each offset.
pub fn Cluster.new(setup: Setup, offsets: [Millis]) -> Cluster {
  require setup.pauses.all(pause => pause >= 0)

  nodes = List.filled_by(offsets.size, id => {
    Node {
      crawler: Crawler.start(id, setup, Disk.new(id, setup), offsets[id]),
      offset: offsets[id],
    }
  })

  Cluster { state: State { setup, nodes, rosters: [Roster.first(setup.keeper_count)] } }
}

pub fn Cluster.wait(edit self, length: Size) { @state.now += length }

pub fn Cluster.restart(edit self, id: Int) {
  clock = @state.clock(id)
  edit node = @state.nodes[id]
  node.crawler = Crawler.start(id, @state.setup, node.crawler.disk, clock)

  // To the proof, this is a tick that lets go of every site.
  proof step_keeps_rules(old @state, @state, id, :tick)
}

// A replacement gets under way. The one before must be done, and the newcomer must have no copies.
pub fn Cluster.replace(edit self, keeper: Int, newcomer: Int) {
  latest = @state.rosters[@state.rosters.size - 1]
  is_done = latest.keepers.all(id => @state.has_copies(id))
  if not is_done or @state.nodes[newcomer].crawler.disk.copied_from.has(true) { return }
  @state.rosters.push(latest.replacing(keeper, newcomer))
  proof replacing_keeps_rules(old @state, @state, newcomer)
}

// A crawler is told of a roster from outside. Here that can be any crawler, and any roster so far.
pub fn Cluster.tell(edit self, id: Int, epoch: Int) {
  clock = @state.clock(id)
  roster = @state.rosters[epoch]
  @state.nodes[id].crawler.on_roster(roster, clock)
  proof step_keeps_rules(old @state, @state, id, :message(id, :roster(roster)))
}

// A tick sends a site at most one request, so one `delay` is enough to cover every history.
pub fn Cluster.tick(edit self, id: Int, delay: Delay) {
  var out = List<Effect>()
  clock = @state.clock(id)
  @state.nodes[id].crawler.tick(clock, edit out)
  @state.record(id, out, delay)
  proof step_keeps_rules(old @state, @state, id, :tick)
}

// The message at this position in the log arrives.
pub fn Cluster.deliver(edit self, at: Int) {
  entry = @state.log[at]
  :send(id, message) = entry.effect else return
  spec input = Input.message(entry.node, message)
  var out = List<Effect>()
  clock = @state.clock(id)
  @state.nodes[id].crawler.receive(entry.node, message, clock, edit out)
  @state.record(id, out, 0)
  proof step_keeps_rules(old @state, @state, id, input)
}

// The request at this position is answered or times out. That happens once.
pub fn Cluster.answer(edit self, at: Int, answer: Answer) {
  entry = @state.log[at]
  :fetch(url, term) = entry.effect else return
  if not @state.may_end(entry, answer) or @state.answered.has(at) { return }
  clock = @state.clock(entry.node)
  @state.answered.add(at)
  @state.nodes[entry.node].crawler.on_answer(url.site, term, answer, clock)
  proof step_keeps_rules(old @state, @state, entry.node, :answer(url.site, term, answer))
}

// A request can end before it has arrived only by running out of time.
fn State.may_end(self, request: Entry, answer: Answer) -> Bool {
  @now >= request.time + request.delay
    or (answer is :timed_out and @now >= request.time + @setup.timeout)
}

fn State.has_copies(self, id: Int) -> Bool {
  0 <= id < @nodes.size and @nodes[id].crawler.disk.has_copies()
}

fn State.clock(self, id: Int) -> Millis { @now + @nodes[id].offset }

fn State.record(edit self, id: Int, effects: [Effect], delay: Delay) {
  @log.append(effects.map(effect => Entry { node: id, time: @now, effect, delay }))
}
