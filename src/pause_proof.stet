// A proof that one site's requests stay a pause apart, across any number of takeovers.
//
// The command doesn't use this module. A Cluster wires the real Gate and Mandate together, and each
// of its methods is one thing that can happen. They can be called in any order and with any times,
// and the type's claims hold throughout, so `requests_stay_apart` covers every history:
// - A message stays in its list for good, so it may arrive late, many times or never.
// - An owner that crashes or is cut off just takes no more steps, and a keeper's Gate is on disk.
// - Each clock has its own offset. Times are true ones, except inside a Gate or a Mandate.
import ./gate { Gate, Term }
import ./mandate { Mandate, is_majority, request_timeout }
import ./sites { Millis }

data Keeper { gate: Gate, offset: Millis }

data SentPromise { keeper: Int, wait: Millis, sent_at: Millis }
data SentSave { round: Int, wait: Millis, sent_at: Millis }
data SentSaved { keeper: Int, round: Int }

// One term, with the messages to and from it.
type Owner {
  term: Term,
  offset: Millis,
  mandate: Mandate,
  promises: List<SentPromise> = [],
  saves: List<SentSave> = [],
  saveds: List<SentSaved> = [],
  arrivals: List<Millis> = [],  // When its requests reach the site.

  // The rest is history that only the proof needs. The lists have an item for each keeper.
  start: Millis,           // When the wait that it inherited ends.
  told: List<Millis?>,     // The earliest end of a wait that the keeper has sent it.
  granted: List<Millis?>,  // The furthest that the keeper has reserved for it.
  backers: List<Bool>,     // The keepers whose replies last extended its reservation.
}
  claim @told.size
    == @granted.size
    == @backers.size
    == @mandate.promised_by.size
    == @mandate.saved_by.size
  claim @start + @offset <= @mandate.not_before

  // It starts no sooner than its electors said.
  claim every promise in @promises {
    0 <= promise.keeper < @told.size
      and @told[promise.keeper] is some(end)
      and end <= promise.sent_at + promise.wait
  }
  claim every keeper in 0..@told.size {
    if @mandate.promised_by[keeper] { @told[keeper] is some(end) and end <= @start }
  }

  // What it takes to be reserved, most keepers have granted.
  claim every save in @saves {
    save.round < @mandate.round
      or (save.round == @mandate.round
        and save.sent_at + save.wait + @offset == @mandate.round_until)
  }
  claim every saved in @saveds {
    0 <= saved.keeper < @granted.size
      and saved.round <= @mandate.round
      and if saved.round == @mandate.round {
        reaches(@granted[saved.keeper], @mandate.round_until - @offset)
      }
  }
  claim every keeper in 0..@granted.size {
    (if @mandate.saved_by[keeper] { reaches(@granted[keeper], @mandate.round_until - @offset) })
      and (if @backers[keeper] { reaches(@granted[keeper], @mandate.reserved_until - @offset) })
  }
  claim is_majority(@backers)
    or (@arrivals.is_empty() and @mandate.reserved_until <= @mandate.not_before)

  // Its requests and their pauses fit between its start and the end of its reservation.
  claim @mandate.pause >= 0
  claim @arrivals.is_empty() or @mandate.is_elected()
  claim every arrival in @arrivals {
    @start <= arrival and arrival + @mandate.pause + @offset <= @mandate.reserved_until
  }

  // They're a pause apart from each other.
  claim @mandate.is_requesting
    or every arrival in @arrivals { arrival + @mandate.pause + @offset <= @mandate.not_before }
  claim every later in 0..@arrivals.size {
    every earlier in 0..later { @arrivals[earlier] + @mandate.pause <= @arrivals[later] }
  }

spec fn reaches(granted: Millis?, time: Int) -> Bool { granted is some(end) and end >= time }

pub type Cluster { pause: Size, keepers: List<Keeper>, owners: List<Owner> = [] }
  claim every owner in @owners {
    owner.told.size == @keepers.size and owner.mandate.pause == @pause
  }
  claim every a in 0..@owners.size {
    every b in 0..a { @owners[a].term != @owners[b].term }
  }

  // A keeper stands by what it has granted and promised.
  claim every owner in @owners {
    every index, keeper in @keepers {
      (if owner.granted[index] is some(end) { end + keeper.offset <= keeper.gate.quiet_until })
        and (if owner.told[index] is not none { not keeper.gate.latest.is_before(owner.term) })
    }
  }

  // So whatever it tells a term covers all that it ever grants to earlier ones.
  claim every earlier in @owners {
    every later in @owners {
      every keeper in 0..@keepers.size {
        if earlier.term.is_before(later.term)
            and earlier.granted[keeper] is some(granted)
            and later.told[keeper] is some(told) {
          granted <= told
        }
      }
    }
  }

// Any two requests reach the site at least a pause apart, whichever owners sent them.
pub proof fn requests_stay_apart(cluster: Cluster, a: Int, i: Int, b: Int, j: Int) {
  require 0 <= a < cluster.owners.size, 0 <= i < cluster.owners[a].arrivals.size
  require 0 <= b < cluster.owners.size, 0 <= j < cluster.owners[b].arrivals.size
  require a != b or i != j
  claim (cluster.owners[a].arrivals[i] - cluster.owners[b].arrivals[j]).abs() >= cluster.pause

  if cluster.owners[a].term.is_before(cluster.owners[b].term) { takeover_waits(cluster, a, b) }
  if cluster.owners[b].term.is_before(cluster.owners[a].term) { takeover_waits(cluster, b, a) }
}

// A later owner starts only after all that an earlier one has reserved, since some keeper both
// backed the one and elected the other.
proof fn takeover_waits(cluster: Cluster, a: Int, b: Int) {
  require 0 <= a < cluster.owners.size, 0 <= b < cluster.owners.size
  require cluster.owners[a].term.is_before(cluster.owners[b].term)
  require is_majority(cluster.owners[a].backers), cluster.owners[b].mandate.is_elected()
  claim cluster.owners[a].mandate.reserved_until - cluster.owners[a].offset
    <= cluster.owners[b].start
}

pub fn Cluster.new(pause: Size, keeper_offsets: [Millis]) -> Cluster {
  Cluster { pause, keepers: keeper_offsets.map(offset => Keeper { gate: Gate.new(), offset }) }
}

// A crawler never uses a term twice.
pub fn Cluster.begin_term(edit self, term: Term, offset: Millis, time: Millis) {
  if @owners.any(owner => owner.term == term) { return }
  @owners.push(Owner {
    term,
    offset,
    mandate: Mandate.new(@pause, @keepers.size, time + offset),
    start: time,
    told: List.filled(@keepers.size, none),
    granted: List.filled(@keepers.size, none),
    backers: List.filled(@keepers.size, false),
  })
}

pub fn Cluster.keeper_hears_bid(edit self, keeper: Int, owner: Int, time: Millis) {
  clock = time + @keepers[keeper].offset
  wait = @keepers[keeper].gate.promise(@owners[owner].term, clock) else return
  @owners[owner].note_promise(SentPromise { keeper, wait, sent_at: time })
}

fn Owner.note_promise(edit self, promise: SentPromise) {
  end = promise.sent_at + promise.wait
  @told[promise.keeper] = min(end, @told[promise.keeper] else end)
  @promises.push(promise)
}

pub fn Cluster.owner_hears_promise(edit self, owner: Int, message: Int, time: Millis) {
  @owners[owner].hear_promise(message, time)
}

fn Owner.hear_promise(edit self, message: Int, time: Millis) {
  promise = @promises[message]
  if time < promise.sent_at or @mandate.is_elected() { return }
  @mandate.count_promise(promise.keeper, promise.wait, time + @offset)
  @start = @mandate.not_before - @offset
}

pub fn Cluster.owner_begins_round(edit self, owner: Int, with_turn: Bool, time: Millis) {
  @owners[owner].begin_round(with_turn, time)
}

fn Owner.begin_round(edit self, with_turn: Bool, time: Millis) {
  @mandate.begin_round(with_turn, time + @offset)
}

pub fn Cluster.owner_sends_save(edit self, owner: Int, time: Millis) {
  @owners[owner].send_save(time)
}

fn Owner.send_save(edit self, time: Millis) {
  wait = @mandate.round_until - (time + @offset)
  @saves.push(SentSave { round: @mandate.round, wait, sent_at: time })
}

pub fn Cluster.keeper_hears_save(edit self, keeper: Int, owner: Int, message: Int, time: Millis) {
  save = @owners[owner].saves[message]
  if time < save.sent_at { return }
  clock = time + @keepers[keeper].offset
  if @keepers[keeper].gate.reserve(@owners[owner].term, save.wait, clock) {
    @owners[owner].note_saved(keeper, message)
  }
}

fn Owner.note_saved(edit self, keeper: Int, message: Int) {
  save = @saves[message]
  end = save.sent_at + save.wait
  @granted[keeper] = max(end, @granted[keeper] else end)
  @saveds.push(SentSaved { keeper, round: save.round })
}

pub fn Cluster.owner_hears_saved(edit self, owner: Int, message: Int) {
  @owners[owner].hear_saved(message)
}

fn Owner.hear_saved(edit self, message: Int) {
  before = @mandate.reserved_until
  @mandate.count_save(@saveds[message].keeper, @saveds[message].round)
  if @mandate.reserved_until > before { @backers = @mandate.saved_by }
}

// The request takes `delay` to reach the site. One that's lost can only widen a gap.
pub fn Cluster.owner_requests(edit self, owner: Int, time: Millis, delay: Millis) {
  @owners[owner].request(time, delay)
}

fn Owner.request(edit self, time: Millis, delay: Millis) {
  if 0 <= delay <= request_timeout and @mandate.begin_request(time + @offset) {
    @arrivals.push(time + delay)
  }
}

// The answer or the timeout comes once the request has arrived.
pub fn Cluster.owner_hears_answer(edit self, owner: Int, retry_after: Millis, time: Millis) {
  @owners[owner].hear_answer(retry_after, time)
}

fn Owner.hear_answer(edit self, retry_after: Millis, time: Millis) {
  if @arrivals.all(arrival => arrival <= time) { @mandate.end_request(retry_after, time + @offset) }
}
