// An owner's side of the pause rule: when one crawler, in one term, may send a site a request.
//
// It first needs a promise from most keepers, and waits as long as any of them says. Before each
// request, most keepers must also have agreed to keep later owners away until that request and its
// pause are over. Any two majorities share a keeper, so a later owner always hears of that.
import ./sites { Answer, Millis }

// A request reaches its site within this time of being sent, or never.
pub const transit_limit: Millis = 500

// How long after it's sent a request is sure to be over, for both its crawler and its site.
pub fn request_span(timeout: Millis) -> Millis { max(timeout, transit_limit) }

// How long a reserved turn can be used for. It's short, since a takeover may have to wait it out.
const usual_turn_length: Millis = 600

// How long before the pause ends an owner asks for its next turn.
const turn_lead: Millis = 250

// The times are on the owner's own clock. Each list of votes has an item for each keeper's place.
pub type Mandate {
  pub readonly pause: Millis,
  pub readonly timeout: Millis,
  pub readonly promised_by: List<Bool>,
  pub readonly not_before: Millis,      // The pause, retry delay or inherited wait ends here.
  pub readonly reserved_until: Millis,  // No later owner sends a request before this.
  pub readonly is_requesting: Bool = false,
  pub readonly round: Int = 0,       // The number of the latest round of saving.
  pub readonly round_until: Millis,  // What that round asks the keepers to reserve.
  pub readonly saved_by: List<Bool>,
  turn_length: Millis = usual_turn_length,
}

// How many it takes to be "most keepers".
pub fn majority_of(keeper_count: Size) -> Size { keeper_count / 2 + 1 }

pub fn is_majority(votes: [Bool]) -> Bool { votes.count(vote => vote) >= majority_of(votes.size) }

pub fn Mandate.new(pause: Millis, timeout: Millis, keeper_count: Size, now: Millis) -> Mandate {
  Mandate {
    pause,
    timeout,
    promised_by: List.filled(keeper_count, false),
    not_before: now,
    reserved_until: now,
    round_until: now,
    saved_by: List.filled(keeper_count, false),
  }
}

pub fn Mandate.is_elected(self) -> Bool { is_majority(@promised_by) }

pub fn Mandate.is_round_saved(self) -> Bool { is_majority(@saved_by) }

pub fn Mandate.count_promise(edit self, place: Int, wait: Millis, now: Millis) {
  @promised_by[place] = true
  @wait_until(now + wait)
}

pub fn Mandate.wait_until(edit self, time: Millis) { @not_before = max(@not_before, time) }

// Whether a request that's sent at `time` would be over, with its pause, within the reservation.
fn Mandate.covers(self, time: Millis) -> Bool {
  time + request_span(@timeout) + @pause <= @reserved_until
}

// Whether an owner that has a page to visit should begin a round to reserve its turn.
pub fn Mandate.needs_turn(self, now: Millis) -> Bool {
  not @is_requesting and @not_before <= now + turn_lead and not @covers(max(now, @not_before))
}

// Every round saves the current wait, which is how a retry delay reaches a later owner.
pub fn Mandate.begin_round(edit self, with_turn: Bool, now: Millis) {
  claim @round_until >= @not_before

  @round += 1
  @saved_by = List.filled(@saved_by.size, false)
  @round_until = @not_before
  if with_turn {
    @round_until = max(@round_until, now + @turn_length + request_span(@timeout) + @pause)

    // On a slow network, this turn may be over before it's granted. Then the next one is longer.
    @turn_length *= 2
  }
}

pub fn Mandate.count_save(edit self, place: Int, round: Int) {
  if round != @round { return }
  @saved_by[place] = true
  if @is_round_saved() { @reserved_until = max(@reserved_until, @round_until) }
}

// Returns whether a request may be sent now. If so, the caller has to send it at once.
pub fn Mandate.begin_request(edit self, now: Millis) -> Bool {
  claim result == (@is_elected() and not old @is_requesting and now >= @not_before and @covers(now))

  if not @is_elected() or @is_requesting or now < @not_before or not @covers(now) { return false }
  @is_requesting = true
  @turn_length = usual_turn_length
  true
}

// An answer shows that its request has arrived. One that's given up on may still be on its way.
pub fn Mandate.arrived_by(self, answer: Answer, now: Millis) -> Millis {
  if answer is :timed_out { now - @timeout + request_span(@timeout) } else { now }
}

// The pause is counted from a time by which the request has arrived, if it ever does.
pub fn Mandate.end_request(edit self, retry_after: Millis, arrived_by: Millis) {
  claim @not_before >= arrived_by + @pause and @not_before >= arrived_by + retry_after

  @is_requesting = false
  @wait_until(arrived_by + max(@pause, retry_after))
}
