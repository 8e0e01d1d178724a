// A keeper's side of the pause rule: who may own a site, and how long a new owner has to wait.
//
// Crawlers' clocks don't agree, so only lengths of time go in and out. A message that's slow can
// then make a wait end later, but never sooner.
import ./sites { Millis }

// One attempt by one crawler to own a site. No term is used twice, and the later one wins.
// Only the keepers of its epoch vote on it, and it's later than every term of an earlier epoch.
pub data Term { epoch: Size = 0, number: Int, crawler: Int }

pub fn Term.is_before(self, other: Term) -> Bool {
  if @epoch != other.epoch { return @epoch < other.epoch }
  @number < other.number or (@number == other.number and @crawler < other.crawler)
}

pub type Gate {
  pub readonly latest: Term = Term { number: 0, crawler: 0 },
  pub readonly quiet_until: Millis = 0,  // This is on the keeper's own clock.
}

pub fn Gate.new() -> Gate { Gate {} }

// Shuts out all earlier terms, and returns how long the claimant has to leave the site alone.
// Returns none if a later term has been here.
pub fn Gate.promise(edit self, term: Term, now: Millis) -> Millis? {
  claim (result is none) == term.is_before(old @latest)
  claim @latest == if result is none { old @latest } else { term }
  claim @quiet_until == old @quiet_until
  claim if result is some(wait) { now + wait == max(now, @quiet_until) }

  if term.is_before(@latest) { return none }
  @latest = term
  max(@quiet_until - now, 0)
}

// Agrees to keep later owners away for `wait`. Returns false if a later term has been here.
pub fn Gate.reserve(edit self, term: Term, wait: Millis, now: Millis) -> Bool {
  claim result == not term.is_before(old @latest)
  claim @latest == if result { term } else { old @latest }
  claim @quiet_until == if result { max(old @quiet_until, now + wait) } else { old @quiet_until }

  if term.is_before(@latest) { return false }
  @latest = term
  @wait_until(now + wait)
  true
}

pub fn Gate.wait_until(edit self, time: Millis) { @quiet_until = max(@quiet_until, time) }
