// The joins, replacements, crashes and splits that happen during a run, whether given or invented.
import random { Rng }
import time
import ./mandate
import ./roster { Roster }
import ./sites { Count, Millis }

// Crawlers are numbered from 0 here, and from 1 wherever a user sees them.
pub type Action =
  | join
  | replace(Int)  // A crawler joins, and is to become a keeper in place of this one.
  | crash(Int)
  | restart(Int)
  // These can only reach each other, and the sites. It replaces an earlier split.
  | split(List<Int>)
  | heal

pub fn Action.adds_crawler(self) -> Bool { self is :join | :replace(_) }

pub data Incident { time: Millis, action: Action }

pub type Mistake = no_such_crawler | not_keeper | already_down | not_down | not_split

pub data Impossible { incident: Incident, mistake: Mistake }

// The longest Duration, which stands for any longer time.
const endless = Duration.from_ms(Int.max_value())

// Reads text such as "join@8s", "crash:2@15s" or "split:1,4@1m". Its time may be of any length.
pub fn parse(text: Str) -> (Duration, Action)? {
  (what, some(when)) = text.cut('@') else return none
  action: Action = match what.cut(':') {
    ("join", none) => :join
    ("heal", none) => :heal
    ("replace", some(number)) => :replace(try parse_crawler(number))
    ("crash", some(number)) => :crash(try parse_crawler(number))
    ("restart", some(number)) => :restart(try parse_crawler(number))
    ("split", some(numbers)) => {
      var side = List<Int>()
      for number in numbers.split(',') { side.push_unique(try parse_crawler(number)) }
      :split(side)
    }
    else => return none
  }

  (try parse_time(when), action)
}

// Whether the text is meant as a replacement, even if the rest of it can't be read.
pub fn is_replacement(text: Str) -> Bool { text.cut(':') is ("replace", some(_)) }

fn parse_time(text: Str) -> Duration? {
  if time.parse_duration(text) is some(length) {
    return if length < 0s { none } else { length }
  }

  // If it can be read with smaller numbers, then it's only too long for a Duration.
  shorter = try time.parse_duration(shrink_numbers(text))
  if shorter > 0s { endless } else { none }
}

// Replaces each run of digits with a 1.
fn shrink_numbers(text: Str) -> Text {
  var shrunk = ""
  for char in text.chars {
    if not char.is_digit() {
      shrunk.push_char(char)
    } else if not shrunk.ends_with("1") {
      shrunk.add("1")
    }
  }

  shrunk
}

// The report calls crawler 2 "c2", so that's accepted too.
fn parse_crawler(text: Str) -> Int? {
  number = try text.trim_prefix("c").parse_digits(10)
  (try Count.of(number)) - 1
}

// Incidents in order of time, each of which is possible when it comes.
pub type Plan {
  pub readonly keeper_count: Count,
  pub readonly incidents: List<Incident> = [],
  is_up: List<Bool>,  // This and the rest are as the last incident leaves them.
  roster: Roster,     // This takes every replacement as done.
  is_split: Bool = false,
}

pub spec fn Plan.replacement_count(self) -> Int {
  @incidents.count(incident => incident.action is :replace(_))
}

pub fn Plan.calm(keeper_count: Count) -> Plan {
  Plan { keeper_count, is_up: List.filled(keeper_count, true), roster: Roster.first(keeper_count) }
}

// Incidents that have the same time happen in the order given.
pub fn Plan.of(keeper_count: Count, incidents: [Incident]) -> Plan {
  claim if succeeds {
    result.keeper_count == keeper_count
      and result.replacement_count() == incidents.count(incident => incident.action is :replace(_))
  }

  var plan = Plan.calm(keeper_count)
  for incident in incidents.sorted_by(incident => incident.time) {
    if plan.mistake_in(incident.action) is some(mistake) { fail Impossible { incident, mistake } }
    plan.add(incident.time, incident.action)
  }

  plan
}

fn Plan.mistake_in(self, action: Action) -> Mistake? {
  match action {
    :replace(id) | :crash(id) | :restart(id) if @is_up.get(id) is none => :no_such_crawler
    :split(side) if side.any(id => @is_up.get(id) is none) => :no_such_crawler
    :replace(id) if not @roster.keepers.has(id) => :not_keeper
    :crash(id) if not @is_up[id] => :already_down
    :restart(id) if @is_up[id] => :not_down
    :heal if not @is_split => :not_split
    else => none
  }
}

fn Plan.add(edit self, time: Millis, action: Action) {
  @incidents.push(Incident { time, action })
  match action {
    :join => @is_up.push(true)
    :replace(id) => {
      @roster = @roster.replacing(id, @is_up.size)
      @is_up.push(true)
    }
    :crash(id) => @is_up[id] = false
    :restart(id) => @is_up[id] = true
    :split(_) => @is_split = true
    :heal => @is_split = false
  }
}

// Invents `count` incidents, starting with a join and a crash. It then adds whatever repairs the
// crawl needs to finish, and any other crawler that's down stays down.
pub fn Plan.invent(keeper_count: Count, count: Size, edit rng: Rng) -> Plan {
  claim result.keeper_count == keeper_count and result.replacement_count() == 0

  var plan = Plan.calm(keeper_count), now = 2000
  for index in 0..count {
    now += invent_gap(edit rng)
    action: Action = match index {
      0 => :join
      1 => :crash(rng.below(keeper_count))
      else => plan.invent_action(edit rng)
    }

    plan.add(now, action)
  }

  if plan.is_split {
    now += invent_gap(edit rng)
    plan.add(now, :heal)
  }

  for keeper in 0..keeper_count {
    if plan.is_up[keeper] or mandate.is_majority(plan.is_up[..keeper_count]) { continue }
    now += invent_gap(edit rng)
    plan.add(now, :restart(keeper))
  }

  plan
}

fn invent_gap(edit rng: Rng) -> Millis { 100 * rng.between(1, 70) }

fn Plan.invent_action(self, edit rng: Rng) -> Action {
  if @is_split and rng.chance(0.5) { return :heal }
  crawlers = List.filled_by(@is_up.size, id => id)
  if rng.choice(crawlers.filter(id => not @is_up[id])) is some(id) and rng.chance(0.4) {
    return :restart(id)
  }

  id = rng.below(crawlers.size)
  match rng.below(6) {
    0 => :join
    1..=2 => :split(rng.sample(crawlers, rng.between(1, crawlers.size / 2)).sorted())
    else => if @is_up[id] { :crash(id) } else { :restart(id) }
  }
}
