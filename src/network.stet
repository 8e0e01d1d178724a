// What the faulty network does to a message between crawlers, or to a request and its answer.
import random { Rng }
import ./mandate { transit_limit }
import ./sites { Millis }

pub type Percent = Int where 0 <= it <= 100

pub data Faults {
  loss: Percent = 0,     // Messages, requests and answers that vanish.
  repeats: Percent = 0,  // Messages that arrive twice.
  late: Percent = 0,     // Messages, requests and answers that are held up.
}

const longest_holdup: Millis = 3000

pub type Network { faults: Faults, rng: Rng }

pub fn Network.new(faults: Faults, take rng: Rng) -> Network { Network { faults, rng } }

// Returns how long each copy of a message takes. There's none if it's lost.
pub fn Network.message_delays(edit self) -> List<Millis> {
  if @happens(@faults.loss) { return [] }
  first = @delay(longest_holdup)
  if @happens(@faults.repeats) { [first, @rng.between(first, longest_holdup)] } else { [first] }
}

// Returns how long a request or an answer takes, or none if it's lost.
pub fn Network.web_delay(edit self) -> Millis? {
  claim if result is some(delay) { 0 < delay < transit_limit }

  if @happens(@faults.loss) { none } else { @delay(transit_limit - 1) }
}

fn Network.delay(edit self, longest: Millis) -> Millis {
  @rng.between(5, if @happens(@faults.late) { longest } else { 50 })
}

fn Network.happens(edit self, percent: Percent) -> Bool { @rng.below(100) < percent }

test "messages are lost, repeated and held up about as often as asked" {
  var network = Network.new(Faults { loss: 20, repeats: 10, late: 50 }, random.new(1))
  var fates = List<List<Millis>>()
  for _ in 0..10_000 { fates.push(network.message_delays()) }
  expect 1800 < fates.count(delays => delays.is_empty()) < 2200
  expect 700 < fates.count(delays => delays.size == 2) < 900
  expect 3700 < fates.count(delays => delays.first() is some(delay) and delay > 50) < 4200
}
