// The events that are still to come. Those with the same time come in the order that they were
// added, so that a run can be repeated exactly.
import ./sites { Millis }

pub data Scheduled<Event> { time: Millis, order: Int, event: Event }

pub type Agenda<Event> { pending: Heap<Scheduled<Event>> = Heap(), added_count: Int = 0 }

pub fn Agenda.new() -> Agenda<Event> { Agenda {} }

pub fn Agenda.add(edit self, time: Millis, take event: Event) {
  @added_count += 1
  @pending.push(Scheduled { time, order: @added_count, event }, is_sooner)
}

pub fn Agenda.peek(self) -> read Scheduled<Event>? { @pending.peek() }

pub fn Agenda.pop(edit self) -> Scheduled<Event>? { @pending.pop(is_sooner) }

fn is_sooner<Event>(a: Scheduled<Event>, b: Scheduled<Event>) -> Bool {
  (a.time, a.order) < (b.time, b.order)
}

test "events come by time, and then in the order that they were added" (times: List<u8>) {
  var agenda = Agenda<Int>(), came = List<(Int, Int)>()
  for index, time in times { agenda.add(time, index) }
  while agenda.pop() is some(next) { came.push((next.time, next.event)) }
  expect came == List.filled_by(times.size, index => (Int(times[index]), index)).sorted()
}
