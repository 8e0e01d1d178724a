// What happened at one site, and what a reader has to be told to make sense of it.
import ./sites { Answer, Millis, Url }

// A request as its site saw it. `is_heard` says whether its crawler got the answer.
pub data Request {
  time: Millis,
  sent_at: Millis,
  crawler: Int,
  url: Url,
  answer: Answer,
  is_heard: Bool,
}

// What a timeline keeps of a Takeover.
pub data TakeoverRecord { time: Millis, crawler: Int, visited: Int, queued: Int, wait: Millis }

// Each list is in order of time.
pub data Timeline { requests: List<Request> = [], takeovers: List<TakeoverRecord> = [] }

// The time from each request to the next.
pub fn Timeline.gaps(self) -> List<Millis> {
  List.filled_by(max(@requests.size - 1, 0), at => @requests[at + 1].time - @requests[at].time)
}

// Why a request seems wasted, early or repeated.
pub type Note = answer_lost | sent_before_takeover | earlier_visit_unsaved

pub type Entry =
  | takeover(read TakeoverRecord)
  | request(read Request, gap: Millis?, notes: List<Note>)

// The takeovers and the requests together, in order. A takeover comes before a request that arrives
// in the same millisecond.
pub fn Timeline.entries(self) -> List<Entry> {
  gaps = @gaps()
  var entries = List<Entry>(), visited = Set<Url>(), takeover_count = 0
  for index, request in @requests {
    while @takeovers.get(takeover_count) is some(takeover) and takeover.time <= request.time {
      entries.push(:takeover(takeover))
      takeover_count += 1
    }

    notes = request.notes(@takeovers[..takeover_count].last()?.time, visited)
    entries.push(:request(request, gaps.get(index - 1), notes))
    if request.is_heard and request.answer is :content(_) { visited.add(request.url) }
  }

  for takeover in @takeovers[takeover_count..] { entries.push(:takeover(takeover)) }
  entries
}

// `taken_over_at` and `visited` are as the entries before this request leave them.
fn Request.notes(self, taken_over_at: Millis?, visited: Set<Url>) -> List<Note> {
  var notes = List<Note>()
  if not @is_heard { notes.push(:answer_lost) }
  if taken_over_at is some(time) and @sent_at < time { notes.push(:sent_before_takeover) }
  if visited.has(@url) { notes.push(:earlier_visit_unsaved) }
  notes
}
