// One keeper, and one site with a pause of a second.
const setup = Setup { pauses: [1000], keeper_count: 1 }

// Runs crawler 0 by itself from `from` to `to`, and returns each request's time and term.
fn Crawler.run_alone(edit self, from: Millis, to: Millis) -> List<(Millis, Term)> {
  var requests = List<(Millis, Term)>()
  for now in from..to by 10 {
    var out = List<Effect>()
    @tick(now, edit out)
    while not out.is_empty() {
      match out.remove(0) {
        :send(0, message) => @receive(0, message, now, edit out)
        :fetch(_, term) => requests.push((now, term))
        else => {}
      }
    }
  }

  requests
}

fn term(number: Int) -> Term { Term { number, crawler: 0 } }

// Returns a crawler that's waiting for the answer to its first request, sent at time 1520.
fn requesting() -> Crawler {
  var crawler = Crawler.start(0, setup, Disk.new(0, setup), 0)
  expect crawler.run_alone(0, 1530) == [(1520, term(1))]
  crawler
}

test "a restarted crawler uses a new term, and ignores an answer from the old one" {
  var crawler = Crawler.start(0, setup, requesting().disk, 1530)
  expect crawler.run_alone(1530, 5000) == [(3610, term(2))]
  crawler.on_answer(0, term(1), :content(:missing), 5000)
  expect crawler.run_alone(5000, 9000) == []
  expect not crawler.tenures[0].is_settled()
}

test "a crawler that's replaced during a request still obeys the retry delay that it's given" {
  var crawler = requesting(), out = List<Effect>()
  crawler.receive(0, :reply(0, term(1), :refused(Term { number: 6, crawler: 1 })), 1530, edit out)
  crawler.on_answer(0, term(1), :busy(8000), 1530)
  expect crawler.run_alone(1530, 12_000) == [(9540, term(7))]
}

test "a crawler waits for a live peer to let go of a site" {
  var crawler = Crawler.start(0, setup, Disk.new(0, setup), 0), out = List<Effect>()
  rival = List.filled_by(20, index => index + 1).first_where(peer => {
    var view = Peers.new(0, 1, 1)
    view.hear(peer, Heartbeat { known: [], held: [] }, 0)
    view.owners == [0]
  }) else panic("the site prefers crawler 0 to somebody")

  crawler.receive(rival, :heartbeat(Heartbeat { known: [], held: [0] }), 1400, edit out)
  expect crawler.run_alone(1400, 2500) == []
  crawler.receive(rival, :heartbeat(Heartbeat { known: [], held: [] }), 2500, edit out)
  expect crawler.run_alone(2500, 2800).size == 1
}
