import ./keeper { Replica }

// Site 0, which has a pause of a second, with three keepers that answer at once.
type Bench {
  replicas: List<Replica> = List.filled(3, Replica.new()),
  reachable: List<Int> = [0, 1, 2],
  now: Millis = 0,
  fetched: List<(Int, Millis)> = [],  // Each request's path and time.
}

fn url(path: Int) -> Url { Url { site: 0, path } }

fn Bench.take_over(edit self, number: Int) -> Tenure {
  var out = List<Effect>()
  var tenure = Tenure.begin(0, Term { number, crawler: 0 }, 1000, 3, @now, edit out)
  @carry_out(edit tenure, out)
  tenure
}

fn Bench.run(edit self, edit tenure: Tenure, length: Millis, is_leaving: Bool = false) {
  for _ in 0..length / 10 {
    @now += 10
    var out = List<Effect>()
    tenure.tick(is_leaving, @now, edit out)
    @carry_out(edit tenure, out)
  }
}

fn Bench.carry_out(edit self, edit tenure: Tenure, take effects: List<Effect>) {
  var pending = effects
  while not pending.is_empty() {
    match pending.remove(0) {
      :send(to, :ask(_, term, ask)) if @reachable.has(to) => match @replicas[to].answer(
        term, ask, @now,
      ) {
        :promised(promise) => tenure.on_promise(to, promise, @now, edit pending)
        :saved(round) => tenure.on_saved(to, round)
        :refused(_) => {}
      }
      :fetch(fetched, _) => @fetched.push((fetched.path, @now))
      else => {}
    }
  }
}

// Takes the site, and visits its home page at time 20.
fn Bench.start(edit self, answer: Answer) -> Tenure {
  var tenure = @take_over(1)
  @run(edit tenure, 20)
  tenure.on_answer(answer, @now)
  tenure
}

test "an owner visits each address once, a pause apart" {
  var bench = Bench {}
  var tenure = bench.start(:content(:page([url(1), url(0), url(1)])))
  bench.run(edit tenure, 1000)
  tenure.on_answer(:content(:redirect(url(0))), bench.now)
  bench.run(edit tenure, 5000)
  expect bench.fetched == [(0, 20), (1, 1020)]
  expect tenure.is_idle()
}

test "a request that timed out is sent again" {
  var bench = Bench {}
  var tenure = bench.start(:timed_out)
  bench.run(edit tenure, 3000)
  expect bench.fetched == [(0, 20), (0, 1020)]
}

test "a new owner takes up the visited list and the queue from another majority" {
  var bench = Bench { reachable: [0, 1] }
  var first = bench.start(:content(:page([url(7)])))
  bench.run(edit first, 10)
  bench.reachable = [1, 2]
  var second = bench.take_over(2)
  bench.run(edit second, 5000)

  // The first owner's turn began at 10, and it might have used it again.
  expect bench.fetched == [(0, 20), (7, 2110)]
}

test "an owner that's leaving saves its retry delay, and the next one sits it out" {
  var bench = Bench {}
  var first = bench.start(:busy(8000))
  expect not first.is_settled()
  bench.run(edit first, 10, is_leaving: true)
  expect first.is_settled()
  var second = bench.take_over(2)
  bench.run(edit second, 9000)
  expect bench.fetched == [(0, 20), (0, 8020)]
}

test "an owner that's cut off from most keepers stops, until it reaches them again" {
  var bench = Bench {}
  var tenure = bench.start(:content(:page([url(1)])))
  bench.reachable = [0]
  bench.run(edit tenure, 9000)
  expect bench.fetched.size == 1
  bench.reachable = [0, 2]
  bench.run(edit tenure, 200)
  expect bench.fetched.size == 2
}
