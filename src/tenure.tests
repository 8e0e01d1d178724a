import ./helpers { url }
import ./keeper { Replica }

// Site 0, which has a pause of a second, with three keepers that answer at once.
type Bench {
  replicas: List<Replica> = List.filled(3, Replica.new()),
  reachable: List<Int> = [0, 1, 2],
  now: Millis = 0,
  fetched: List<(Int, Millis)> = [],  // Each request's path and time.
  acknowledged: List<Batch> = [],
}

fn Bench.take_over(edit self, number: Int) -> Tenure {
  var out = List<Effect>()
  var tenure = Tenure.begin(0, Term { number, crawler: 0 }, 1000, 500, [0, 1, 2], @now, edit out)
  @carry_out(edit tenure, out)
  tenure
}

fn Bench.run(edit self, edit tenure: Tenure, length: Millis, holds_back: Bool = false) {
  for _ in 0..length / 10 {
    @now += 10
    var out = List<Effect>()
    tenure.tick(holds_back, @now, edit out)
    @carry_out(edit tenure, out)
  }
}

fn Bench.carry_out(edit self, edit tenure: Tenure, take effects: List<Effect>) {
  var pending = effects
  while not pending.is_empty() {
    match pending.remove(0) {
      :send(to, :ask(_, term, ask)) if @reachable.has(to) => match @replicas[to].answer(
        term, ask, @now,
      ) {
        :promised(promise) => tenure.on_promise(to, promise, @now, edit pending)
        :saved(round) => tenure.on_saved(to, round, edit pending)
        :refused(_) => {}
      }
      :send(_, :acknowledged(_, batch)) => @acknowledged.push(batch)
      :fetch(fetched, _) => @fetched.push((fetched.path, @now))
      else => {}
    }
  }
}

// Takes the site, and visits its home page at time 20.
fn Bench.start(edit self, answer: Answer) -> Tenure {
  var tenure = @take_over(1)
  @run(edit tenure, 20)
  tenure.on_answer(answer, @now)
  tenure
}

test "an owner visits each address once, a pause apart" {
  var bench = Bench {}
  var tenure = bench.start(:content(:page([url(1), url(0), url(1)])))
  bench.run(edit tenure, 1000)
  tenure.on_answer(:content(:redirect(url(0))), bench.now)
  bench.run(edit tenure, 5000)
  expect bench.fetched == [(0, 20), (1, 1020)]
  expect tenure.is_settled() and tenure.queue.is_empty()
}

test "a request that timed out is sent again" {
  var bench = Bench {}
  var tenure = bench.start(:timed_out)
  bench.run(edit tenure, 3000)
  expect bench.fetched == [(0, 20), (0, 1020)]
}

test "a new owner takes up the visited list and the queue from another majority" {
  var bench = Bench { reachable: [0, 1] }
  var first = bench.start(:content(:page([url(7)])))
  bench.run(edit first, 10)
  bench.reachable = [1, 2]
  var second = bench.take_over(2)
  bench.run(edit second, 5000)

  // The first owner's turn began at 10, and it might have used it again.
  expect bench.fetched == [(0, 20), (7, 2110)]
}

test "an owner that's leaving saves its retry delay, and the next one sits it out" {
  var bench = Bench {}
  var first = bench.start(:busy(8000))
  expect not first.is_settled()
  bench.run(edit first, 10, holds_back: true)
  expect first.is_settled()
  var second = bench.take_over(2)
  bench.run(edit second, 9000)
  expect bench.fetched == [(0, 20), (0, 8020)]
}

test "an owner that's cut off from most keepers stops, until it reaches them again" {
  var bench = Bench {}
  var tenure = bench.start(:content(:page([url(1)])))
  bench.reachable = [0]
  bench.run(edit tenure, 9000)
  expect bench.fetched.size == 1
  bench.reachable = [0, 2]
  bench.run(edit tenure, 200)
  expect bench.fetched.size == 2
}

test "a link is acknowledged only once most keepers have it, and then outlives its owner" {
  batch = Batch { from_site: 1, to_site: 0, urls: [url(5)] }
  var bench = Bench {}
  var first = bench.start(:content(:missing))
  bench.reachable = [0]
  for _ in 0..2 {
    first.on_links(4, batch)
    bench.run(edit first, 200)
  }

  expect bench.acknowledged.is_empty()
  bench.reachable = [0, 1]
  bench.run(edit first, 200)
  expect bench.acknowledged == [batch, batch]

  bench.reachable = [1, 2]
  var second = bench.take_over(2)
  bench.run(edit second, 5000)
  expect bench.fetched.map(request => request.0) == [0, 5]
}

test "a link that one keeper had from a failed owner is saved again before it's acknowledged" {
  batch = Batch { from_site: 1, to_site: 0, urls: [url(5)] }
  var bench = Bench {}
  var first = bench.start(:content(:missing))
  bench.reachable = [0]
  first.on_links(4, batch)
  bench.run(edit first, 10)

  bench.reachable = [0, 1]
  var second = bench.take_over(2)
  second.on_links(4, batch)
  bench.run(edit second, 10)
  expect bench.acknowledged == [batch]
  expect bench.replicas[1].book.has(url(5))
}

test "a new owner passes on the links that weren't acknowledged" {
  to_one = Batch { from_site: 0, to_site: 1, urls: [Url { site: 1, path: 3 }] }
  to_two = Batch { from_site: 0, to_site: 2, urls: [Url { site: 2, path: 4 }] }
  var bench = Bench {}
  var first = bench.start(:content(:page(to_one.urls + to_two.urls)))
  expect first.links_to_pass() == [to_one, to_two]
  first.on_acknowledged(to_one)
  bench.run(edit first, 10)
  expect bench.take_over(2).links_to_pass() == [to_two]
}
