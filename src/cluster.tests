// The theorems would say nothing if crawlers could do nothing in a Cluster, or if every gap were
// far too long. So these tests show histories that only just meet them.

// Three keepers, whose clocks are far apart. Each site has a pause of a second.
fn three_keepers(site_count: Size) -> Cluster {
  Cluster.new(Setup { pauses: List.filled(site_count, 1000), keeper_count: 3 }, [0, 70_000, 5])
}

// Runs the crawlers in `up`, a millisecond at a time, with their messages to each other arriving at
// once. It stops at the first request to site 0, which takes `delay`, and returns its position.
fn Cluster.run_to_request(edit self, up: [Int], delay: Delay) -> Int {
  var next = @state.log.size
  for _ in 0..10_000 {
    for id in up { @tick(id, delay) }
    var request: Int? = none
    while next < @state.log.size {
      match @state.log[next].effect {
        :send(to, _) if up.has(to) => @deliver(next)
        :fetch(url, _) if url.site == 0 => request = next
        else => {}
      }

      next += 1
    }

    if request is some(at) { return at }
    @wait(1)
  }

  panic("somebody requests the site")
}

fn Cluster.gap(self, earlier: Int, later: Int) -> Millis {
  (first, second) = (@state.log[earlier], @state.log[later])
  second.time + second.delay - first.time - first.delay
}

test "one owner can leave a gap of exactly the pause" {
  var cluster = three_keepers(1)
  first = cluster.run_to_request([0, 1, 2], 200)
  cluster.wait(199)
  cluster.answer(first, :busy(9000))  // This is too early to happen.
  cluster.wait(1)
  cluster.answer(first, :timed_out)
  expect cluster.gap(first, cluster.run_to_request([0, 1, 2], 0)) == 1000
}
