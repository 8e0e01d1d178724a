// The theorems would say nothing if crawlers could do nothing in a Cluster, or if every gap were
// far too long. So these tests show histories that only just meet them.

const everyone: List<Int> = [0, 1, 2]

// Three keepers, whose clocks are far apart. Each site has a pause of three seconds.
fn three_keepers(site_count: Size, timeout: Millis = 500) -> Cluster {
  Cluster.new(Setup { pauses: List.filled(site_count, 3000), keeper_count: 3, timeout }, [
    0, 70_000, 5,
  ])
}

// Runs the crawlers in `up` a millisecond at a time, with their messages to each other arriving at
// once, until one has an effect that `is_wanted`. Returns its position in the log.
fn Cluster.run_to(edit self, up: [Int], delay: Delay, is_wanted: fn(Effect) -> Bool) -> Int {
  var next = @state.log.size
  for _ in 0..10_000 {
    for id in up { @tick(id, delay) }
    var found: Int? = none
    while next < @state.log.size {
      if found is none and is_wanted(@state.log[next].effect) { found = next }
      if @state.log[next].effect is :send(to, _) and up.has(to) { @deliver(next) }
      next += 1
    }

    if found is some(at) { return at }
    @wait(1)
  }

  panic("it happens within ten seconds")
}

fn Cluster.run_to_request(edit self, up: [Int], delay: Delay) -> Int {
  @run_to(up, delay, effect => effect is :fetch(url, _) and url.site == 0)
}

fn Cluster.gap(self, earlier: Int, later: Int) -> Millis {
  (first, second) = (@state.log[earlier], @state.log[later])
  second.time + second.delay - first.time - first.delay
}

test "one owner can leave a gap of exactly the pause" {
  var cluster = three_keepers(1)
  first = cluster.run_to_request(everyone, 200)
  cluster.wait(199)
  cluster.answer(first, :busy(9000))  // This is too early to happen.
  cluster.wait(1)
  cluster.answer(first, :timed_out)
  expect cluster.gap(first, cluster.run_to_request(everyone, 0)) == 3000
}

test "an owner that gives up on a request that's on its way can leave a gap of exactly the pause" {
  var cluster = three_keepers(1, timeout: 50)
  first = cluster.run_to_request(everyone, transit_limit)
  cluster.wait(49)
  cluster.answer(first, :timed_out)  // This is too early to happen.
  cluster.wait(1)
  cluster.answer(first, :timed_out)
  expect cluster.gap(first, cluster.run_to_request(everyone, 0)) == 3000
}

test "a takeover or a restart can leave a gap of exactly the pause" {
  is_restarted = each(false, true)
  var cluster = three_keepers(1, timeout: each(50, 500))

  // The request is sent at the very end of its turn, and is as slow as can be.
  _ = cluster.run_to(everyone, 0, effect => effect is :send(_, :reply(_, _, :saved(_))))
  cluster.wait(600)
  first = cluster.run_to_request(everyone, transit_limit)

  owner = cluster.state.log[first].node
  if is_restarted { cluster.restart(owner) }
  second = cluster.run_to_request(everyone.filter(id => is_restarted or id != owner), 0)
  expect cluster.gap(first, second) == 3000
  expect (cluster.state.log[second].node == owner) == is_restarted
}

test "a link can be acknowledged with only two copies, and outlive the owner that had one" {
  var cluster = three_keepers(3)
  link = Url { site: 0, path: 7 }
  request = cluster.run_to(everyone, 0, effect => effect is :fetch(url, _) and url.site == 1)
  sender = cluster.state.log[request].node
  _ = cluster.run_to(everyone, 0, effect => effect is :send(_, :heartbeat(_)))
  owner = cluster.state.nodes.find_where(node => node.crawler.tenures.has(0))
    else panic("the site has an owner")
  absent = 3 - sender - owner

  cluster.answer(request, :content(:page([link])))
  _ = cluster.run_to([sender, owner], 0, effect => effect is :send(_, :acknowledged(_, _)))
  expect cluster.state.nodes.map(node => node.crawler.disk.replicas[0].book.has(link))
    == everyone.map(id => id != absent)

  takeover =
    cluster.run_to([sender, absent], 0, effect => effect is :took_over(it) and it.site == 0)
  expect cluster.state.log[takeover].effect is :took_over(it) and it.book.has(link)
}

test "a saved retry delay holds the next owner back, and no longer than it has to" {
  var cluster = three_keepers(1)
  first = cluster.run_to_request(everyone, 0)
  cluster.answer(first, :busy(8000))
  _ = cluster.run_to(everyone, 0, effect => effect is :send(_, :reply(_, _, :saved(_))))
  others = everyone.filter(id => id != cluster.state.log[first].node)
  expect cluster.gap(first, cluster.run_to_request(others, 0)) == 8000
}

// One keeper of two sites, and two crawlers that can take its place.
fn one_keeper() -> Cluster {
  Cluster.new(Setup { pauses: [3000, 3000], keeper_count: 1, timeout: 500 }, [0, 70_000, 5])
}

// Has `newcomer` replace `keeper`, with nobody else running, and returns as soon as that's done.
fn Cluster.run_replacement(edit self, keeper: Int, newcomer: Int) {
  @replace(keeper, newcomer)
  @tell(newcomer, @state.rosters.size - 1)
  _ = @run_to([keeper, newcomer], 0, effect => effect is :send(_, :copies(_, _)))
  expect @state.has_copies(newcomer)
}

test "a replacement begins only when the one before is done, and only with a crawler that's new" {
  var cluster = one_keeper()
  cluster.replace(0, 0)
  cluster.replace(0, 1)
  cluster.replace(1, 2)
  expect cluster.state.rosters.map(roster => roster.keepers) == [[0], [1]]
}

test "a link and a retry delay outlive their keeper and its newcomer, with no needless wait" {
  var cluster = one_keeper()
  link = Url { site: 1, path: 7 }
  home = cluster.run_to_request([0], 0)
  cluster.answer(home, :content(:page([link, Url { site: 0, path: 1 }])))
  _ = cluster.run_to([0], 0, effect => effect is :send(_, :acknowledged(_, _)))
  first = cluster.run_to_request([0], 0)
  cluster.answer(first, :busy(8000))
  _ = cluster.run_to([0], 0, effect => effect is :send(_, :reply(0, _, :saved(_))))

  cluster.run_replacement(0, 1)
  cluster.run_replacement(1, 2)
  takeover = cluster.run_to([2], 0, effect => effect is :took_over(it) and it.site == 1)
  expect cluster.state.log[takeover].effect is :took_over(it) and it.book.has(link)
  expect cluster.gap(first, cluster.run_to_request([2], 0)) == 8000
}
