// Has `owner` elected by two keepers, and then reserves a turn with them, all at `time`.
fn Cluster.take_turn(edit self, owner: Int, keepers: [Int], time: Millis) {
  for message, keeper in keepers {
    @keeper_hears_bid(keeper, owner, time)
    @owner_hears_promise(owner, message, time)
  }

  @owner_begins_round(owner, true, time)
  @owner_sends_save(owner, time)
  for message, keeper in keepers {
    @keeper_hears_save(keeper, owner, 0, time)
    @owner_hears_saved(owner, message)
  }
}

// The proof would say nothing if no request could be sent, or if every gap were far too long.
test "a takeover in the model can leave a gap of exactly the pause" {
  var cluster = Cluster.new(1000, [0, 70_000, 5])
  cluster.begin_term(Term { number: 1, crawler: 0 }, 123, 0)
  cluster.take_turn(0, [0, 1], 0)
  cluster.owner_requests(0, 600, request_timeout)

  cluster.begin_term(Term { number: 2, crawler: 1 }, 45_678, 2000)
  cluster.take_turn(1, [1, 2], 2000)
  for time in 2000..2200 { cluster.owner_requests(1, time, 0) }
  expect cluster.owners[0].arrivals == [1100] and cluster.owners[1].arrivals == [2100]
}
