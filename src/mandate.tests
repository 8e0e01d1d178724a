// An owner of a site with a pause of a second, which two of three keepers elected at time 0.
fn elected(inherited_wait: Millis) -> Mandate {
  var mandate = Mandate.new(1000, 500, 3, 0)
  mandate.count_promise(0, inherited_wait, 0)
  mandate.count_promise(2, 0, 0)
  mandate
}

fn Mandate.reserve_turn(edit self, now: Millis) {
  @begin_round(true, now)
  for keeper in 0..2 { @count_save(keeper, @round) }
}

test "neither one keeper's repeats nor half of the keepers elect an owner" {
  var mandate = Mandate.new(1000, 500, 4, 0)
  for keeper in [1, 1, 1, 2] { mandate.count_promise(keeper, 0, 0) }
  expect not mandate.is_elected()
  mandate.count_promise(3, 0, 0)
  expect mandate.is_elected()
}

test "a request needs a turn that most keepers saved in the latest round" {
  var mandate = elected(0)
  mandate.begin_round(false, 0)
  mandate.begin_round(true, 0)
  mandate.count_save(0, 2)
  mandate.count_save(1, 1)
  expect not mandate.begin_request(10)
  mandate.count_save(1, 2)
  expect mandate.begin_request(10)
  expect not mandate.begin_request(10)
}

test "a turn runs out" {
  var mandate = elected(0)
  mandate.reserve_turn(0)
  expect not mandate.begin_request(601) and mandate.needs_turn(601)
  expect not mandate.needs_turn(600) and mandate.begin_request(600)
}

test "a new owner waits for the longest wait that it's told" {
  var mandate = elected(5000)
  expect not mandate.needs_turn(4000) and mandate.needs_turn(4800)
  mandate.reserve_turn(4800)
  expect not mandate.begin_request(4999)
  expect mandate.begin_request(5000)
}

test "the longer of the pause and the retry delay runs from the answer" {
  (retry_after, next) = each((0, 1300), (400, 1300), (7000, 7300))
  var mandate = elected(0)
  mandate.reserve_turn(0)
  expect mandate.begin_request(0)
  mandate.end_request(retry_after, 300)
  mandate.reserve_turn(next - 100)
  expect not mandate.begin_request(next - 1)
  expect mandate.begin_request(next)
}

test "the turn after a missed one is twice as long, until a request is sent" {
  var mandate = elected(0)
  mandate.reserve_turn(0)
  mandate.reserve_turn(1000)
  expect mandate.needs_turn(2201) and mandate.begin_request(2200)
  mandate.end_request(0, 2200)
  mandate.reserve_turn(4000)
  expect mandate.needs_turn(4601)
}
