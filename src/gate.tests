const first = Term { number: 1, crawler: 2 }
const second = Term { number: 2, crawler: 0 }

test "a new owner inherits what's left of the wait, and shuts the old one out" {
  var gate = Gate.new()
  expect gate.promise(first, 1000) == 0
  expect gate.reserve(first, 3000, 1100)
  expect gate.reserve(first, 10, 1200)  // An old message doesn't shorten the wait.
  expect gate.promise(second, 2100) == 2000
  expect not gate.reserve(first, 9000, 2200)
  expect gate.promise(first, 2200) is none
  expect gate.promise(second, 5000) == 0
}

test "of two crawlers that pick the same number, just one wins" {
  rival = Term { number: 1, crawler: 1 }
  expect rival.is_before(first) and not first.is_before(rival)
}

test "a term of a later epoch is the later one, whatever its number" {
  renewed = Term { epoch: 1, number: 1, crawler: 0 }
  expect second.is_before(renewed) and not renewed.is_before(second)
}
