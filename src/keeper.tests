import ./helpers { book_with, url }

const first = Term { number: 1, crawler: 0 }
const second = Term { number: 2, crawler: 1 }

test "a new owner gets what was saved, and the old one can save no more" {
  var replica = Replica.new()
  expect replica.answer(first, :save(Save { round: 4, changes: book_with(url(1)), wait: 900 }), 100)
    == :saved(4)

  promised = Reply.promised(Promise { book: book_with(url(1)), wait: 700 })
  expect replica.answer(second, :take_over, 300) == promised
  expect replica.answer(
    first,
    :save(Save { round: 5, changes: book_with(url(2)), wait: 9000 }),
    300,
  ) == :refused(second)

  // The first promise may have been lost.
  expect replica.answer(second, :take_over, 300) == promised
}
