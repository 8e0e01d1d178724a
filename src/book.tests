import ./helpers { url }

type Path = Int where 0 <= it <= 3

fn book_of(notes: [(Path, Bool)]) -> Book {
  var book = Book.new()
  for (path, is_visited) in notes {
    book.note(url(path), if is_visited { :visited(:page(path)) } else { :waiting })
  }

  book
}

test "a visited page isn't queued again by a late link" {
  book = book_of([(1, false), (2, false), (1, true), (1, false), (3, false), (2, false)])
  expect book.waiting() == [url(2), url(3)]
  expect book.is_done(url(1))
}

test "the order and number of merges don't matter" (a: List<(Path, Bool)>, b: List<(Path, Bool)>) {
  var one = book_of(a), two = book_of(b)
  one.merge(book_of(b))
  two.merge(book_of(a))
  two.merge(book_of(b))
  expect one == two
  expect one == book_of(a + b)
}
