import ./book { Progress }

fn url(site: Int, path: Int) -> Url { Url { site, path } }

fn book_of(entries: [(Url, Progress)]) -> Book {
  var book = Book.new()
  for (address, progress) in entries { book.note(address, progress) }
  book
}

test "a page is listed once, with every redirect that ends at it" {
  first = book_of([
    (url(0, 2), :visited(:redirect(url(0, 1)))),
    (url(0, 1), :visited(:redirect(url(1, 0)))),
    (url(1, 0), :passed),
    (url(0, 0), :visited(:page(3))),
  ])
  second = book_of([(url(1, 0), :visited(:page(1))), (url(0, 0), :waiting)])
  pages: List<Page> = [
    Page { url: url(0, 0), link_count: 3, redirects: [] },
    Page { url: url(1, 0), link_count: 1, redirects: [url(0, 1), url(0, 2)] },
  ]
  expect compile([first, second]) == Inventory { pages, dead: [], looping: [], unsettled: [] }
}

test "dead ends, loops and unvisited addresses aren't pages" {
  book = book_of([
    (url(0, 0), :visited(:redirect(url(0, 1)))),
    (url(0, 1), :visited(:missing)),
    (url(0, 2), :visited(:redirect(url(0, 3)))),
    (url(0, 3), :visited(:redirect(url(0, 3)))),
    (url(0, 4), :visited(:redirect(url(0, 5)))),
    (url(0, 5), :waiting),
  ])
  expect compile([book]) == Inventory {
    pages: [],
    dead: [url(0, 0), url(0, 1)],
    looping: [url(0, 2), url(0, 3)],
    unsettled: [url(0, 4), url(0, 5)],
  }
}
