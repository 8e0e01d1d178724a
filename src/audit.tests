// The simulation's tests trust the audit, so these show that it notices each kind of breach.
import ./helpers { book_with }
import ./inventory { Page }
import ./keeper { Save }
import ./sites { Site }

const web = Web { sites: [Site { pause: 1000, contents: [:page([]), :missing] }] }
const home = Url { site: 0, path: 0 }
const dead = Url { site: 0, path: 1 }

fn term(number: Int) -> Term { Term { number, crawler: number } }

test "a request that's a millisecond early is a breach" {
  var audit = Audit.new(web, 3)
  for time in [0, 1000, 1999] { audit.on_request(0, 1, time) }
  expect audit.breaches == [:too_soon(0, 1999)]
}

test "a retry delay binds the crawler that was told" {
  var audit = Audit.new(web, 3)
  audit.on_delay(0, term(1), 5000)
  for time in [4000, 5000] { audit.on_request(0, 1, time) }
  expect audit.breaches == [:ignored_delay(0, 4000)]
}

test "a retry delay binds others once most keepers have saved a later round" {
  var audit = Audit.new(web, 3)
  audit.on_message(1, :ask(0, term(1), :save(Save { round: 7, changes: Book.new(), wait: 0 })))
  audit.on_delay(0, term(1), 5000)
  audit.on_message(0, :reply(0, term(1), :saved(7)))
  audit.on_message(2, :reply(0, term(2), :saved(8)))
  audit.on_message(1, :reply(0, term(1), :saved(8)))
  audit.on_request(0, 2, 1000)
  audit.on_message(0, :reply(0, term(1), :saved(8)))
  audit.on_request(0, 2, 2000)
  expect audit.breaches == [:ignored_delay(0, 2000)]
}

test "a request during two retry delays is at most one breach" {
  (first, second, is_bound) = each((1, 2, false), (3, 3, true), (1, 3, true))
  var audit = Audit.new(web, 3)
  for told in [first, second] { audit.on_delay(0, term(told), 5000) }
  audit.on_request(0, 3, 4000)
  expect audit.breaches == if is_bound { [:ignored_delay(0, 4000)] } else { [] }
}

test "a link is lost if too few keepers have it, or a later owner lacks it" {
  var audit = Audit.new(web, 4)
  audit.on_acknowledged(home, term(2), 2)
  audit.on_acknowledged(dead, term(2), 3)
  for number in [1, 3] {
    audit.on_takeover(Takeover { site: 0, term: term(number), book: book_with(home), wait: 0 })
  }

  expect audit.breaches == [:lost_link(home), :lost_link(dead)]
}

test "a link is owed to every owner after the earliest that acknowledged it" {
  var audit = Audit.new(web, 1)
  for number in [5, 1, 4] { audit.on_acknowledged(home, term(number), 1) }
  audit.on_takeover(Takeover { site: 0, term: term(2), book: Book.new(), wait: 0 })
  expect audit.breaches == [:lost_link(home)]
}

fn closing_breaches(listed: [Url], is_finished: Bool) -> List<Breach> {
  var audit = Audit.new(web, 1)
  pages = listed.map(url => Page { url, link_count: 0, redirects: [] })
  audit.close(
    web,
    [Book.new()],
    Inventory { pages, dead: [], looping: [], unsettled: [] },
    is_finished,
  )
  audit.breaches
}

expect closing_breaches([home], true) == []
expect closing_breaches([], false) == []
expect closing_breaches([], true) == [:miscounted(home)]
expect closing_breaches([home, home], false) == [:miscounted(home)]
expect closing_breaches([home, dead], false) == [:miscounted(dead)]

test "a listed address that the web doesn't have is miscounted" {
  made_up = each(Url { site: 0, path: 2 }, Url { site: 1, path: 0 })
  expect closing_breaches([home, made_up], each(false, true)) == [:miscounted(made_up)]
}

test "an acknowledged link that's never visited is lost" {
  var audit = Audit.new(web, 1), book = Book.new()
  book.note(home, :visited(:page(0)))
  book.note(dead, :waiting)
  audit.on_acknowledged(dead, term(1), 1)
  audit.close(web, [book], inventory.compile([book]), true)
  expect audit.breaches == [:lost_link(dead)]
}

test "an acknowledged link is lost if it's in none of a stuck crawl's lists" {
  empty = Inventory { pages: [], dead: [], looping: [], unsettled: [] }
  (acknowledged, found) = each(
    (dead, empty),
    (home, Inventory { ..empty, pages: [Page { url: home, link_count: 0, redirects: [] }] }),
    (dead, Inventory { ..empty, pages: [Page { url: home, link_count: 0, redirects: [dead] }] }),
    (dead, Inventory { ..empty, dead: [dead] }),
    (dead, Inventory { ..empty, looping: [dead] }),
    (dead, Inventory { ..empty, unsettled: [dead] }),
  )

  var audit = Audit.new(web, 1)
  audit.on_acknowledged(acknowledged, term(1), 1)
  audit.close(web, [Book.new()], found, false)
  expect audit.breaches == if found == empty { [:lost_link(dead)] } else { [] }
}
