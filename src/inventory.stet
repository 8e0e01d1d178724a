// The pages that a crawl found, each with the redirects that end at it.
import ./book { Book, Visit }
import ./sites { Url }

pub data Page { url: Url, link_count: Int, redirects: List<Url> }

pub data Inventory {
  pages: List<Page>,
  dead: List<Url>,       // These are missing, or redirect to an address that is.
  looping: List<Url>,    // These redirect forever.
  unsettled: List<Url>,  // These weren't visited, or redirect to an address that wasn't.
}

type Ending = page(Url) | dead | looping | unsettled

// `books` has a book for each site.
pub fn compile(books: [Book]) -> Inventory {
  // An address that gave a page is listed once, and no other address is listed.
  claim every url: Url {
    result.pages.count(page => page.url == url) == Int(visits_in(books).get(url) is some(:page(_)))
  }

  // Each other address in the books appears once, where its chain of redirects ends.
  claim every url: Url {
    ending = if is_found(books, url) { some(follow(url, visits_in(books))) } else { none }
    result.dead.count_of(url) == Int(ending == :dead)
      and result.looping.count_of(url) == Int(ending == :looping)
      and result.unsettled.count_of(url) == Int(ending == :unsettled)
      and every page in result.pages {
        page.redirects.count_of(url) == Int(ending == :page(page.url) and url != page.url)
      }
  }

  visits = visits_in(books)
  addresses = addresses_in(books)
  var inventory = Inventory { pages: [], dead: [], looping: [], unsettled: [] }
  var redirects = Map<Url, List<Url>>()
  for at, url in addresses {
    invariant every other: Url {
      ending = follow(other, visits)
      met = addresses[..at].count_of(other)
      inventory.dead.count_of(other) == (if ending is :dead { met } else { 0 })
        and inventory.looping.count_of(other) == (if ending is :looping { met } else { 0 })
        and inventory.unsettled.count_of(other) == (if ending is :unsettled { met } else { 0 })
        and every page: Url {
          (redirects.get(page) else []).count_of(other)
            == (if ending == :page(page) and other != page { met } else { 0 })
        }
    }

    match follow(url, visits) {
      :page(page) => if page != url { redirects.get_or_insert(page, []).push(url) }
      :dead => inventory.dead.push(url)
      :looping => inventory.looping.push(url)
      :unsettled => inventory.unsettled.push(url)
    }
  }

  inventory.pages = list_pages(visits, redirects)
  inventory
}

spec fn is_found(books: [Book], url: Url) -> Bool {
  any book in books { book.has(url) }
}

fn addresses_in(books: [Book]) -> List<Url> {
  claim every url: Url { result.count_of(url) == Int(is_found(books, url)) }

  var found = Set<Url>()
  for at, book in books {
    invariant every url: Url { found.has(url) == is_found(books[..at], url) }

    for url, _ in book.entries { found.add(url) }
  }

  found.keys().sorted_by(url => (url.site, url.path))
}

fn visits_in(books: [Book]) -> Map<Url, Visit> {
  // No visit is made up, and no visited address is left out.
  claim every url, visit in result {
    any book in books { book.entries.get(url) == some(:visited(visit)) }
  }

  claim every book in books {
    every url, progress in book.entries { progress is not :visited(_) or result.has(url) }
  }

  var visits = Map<Url, Visit>()
  for book in books {
    for url, progress in book.entries {
      if progress is :visited(visit) { visits[url] = visit }
    }
  }

  visits
}

fn list_pages(visits: Map<Url, Visit>, redirects: Map<Url, List<Url>>) -> List<Page> {
  // An address that gave a page is listed once, and no other address is listed.
  claim every url: Url {
    result.count(page => page.url == url) == if visits.get(url) is some(:page(_)) { 1 } else { 0 }
  }

  claim every page in result {
    visits.get(page.url) == some(:page(page.link_count))
      and page.redirects == (redirects.get(page.url) else [])
  }

  var pages = List<Page>()
  for url, visit in visits {
    if visit is :page(link_count) {
      pages.push(Page { url, link_count, redirects: redirects.get(url) else [] })
    }
  }

  pages.sort_by(page => (page.url.site, page.url.path))
  pages
}

spec data Hops { count: Int }  // An Int has no limit here, so this covers a chain of any length.

// Where `count` redirects lead from `start`. An address that doesn't redirect leads to itself.
spec fn after_hops(start: Url, visits: Map<Url, Visit>, count: Int) -> Url {
  if count <= 0 { return start }
  url = after_hops(start, visits, count - 1)
  if visits.get(url) is some(:redirect(to)) { to } else { url }
}

fn follow(start: Url, visits: Map<Url, Visit>) -> Ending {
  claim match result {
    :page(url) => visits.get(url) is some(:page(_))
      and any hops: Hops { after_hops(start, visits, hops.count) == url }
    :dead => any hops: Hops {
      visits.get(after_hops(start, visits, hops.count)) is some(:missing)
    }
    :unsettled => any hops: Hops { visits.get(after_hops(start, visits, hops.count)) is none }
    :looping => every hops: Hops {
      visits.get(after_hops(start, visits, hops.count)) is some(:redirect(_))
    }
  }

  var url = start, seen = Set<Url>()
  spec var hops = Hops { count: 0 }
  while seen.add(url) {
    invariant hops.count >= 0 and url == after_hops(start, visits, hops.count)
    invariant url == start or seen.has(start)
    invariant every other in seen {
      visits.get(other) is some(:redirect(to)) and (to == url or seen.has(to))
    }

    visit = visits.get(url) else return :unsettled
    match visit {
      :page(_) => return :page(url)
      :missing => return :dead
      :redirect(to) => url = to
    }

    spec hops = Hops { count: hops.count + 1 }
  }

  prove every more: Hops { seen.has(after_hops(start, visits, more.count)) } by {
    never_leaves(seen, start, visits, more.count)
  }

  :looping
}

// Redirects that all lead to each other go on forever.
proof fn never_leaves(ring: Set<Url>, start: Url, visits: Map<Url, Visit>, count: Int) {
  require ring.has(start),
    every url in ring { visits.get(url) is some(:redirect(to)) and ring.has(to) }
  claim ring.has(after_hops(start, visits, count))
}
