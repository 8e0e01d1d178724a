// The pages that a crawl found, each with the redirects that end at it.
import ./book { Book, Visit }
import ./sites { Url }

pub data Page { url: Url, link_count: Int, redirects: List<Url> }

pub data Inventory {
  pages: List<Page>,
  dead: List<Url>,       // These are missing, or redirect to an address that is.
  looping: List<Url>,    // These redirect forever.
  unsettled: List<Url>,  // These weren't visited, or redirect to an address that wasn't.
}

type Ending = page(Url) | dead | looping | unsettled

// `books` has a book for each site.
pub fn compile(books: [Book]) -> Inventory {
  var visits = Map<Url, Visit>(), found = Set<Url>()
  for book in books {
    for url, progress in book.entries {
      found.add(url)
      if progress is :visited(visit) { visits[url] = visit }
    }
  }

  var inventory = Inventory { pages: [], dead: [], looping: [], unsettled: [] }
  var redirects = Map<Url, List<Url>>()
  for url in found.keys().sorted_by(url => (url.site, url.path)) {
    match follow(url, visits) {
      :page(page) => if page != url { redirects.get_or_insert(page, []).push(url) }
      :dead => inventory.dead.push(url)
      :looping => inventory.looping.push(url)
      :unsettled => inventory.unsettled.push(url)
    }
  }

  inventory.pages = list_pages(visits, redirects)
  inventory
}

fn list_pages(visits: Map<Url, Visit>, redirects: Map<Url, List<Url>>) -> List<Page> {
  // An address that gave a page is listed once, and no other address is listed.
  claim every url: Url {
    result.count(page => page.url == url) == if visits.get(url) is some(:page(_)) { 1 } else { 0 }
  }

  var pages = List<Page>()
  for url, visit in visits {
    if visit is :page(link_count) {
      pages.push(Page { url, link_count, redirects: redirects.get(url) else [] })
    }
  }

  pages.sort_by(page => (page.url.site, page.url.path))
  pages
}

fn follow(start: Url, visits: Map<Url, Visit>) -> Ending {
  var url = start, seen = Set<Url>()
  while seen.add(url) {
    visit = visits.get(url) else return :unsettled
    match visit {
      :page(_) => return :page(url)
      :missing => return :dead
      :redirect(to) => url = to
    }
  }

  :looping
}
