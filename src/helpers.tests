// What several modules' tests share.
import ./book { Book }
import ./plan { Incident, Plan }
import ./sites { Count, Millis, Url, Web }
import ./timeline { Request }

// An address on the first site.
pub fn url(path: Int) -> Url { Url { site: 0, path } }

// A book with one link, which is still to be visited.
pub fn book_with(link: Url) -> Book {
  var book = Book.new()
  book.note(link, :waiting)
  book
}

// Reads incidents that are written as on the command line.
pub fn plan_of(keeper_count: Count, incidents: Str) -> Plan {
  Plan.of(keeper_count, incidents.words().map(word => {
    (time, action) = plan.parse(word) else panic("the test's incidents can be read")
    Incident { time: time.ms(), action }
  }))
}

// Every address that can be reached from a home page, found without any crawler.
pub fn reachable(web: Web) -> Set<Url> {
  var found = Set<Url>()
  var pending = List.filled_by(web.sites.size, site => Url { site, path: 0 })
  while pending.pop() is some(address) {
    if not found.add(address) { continue }
    match web.sites[address.site].contents[address.path] {
      :page(links) => pending.extend(links)
      :redirect(to) => pending.push(to)
      :missing => {}
    }
  }

  found
}

// A request from the first crawler, which got a retry delay.
pub fn busy(time: Millis, delay: Millis, is_heard: Bool = false) -> Request {
  Request { time, sent_at: time - 20, crawler: 0, url: url(0), answer: :busy(delay), is_heard }
}
