// What several modules' tests share.
import ./sites { Url, Web }

// Every address that can be reached from a home page, found without any crawler.
pub fn reachable(web: Web) -> Set<Url> {
  var found = Set<Url>()
  var pending = List.filled_by(web.sites.size, site => Url { site, path: 0 })
  while pending.pop() is some(url) {
    if not found.add(url) { continue }
    match web.sites[url.site].contents[url.path] {
      :page(links) => pending.extend(links)
      :redirect(to) => pending.push(to)
      :missing => {}
    }
  }

  found
}
