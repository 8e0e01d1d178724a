// What's known of one site's crawl: its visited list, its queue, and its links to other sites.
//
// A book only ever gains knowledge. So books, and changes to them, can be merged in any order and
// any number of times, which is what makes late and repeated messages harmless.
import ./sites { Url }

pub type Visit = page(link_count: Int) | redirect(to: Url) | missing

pub type Progress =
  | waiting  // It's still to be visited, or if it's on another site, to be passed on.
  | visited(Visit)
  | passed  // The owner of its site has acknowledged it.

pub type Book { pub readonly entries: Map<Url, Progress> = Map() }

pub fn Book.new() -> Book { Book {} }

pub fn Book.has(self, url: Url) -> Bool { @entries.has(url) }

pub fn Book.is_done(self, url: Url) -> Bool {
  @entries.get(url) is some(progress) and progress is not :waiting
}

// Returns whether this was news.
pub fn Book.note(edit self, url: Url, progress: Progress) -> ignorable Bool {
  claim result
    == (not (old self).has(url) or (progress is not :waiting and not (old self).is_done(url)))
  claim @entries.get(url) == if result { progress } else { (old @entries).get(url) }
  claim every other: Url {
    other == url or @entries.get(other) == (old @entries).get(other)
  }

  if @is_done(url) or (@has(url) and progress is :waiting) { return false }
  @entries[url] = progress
  true
}

pub fn Book.merge(edit self, other: Book) {
  // No link is lost or made up, and no visit is forgotten or made up.
  claim every url: Url { @has(url) == ((old self).has(url) or other.has(url)) }
  claim every url: Url {
    @is_done(url) == ((old self).is_done(url) or other.is_done(url))
  }

  claim every url: Url {
    @entries.get(url) == (old @entries).get(url) or @entries.get(url) == other.entries.get(url)
  }

  for url, progress in other.entries { @note(url, progress) }
}

// The addresses that still need work, oldest first.
pub fn Book.waiting(self) -> List<Url> {
  claim every url: Url { result.has(url) == (@has(url) and not @is_done(url)) }

  @entries.filter_map((url, progress) => if progress is :waiting { url } else { none })
}
