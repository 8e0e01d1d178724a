// Checks the rules from outside, on the true time, as a run goes. It sees requests, messages and
// keepers' books, and shares none of the crawlers' reckoning.
import ./book { Book }
import ./gate { Term }
import ./inventory { Inventory }
import ./messages { Message, Takeover }
import ./sites { Millis, Url, Web }

pub type Breach =
  | too_soon(site: Int, time: Millis)
  | ignored_delay(site: Int, time: Millis)
  | lost_link(Url)
  | miscounted(Url)  // It isn't in the inventory as often as it should be.

// A retry delay that a site gave to the owner in `term`, whose latest round was then `round`.
data Delay { term: Term, round: Int, until: Millis, saved_by: Set<Int> = Set() }

data Watch {
  pause: Millis,
  last_request: Millis? = none,
  rounds: Map<Term, Int> = Map(),
  delays: List<Delay> = [],
  acknowledged: Map<Url, Term> = Map(),  // The earliest term that acknowledged each link.
}

pub type Audit {
  keeper_count: Int,
  watches: List<Watch>,  // There's one for each site.
  pub readonly breaches: List<Breach> = [],
}

pub fn Audit.new(web: Web, keeper_count: Int) -> Audit {
  Audit { keeper_count, watches: web.sites.map(site => Watch { pause: site.pause }) }
}

pub fn Audit.acknowledged_count(self) -> Int { @watches.sum(watch => watch.acknowledged.size) }

// A request has reached a site.
pub fn Audit.on_request(edit self, site: Int, crawler: Int, now: Millis) {
  // A request during any number of retry delays that bind its crawler is one breach. No other is.
  claim @breaches.count_of(:ignored_delay(site, now))
    == (old @breaches).count_of(:ignored_delay(site, now))
      + Int((old @watches)[site].delays.any(delay => {
        now < delay.until
          and (delay.term.crawler == crawler or 2 * delay.saved_by.size > @keeper_count)
      }))

  edit watch = @watches[site]
  if watch.last_request is some(last) and now - last < watch.pause {
    @breaches.push(:too_soon(site, now))
  }

  watch.last_request = now
  watch.delays.retain(delay => now < delay.until)
  is_bound = watch.delays.any(
    delay => delay.term.crawler == crawler or 2 * delay.saved_by.size > @keeper_count
  )
  if is_bound { @breaches.push(:ignored_delay(site, now)) }
}

// A crawler has been told to stay away from a site.
pub fn Audit.on_delay(edit self, site: Int, term: Term, until: Millis) {
  edit watch = @watches[site]
  watch.delays.push(Delay { term, round: watch.rounds.get(term) else 0, until })
}

// A message has been sent, whether or not it arrives.
pub fn Audit.on_message(edit self, sender: Int, message: Message) {
  match message {
    :ask(site, term, :save(save)) => @watches[site].rounds[term] = save.round
    :reply(site, term, :saved(round)) => for edit delay in @watches[site].delays {
      if delay.term == term and round > delay.round { delay.saved_by.add(sender) }
    }
    else => {}
  }
}

// The owner in `term` has acknowledged a link that `copies` of the keepers have on disk.
pub fn Audit.on_acknowledged(edit self, url: Url, term: Term, copies: Int) {
  if 2 * copies <= @keeper_count { @breaches.push(:lost_link(url)) }
  edit earliest = @watches[url.site].acknowledged.get_or_insert(url, term)
  if term.is_before(earliest) { earliest = term }
}

// A replacement is done. `count_copies` says how many of the present keepers have a link on disk.
pub fn Audit.on_replaced(edit self, count_copies: fn(Url) -> Int) {
  for watch in @watches {
    for url, _ in watch.acknowledged {
      if 2 * count_copies(url) <= @keeper_count { @breaches.push(:lost_link(url)) }
    }
  }
}

pub fn Audit.on_takeover(edit self, takeover: Takeover) {
  for url, term in @watches[takeover.site].acknowledged {
    if term.is_before(takeover.term) and not takeover.book.has(url) {
      @breaches.push(:lost_link(url))
    }
  }
}

// A crawl that didn't finish may lack pages and visits, but still mustn't repeat or invent a page,
// or leave an acknowledged link out of its lists.
pub fn Audit.close(edit self, web: Web, books: [Book], inventory: Inventory, is_finished: Bool) {
  var listings = Map<Url, Int>()
  var others = Set.of(inventory.dead + inventory.looping + inventory.unsettled)
  for page in inventory.pages {
    listings.increment(page.url)
    others.extend(page.redirects)
  }

  for site, watch in @watches {
    for path, content in web.sites[site].contents {
      url = Url { site, path }
      due = if content is :page(_) { 1 } else { 0 }
      listed = listings.swap_remove(url) else 0
      if listed > due or (is_finished and listed < due) { @breaches.push(:miscounted(url)) }
      if not watch.acknowledged.has(url) { continue }
      is_shown = listed > 0 or others.has(url)
      if not is_shown or (is_finished and not books[site].is_done(url)) {
        @breaches.push(:lost_link(url))
      }
    }
  }

  // What's left isn't in the web at all.
  for url, _ in listings { @breaches.push(:miscounted(url)) }
}
