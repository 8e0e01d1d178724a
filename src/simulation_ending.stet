// How far a run has come, when it's over, and what it comes to.
part of simulation

// A run gives up after this long without progress, once its last incident is past.
const patience: Millis = 600_000

type Outcome = finished | stuck

// The addresses that a crawler has got an answer for, other than a retry delay.
type Headway {
  answered: Set<Url> = Set(),
  page_count: Int = 0,  // How many of them are pages.
  give_up_at: Millis,
}

fn Headway.new(plan: Plan) -> Headway {
  Headway { give_up_at: (plan.incidents.last()?.time else 0) + patience }
}

fn Headway.note(edit self, url: Url, content: Content, now: Millis) {
  if not @answered.add(url) { return }
  @give_up_at = max(@give_up_at, now + patience)
  if content is :page(_) { @page_count += 1 }
}

// This goes by the keepers' books, and not by the web, so that the audit can find missed pages.
fn World.check_for_end(edit self) -> Outcome? {
  // A minority's books may have gaps.
  up = @succession.roster.keepers.filter(id => @machines[id].is_up())
  if up.size >= mandate.majority_of(@setup.keeper_count) {
    @update_loose_ends(up)
    if @loose_ends.is_empty() { return :finished }
  }

  if @now >= @headway.give_up_at { :stuck } else { none }
}

// Leaves none only if no address is waiting in the books of the keepers that are `up`. Merging
// those is slow, so it waits until the work that it last found has been done.
fn World.update_loose_ends(edit self, up: [Int]) {
  while @loose_ends.last() is some((site, url)) {
    if not up.any(id => @machines[id].book(site).is_done(url)) { return }
    _ = @loose_ends.pop()
  }

  for site, book in @merge_books(includes_down: false) {
    if not book.has(sites.home(site)) { @loose_ends.push((site, sites.home(site))) }
    for url in book.waiting() { @loose_ends.push((site, url)) }
  }
}

// Each site's book, as the keepers and any newcomer that's under way have it between them. One
// that's down still has its disk.
fn World.merge_books(self, includes_down: Bool) -> List<Book> {
  var books = List.filled(@web.sites.size, Book.new())
  for id in @succession.roster.keepers.flat_map(keeper => @succession.in_place_of(keeper)) {
    keeper = @machines[id]
    if not keeper.is_up() and not includes_down { continue }
    for site, replica in keeper.crawler.disk.replicas { books[site].merge(replica.book) }
  }

  books
}

fn World.close(edit self, outcome: Outcome) -> Run {
  is_finished = outcome is :finished
  books = @merge_books(includes_down: not is_finished)
  found = inventory.compile(books)
  @audit.close(@web, books, found, is_finished)
  Run {
    web: @web,
    keeper_count: @setup.keeper_count,
    keepers_in_touch: @count_keepers_in_touch(),
    incidents: @incidents,
    replacements: @succession.replacements,
    timelines: @timelines,
    inventory: found,
    audit: @audit,
    ended_at: @now,
    is_finished,
  }
}

fn World.count_keepers_in_touch(self) -> Int {
  max(@count_keepers_up(is_cut_off: true), @count_keepers_up(is_cut_off: false))
}

fn World.count_keepers_up(self, is_cut_off: Bool) -> Int {
  @succession.roster.keepers.count(keeper => {
    @succession.in_place_of(keeper)
      .all(id => @machines[id].is_up() and @split_off.has(id) == is_cut_off)
  })
}
