// One crawler's work on one site, from asking the keepers for it until it lets go or is replaced.
//
// A failed owner says no goodbye, so everything goes through the keepers: an owner saves as it
// goes, one round at a time, and a new owner starts from the merged books of most keepers.
import ./book { Book, Progress, Visit }
import ./gate { Term }
import ./keeper { Ask, Promise, Save }
import ./mandate { Mandate }
import ./messages { Batch, Effect, Takeover }
import ./sites { Answer, Content, Millis, Url }

const resend_interval: Millis = 150

// An idle owner still saves this often. Otherwise it might never learn that it was replaced for a
// while, and that the site was given links in the meantime.
const confirm_interval: Millis = 2000

// A batch of links that a crawler is waiting to have acknowledged.
data Receipt { crawler: Int, batch: Batch }

// What a round of saving takes to the keepers, and the receipts that have to wait for it.
data News { changes: Book = Book.new(), has_delay: Bool = false, receipts: List<Receipt> = [] }

fn News.is_empty(self) -> Bool {
  @changes.entries.is_empty() and not @has_delay and @receipts.is_empty()
}

pub type Tenure {
  site: Int,
  pub readonly term: Term,
  mandate: Mandate,
  book: Book = Book.new(),
  queue: Deque<Url> = Deque(),  // The first one stays here until it has been visited.
  outbox: Set<Url> = Set(),     // Links to other sites that haven't been acknowledged.
  unsaved: News = News {},
  saving: News? = none,
  asked_at: Millis,  // When the keepers were last sent anything.
}

// Begins by asking the keepers, who are crawlers 0 to `keeper_count` - 1, for the site.
pub fn Tenure.begin(
  site: Int,
  term: Term,
  pause: Millis,
  keeper_count: Size,
  now: Millis,
  edit out: List<Effect>,
) -> Tenure {
  var tenure = Tenure { site, term, mandate: Mandate.new(pause, keeper_count, now), asked_at: now }
  tenure.ask_keepers(now, edit out)
  tenure
}

// Whether the owner could let go now without wasting a request or forgetting a retry delay.
pub fn Tenure.is_settled(self) -> Bool {
  not @mandate.is_requesting and @saving is none and @unsaved.is_empty()
}

// An owner that `holds_back` sends no request, but finishes what it has begun.
pub fn Tenure.tick(edit self, holds_back: Bool, now: Millis, edit out: List<Effect>) {
  if @mandate.is_elected() {
    has_work = not holds_back and not @queue.is_empty()
    if has_work and @mandate.begin_request(now) { out.push(:fetch(@queue[0], @term)) }
    if @saving is none {
      @save_if_needed(has_work and @mandate.needs_turn(now), now, edit out)
      return
    }
  }

  if now - @asked_at >= resend_interval { @ask_keepers(now, edit out) }
}

fn Tenure.save_if_needed(edit self, with_turn: Bool, now: Millis, edit out: List<Effect>) {
  if not with_turn and @unsaved.is_empty() and now - @asked_at < confirm_interval { return }
  @mandate.begin_round(with_turn, now)
  @saving = replace(edit @unsaved, News {})
  @ask_keepers(now, edit out)
}

// Sends the current question to each keeper that hasn't answered it.
fn Tenure.ask_keepers(edit self, now: Millis, edit out: List<Effect>) {
  @asked_at = now
  (ask, has_answered) = if @saving is some(news) {
    save = Save { round: @mandate.round, changes: news.changes, wait: @mandate.round_until - now }
    (Ask.save(save), @mandate.saved_by)
  } else {
    (Ask.take_over, @mandate.promised_by)
  }

  for keeper, is_done in has_answered {
    if not is_done { out.push(:send(keeper, :ask(@site, @term, ask))) }
  }
}

pub fn Tenure.on_promise(
  edit self,
  keeper: Int,
  promise: Promise,
  now: Millis,
  edit out: List<Effect>,
) {
  if @mandate.is_elected() { return }
  @mandate.count_promise(keeper, promise.wait, now)
  @book.merge(promise.book)
  if not @mandate.is_elected() { return }

  // Some of this may have reached just one keeper, so none of it counts as saved yet.
  @unsaved.changes = @book
  for url in @book.waiting() { @enqueue(url) }
  @learn(sites.home(@site))
  wait = @mandate.not_before - now
  out.push(:took_over(Takeover { site: @site, term: @term, book: @book, wait }))
}

pub fn Tenure.on_saved(edit self, keeper: Int, round: Int, edit out: List<Effect>) {
  @mandate.count_save(keeper, round)
  if not @mandate.is_round_saved() { return }
  saved = @saving.take() else return
  for receipt in saved.receipts {
    out.push(:send(receipt.crawler, :acknowledged(@term, receipt.batch)))
  }
}

// The links to send to other sites' owners, again and again until they're acknowledged.
pub fn Tenure.links_to_pass(self) -> List<Batch> {
  @outbox.keys()
    .group_by(url => url.site)
    .map((to_site, urls) => Batch { from_site: @site, to_site, urls })
}

// Even a link that's already known waits for the next round, since it may not have been saved.
pub fn Tenure.on_links(edit self, crawler: Int, batch: Batch) {
  if not @mandate.is_elected() { return }
  for url in batch.urls { @learn(url) }
  @unsaved.receipts.push_unique(Receipt { crawler, batch })
}

pub fn Tenure.on_acknowledged(edit self, batch: Batch) {
  for url in batch.urls {
    if @outbox.swap_remove(url) { @record(url, :passed) }
  }
}

pub fn Tenure.on_answer(edit self, answer: Answer, now: Millis) {
  @mandate.end_request(if answer is :busy(retry_after) { retry_after } else { 0 }, now)
  match answer {
    :content(content) => {
      url = @queue.pop_front() else panic("an answer follows a request for the first in the queue")

      // The visit and its links go in one round, so that no keeper has the one without the other.
      @record(url, :visited(visit_of(content)))
      for link in content.leads_to() { @learn(link) }
    }
    :busy(_) => @unsaved.has_delay = true
    :timed_out => {}
  }
}

fn visit_of(content: Content) -> Visit {
  match content {
    :page(links) => :page(links.size)
    :redirect(to) => :redirect(to)
    :missing => :missing
  }
}

fn Tenure.learn(edit self, url: Url) {
  if @book.has(url) { return }
  @record(url, :waiting)
  @enqueue(url)
}

fn Tenure.enqueue(edit self, url: Url) {
  if url.site == @site { @queue.push_back(url) } else { @outbox.add(url) }
}

fn Tenure.record(edit self, url: Url, progress: Progress) {
  if @book.note(url, progress) { @unsaved.changes.note(url, progress) }
}
