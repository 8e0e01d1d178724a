// One crawler's work on one site, from asking the keepers for it until it lets go or is replaced.
//
// A failed owner says no goodbye, so everything goes through the keepers: an owner saves as it
// goes, one round at a time, and a new owner starts from the merged books of most keepers.
//
// The claims' vocabulary is in src/tenure_terms.stet.
part tenure_terms

import ./book { Book, Progress, Visit }
import ./fact { Fact }
import ./gate { Term }
import ./keeper { Ask, Promise, Save }
import ./mandate { Mandate }
import ./messages { Batch, Effect, Takeover, adds_only_chatter }
import ./sites { Answer, Content, Millis, Url }

const resend_interval: Millis = 150

// An idle owner still saves this often. Otherwise it might never learn that it was replaced for a
// while, and that the site was given links in the meantime.
const confirm_interval: Millis = 2000

// A batch of links that a crawler is waiting to have acknowledged.
data Receipt { crawler: Int, batch: Batch }

// What a round of saving takes to the keepers, and the receipts that have to wait for it.
data News { changes: Book = Book.new(), has_delay: Bool = false, receipts: List<Receipt> = [] }

fn News.is_empty(self) -> Bool {
  @changes.entries.is_empty() and not @has_delay and @receipts.is_empty()
}

pub type Tenure {
  pub readonly site: Int,
  pub readonly term: Term,
  keepers: List<Int>,  // Those of the term's epoch, by place.
  pub readonly mandate: Mandate,
  book: Book = Book.new(),
  queue: Deque<Url> = Deque(),  // The first one stays here until it has been visited.
  outbox: Set<Url> = Set(),     // Links to other sites that haven't been acknowledged.
  unsaved: News = News {},
  saving: News? = none,
  asked_at: Millis,                               // When the keepers were last sent anything.
  saved: ProofOnly<List<Book>> = proof_only([]),  // The changes that most keepers said they saved.
  paused_until: ProofOnly<Millis>,                // When the pause after its last request ends.
}
  // An owner's wait is saved, or is in the round that's under way, or else another round is due.
  claim not @mandate.is_elected()
    or @has_saved_wait(@mandate.not_before)
    or @is_saving_wait()
    or not @unsaved.is_empty()
  claim @saving is none or not @mandate.is_round_saved()

  // Each link that an owner has is saved or on its way there, and so is each that it will
  // acknowledge.
  claim not @mandate.is_elected() or every url: Url {
    not @book.has(url) or @unsaved.changes.has(url) or @is_saved_by_this_round(url)
  }
  claim every receipt in @unsaved.receipts {
    receipt.batch.to_site == @site and every url in receipt.batch.urls { @book.has(url) }
  }
  claim if @saving is some(news) {
    every receipt in news.receipts {
      receipt.batch.to_site == @site
        and every url in receipt.batch.urls { @is_saved_by_this_round(url) }
    }
  }

  // A link that an owner has is never left out of its work, and it only requests its own site.
  claim not @mandate.is_elected() or every url: Url {
    not @book.has(url) or @book.is_done(url) or is_listed(url, @queue, @outbox)
  }
  claim every url in @queue { url.site == @site }
  claim every url in @outbox { url.site != @site }

// Begins by asking the keepers for the site.
pub fn Tenure.begin(
  site: Int,
  term: Term,
  pause: Millis,
  timeout: Millis,
  keepers: [Int],
  now: Millis,
  edit out: List<Effect>,
) -> Tenure {
  claim result.site == site and result.term == term and result.mandate.pause == pause
  claim result.mandate.timeout == timeout and result.is_new(keepers.size)
  claim adds_only_chatter(old out, out)

  var tenure = Tenure {
    site,
    term,
    keepers,
    mandate: Mandate.new(pause, timeout, keepers.size, now),
    asked_at: now,
    paused_until: proof_only(now),
  }

  tenure.ask_keepers(now, edit out)
  tenure
}

// Starts again in a later epoch, like any new owner. But it keeps its book, so that no visit is
// wasted, and isn't settled until the new keepers have that. A tick asks them for the site.
pub fn Tenure.renew(edit self, term: Term, keepers: [Int], now: Millis) {
  claim @site == old @site and @term == term and @mandate.pause == old @mandate.pause
  claim @mandate.timeout == old @mandate.timeout
  claim @is_new(keepers.size) and identical(@book, old @book)

  self = Tenure {
    site: @site,
    term,
    keepers,
    mandate: Mandate.new(@mandate.pause, @mandate.timeout, keepers.size, now),
    book: @book,
    unsaved: News { changes: copy @book },
    asked_at: now,
    paused_until: proof_only(now),
  }
}

// Whether the owner could let go now without wasting a request or forgetting a retry delay.
pub fn Tenure.is_settled(self) -> Bool {
  not @mandate.is_requesting and @saving is none and @unsaved.is_empty()
}

// Takes on a retry delay that was given in another term, and may never have been saved.
pub fn Tenure.adopt_delay(edit self, end: Millis) {
  claim @follows(old self, :other) and @knows(:quiet_until(end))

  if end <= @mandate.not_before { return }
  @mandate.wait_until(end)
  @unsaved.has_delay = true
}

// An owner that `holds_back` sends no request, but finishes what it has begun.
pub fn Tenure.tick(edit self, holds_back: Bool, now: Millis, edit out: List<Effect>) {
  claim @follows(old self, :other)
  claim @accounts_for(
    old out,
    out,
    now,
    may_request: not holds_back and not old @mandate.is_requesting,
  )

  claim if @is_settled() { adds_only_chatter(old out, out) }
  claim @saves_wait_promptly(old self)

  if @mandate.is_elected() {
    has_work = not holds_back and not @queue.is_empty()
    if has_work and @mandate.begin_request(now) { out.push(:fetch(@queue[0], @term)) }
    if @saving is none {
      @save_if_needed(has_work and @mandate.needs_turn(now), now, edit out)
      return
    }
  }

  if now - @asked_at >= resend_interval { @ask_keepers(now, edit out) }
}

fn Tenure.save_if_needed(edit self, with_turn: Bool, now: Millis, edit out: List<Effect>) {
  proved require @mandate.is_elected() and @saving is none

  if not with_turn and @unsaved.is_empty() and now - @asked_at < confirm_interval { return }
  @mandate.begin_round(with_turn, now)
  @saving = replace(edit @unsaved, News {})
  @ask_keepers(now, edit out)
}

// Sends the current question to each keeper that hasn't answered it.
fn Tenure.ask_keepers(edit self, now: Millis, edit out: List<Effect>) {
  claim identical(self, Tenure { ..old self, asked_at: now })
  claim if @saving is none { adds_only_chatter(old out, out) }
  claim @accounts_for(old out, out, now, may_request: false)

  @asked_at = now
  (ask, has_answered) = if @saving is some(news) {
    save = Save { round: @mandate.round, changes: news.changes, wait: @mandate.round_until - now }
    (Ask.save(save), @mandate.saved_by)
  } else {
    (Ask.take_over, @mandate.promised_by)
  }

  for place, is_done in has_answered {
    if not is_done { out.push(:send(@keepers[place], :ask(@site, @term, ask))) }
  }
}

pub fn Tenure.on_promise(
  edit self,
  place: Int,
  promise: Promise,
  now: Millis,
  edit out: List<Effect>,
) {
  claim @follows(old self, :promise(place, promise, now))
  claim @accounts_for(old out, out, now, may_request: false)

  if @mandate.is_elected() { return }
  @mandate.count_promise(place, promise.wait, now)
  @book.merge(promise.book)
  if not @mandate.is_elected() { return }

  // Some of this may have reached just one keeper, so none of it counts as saved yet.
  @unsaved.changes = @book
  @unsaved.has_delay = true
  enqueue(@book.waiting(), @site, edit @queue, edit @outbox)
  @learn([sites.home(@site)])
  wait = @mandate.not_before - now
  out.push(:took_over(Takeover { site: @site, term: @term, book: @book, wait }))
}

pub fn Tenure.on_saved(edit self, place: Int, round: Int, edit out: List<Effect>) {
  claim @follows(old self, :saved(place, round))
  claim every now: Millis { @accounts_for(old out, out, now, may_request: false) }

  @mandate.count_save(place, round)
  if not @mandate.is_round_saved() { return }
  saved = @saving.take() else return
  @saved = proof_only(@saved + [saved.changes])
  for receipt in saved.receipts {
    out.push(:send(receipt.crawler, :acknowledged(@term, receipt.batch)))
  }
}

// The links to send to other sites' owners, again and again until they're acknowledged.
pub fn Tenure.links_to_pass(self) -> List<Batch> {
  claim every batch in result { batch.from_site == @site }
  claim every url in @outbox {
    any batch in result { batch.urls.has(url) }
  }

  @outbox.keys()
    .group_by(url => url.site)
    .map((to_site, urls) => Batch { from_site: @site, to_site, urls })
}

// Even a link that's already known waits for the next round, since it may not have been saved.
pub fn Tenure.on_links(edit self, crawler: Int, batch: Batch) {
  proved require batch.to_site == @site
  claim @follows(old self, :other)

  // A link doesn't count as visited just because it was received.
  claim every url: Url { @book.is_done(url) == (old @book).is_done(url) }

  if not @mandate.is_elected() { return }
  @learn(batch.urls)
  @unsaved.receipts.push_unique(Receipt { crawler, batch })
}

pub fn Tenure.on_acknowledged(edit self, batch: Batch) {
  claim @follows(old self, :other)

  // It gives up no other link.
  claim every url: Url {
    @book.is_done(url)
      == ((old @book).is_done(url) or ((old @outbox).has(url) and batch.urls.has(url)))
  }

  for at, url in batch.urls {
    invariant every other: Url {
      is_passed = (old @outbox).has(other) and batch.urls[..at].has(other)
      @book.is_done(other) == ((old @book).is_done(other) or is_passed)
        and @outbox.has(other) == ((old @outbox).has(other) and not is_passed)
    }

    if not @outbox.has(url) { continue }
    @record(url, :passed)
    @outbox.swap_remove(url)
  }
}

pub fn Tenure.on_answer(edit self, answer: Answer, now: Millis) {
  claim @follows(old self, :answer(answer, now))

  // Only the address that was requested counts as visited, and every link on it is kept.
  claim every url: Url {
    @book.is_done(url)
      == ((old @book).is_done(url) or (answer is :content(_) and (old @queue).first() == url))
  }

  claim if answer is :content(content) {
    every link in content.leads_to() { @book.has(link) }
  }

  // The visit is among the changes for the next round.
  claim every url: Url {
    not @book.is_done(url) or (old @book).is_done(url) or @unsaved.changes.is_done(url)
  }

  arrived_by = @mandate.arrived_by(answer, now)
  @mandate.end_request(if answer is :busy(retry_after) { retry_after } else { 0 }, arrived_by)
  @paused_until = proof_only(max(@paused_until, arrived_by + max(@mandate.pause, 0)))
  match answer {
    :content(content) => {
      url = @queue.first() else panic("an answer follows a request for the first in the queue")

      // The visit and its links go in one round, so that no keeper has the one without the other.
      @record(url, :visited(visit_of(content)))
      @queue.pop_front()
      @learn(content.leads_to())
    }
    :busy(_) => @unsaved.has_delay = true
    :timed_out => {}
  }
}

fn visit_of(content: Content) -> Visit {
  match content {
    :page(links) => :page(links.size)
    :redirect(to) => :redirect(to)
    :missing => :missing
  }
}

fn Tenure.learn(edit self, urls: [Url]) {
  claim every url in urls { @book.has(url) }

  for url in urls {
    if @book.has(url) { continue }
    enqueue([url], @site, edit @queue, edit @outbox)
    @record(url, :waiting)
  }
}

fn enqueue(urls: [Url], site: Int, edit queue: Deque<Url>, edit outbox: Set<Url>) {
  claim every url: Url {
    queue.items().has(url) == ((old queue).items().has(url) or (urls.has(url) and url.site == site))
  }

  claim every url: Url {
    outbox.has(url) == ((old outbox).has(url) or (urls.has(url) and url.site != site))
  }

  for url in urls {
    if url.site == site { queue.push_back(url) } else { outbox.add(url) }
  }
}

fn Tenure.record(edit self, url: Url, progress: Progress) {
  proved require progress is not :waiting or is_listed(url, @queue, @outbox)
  claim (old @unsaved).is_empty() or not @unsaved.is_empty()

  if @book.note(url, progress) { @unsaved.changes.note(url, progress) }
}
