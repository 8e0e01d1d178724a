// A keeper's copy of one site. It's on disk before any reply goes out, so it survives a restart.
import ./book { Book }
import ./fact { Fact }
import ./gate { Gate, Term }
import ./sites { Millis, Url }

pub data Save { round: Int, changes: Book, wait: Millis }

// What a new owner is given by a keeper that has shut out every earlier one.
pub data Promise { book: Book, wait: Millis }

// All that a newcomer needs. It needn't know the latest term, since its epoch is later than that.
pub data SiteCopy { book: Book, wait: Millis }

// What an owner, or a crawler that wants to be one, asks of a keeper.
pub type Ask = take_over | save(Save)
pub type Reply = promised(Promise) | saved(round: Int) | refused(latest: Term)

pub type Replica { pub readonly gate: Gate, pub readonly book: Book }

pub fn Replica.new() -> Replica { Replica { gate: Gate.new(), book: Book.new() } }

pub fn Replica.answer(edit self, term: Term, ask: Ask, now: Millis) -> Reply {
  claim (result is :refused(_)) == term.is_before(old @gate.latest)
  claim @follows(old self) and @allows(old self, term, ask, result, now)

  // A keeper never forgets a link or a visit.
  claim every url: Url {
    if (old @book).has(url) { @book.has(url) }
  }

  claim every url: Url {
    if (old @book).is_done(url) { @book.is_done(url) }
  }

  // What it says that it saved, it has.
  claim if result is :saved(round) {
    ask is :save(save)
      and round == save.round
      and @gate.quiet_until >= now + save.wait
      and every url: Url {
        (@book.has(url) or not save.changes.has(url))
          and (@book.is_done(url) or not save.changes.is_done(url))
      }
  }

  // A new owner is given all of it.
  claim if result is :promised(promise) {
    promise.book == @book and now + promise.wait >= old @gate.quiet_until
  }

  match ask {
    :take_over => {
      wait = @gate.promise(term, now) else return :refused(@gate.latest)
      :promised(Promise { book: @book, wait })
    }
    :save(save) => {
      if not @gate.reserve(term, save.wait, now) { return :refused(@gate.latest) }
      @book.merge(save.changes)
      :saved(save.round)
    }
  }
}

pub fn Replica.copy_for_newcomer(self, now: Millis) -> SiteCopy {
  claim every fact: Fact {
    if @keeps(fact) { fact.is_in(result.book, now + result.wait) }
  }

  SiteCopy { book: @book, wait: @gate.quiet_until - now }
}

pub fn Replica.inherit(edit self, site_copy: SiteCopy, now: Millis) {
  claim @follows(old self)
  claim every fact: Fact {
    if fact.is_in(site_copy.book, now + site_copy.wait) { @keeps(fact) }
  }

  @gate.wait_until(now + site_copy.wait)
  @book.merge(site_copy.book)
}

// The rest is what src/cluster.stet's proof knows of a keeper. Times are on the keeper's own clock.
pub spec fn Replica.keeps(self, fact: Fact) -> Bool { fact.is_in(@book, @gate.quiet_until) }

pub spec fn Replica.follows(self, before: Replica) -> Bool {
  not @gate.latest.is_before(before.gate.latest) and every fact: Fact {
    if before.keeps(fact) { @keeps(fact) }
  }
}

// Whether a keeper that has come to this state from `before` may give this reply.
pub spec fn Replica.allows(
  self,
  before: Replica,
  term: Term,
  ask: Ask,
  reply: Reply,
  now: Int,
) -> Bool {
  match reply {
    :promised(promise) => not @gate.latest.is_before(term) and every fact: Fact {
      if @keeps(fact) { fact.is_in(promise.book, now + promise.wait) }
    }
    :saved(round) => not term.is_before(before.gate.latest)
      and ask is :save(save)
      and round == save.round
      and every fact: Fact {
        if fact.is_in(save.changes, now + save.wait) { @keeps(fact) }
      }
    :refused(_) => true
  }
}
