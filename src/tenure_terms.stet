// What a Tenure's claims mean. These are all that src/cluster.stet's proof knows of an owner.
part of tenure

spec fn is_listed(url: Url, queue: Deque<Url>, outbox: Set<Url>) -> Bool {
  queue.items().has(url) or outbox.has(url)
}

// It has the link, or won't send a request before the time. Times are on the owner's own clock.
pub spec fn Tenure.knows(self, fact: Fact) -> Bool { fact.is_in(@book, @mandate.not_before) }

// Its latest round takes the fact to the keepers.
pub spec fn Tenure.is_saving(self, fact: Fact) -> Bool {
  match fact {
    :quiet_until(time) => time <= @mandate.round_until
    :link(url) => @saving is some(news) and news.changes.has(url)
  }
}

// It takes for granted that every later owner will know the fact.
pub spec fn Tenure.relies_on(self, fact: Fact) -> Bool {
  match fact {
    :quiet_until(time) =>
      time <= @mandate.reserved_until and @mandate.not_before < @mandate.reserved_until
    :link(url) => any changes in @saved { changes.has(url) }
  }
}

spec fn Tenure.is_saved_by_this_round(self, url: Url) -> Bool {
  @relies_on(:link(url)) or @is_saving(:link(url))
}

// A wait until this time needs no more saving. The pause after an answer or a timeout never does,
// since it was reserved along with the request.
pub spec fn Tenure.has_saved_wait(self, time: Int) -> Bool {
  time <= @mandate.reserved_until or time <= @paused_until
}

// A round is under way that takes the whole wait to the keepers.
spec fn Tenure.is_saving_wait(self) -> Bool {
  @saving is not none and @is_saving(:quiet_until(@mandate.not_before))
}

// After a tick, all that can keep an owner from saving its wait is a round that it had already
// begun, and then another is due.
pub spec fn Tenure.saves_wait_promptly(self, before: Tenure) -> Bool {
  not before.mandate.is_elected()
    or before.has_saved_wait(@mandate.not_before)
    or @is_saving_wait()
    or (before.saving is not none and @saving is not none and not @unsaved.is_empty())
}

pub spec fn Tenure.is_new(self, keeper_count: Int) -> Bool {
  @mandate.promised_by.size == @mandate.saved_by.size == keeper_count
    and (every keeper in 0..keeper_count {
      not @mandate.promised_by[keeper] and not @mandate.saved_by[keeper]
    })
    and every fact: Fact { not @relies_on(fact) }
}

// What an owner has just heard.
pub spec type Cause =
  | promise(place: Int, Promise, now: Int)
  | saved(place: Int, round: Int)
  | answer(Answer, now: Int)
  | other

// How one step may change an owner.
pub spec fn Tenure.follows(self, before: Tenure, cause: Cause) -> Bool {
  @site == before.site
    and @term == before.term
    and @mandate.pause == before.mandate.pause
    and @mandate.timeout == before.mandate.timeout
    and (every fact: Fact {
      if before.knows(fact) { @knows(fact) }
    })
    and @counts_promises(before, cause)
    and @counts_saves(before, cause)
    and @saves_its_wait(before, cause)
    and if before.mandate.is_requesting and not @mandate.is_requesting {
      cause is :answer(answer, now)
        and @knows(:quiet_until(now + @transit_left(answer) + @mandate.pause))
    }
}

// How much longer a request that has just ended this way may take to reach its site.
spec fn Tenure.transit_left(self, answer: Answer) -> Int {
  if answer is :timed_out { max(mandate.transit_limit - @mandate.timeout, 0) } else { 0 }
}

// A keeper's vote counts only if it promised, and the owner then knows all that the promise
// brought.
spec fn Tenure.counts_promises(self, before: Tenure, cause: Cause) -> Bool {
  @mandate.promised_by.size == before.mandate.promised_by.size
    and every voter, has_promised in @mandate.promised_by {
      if has_promised and not before.mandate.promised_by[voter] {
        cause is :promise(place, promise, now) and place == voter and every fact: Fact {
          if fact.is_in(promise.book, now + promise.wait) { @knows(fact) }
        }
      }
    }
}

// An owner comes to rely on a fact only when most keepers have saved a round that carried it.
spec fn Tenure.counts_saves(self, before: Tenure, cause: Cause) -> Bool {
  is_same_round = @mandate.round == before.mandate.round
  @mandate.round >= before.mandate.round
    and @mandate.saved_by.size == before.mandate.saved_by.size
    and (every voter, has_saved in @mandate.saved_by {
      if has_saved {
        is_same_round
          and (before.mandate.saved_by[voter]
            or (cause is :saved(place, round) and place == voter and round == @mandate.round))
      }
    })
    and every fact: Fact {
      (if is_same_round and @is_saving(fact) { before.is_saving(fact) })
        and if @relies_on(fact) and not before.relies_on(fact) {
          is_same_round and @mandate.is_round_saved() and before.is_saving(fact)
        }
    }
}

// A retry delay becomes part of the owner's wait, and each round saves the whole wait.
spec fn Tenure.saves_its_wait(self, before: Tenure, cause: Cause) -> Bool {
  (if cause is :answer(:busy(retry_after), now) {
    @knows(:quiet_until(now + retry_after)) and not @is_settled()
  })
    and if @mandate.round == before.mandate.round {
      @mandate.round_until == before.mandate.round_until
    } else {
      @is_saving(:quiet_until(before.mandate.not_before))
    }
}

// Whether an owner in this state may have this effect.
pub spec fn Tenure.allows(self, effect: Effect, now: Int) -> Bool {
  match effect {
    :send(_, :ask(_, _, :take_over)) => true
    :send(_, :ask(site, term, :save(save))) => site == @site
      and term == @term
      and save.round == @mandate.round
      and every fact: Fact {
        if @is_saving(fact) { fact.is_in(save.changes, now + save.wait) }
      }
    :send(_, :acknowledged(term, batch)) => batch.to_site == @site
      and term == @term
      and every url in batch.urls { @relies_on(:link(url)) }
    :fetch(url, term) => url.site == @site
      and term == @term
      and @mandate.is_elected()
      and @mandate.is_requesting
      and @mandate.not_before <= now
      and now + mandate.request_span(@mandate.timeout) + @mandate.pause <= @mandate.reserved_until
    :took_over(takeover) => takeover.site == @site
      and takeover.term == @term
      and @mandate.is_elected()
      and every url: Url { takeover.book.has(url) == @book.has(url) }
    else => false
  }
}

// Whether it allows each of the effects that were added. Only the first may be a request.
pub spec fn Tenure.accounts_for(
  self,
  before: [Effect],
  after: [Effect],
  now: Int,
  may_request: Bool,
) -> Bool {
  messages.extends(before, after) and every at in before.size..after.size {
    @allows(after[at], now)
      and (after[at] is not :fetch(_, _) or (may_request and at == before.size))
  }
}
