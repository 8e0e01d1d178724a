// Why whatever an owner relies on is known to every later owner.
//
// Take any pledge. A keeper that has its fact, and has never left it out of a promise to a later
// term, vouches for it, and always will. The pledge's owner relies on it only once most keepers
// vouch. A later owner can be elected without the fact only if most keepers left it out. No keeper
// does both, so those can't both happen. The keepers here are those of the pledge's own epoch.
part of cluster

// That every owner of a site after `term` will know `fact`. Its time is a true one.
spec data Pledge { site: Int, term: Term, fact: Fact }

// The pledge's fact, by one crawler's clock.
spec fn State.fact_at(self, id: Int, pledge: Pledge) -> Fact {
  match pledge.fact {
    :quiet_until(time) if 0 <= id < @nodes.size => :quiet_until(time + @nodes[id].offset)
    else => pledge.fact
  }
}

spec fn State.keeps(self, keeper: Int, pledge: Pledge) -> Bool {
  0 <= keeper < @nodes.size
    and 0 <= pledge.site < @nodes[keeper].crawler.disk.replicas.size
    and @nodes[keeper].crawler.disk.replicas[pledge.site].keeps(@fact_at(keeper, pledge))
}

// The copies for a later epoch's newcomer are like a promise to a later term.
spec fn Entry.withholds(self, pledge: Pledge) -> Bool {
  match @effect {
    :send(_, :reply(site, term, :promised(promise))) => site == pledge.site
      and pledge.term.is_before(term)
      and not pledge.fact.is_in(promise.book, @time + promise.wait)
    :send(_, :copies(epoch, copies)) => pledge.term.epoch < epoch
      and not (copies.get(pledge.site) is some(site_copy)
        and pledge.fact.is_in(site_copy.book, @time + site_copy.wait))
    else => false
  }
}

spec fn State.has_withheld(self, keeper: Int, pledge: Pledge) -> Bool {
  any entry in @log { entry.node == keeper and entry.withholds(pledge) }
}

spec fn State.vouches(self, keeper: Int, pledge: Pledge) -> Bool {
  @has_copies(keeper) and @keeps(keeper, pledge) and not @has_withheld(keeper, pledge)
}

spec fn State.vouchers(self, pledge: Pledge) -> [Bool] {
  claim result.size == @setup.keeper_count
  claim every place, vote in result { vote == @vouches(@keeper(pledge.term.epoch, place), pledge) }

  range_list(0, @setup.keeper_count)
    .map(place => @vouches(@keeper(pledge.term.epoch, place), pledge))
}

spec fn State.withholders(self, epoch: Int, pledge: Pledge) -> [Bool] {
  claim result.size == @setup.keeper_count
  claim every place, vote in result { vote == @has_withheld(@keeper(epoch, place), pledge) }

  range_list(0, @setup.keeper_count).map(place => @has_withheld(@keeper(epoch, place), pledge))
}

spec fn is_most(votes: [Bool]) -> Bool { 2 * votes.count(vote => vote) > votes.size }

// The pledge's owner does something that would break a rule if the pledge weren't kept.
spec fn State.stakes(self, entry: Entry, pledge: Pledge) -> Bool {
  match pledge.fact {
    :quiet_until(time) => entry.requests(pledge.site)
      and entry.tenure() == (pledge.site, pledge.term)
      and time <= @over_at(entry) + @pause(pledge.site)
    :link(url) => url.site == pledge.site and entry.acknowledges(pledge.term, url)
  }
}

// A later owner does something that shows that it doesn't know the fact.
spec fn Entry.defies(self, pledge: Pledge) -> Bool {
  @owner() is some((site, term))
    and site == pledge.site
    and pledge.term.is_before(term)
    and match pledge.fact {
      :quiet_until(time) => @requests(site) and @time < time
      :link(url) => @effect is :took_over(takeover) and not takeover.book.has(url)
    }
}

// The site and the term of a request or a takeover, which only an elected owner makes.
spec fn Entry.owner(self) -> (Int, Term)? {
  match @effect {
    :fetch(url, term) => (url.site, term)
    :took_over(takeover) => (takeover.site, takeover.term)
    else => none
  }
}

spec fn State.honors(self, pledge: Pledge) -> Bool {
  @is_backed(pledge)
    and @is_inherited_by_all(pledge)
    and (every at in 0..@log.size { @is_accounted_for(at, pledge) })
    and every term: Term { @is_informed(term, pledge) }
}

// What the pledge's owner has heard from the keepers is true.
spec fn State.is_backed(self, pledge: Pledge) -> Bool {
  owner = @owner(pledge.site, pledge.term) else return true
  fact = @fact_at(pledge.term.crawler, pledge)
  (if owner.relies_on(fact) { is_most(@vouchers(pledge)) })
    and if owner.is_saving(fact) {
      (every place, has_saved in owner.mandate.saved_by {
        if has_saved { @vouches(@keeper(pledge.term.epoch, place), pledge) }
      })
        and every entry in @log {
          if entry.tenure() == (pledge.site, pledge.term) and entry.round() == owner.mandate.round {
            @carries(entry, pledge)
          }
        }
    }
}

// A save has the pledge's fact, or the keeper that replies to one vouches for it.
spec fn State.carries(self, entry: Entry, pledge: Pledge) -> Bool {
  if entry.effect is :send(_, :ask(_, _, :save(save))) {
    pledge.fact.is_in(save.changes, entry.time + save.wait)
  } else {
    @vouches(entry.node, pledge)
  }
}

// A later owner knows the fact, unless each keeper that it has heard from withheld it.
spec fn State.is_informed(self, term: Term, pledge: Pledge) -> Bool {
  owner = @owner(pledge.site, term) else return true
  if pledge.term.is_before(term) and not owner.knows(@fact_at(term.crawler, pledge)) {
    every place, has_promised in owner.mandate.promised_by {
      if has_promised { @has_withheld(@keeper(term.epoch, place), pledge) }
    }
  }
}

spec fn State.is_accounted_for(self, at: Int, pledge: Pledge) -> Bool {
  require 0 <= at < @log.size

  (if @stakes(@log[at], pledge) { is_most(@vouchers(pledge)) })
    and if @log[at].defies(pledge) { is_most(@withholders(pledge.term.epoch, pledge)) }
}

// A later owner's request is sent only after an earlier owner's is over, and so is its pause.
proof fn takeover_waits(state: State, a: Int, b: Int) {
  require state.is_sound(), 0 <= a < state.log.size, 0 <= b < state.log.size
  claim if state.log[a].effect is :fetch(url, earlier)
      and state.log[b].effect is :fetch(other_url, later)
      and url.site == other_url.site
      and earlier.is_before(later) {
    state.over_at(state.log[a]) + state.pause(url.site) <= state.log[b].time
  }

  if state.log[a].effect is :fetch(url, term) {
    pledge = Pledge {
      site: url.site,
      term,
      fact: :quiet_until(state.over_at(state.log[a]) + state.pause(url.site)),
    }

    prove state.honors(pledge)
    not_both(state, pledge)
  }
}

// Any two majorities share a keeper.
proof fn not_both(state: State, pledge: Pledge) {
  claim not (is_most(state.vouchers(pledge))
    and is_most(state.withholders(pledge.term.epoch, pledge)))
}

proof fn elected_in_ignorance(state: State, term: Term, pledge: Pledge) {
  require state.is_orderly(), state.is_inherited_by_all(pledge), state.is_informed(term, pledge)
  claim if state.owner(pledge.site, term) is some(owner)
      and owner.mandate.is_elected()
      and pledge.term.is_before(term)
      and not owner.knows(state.fact_at(term.crawler, pledge)) {
    is_most(state.withholders(pledge.term.epoch, pledge))
  }

  if state.owner(pledge.site, term) is some(owner)
      and pledge.term.is_before(term)
      and not owner.knows(state.fact_at(term.crawler, pledge)) {
    most_of_more(owner.mandate.promised_by, state.withholders(term.epoch, pledge))
    withheld_all_along(state, pledge, term.epoch)
  }
}

proof fn most_of_more(few: [Bool], more: [Bool]) {
  require few.size == more.size,
    every at, vote in few {
      if vote { more[at] }
    }

  claim if is_most(few) { is_most(more) }
}

proof fn step_honors(before: State, after: State, id: Int, input: Input, pledge: Pledge) {
  require before.is_orderly(), after.follows(before, id, input), before.honors(pledge)
  claim after.honors(pledge)

  stays_orderly(before, after, id, input)
  stays_backed(before, after, id, input, pledge)
  stays_inherited_by_all(before, after, id, input, pledge)
  prove every term: Term { after.is_informed(term, pledge) } by {
    stays_informed(before, after, id, input, pledge, term)
  }

  prove every at in 0..after.log.size { after.is_accounted_for(at, pledge) } by {
    stays_accounted_for(before, after, id, input, pledge, at)
  }
}

proof fn keepers_stand_by(before: State, after: State, id: Int, input: Input, pledge: Pledge) {
  require after.follows(before, id, input)
  claim every keeper: Int {
    if before.has_withheld(keeper, pledge) { after.has_withheld(keeper, pledge) }
  }

  claim every keeper: Int {
    if before.vouches(keeper, pledge) { after.vouches(keeper, pledge) }
  }

  claim if is_most(before.vouchers(pledge)) { is_most(after.vouchers(pledge)) } by {
    most_of_more(before.vouchers(pledge), after.vouchers(pledge))
  }

  claim if is_most(before.withholders(pledge.term.epoch, pledge)) {
    is_most(after.withholders(pledge.term.epoch, pledge))
  } by {
    most_of_more(
      before.withholders(pledge.term.epoch, pledge),
      after.withholders(pledge.term.epoch, pledge),
    )
  }
}

proof fn stays_backed(before: State, after: State, id: Int, input: Input, pledge: Pledge) {
  require before.is_orderly(), after.follows(before, id, input), before.is_backed(pledge)
  claim after.is_backed(pledge)

  keepers_stand_by(before, after, id, input, pledge)
  if after.owner(pledge.site, pledge.term) is some(owner) {
    fact = after.fact_at(pledge.term.crawler, pledge)
    if before.owner(pledge.site, pledge.term) is some(was)
        and was.is_saving(fact)
        and was.mandate.round == owner.mandate.round {
      prove every place, has_saved in owner.mandate.saved_by {
        if has_saved {
          after.vouches(after.keeper(pledge.term.epoch, place), pledge)
        }
      }

      most_of_more(owner.mandate.saved_by, after.vouchers(pledge))
    }

    prove if owner.relies_on(fact) { is_most(after.vouchers(pledge)) }
    prove if owner.is_saving(fact) {
      every place, has_saved in owner.mandate.saved_by {
        if has_saved {
          after.vouches(after.keeper(pledge.term.epoch, place), pledge)
        }
      }
    }

    prove every at in 0..after.log.size {
      if owner.is_saving(fact)
          and after.log[at].tenure() == (pledge.site, pledge.term)
          and after.log[at].round() == owner.mandate.round {
        after.carries(after.log[at], pledge)
      }
    }
  }
}

proof fn stays_informed(
  before: State,
  after: State,
  id: Int,
  input: Input,
  pledge: Pledge,
  term: Term,
) {
  require before.is_orderly(), after.follows(before, id, input), before.is_informed(term, pledge)
  claim after.is_informed(term, pledge)

  keepers_stand_by(before, after, id, input, pledge)
}

proof fn stays_accounted_for(
  before: State,
  after: State,
  id: Int,
  input: Input,
  pledge: Pledge,
  at: Int,
) {
  require before.is_orderly(), after.follows(before, id, input), before.honors(pledge)
  require after.is_orderly(), after.is_inherited_by_all(pledge)
  require after.is_backed(pledge), every term: Term { after.is_informed(term, pledge) }
  require 0 <= at < after.log.size
  claim after.is_accounted_for(at, pledge)

  keepers_stand_by(before, after, id, input, pledge)
  if after.log[at].owner() is some((_, term)) { elected_in_ignorance(after, term, pledge) }
}
