// What a Crawler's claims mean. These are all that src/cluster.stet's proof knows of a node.
part of crawler

spec fn is_own(tenure: Tenure, site: Int, id: Int, setup: Setup, term_number: Int) -> Bool {
  tenure.site == site
    and tenure.term.crawler == id
    and tenure.term.number <= term_number
    and setup.pauses.get(site) == tenure.mandate.pause
    and tenure.mandate.timeout == setup.timeout
    and tenure.mandate.promised_by.size == tenure.mandate.saved_by.size == setup.keeper_count
}

// What a crawler has just been given.
pub spec type Input = tick | message(sender: Int, Message) | answer(site: Int, Term, Answer)

// An owner hears only what's meant for its own site and term, from a keeper of that term's epoch.
pub spec fn Input.cause_for(self, tenure: Tenure, roster: Roster, now: Int) -> Cause {
  match self {
    :message(sender, :reply(site, term, reply)) => {
      if site != tenure.site or term != tenure.term or term.epoch != roster.epoch { return :other }
      place = roster.keepers.find(sender) else return :other
      match reply {
        :promised(promise) => :promise(place, promise, now)
        :saved(round) => :saved(place, round)
        :refused(_) => :other
      }
    }
    :answer(site, term, answer) if site == tenure.site and term == tenure.term =>
      :answer(answer, now)
    else => :other
  }
}

// How one step may change a crawler. It may let go of any site at any time.
pub spec fn Crawler.follows(self, before: Crawler, input: Input, now: Int) -> Bool {
  @id == before.id
    and identical(@setup, before.setup)
    and @disk.follows(before.disk)
    and @disk.follows_rosters(before.disk, input)
    and @disk.counts_copies(before.disk, @id, input, now)
    and (if input is :answer(site, _, :busy(retry_after)) {
      @disk.rests_until(site, now + retry_after)
    })
    and every site, tenure in @tenures {
      if before.tenures.get(site) is some(was) and was.term == tenure.term {
        tenure.follows(was, input.cause_for(was, before.disk.roster, now))
      } else {
        // Its disk has the highest number that it has used, so no site sees a term twice.
        tenure.is_new(@setup.keeper_count) and tenure.term.number > before.disk.term_number
      }
    }
}

spec fn Crawler.only_adds_tenures(self, before: Crawler) -> Bool {
  @id == before.id
    and identical(@setup, before.setup)
    and identical(@disk, Disk { ..before.disk, term_number: @disk.term_number })
    and @disk.term_number >= before.disk.term_number
    and (every site, _ in before.tenures { @tenures.has(site) })
    and every site, tenure in @tenures {
      if before.tenures.get(site) is some(was) {
        identical(tenure, was)
      } else {
        tenure.is_new(@setup.keeper_count) and tenure.term.number > before.disk.term_number
      }
    }
}

// It's `before`, except that some owners have started again in a new term.
spec fn Crawler.only_renews(self, before: Crawler) -> Bool {
  @id == before.id
    and identical(@setup, before.setup)
    and identical(@disk, Disk { ..before.disk, term_number: @disk.term_number })
    and @disk.term_number >= before.disk.term_number
    and (every site, _ in before.tenures { @tenures.has(site) })
    and every site, tenure in @tenures {
      before.tenures.get(site) is some(was)
        and (identical(tenure, was)
          or (tenure.is_new(@setup.keeper_count) and tenure.term.number > before.disk.term_number))
    }
}

pub spec fn Disk.rests_until(self, site: Int, time: Int) -> Bool {
  @retry_at.get(site) is some(end) and time <= end
}

// The owner knows of each retry delay that its crawler was given, or has heard of from a peer.
spec fn Crawler.shares_delays(self, site: Int, owner: Tenure) -> Bool {
  (if @disk.retry_at.get(site) is some(end) { owner.knows(:quiet_until(end)) })
    and if @peers.retry_at.get(site) is some(end) { owner.knows(:quiet_until(end)) }
}

// The owner has saved each of those delays.
spec fn Crawler.has_saved_delays(self, site: Int, owner: Tenure) -> Bool {
  (if @disk.retry_at.get(site) is some(end) { owner.has_saved_wait(end) })
    and if @peers.retry_at.get(site) is some(end) { owner.has_saved_wait(end) }
}

pub spec fn Disk.follows(self, before: Disk) -> Bool {
  @term_number >= before.term_number
    and @replicas.size >= before.replicas.size
    and (every site, was in before.replicas { @replicas[site].follows(was) })
    and every site, end in before.retry_at { @rests_until(site, end) }
}

// It never goes back to an earlier roster, or makes one up.
pub spec fn Disk.follows_rosters(self, before: Disk, input: Input) -> Bool {
  identical(@roster, before.roster)
    or (input is :message(_, :roster(roster))
      and identical(@roster, roster)
      and roster.epoch > before.roster.epoch)
}

// Only a newcomer counts a keeper's copies, which have to be for its own epoch, and it then keeps
// all that they brought.
pub spec fn Disk.counts_copies(self, before: Disk, id: Int, input: Input, now: Int) -> Bool {
  identical(@copied_from, before.copied_from)
    or (not before.has_copies()
      and before.roster.keepers.has(id)
      and input is :message(sender, :copies(epoch, copies))
      and epoch == before.roster.epoch
      and @copied_from.size == before.copied_from.size
      and (every place, is_copied in @copied_from {
        not is_copied
          or before.copied_from[place]
          or before.roster.predecessors.get(place) == sender
      })
      and @has_all_of(copies, now))
}

pub spec fn Disk.has_all_of(self, copies: [SiteCopy], now: Int) -> Bool {
  every site, site_copy in copies {
    site < @replicas.size and every fact: Fact {
      if fact.is_in(site_copy.book, now + site_copy.wait) { @replicas[site].keeps(fact) }
    }
  }
}

pub spec fn Disk.is_all_in(self, copies: [SiteCopy], now: Int) -> Bool {
  copies.size == @replicas.size and every site, site_copy in copies {
    every fact: Fact {
      if @replicas[site].keeps(fact) { fact.is_in(site_copy.book, now + site_copy.wait) }
    }
  }
}

// The site of the owner that has this effect, if it isn't a keeper's reply or chatter.
pub spec fn site_of(effect: Effect) -> Int? {
  match effect {
    :send(_, :ask(site, _, :save(_))) => site
    :send(_, :acknowledged(_, batch)) => batch.to_site
    :fetch(url, _) => url.site
    :took_over(takeover) => takeover.site
    else => none
  }
}

// The owner that has this effect, if any, isn't about to let go.
spec fn Crawler.is_busy_with(self, effect: Effect) -> Bool {
  if site_of(effect) is some(site) {
    @tenures.get(site) is some(tenure) and not tenure.is_settled()
  }
}

// Whether a crawler that has come to this state from `before` may have this effect.
pub spec fn Crawler.allows(self, before: Crawler, input: Input, effect: Effect, now: Int) -> Bool {
  (if site_of(effect) is some(site) {
    @tenures.get(site) is some(tenure) and tenure.allows(effect, now)
  })
    and match effect {
      :send(_, :reply(site, term, reply)) => input is :message(_, :ask(asked_site, asker, ask))
        and site == asked_site
        and term == asker
        and before.disk.answers_in(term.epoch)
        and 0 <= site < @disk.replicas.size == before.disk.replicas.size
        and @disk.replicas[site].allows(before.disk.replicas[site], term, ask, reply, now)
      :send(_, :copies(epoch, copies)) => input is :message(_, :ask_for_copies(_))
        and before.disk.answers_in(epoch)
        and @disk.is_all_in(copies, now)
      :send(_, :roster(roster)) => identical(roster, @disk.roster)
      :fetch(url, _) => not @disk.rests_until(url.site, now + 1)
        and before.tenures.get(url.site) is some(was)
        and not was.mandate.is_requesting
      else => true
    }
}

// Whether it allows each of the effects that were added, and no two are requests to one site.
pub spec fn Crawler.accounts_for(
  self,
  before: Crawler,
  input: Input,
  earlier: [Effect],
  effects: [Effect],
  now: Int,
) -> Bool {
  messages.extends(earlier, effects)
    and (every at in earlier.size..effects.size { @allows(before, input, effects[at], now) })
    and every at in earlier.size..effects.size {
      every other in earlier.size..at {
        if effects[at] is :fetch(url, _) and effects[other] is :fetch(other_url, _) {
          url.site != other_url.site
        }
      }
    }
}
