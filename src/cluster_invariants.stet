// What's true of a Cluster at all times, and why each step keeps it so.
part of cluster

spec fn State.is_sound(self) -> Bool {
  @is_orderly() and every pledge: Pledge { @honors(pledge) }
}

// One crawler takes one step. This is all that the lemmas know of a Cluster's methods.
spec fn State.follows(self, before: State, id: Int, input: Input) -> Bool {
  identical(@setup, before.setup)
    and identical(@rosters, before.rosters)
    and @now == before.now
    and 0 <= id < @nodes.size == before.nodes.size
    and (every other, node in @nodes {
      node.offset == before.nodes[other].offset
        and (other == id or identical(node.crawler, before.nodes[other].crawler))
    })
    and @nodes[id].crawler.follows(before.nodes[id].crawler, input, @now + @nodes[id].offset)
    and before.log.size <= @log.size
    and (every at in 0..before.log.size { identical(@log[at], before.log[at]) })
    and (every at in before.log.size..@log.size {
      @log[at].node == id
        and @log[at].time == @now
        and @nodes[id].crawler.allows(
          before.nodes[id].crawler,
          input,
          @log[at].effect,
          @now + @nodes[id].offset,
        )
        and every other in before.log.size..at {
          if @log[at].effect is :fetch(url, _) { not @log[other].requests(url.site) }
        }
    })
    and @has_source(before, input)
}

// No message or answer comes from nowhere.
spec fn State.has_source(self, before: State, input: Input) -> Bool {
  match input {
    :tick => identical(@answered, before.answered)
    :message(_, :roster(roster)) =>
      identical(@answered, before.answered) and before.has_roster(roster)
    :message(sender, message) => identical(@answered, before.answered) and any entry in before.log {
      entry.node == sender and entry.effect is :send(_, sent) and identical(sent, message)
    }
    :answer(site, term, answer) => any at, entry in before.log {
      entry.effect is :fetch(url, asker)
        and url.site == site
        and asker == term
        and before.may_end(entry, answer)
        and not before.answered.has(at)
        and every other: Int {
          @answered.has(other) == (other == at or before.answered.has(other))
        }
    }
  }
}

// The site and the term of a request, or of a save or its reply.
spec fn Entry.tenure(self) -> (Int, Term)? {
  match @effect {
    :fetch(url, term) => (url.site, term)
    :send(_, :ask(site, term, :save(_)) | :reply(site, term, :saved(_))) => (site, term)
    else => none
  }
}

spec fn Entry.round(self) -> Int? {
  match @effect {
    :send(_, :ask(_, _, :save(save))) => save.round
    :send(_, :reply(_, _, :saved(round))) => round
    else => none
  }
}

// The owner in this term, while it lasts.
spec fn State.owner(self, site: Int, term: Term) -> Tenure? {
  if 0 <= term.crawler < @nodes.size
      and @nodes[term.crawler].crawler.tenures.get(site) is some(tenure)
      and tenure.term == term {
    tenure
  } else {
    none
  }
}

spec fn State.has_begun(self, term: Term) -> Bool {
  0 <= term.crawler < @nodes.size and term.number <= @nodes[term.crawler].crawler.disk.term_number
}

spec fn State.is_orderly(self) -> Bool {
  @is_set_up()
    and @has_succession()
    and (every at in 0..@log.size { @is_plausible(at) and @is_paced(at) and @fits_rosters(at) })
    and every later in 0..@log.size {
      every earlier in 0..later { @is_in_turn(earlier, later) }
    }
}

spec fn State.is_set_up(self) -> Bool {
  (every pause in @setup.pauses { pause >= 0 })
    and (every id, node in @nodes {
      node.crawler.id == id and identical(node.crawler.setup, @setup)
    })
    and every at in @answered { 0 <= at < @log.size }
}

// Nothing in the log is from a time, a term or a round that's still to come. And a keeper has shut
// out the terms before any that it has promised.
spec fn State.is_plausible(self, at: Int) -> Bool {
  require 0 <= at < @log.size

  entry = @log[at]
  0 <= entry.node < @nodes.size
    and entry.time <= @now
    and (if entry.tenure() is some((site, term)) {
      @has_begun(term)
        and if @owner(site, term) is some(owner) and entry.round() is some(round) {
          round <= owner.mandate.round
        }
    })
    and if entry.effect is :send(_, :reply(site, term, :promised(_))) {
      replicas = @nodes[entry.node].crawler.disk.replicas
      0 <= site < replicas.size and not replicas[site].gate.latest.is_before(term)
    }
}

// An owner that's free to send a request first waits out the pause after each of its others.
spec fn State.is_paced(self, at: Int) -> Bool {
  require 0 <= at < @log.size

  if @log[at].effect is :fetch(url, term)
      and @owner(url.site, term) is some(owner)
      and not owner.mandate.is_requesting {
    @answered.has(at)
      and owner.knows(
        :quiet_until(@log[at].arrival() + @pause(url.site) + @nodes[term.crawler].offset)
      )
  }
}

spec fn State.is_in_turn(self, earlier: Int, later: Int) -> Bool {
  require 0 <= earlier < later < @log.size

  if @log[later].effect is :fetch(url, term)
      and @log[earlier].effect is :fetch(other_url, other_term)
      and url.site == other_url.site
      and term == other_term {
    @answered.has(earlier) and @log[earlier].arrival() + @pause(url.site) <= @log[later].time
  }
}

proof fn step_keeps_rules(before: State, after: State, id: Int, input: Input) {
  require before.is_sound(), after.follows(before, id, input)
  claim after.is_sound()
  claim every pledge: Pledge {
    if is_most(before.vouchers(pledge)) { is_most(after.vouchers(pledge)) }
  } by {
    keepers_stand_by(before, after, id, input, pledge)
  }

  stays_orderly(before, after, id, input)
  prove every pledge: Pledge { after.honors(pledge) } by {
    step_honors(before, after, id, input, pledge)
  }
}

proof fn stays_orderly(before: State, after: State, id: Int, input: Input) {
  require before.is_orderly(), after.follows(before, id, input)
  claim after.is_orderly()

  prove every at in 0..after.log.size { after.is_plausible(at) } by {
    stays_plausible(before, after, id, input, at)
  }

  succession_stays(before, after, id, input)

  prove every at in 0..after.log.size { after.is_paced(at) } by {
    stays_paced(before, after, id, input, at)
  }

  prove every later in 0..after.log.size {
    every earlier in 0..later { after.is_in_turn(earlier, later) }
  } by {
    stays_in_turn(before, after, id, input, earlier, later)
  }
}

proof fn stays_plausible(before: State, after: State, id: Int, input: Input, at: Int) {
  require before.is_orderly(), after.follows(before, id, input), 0 <= at < after.log.size
  claim after.is_plausible(at)
}

proof fn stays_paced(before: State, after: State, id: Int, input: Input, at: Int) {
  require before.is_orderly(), after.follows(before, id, input), 0 <= at < after.log.size
  claim after.is_paced(at)
}

proof fn stays_in_turn(
  before: State,
  after: State,
  id: Int,
  input: Input,
  earlier: Int,
  later: Int,
) {
  require before.is_orderly(),
    after.follows(before, id, input),
    0 <= earlier < later < after.log.size
  claim after.is_in_turn(earlier, later)
}
