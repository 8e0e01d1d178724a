// Why replacing keepers breaks no pledge.
//
// A newcomer answers only once it has the copies of most keepers of the epoch before, and a keeper
// that has given its copies saves nothing more in that epoch. So a newcomer can lack a pledge's
// fact only if most of those keepers withheld it. If most keepers of a later epoch withheld it,
// then by going back an epoch at a time, so did most of the pledge's own, and its owner never
// relied on it.
part of cluster

const nobody = -1

spec fn State.keeper(self, epoch: Int, place: Int) -> Int {
  if 0 <= epoch < @rosters.size and 0 <= place < @rosters[epoch].keepers.size {
    @rosters[epoch].keepers[place]
  } else {
    nobody
  }
}

spec fn State.has_roster(self, roster: Roster) -> Bool {
  roster.epoch < @rosters.size and identical(@rosters[roster.epoch], roster)
}

// Each roster follows on from the one before, whose replacement is done. Crawlers know no others.
spec fn State.has_succession(self) -> Bool {
  @rosters.size > 0
    and (every epoch, roster in @rosters {
      roster.epoch == epoch
        and roster.keepers.size == @setup.keeper_count
        and (epoch == 0 or identical(roster.predecessors, @rosters[epoch - 1].keepers))
        and (epoch == @rosters.size - 1 or every keeper in roster.keepers { @has_copies(keeper) })
    })
    and every node in @nodes {
      @has_roster(node.crawler.disk.roster)
        and node.crawler.disk.copied_from.size == @setup.keeper_count
    }
}

// No crawler ever has two places.
spec fn State.keeps_places_apart(self) -> Bool {
  every one in @rosters {
    every other in @rosters {
      every place, keeper in one.keepers {
        every other_place, other_keeper in other.keepers {
          keeper != other_keeper or place == other_place
        }
      }
    }
  }
}

// Only a crawler with copies answers as a keeper, and it has left the epochs before any that it
// gave them for.
spec fn State.fits_rosters(self, at: Int) -> Bool {
  require 0 <= at < @log.size

  id = @log[at].node
  match @log[at].effect {
    :send(_, :roster(roster)) => @has_roster(roster)
    :send(_, :reply(_, _, :promised(_))) => @has_copies(id)
    :send(_, :copies(epoch, _)) => @has_copies(id) and epoch <= @nodes[id].crawler.disk.roster.epoch
    else => true
  }
}

spec fn State.is_inherited_by_all(self, pledge: Pledge) -> Bool {
  every epoch in pledge.term.epoch + 1..@rosters.size {
    every place in 0..@setup.keeper_count { @has_inherited(epoch, place, pledge) }
  }
}

// A newcomer has had the fact all along, unless each keeper that it has copied from withheld it.
spec fn State.has_inherited(self, epoch: Int, place: Int, pledge: Pledge) -> Bool {
  id = @keeper(epoch, place)
  if 0 <= id < @nodes.size
      and id != @keeper(epoch - 1, place)
      and (not @keeps(id, pledge) or @has_withheld(id, pledge)) {
    every source, is_copied in @nodes[id].crawler.disk.copied_from {
      if is_copied { @has_withheld(@keeper(epoch - 1, source), pledge) }
    }
  }
}

// If a newcomer that's done doesn't vouch, most keepers before it withheld the fact.
proof fn newcomer_in_ignorance(state: State, pledge: Pledge, epoch: Int, place: Int) {
  require state.is_orderly(), state.is_inherited_by_all(pledge), pledge.term.epoch < epoch

  spec id = state.keeper(epoch, place)
  claim if id != state.keeper(epoch - 1, place) and state.has_copies(id) {
    state.vouches(id, pledge) or is_most(state.withholders(epoch - 1, pledge))
  }

  if id != state.keeper(epoch - 1, place)
      and state.has_copies(id)
      and not state.vouches(id, pledge) {
    most_of_more(state.nodes[id].crawler.disk.copied_from, state.withholders(epoch - 1, pledge))
  }
}

proof fn withheld_all_along(state: State, pledge: Pledge, epoch: Int) {
  require state.is_orderly(), state.is_inherited_by_all(pledge), pledge.term.epoch <= epoch
  claim if is_most(state.withholders(epoch, pledge)) {
    is_most(state.withholders(pledge.term.epoch, pledge))
  }

  if epoch == pledge.term.epoch { return }
  withheld_all_along(state, pledge, epoch - 1)
  earlier = state.withholders(epoch - 1, pledge)
  if is_most(earlier) { return }

  prove every place, has_withheld in state.withholders(epoch, pledge) {
    if has_withheld { earlier[place] }
  } by {
    newcomer_in_ignorance(state, pledge, epoch, place)
  }

  most_of_more(state.withholders(epoch, pledge), earlier)
}

// Once most keepers vouch, a place that vouches goes on vouching, whoever takes it.
proof fn heirs_vouch(state: State, pledge: Pledge, epoch: Int, place: Int) {
  require state.is_orderly(), state.is_inherited_by_all(pledge), is_most(state.vouchers(pledge))
  claim if pledge.term.epoch <= epoch
      and state.vouches(state.keeper(pledge.term.epoch, place), pledge)
      and state.has_copies(state.keeper(epoch, place)) {
    state.vouches(state.keeper(epoch, place), pledge)
  }

  if epoch <= pledge.term.epoch { return }
  heirs_vouch(state, pledge, epoch - 1, place)
  newcomer_in_ignorance(state, pledge, epoch, place)
  withheld_all_along(state, pledge, epoch - 1)
  not_both(state, pledge)
}

proof fn succession_stays(before: State, after: State, id: Int, input: Input) {
  require before.is_orderly(), after.follows(before, id, input)
  claim after.has_succession()
}

proof fn stays_inherited_by_all(
  before: State,
  after: State,
  id: Int,
  input: Input,
  pledge: Pledge,
) {
  require before.is_orderly(), after.follows(before, id, input), before.is_inherited_by_all(pledge)
  claim after.is_inherited_by_all(pledge)

  prove every epoch in pledge.term.epoch + 1..after.rosters.size {
    every place in 0..after.setup.keeper_count { after.has_inherited(epoch, place, pledge) }
  } by {
    stays_inherited(before, after, id, input, pledge, epoch, place)
  }
}

proof fn stays_inherited(
  before: State,
  after: State,
  id: Int,
  input: Input,
  pledge: Pledge,
  epoch: Int,
  place: Int,
) {
  require before.is_orderly(), after.follows(before, id, input)
  require pledge.term.epoch < epoch, before.has_inherited(epoch, place, pledge)
  claim after.has_inherited(epoch, place, pledge)

  keepers_stand_by(before, after, id, input, pledge)
}

// A replacement gets under way, and no crawler knows of it yet.
spec fn State.begins_epoch(self, before: State, newcomer: Int) -> Bool {
  epoch = before.rosters.size
  identical(self, State { ..before, rosters: @rosters })
    and @rosters.size == epoch + 1
    and (every earlier, roster in before.rosters { identical(@rosters[earlier], roster) })
    and @has_succession()
    and 0 <= newcomer < @nodes.size
    and not @nodes[newcomer].crawler.disk.copied_from.has(true)
    and every place in 0..@setup.keeper_count {
      @keeper(epoch, place) == @keeper(epoch - 1, place) or @keeper(epoch, place) == newcomer
    }
}

proof fn replacing_keeps_rules(before: State, after: State, newcomer: Int) {
  require before.is_sound(), after.begins_epoch(before, newcomer)
  claim after.is_sound()
  claim every pledge: Pledge {
    if is_most(before.vouchers(pledge)) { is_most(after.vouchers(pledge)) }
  } by {
    most_of_more(before.vouchers(pledge), after.vouchers(pledge))
  }

  prove every pledge: Pledge { after.honors(pledge) } by {
    replacing_honors(before, after, newcomer, pledge)
  }
}

proof fn replacing_honors(before: State, after: State, newcomer: Int, pledge: Pledge) {
  require before.is_orderly(), before.honors(pledge), after.begins_epoch(before, newcomer)
  claim after.honors(pledge)

  epoch = pledge.term.epoch
  most_of_more(before.vouchers(pledge), after.vouchers(pledge))
  most_of_more(before.withholders(epoch, pledge), after.withholders(epoch, pledge))
}
