// Who the keepers really are, and whose turn it is to replace one.
part of simulation

type Succession {
  roster: Roster,  // The present keepers. Its epoch is the number of replacements that are done.
  replacements: List<Replacement> = [],
}

fn Succession.under_way(self) -> Replacement? { @replacements.get(@roster.epoch) }

// A keeper, and the newcomer that's under way to replace it, if there is one.
fn Succession.in_place_of(self, keeper: Int) -> List<Int> {
  if @under_way() is some(next) and next.keeper == keeper {
    [keeper, next.newcomer]
  } else {
    [keeper]
  }
}

// Only its newcomer is told of a replacement. The others hear of it over the network.
fn Succession.roster_for(self, id: Int) -> Roster {
  if @under_way() is some(next) and next.newcomer == id {
    @roster.replacing(next.keeper, id)
  } else {
    @roster
  }
}

fn World.add_newcomer(edit self, keeper: Int) {
  @succession.replacements.push(Replacement { keeper, newcomer: @machines.size })
  @add_machine()
}

// Tells a crawler who the keepers are, if it's up.
fn World.tell_roster(edit self, id: Int) {
  told = @succession.roster_for(id)
  @step(id, (edit crawler, clock, edit _out) => crawler.on_roster(told, clock))
}

fn World.finish_replacement_if_done(edit self) {
  Replacement { keeper, newcomer, .. } = @succession.under_way() else return
  if not @machines[newcomer].crawler.disk.has_copies() { return }
  @succession.replacements[@succession.roster.epoch].done_at = @now
  @succession.roster = @succession.roster.replacing(keeper, newcomer)
  @audit_replacement()
  if @succession.under_way() is some(next) { @tell_roster(next.newcomer) }
}
