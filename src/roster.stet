// Who the keepers are. They have a fixed number of places, and each replacement begins a new epoch,
// in which one place has a new keeper. Votes are counted by place, and never across epochs.

pub data Roster {
  epoch: Size,
  keepers: List<Int>,       // There's one for each place.
  predecessors: List<Int>,  // The keepers of the epoch before, if there was one.
}

pub fn Roster.first(keeper_count: Size) -> Roster {
  Roster { epoch: 0, keepers: List.filled_by(keeper_count, place => place), predecessors: [] }
}

pub fn Roster.replacing(self, keeper: Int, newcomer: Int) -> Roster {
  keepers = @keepers.map(id => if id == keeper { newcomer } else { id })
  Roster { epoch: @epoch + 1, keepers, predecessors: copy @keepers }
}

expect Roster.first(3).replacing(1, 5).replacing(5, 7)
  == Roster { epoch: 2, keepers: [0, 7, 2], predecessors: [0, 5, 2] }
