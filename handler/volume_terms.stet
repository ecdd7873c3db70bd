// The words that Handler's claims use for what has been counted, and for what a stop leaves
// unknown.

part of liquid_handler

// The volumes are what `earlier` comes to after those actions.
spec fn Handler.has_counted(self, earlier: Worktable?, done: [Action]) -> Bool {
  if earlier is some(start) {
    @worktable is some(now) and now.follows(start, done)
  } else {
    @worktable is none
  }
}

internal spec fn Handler.total(self) -> Int? { @worktable?.total() }

spec fn Handler.counted_air(self) -> Volume { @worktable?.air_in_tip() else 0 }

// The run stopped on liquid, and not because the handler turned it down without acting.
spec fn Handler.is_in_doubt(self) -> Bool {
  @stop is some(Stopped { command: :aspirate(_) | :dispense(_), cause, .. })
    and (cause is not :rejected(_) or cause is :rejected(:hardware_fault(_)))
}

// The report's position is in the well's opening in X and Y, or on its edge.
spec fn Handler.was_last_seen_over(self, well: Well) -> Bool {
  @stop?.last_seen is some(position)
    and @worktable?.layout.pieces.get(well.piece) is some(piece)
    and piece.is_within(well.cell, position, 0)
}
