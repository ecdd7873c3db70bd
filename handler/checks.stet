// The checks before a step, in the order that a call makes them. None of them sends anything.

part of liquid_handler

fn Handler.check_not_stopped(self) fails Stopped {
  if @stop is some(stopped) { fail stopped }
}

// Holds a step's target, if it has one, to the deck's limits.
fn Handler.check_within_deck(self, step: Step) fails OutsideDeck {
  claim fails == @is_outside(step)
  claim if fails OutsideDeck(refusal) and @meaning_of(step) is some(action) {
    action == :move_to(refusal.target) and is_accurate(refusal, @deck)
  }

  match step {
    :move_to(target) => check_target(@deck, target)
    :move_to_well(piece, well) => @check_well_within_deck(piece, well, default_height)
    :move_to_well_at(piece, well, height) => @check_well_within_deck(piece, well, height)
    :aspirate(_) | :dispense(_) | :air_gap(_) => {}
  }
}

// An unknown well has no target. It's refused later, in its turn.
fn Handler.check_well_within_deck(self, piece: Str, well: Str, height: Millimeters)
    fails OutsideDeck {
  bottom = @worktable?.bottom_of(piece, well) else return
  check_target_above(@deck, bottom, height)
}

// A Z that's beyond a frame's range is outside any deck, and its refusal shows the range's end.
fn check_target_above(deck: Deck, bottom: Position, height: Millimeters) fails OutsideDeck {
  z = bottom.z + height
  target = Position { ..bottom, z: z.clamp(least_length, greatest_length) }
  check_target(deck, target)
  if target.z != z {
    fail OutsideDeck { target, axis: :z, min: deck.min.z, max: deck.max.z }
  }
}

fn check_target(deck: Deck, target: Position) fails OutsideDeck {
  if deck.axis_outside(target) is some(axis) {
    fail OutsideDeck { target, axis, min: deck.min.along(axis), max: deck.max.along(axis) }
  }
}

// A run's first step has to be a move, so one has been confirmed if any step has.
fn Handler.check_has_moved(self) fails NoMoveYet {
  if @steps_done == 0 { fail NoMoveYet {} }
}

// With no layout, liquid moves at any target, but an air gap needs a well, and none is known.
fn check_layout_allows(worktable: Worktable?, action: Action) fails Refused {
  if worktable is some(table) {
    table.check(action) catch reason { fail Refused { reason } }
  } else if action is :air_gap(_) {
    fail Refused { reason: :not_at_well(none) }
  }
}

spec fn Handler.is_outside(self, step: Step) -> Bool {
  if @meaning_of(step) is some(action) {
    not is_allowed(@deck, action)
  } else {
    step is :move_to_well(piece, well) | :move_to_well_at(piece, well, _)
      and @worktable?.bottom_of(piece, well) is not none
  }
}

spec fn is_allowed(deck: Deck, action: Action) -> Bool {
  if action is :move_to(target) { deck.allows(target) } else { true }
}

// The refusal names the first axis that's outside, and that axis's own limits.
spec fn is_accurate(refusal: OutsideDeck, deck: Deck) -> Bool {
  deck.axis_outside(refusal.target) == refusal.axis
    and refusal.min == deck.min.along(refusal.axis)
    and refusal.max == deck.max.along(refusal.axis)
}

spec fn Handler.layout_allows(self, action: Action) -> Bool {
  if @worktable is some(table) { table.allows(action) } else { action is not :air_gap(_) }
}
