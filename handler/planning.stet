// Works out the action that a step asks for, and tries out a list before any of it is sent.

part of liquid_handler

// Returns what each step comes to, or refuses the first that doesn't fit the layout. The steps are
// tried out on a copy, so that each meets what the earlier ones would leave.
fn Handler.plan(self, steps: [Step]) -> List<Action> fails Refused {
  proved require every step in steps { not @is_outside(step) }

  claim if fails Refused(refusal) {
    refusal.step is some(number) and @is_first_at_fault(steps, number)
  }

  claim if succeeds {
    result == @meanings_of(steps)
      and result.size == steps.size
      and every index, action in result {
        action == @meaning_of(steps[index]) and is_allowed(@deck, action) and @fits(steps, index)
      }
      and if @worktable is some(table) { table.allows_all(result) }
  }

  var actions = List<Action>(), trial = copy @worktable
  for index, step in steps {
    invariant actions == @meanings_of(steps[..index]) and actions.size == index
    invariant every at, action in actions {
      action == @meaning_of(steps[at]) and is_allowed(@deck, action) and @fits(steps, at)
    }

    invariant (trial is none) == (@worktable is none)
    invariant if @worktable is some(start) and trial is some(now) {
      now.follows(start, actions) and start.allows_all(actions)
    }

    {
      action = @action_for(step)
      proof if @worktable is some(start) and trial is some(now) {
        judges_alike(start, actions, now, action)
      }

      check_layout_allows(trial, action)
      if edit trial is some(table) {
        spec earlier = table
        table.record(action)
        proof if @worktable is some(start) { follows_on(start, actions, earlier, action, table) }
      }

      actions.push(action)
    } catch refused {
      fail Refused { ..refused, step: index + 1 }
    }
  }

  actions
}

// Looks up a step's well, if it names one.
fn Handler.action_for(self, step: Step) -> Action fails Refused {
  proved require not @is_outside(step)

  claim if succeeds { result == @meaning_of(step) and is_allowed(@deck, result) }
  claim if fails { @meaning_of(step) is none }

  match step {
    :move_to(target) => :move_to(target)
    :move_to_well(piece, well) => :move_to(raised(@bottom_of(piece, well), default_height))
    :move_to_well_at(piece, well, height) => :move_to(raised(@bottom_of(piece, well), height))
    :aspirate(volume) => :aspirate(volume)
    :dispense(volume) => :dispense(volume)
    :air_gap(volume) => :air_gap(volume)
  }
}

fn Handler.bottom_of(self, piece: Str, well: Str) -> Position fails Refused {
  @worktable?.bottom_of(piece, well) else fail Refused { reason: :unknown_well(piece, well) }
}

fn raised(bottom: Position, height: Millimeters) -> Position {
  proved require Millimeters.of(bottom.z + height) is not none

  Position { ..bottom, z: bottom.z + height }
}

// The action that a step asks for, or none if it names a well that isn't known, or a height that no
// position has.
spec fn Handler.meaning_of(self, step: Step) -> Action? {
  match step {
    :move_to(target) => :move_to(target)
    :move_to_well(piece, well) => :move_to(try @place_in(piece, well, 1))
    :move_to_well_at(piece, well, height) => :move_to(try @place_in(piece, well, height))
    :aspirate(volume) => :aspirate(volume)
    :dispense(volume) => :dispense(volume)
    :air_gap(volume) => :air_gap(volume)
  }
}

spec fn Handler.meanings_of(self, steps: [Step]) -> [Action] {
  steps.filter_map(step => @meaning_of(step))
}

spec fn Handler.place_in(self, piece: Str, well: Str, height: Millimeters) -> Position? {
  bottom = try @worktable?.bottom_of(piece, well)
  Position { ..bottom, z: try Millimeters.of(bottom.z + height) }
}

// The step names no unknown well, and is allowed by what the earlier ones would leave.
spec fn Handler.fits(self, steps: [Step], index: Int) -> Bool {
  0 <= index < steps.size
    and @meaning_of(steps[index]) is some(action)
    and if @worktable is some(table) {
      table.allows_after(@meanings_of(steps[..index]), action)
    } else {
      action is not :air_gap(_)
    }
}

spec fn Handler.is_first_at_fault(self, steps: [Step], number: Int) -> Bool {
  1 <= number <= steps.size
    and not @fits(steps, number - 1)
    and every index in 0..number - 1 { @fits(steps, index) }
}
