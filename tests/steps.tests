// Compares lists of steps with a plain model of the README, on decks of any shape.

import ../deck { Deck, Microliters, Millimeters, Position, at }
import ../liquid_handler { Handler, NoMoveYet, Serial, SimulatedHandler, Step, Stopped }
import ../protocol { Command }
import ./helpers { call }

with liquid_handler

// With few places on each axis, moves often share X and Y, or just one of them.
type Spot = low | middle | high

fn Spot.between(self, low: Millimeters, high: Millimeters) -> Millimeters {
  match self {
    :low => low
    :middle => Millimeters.units((low.units + high.units) / 2)
    :high => high
  }
}

type Choice = move(Spot, Spot, Spot) | aspirate(u8) | dispense(u8)

// Returns steps that a sound handler accepts. Their volumes are often zero, or the same twice.
fn steps_on(deck: Deck, choices: [Choice]) -> List<Step> {
  var steps = List<Step>(), held = 0
  for choice in choices {
    match choice {
      :move(x, y, z) => steps.push(
        :move_to(
          at(
            x.between(deck.min.x, deck.max.x),
            y.between(deck.min.y, deck.max.y),
            z.between(deck.min.z, deck.max.z),
          )
        )
      )
      :aspirate(nanoliters) => {
        held += nanoliters
        steps.push(:aspirate(Microliters.units(nanoliters)))
      }
      :dispense(wanted) => {
        nanoliters = min(Int(wanted), held)
        held -= nanoliters
        steps.push(:dispense(Microliters.units(nanoliters)))
      }
    }
  }

  steps
}

// Splits the choices into those that come before the first move, and the rest.
fn split_at_first_move(choices: [Choice]) -> ([Choice], [Choice]) {
  first_move = choices.find_where(choice => choice is :move(_, _, _)) else choices.size
  (choices[..first_move], choices[first_move..])
}

// Returns each command that should be sent, with the index of the step that it belongs to.
fn expected_commands(deck: Deck, start: Position, steps: [Step]) -> List<(Int, Command)> {
  var commands = List<(Int, Command)>(), tip = start
  for index, step in steps {
    match step {
      :aspirate(volume) => commands.push((index, :aspirate(volume)))
      :dispense(volume) => commands.push((index, :dispense(volume)))
      :move_to_well(_, _) | :move_to_well_at(_, _, _) | :air_gap(_) =>
        panic("these runs have no layout")
      :move_to(target) => {
        if (target.x, target.y) != (tip.x, tip.y) {
          height: Millimeters = tip.z.clamp(deck.safe_z + deck.tolerance, deck.max.z)
          commands.append([(index, :move_z(height)), (index, :move_xy(target.x, target.y))])
        }

        commands.push((index, :move_z(target.z)))
        tip = target
      }
    }
  }

  commands
}

// Goes by the nearest place that's on the deck.
fn can_start_at(deck: Deck, start: Position) -> Bool {
  (start.z - deck.max.z) <= deck.tolerance
    or ((start.x - start.x.clamp(deck.min.x, deck.max.x)).abs() <= deck.tolerance
      and (start.y - start.y.clamp(deck.min.y, deck.max.y)).abs() <= deck.tolerance)
}

test "each step is sent once and in order, by a list or by calls" (
  deck: Deck,
  start: Position,
  choices: List<Choice>,
  is_list: Bool,
) with Serial = SimulatedHandler.new(start) {
  if not can_start_at(deck, start) {
    expect liquid_handler.connect(deck) fails Stopped { cause: :above_and_outside(start), .. }
    expect Serial.commands == [:hello]
    return
  }

  (early, rest) = split_at_first_move(choices)
  steps = steps_on(deck, rest)
  var handler = liquid_handler.connect(deck)
  if is_list {
    if not early.is_empty() {
      expect handler.run(steps_on(deck, choices)) fails NoMoveYet {}
    }

    handler.run(steps)
  } else {
    for step in steps_on(deck, early) { expect call(edit handler, step) fails NoMoveYet {} }
    for step in steps { call(edit handler, step) }
  }

  expect Serial.commands[1..] == expected_commands(deck, start, steps).map(entry => entry.1)
  expect handler.steps_done == steps.size and handler.position() == Serial.position()
}

// The origin, unless that's somewhere that a run can't start.
fn start_for(deck: Deck) -> Position {
  if can_start_at(deck, at(0, 0, 0)) { at(0, 0, 0) } else { deck.min }
}

test "a list that stops has sent its first commands, and counts the steps that they finished" (
  deck: Deck,
  choices: List<Choice>,
  pick: u16,
) with Serial = SimulatedHandler.new(start_for(deck)) {
  steps = steps_on(deck, split_at_first_move(choices).1)
  expected = expected_commands(deck, start_for(deck), steps)
  if expected.is_empty() { return }
  lost = pick % expected.size
  (finished, command) = expected[lost]

  var handler = liquid_handler.connect(deck, timeout: 100ms)
  Serial.drop_acknowledgement(after: lost)
  expect handler.run(steps) fails Stopped { .. }
  expect Serial.commands[1..] == expected[..=lost].map(entry => entry.1)
  expect handler.steps_done == finished and handler.stop?.command == command
}
