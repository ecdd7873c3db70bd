// Tests that a run doesn't work in the wrong place, going by what the simulated arm really did.

import ../deck { at, bench, source }
import ../liquid_handler { NoMoveYet, OutsideDeck, Serial, SimulatedHandler, Stopped }

with liquid_handler

test "nothing is drawn where the arm happens to be found"
    with Serial = SimulatedHandler.new(at(-50, 0, 10)) {
  var handler = liquid_handler.connect(bench)
  expect handler.aspirate(50) fails NoMoveYet {}
  expect Serial.transfers == [] and Serial.commands == [:hello]
}

test "a script that connects again after a miss can't dispense where the arm ended up" {
  var first = liquid_handler.connect(bench)
  first.run([:move_to(source), :aspirate(50)])
  Serial.drift = at(9, 0, 0)
  expect first.move_to(at(200, 60, 12)) fails Stopped { cause: :off_target(_), .. }

  var second = liquid_handler.connect(bench)
  expect second.dispense(50) fails NoMoveYet {}
  expect Serial.held == 50
}

test "liquid is refused until a move is confirmed, and then the run goes on" {
  var handler = liquid_handler.connect(bench)
  expect handler.aspirate(50) fails NoMoveYet {}
  expect handler.dispense(0) fails NoMoveYet {}
  expect handler.move_to(at(401, 0, 10)) fails OutsideDeck { .. }
  expect handler.aspirate(50) fails NoMoveYet {}
  expect Serial.commands == [:hello]

  handler.move_to(source)
  handler.aspirate(50)
  expect handler.steps_done == 2 and Serial.transfers == [:aspirated(50, source)]
}

test "a list that moves liquid too early is refused whole, unless it has a bad target" {
  var handler = liquid_handler.connect(bench)
  expect handler.run([:aspirate(50), :move_to(source)]) fails NoMoveYet {}
  expect handler.run([:aspirate(50), :move_to(at(401, 0, 10))]) fails OutsideDeck { .. }
  handler.run([])
  expect handler.run([:dispense(0)]) fails NoMoveYet {}
  expect Serial.commands == [:hello]

  handler.run([:move_to(source), :aspirate(50)])
  expect Serial.transfers == [:aspirated(50, source)]
}

test "a run that stopped in its first move gives its report, and doesn't ask for a move" {
  var handler = liquid_handler.connect(bench, timeout: 200ms)
  Serial.drop_acknowledgement()
  expect handler.move_to(source) fails Stopped { command: :move_z(80.1), .. }
  expect handler.aspirate(50) fails Stopped { command: :move_z(80.1), .. }
  expect handler.dispense(0) fails Stopped { command: :move_z(80.1), .. }
  expect handler.run([:aspirate(50)]) fails Stopped { command: :move_z(80.1), .. }
}

test "an arm that's parked high beside the deck isn't lowered there" {
  parked = each(
    at(-50, 0, 150),
    at(200, 300.101, 120.101),
    at(200, -0.101, 120.101),
    at(-0.101, 100, 120.101),
    at(400.101, 100, 120.101),
  )
  Serial.offset = parked
  expect liquid_handler.connect(bench) fails Stopped {
    command: :hello,
    cause: :above_and_outside(parked),
    last_seen: parked,
    air: 0,
  }

  expect Serial.commands == [:hello]
}

test "an arm that's within tolerance of the deck's top, or of its sides, is brought in"
    with Serial = SimulatedHandler.new(
      each(at(-50, 0, 120.1), at(-0.1, 0, 150), at(200, 100, 150), at(400.1, 300.1, 150))
    ) {
  var handler = liquid_handler.connect(bench)
  handler.move_to(source)
  expect Serial.commands == [:hello, :move_z(120), :move_xy(20, 40), :move_z(10)]
}
