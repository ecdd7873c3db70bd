// Tests that a run doesn't work in the wrong place, going by what the simulated arm really did.

import ../deck { at, bench }
import ../liquid_handler { Serial, SimulatedHandler, Stopped }

with liquid_handler

const source = at(20, 40, 10)

test "nothing is drawn where the arm happens to be found"
    with Serial = SimulatedHandler.new(at(-50, 0, 10)) {
  var handler = liquid_handler.connect(bench)
  handler.aspirate(50) catch _ {}
  expect Serial.transfers == [] and Serial.commands == [:hello]
}

test "a script that connects again after a miss can't dispense where the arm ended up" {
  var first = liquid_handler.connect(bench)
  first.run([:move_to(source), :aspirate(50)])
  Serial.drift = at(9, 0, 0)
  expect first.move_to(at(200, 60, 12)) fails Stopped { cause: :off_target(_), .. }

  var second = liquid_handler.connect(bench)
  second.dispense(50) catch _ {}
  expect Serial.held == 50
}
