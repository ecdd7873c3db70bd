// Tests that a report tells the person at the bench whether liquid may have moved.

import ../deck { Microliters, at, bench }
import ../liquid_handler { Serial }
import ../report { Cause, Stopped }
import ./helpers { inject_hardware_fault }

with liquid_handler

test "a dispense that ends off target is reported as carried out" {
  var handler = liquid_handler.connect(bench)
  handler.run([:move_to(at(0, 0, 0)), :aspirate(100)])
  Serial.offset = at(9, 0, 0)
  handler.dispense(50) catch _ {}

  expect Serial.transfers.last() == :dispensed(50, at(9, 0, 0))
  expect handler.stop is some(report) and "{report}".contains("The command was carried out")
}

test "a dispense that ends in a hardware fault is reported as perhaps carried out" {
  var handler = liquid_handler.connect(bench)
  handler.run([:move_to(at(0, 0, 0)), :aspirate(100)])
  inject_hardware_fault()
  handler.dispense(50) catch _ {}

  expect Serial.held == 50
  expect handler.stop is some(report) and "{report}".contains("may have been carried out")
}

// This goes by PROTOCOL.md, and takes any other cause, even one that's added later, as unknown.
test "every report of a transfer says whether it was carried out, unless nothing can have moved" (
  volume: Microliters,
  cause: Cause,
) {
  report = Stopped { command: each(:aspirate(volume), :dispense(volume)), cause, last_seen: none }
  was_acknowledged = cause is :off_target(_)
  was_refused = cause is :rejected(:out_of_sequence | :pipette_full | :pipette_empty)
  is_about_no_transfer = cause is :above_and_outside(_) | :low_travel(_)

  // Only the ending is looked at, since a provider's own words may say anything.
  words = "{report}"
  story = words.trim_suffix(" The arm's position is unknown.")
  expect story.ends_with("The command was carried out anyway.") == was_acknowledged
  expect story.ends_with("The command may have been carried out.")
    == (not was_acknowledged and not was_refused and not is_about_no_transfer)

  // The volumes read as unknown in just the cases that the words leave open.
  if not is_about_no_transfer { expect report.may_have_moved_liquid() == not was_refused }
}
