// Tests that a report tells the person at the bench whether liquid may have moved.

import ../deck { at, bench }
import ../liquid_handler { Serial }
import ../protocol { Reply, Request }

with liquid_handler

test "a dispense that ends off target is reported as carried out" {
  var handler = liquid_handler.connect(bench)
  handler.aspirate(100)
  Serial.offset = at(9, 0, 0)
  handler.dispense(50) catch _ {}

  expect Serial.transfers.last() == :dispensed(50, at(9, 0, 0))
  expect handler.stop is some(report) and "{report}".contains("The command was carried out")
}

test "a dispense that ends in a hardware fault is reported as perhaps carried out" {
  var handler = liquid_handler.connect(bench)
  handler.aspirate(100)
  latest = Serial.write.calls.last() else panic("a command was sent")
  Request { sequence, .. } = Request.decode(latest.args.bytes) else panic("it was a whole frame")
  fault = Reply { sequence: sequence +% 1, message: :rejected(:hardware_fault(17)) }
  Serial.inject(fault.encode())
  handler.dispense(50) catch _ {}

  expect Serial.held == 50
  expect handler.stop is some(report) and "{report}".contains("may have been carried out")
}
