import ./deck { at, bench, lopsided, source }

with liquid_handler

test "a move goes up, across and down" {
  var handler = connect(bench)
  handler.move_to(at(20, 40, 10))
  expect Serial.commands == [:hello, :move_z(80.1), :move_xy(20, 40), :move_z(10)]
  expect handler.position() == at(20, 40, 10) and Serial.position() == at(20, 40, 10)
}

test "a move within a well doesn't retract, but one of a micrometer sideways does" {
  var handler = connect(bench)
  handler.move_to(at(0, 0, 5))
  expect Serial.commands == [:hello, :move_z(5)]
  handler.move_to(each(at(0.001, 0, 5), at(0, 0.001, 5)))
  expect Serial.lowest_travel == 80.1
}

test "an arm that's already high isn't lowered to travel" {
  var handler = connect(bench)
  handler.move_to(at(0, 0, 100))
  handler.move_to(at(20, 40, 10))
  expect Serial.lowest_travel == 100
}

test "an arm that stops a whole tolerance short is still high enough to travel" {
  var handler = connect(bench)
  Serial.offset = at(0, 0, -0.1)
  handler.move_to(at(20, 40, 10))
  expect Serial.lowest_travel == 80
}

test "an arm that sank while idle doesn't travel" {
  var handler = connect(bench)
  handler.move_to(at(0, 0, 100))
  Serial.offset = at(0, 0, -30)
  expect handler.move_to(at(20, 40, 10)) fails Stopped { cause: :off_target(_), .. }
  expect Serial.lowest_travel is none
}

test "an arm that's found outside the deck is lifted and brought in"
    with Serial = SimulatedHandler.new(at(-5, 310, -2)) {
  var handler = connect(bench)
  handler.move_to(at(20, 40, 10))
  expect Serial.commands == [:hello, :move_z(80.1), :move_xy(20, 40), :move_z(10)]
}

test "a target outside the deck is refused, and the run can go on" {
  var handler = connect(bench)
  expect handler.move_to(at(20, 40, -0.001)) fails OutsideDeck {
    target: at(20, 40, -0.001),
    axis: :z,
    min: 0,
    max: 120,
  }

  expect Serial.commands == [:hello]
  expect handler.move_to(at(20, 40, 0)) succeeds
}

test "a refusal gives the limits of the first axis that's outside" {
  (target, axis, low, high): (Position, Axis, Millimeters, Millimeters) = each(
    (at(-50.001, 30, 0), :x, -50, 150),
    (at(150.001, 0, 99), :x, -50, 150),
    (at(0, 19.999, 0), :y, 20, 90),
    (at(0, 90.001, 99), :y, 20, 90),
    (at(0, 30, -7.001), :z, -7, 60),
    (at(0, 30, 60.001), :z, -7, 60),
  )
  var handler = connect(lopsided)
  expect handler.move_to(target) fails OutsideDeck { target, axis, min: low, max: high }
  expect handler.run([
    :move_to(at(0, 30, 0)),
    :move_to(target),
    :move_to(at(999, 30, 0)),
  ]) fails OutsideDeck { target, axis, min: low, max: high }
  expect Serial.commands == [:hello] and handler.steps_done == 0
}

test "a lost acknowledgement stops the run for good, at any part of a move" {
  var handler = connect(bench)
  lost = each(0..3)
  Serial.drop_acknowledgement(after: lost)
  expect handler.move_to(at(20, 40, 10)) fails Stopped { cause: :no_acknowledgement(30s), .. }

  expect handler.move_to(at(0, 0, 90)) fails Stopped { cause: :no_acknowledgement(30s), .. }
  expect handler.stop?.command == Serial.commands.last()
  expect handler.position() is none and Serial.commands.size == lost + 2
}

test "a new run can start after one has stopped" {
  var first = connect(bench, timeout: 1s)
  Serial.lag = 2s
  expect first.move_to(at(20, 40, 10)) fails Stopped { .. }

  var second = connect(bench)
  second.move_to(at(20, 40, 10))
  expect Serial.position() == at(20, 40, 10)
}

const well = at(200, 60, 12.5)
const transfer: List<Step> = [:move_to(source), :aspirate(50), :move_to(well), :dispense(50)]

test "liquid is carried from one place to another, by calls or by a list of steps" {
  var handler = connect(bench)
  if each(true, false) {
    handler.run(transfer)
  } else {
    handler.move_to(source)
    handler.aspirate(50)
    handler.move_to(well)
    handler.dispense(50)
  }

  expect Serial.transfers == [:aspirated(50, source), :dispensed(50, well)]
  expect handler.steps_done == 4
}

test "a bad target at the end of a list is refused before the first step" {
  var handler = connect(bench)
  expect handler.run(transfer + [:move_to(at(20, 300.001, 10))]) fails OutsideDeck { axis: :y, .. }
  expect Serial.commands == [:hello]
}

test "an empty list sends nothing" {
  var handler = connect(bench)
  handler.run([])
  expect Serial.commands == [:hello]
}

test "steps that change nothing, or repeat, are still sent and counted" {
  var handler = connect(bench)
  stay: Step = :move_to(at(0, 0, 0))
  handler.run([stay, :aspirate(0), :dispense(0), :dispense(0), stay])
  expect Serial.commands
    == [:hello, :move_z(0), :aspirate(0), :dispense(0), :dispense(0), :move_z(0)]
  handler.run([:aspirate(5), :aspirate(5)])
  expect Serial.held == 10 and handler.steps_done == 7
}

test "a dispense whose acknowledgement is lost isn't repeated" {
  var handler = connect(bench)
  handler.run([:move_to(source), :aspirate(100)])
  Serial.drop_acknowledgement()
  expect handler.dispense(30) fails Stopped { command: :dispense(30), .. }
  expect handler.dispense(30) fails Stopped { command: :dispense(30), .. }
  expect Serial.held == 70 and handler.steps_done == 2
}

test "an arm that's knocked aside while it aspirates stops the run" {
  var handler = connect(bench)
  handler.move_to(at(0, 0, 5))
  Serial.offset = at(0, 2, 0)
  expect handler.run([:aspirate(50), :dispense(50)]) fails Stopped { cause: :off_target(_), .. }
  expect Serial.commands == [:hello, :move_z(5), :aspirate(50)]
}

test "a rejection stops the run" {
  var handler = connect(bench)
  Serial.capacity = 20
  expect handler.run(transfer) fails Stopped { cause: :rejected(:pipette_full), .. }
  expect handler.steps_done == 1 and Serial.commands.last() == :aspirate(50)
}

test "a handler that restarts stops the run" {
  var handler = connect(bench)
  Serial.restart()
  expect handler.run(transfer) fails Stopped { cause: :rejected(:out_of_sequence), .. }
  expect Serial.position() == at(0, 0, 0)
}

test "a stopped run keeps giving its report, whatever it's asked" {
  var handler = connect(bench)
  handler.move_to(source)
  expect handler.dispense(1) fails Stopped { .. }
  expect handler.run([]) fails Stopped { command: :dispense(1), .. }
  expect handler.move_to(at(-1, 0, 0)) fails Stopped { command: :dispense(1), .. }
}

test "a report has the arm's latest position, whatever stopped the run" {
  var handler = connect(lopsided)
  handler.move_to(at(0, 30, 5))
  Serial.offset = at(0, 0, 0.2)  // The handler's next position report shows this.
  if each(true, false) { Serial.drop_acknowledgement() } else { Serial.capacity = 0 }

  expect handler.aspirate(1) fails Stopped { last_seen: at(0, 30, 5.2), .. }
}

test "a failed connection reports where the arm was seen, if it was" {
  Serial.offset = at(1, 2, 3)
  Serial.drop_acknowledgement()
  expect connect(bench, timeout: 1s) fails Stopped {
    command: :hello,
    cause: :no_acknowledgement(1s),
    last_seen: at(1, 2, 3),
    air: 0,
  }

  Serial.is_unplugged = true
  expect connect(bench) fails Stopped {
    command: :hello,
    cause: :line_failed("unplugged"),
    last_seen: none,
    air: 0,
  }
}

test "the timeout is for each command, and not for the whole run" {
  Serial.lag = 900ms
  var handler = connect(bench, timeout: 1s)
  handler.run(transfer)
  Serial.lag = 1200ms
  expect handler.aspirate(1) fails Stopped { cause: :no_acknowledgement(1s), .. }
}
