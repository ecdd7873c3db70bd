import ./deck { at, bench }

with liquid_handler

test "a move goes up, across and down" {
  var handler = connect(bench)
  handler.move_to(at(20, 40, 10))
  expect Serial.commands == [:hello, :move_z(80.1), :move_xy(20, 40), :move_z(10)]
  expect handler.position() == at(20, 40, 10) and Serial.position() == at(20, 40, 10)
}

test "a move within a well doesn't retract, but one of a micrometer sideways does" {
  var handler = connect(bench)
  handler.move_to(at(0, 0, 5))
  expect Serial.commands == [:hello, :move_z(5)]
  handler.move_to(each(at(0.001, 0, 5), at(0, 0.001, 5)))
  expect Serial.lowest_travel == 80.1
}

test "an arm that's already high isn't lowered to travel" {
  var handler = connect(bench)
  handler.move_to(at(0, 0, 100))
  handler.move_to(at(20, 40, 10))
  expect Serial.lowest_travel == 100
}

test "an arm that stops a whole tolerance short is still high enough to travel" {
  var handler = connect(bench)
  Serial.offset = at(0, 0, -0.1)
  handler.move_to(at(20, 40, 10))
  expect Serial.lowest_travel == 80
}

test "an arm that sank while idle doesn't travel" {
  var handler = connect(bench)
  handler.move_to(at(0, 0, 100))
  Serial.offset = at(0, 0, -30)
  expect handler.move_to(at(20, 40, 10)) fails Stopped { cause: :off_target(_), .. }
  expect Serial.lowest_travel is none
}

test "an arm that's found outside the deck is lifted and brought in"
    with Serial = SimulatedHandler.new(at(-5, 310, -2)) {
  var handler = connect(bench)
  handler.move_to(at(20, 40, 10))
  expect Serial.commands == [:hello, :move_z(80.1), :move_xy(20, 40), :move_z(10)]
}

test "a target outside the deck is refused, and the run can go on" {
  var handler = connect(bench)
  expect handler.move_to(at(20, 40, -0.001)) fails OutsideDeck {
    target: at(20, 40, -0.001),
    axis: :z,
    min: 0,
    max: 120,
  }

  expect Serial.commands == [:hello]
  expect handler.move_to(at(20, 40, 0)) succeeds
}

expect "{OutsideDeck { target: at(401, 2, 3), axis: :x, min: 0, max: 400 }}"
  == "The target (401.000, 2.000, 3.000) is outside the deck: X has to be from 0.000 to 400.000."

test "a lost acknowledgement stops the run for good, at any part of a move" {
  var handler = connect(bench)
  lost = each(0..3)
  Serial.drop_acknowledgement(after: lost)
  expect handler.move_to(at(20, 40, 10)) fails Stopped { cause: :no_acknowledgement(30s), .. }

  expect handler.move_to(at(0, 0, 90)) fails Stopped { cause: :no_acknowledgement(30s), .. }
  expect handler.stop?.command == Serial.commands.last()
  expect handler.position() is none and Serial.commands.size == lost + 2
}

test "a new run can start after one has stopped" {
  var first = connect(bench, timeout: 1s)
  Serial.lag = 2s
  expect first.move_to(at(20, 40, 10)) fails Stopped { .. }

  var second = connect(bench)
  second.move_to(at(20, 40, 10))
  expect Serial.position() == at(20, 40, 10)
}
