// Tests that air is drawn above a well, pushed out by a dispense, and never taken for liquid.

import ../deck { Microliters, at, bench }
import ../labware { Piece, trough }
import ../layout { Layout, trough_and_plate }
import ../liquid_handler { Handler, NoMoveYet, Refused, Serial, Site, Step, Stopped }
import ../refusal { Reason }
import ./helpers { in_trough, start }

with liquid_handler

// A test that calls this is run twice: with a list, and with single calls.
fn short_script(edit handler: Handler) {
  if each(true, false) {
    handler.run([:move_to_well("trough", "A1"), :aspirate(100), :air_gap(10)])
  } else {
    handler.move_to_well("trough", "A1")
    handler.aspirate(100)
    handler.air_gap(10)
  }
}

test "an air gap lifts the tip and draws air, as one step that changes no reading" {
  var handler = start()
  short_script(edit handler)
  expect Serial.commands[..5]
    == [:hello, :move_z(80.1), :move_xy(20, 40), :move_z(3), :aspirate(100)]
  expect Serial.commands[5..] == [:move_z(80.1), :aspirate(10)]
  expect handler.steps_done == 3 and handler.position() == at(20, 40, 80.1)
  expect handler.well_volume("trough", "A1") == 1900 and handler.pipette_volume() == 100
}

test "the next dispense pushes the air out too, and the one after it doesn't" {
  var handler = start()
  short_script(edit handler)
  handler.move_to_well("plate", "A1")
  handler.dispense(60)
  expect Serial.commands[7..]
    == [:move_z(80.1), :move_xy(114.38, 61.24), :move_z(4.5), :dispense(70)]
  expect handler.well_volume("plate", "A1") == 60 and handler.pipette_volume() == 40

  handler.move_to_well("plate", "A2")
  handler.dispense(40)
  expect Serial.commands.last() == :dispense(40)
  expect handler.well_volume("plate", "A2") == 40 and handler.pipette_volume() == 0
}

test "air gaps in a row add up, and a dispense of nothing pushes them out" {
  var handler = start()
  short_script(edit handler)
  handler.air_gap(5)
  handler.dispense(0)
  expect Serial.commands[7..] == [:move_z(80.1), :aspirate(5), :dispense(15)]
  expect handler.well_volume("trough", "A1") == 1900 and handler.pipette_volume() == 100

  handler.dispense(100)
  expect Serial.commands[10..] == [:dispense(100)]
  expect handler.well_volume("trough", "A1") == 2000
}

test "a row is filled with an air gap before each crossing" {
  var steps: List<Step> = [:move_to_well("trough", "A1"), :aspirate(600)]
  for column in 1..=12 {
    steps.append([:air_gap(5), :move_to_well("plate", "A{column}"), :dispense(50)])
  }

  var handler = start()
  handler.run(steps)
  expect handler.steps_done == 38
  expect Serial.commands.filter(command => command is :dispense(_))
    == List.filled(12, :dispense(55))
  expect handler.well_volume("trough", "A1") == 1400 and handler.pipette_volume() == 0
  for column in 1..=12 { expect handler.well_volume("plate", "A{column}") == 50 }
}

test "a tip that's already high keeps its height, and both commands are sent even for no air" {
  var handler = start()
  handler.move_to(at(20, 40, 100))
  handler.air_gap(10)
  handler.air_gap(0)
  expect Serial.commands[4..] == [:move_z(100), :aspirate(10), :move_z(100), :aspirate(0)]
  expect handler.well_volume("trough", "A1") == 2000 and handler.pipette_volume() == 0
}

test "the lift counts as the latest move, so liquid can't be drawn until the tip goes down" {
  var handler = start()
  expect handler.run([:move_to_well("trough", "A1"), :air_gap(10), :aspirate(1)]) fails Refused {
    step: 3,
    reason: :above_well(in_trough),
  }

  short_script(edit handler)
  expect handler.aspirate(1) fails Refused { step: none, reason: :above_well(in_trough) }
}

test "an air gap can't be a run's first step, with a layout or without" {
  var handler = if each(true, false) { start() } else { liquid_handler.connect(bench) }
  expect handler.air_gap(10) fails NoMoveYet {}
  expect handler.run([:air_gap(10), :move_to(at(20, 40, 3))]) fails NoMoveYet {}
  expect Serial.commands == [:hello]
}

test "an air gap needs the tip at a well" {
  var handler = start()
  expect handler.run([:move_to(at(300, 200, 10)), :air_gap(10)]) fails Refused {
    step: 2,
    reason: :not_at_well(none),
  }

  expect Serial.commands == [:hello]

  handler.move_to(at(118.88, 61.24, 30))
  expect handler.air_gap(0) fails Refused {
    step: none,
    reason: :not_at_well(Site { piece: "plate", well: none }),
  }
}

test "with no layout, the tip is never at a well" {
  var handler = liquid_handler.connect(bench)
  expect handler.run([:move_to(at(20, 40, 3)), :air_gap(10)]) fails Refused {
    step: 2,
    reason: :not_at_well(none),
  }

  expect Serial.commands == [:hello]

  handler.move_to(at(20, 40, 3))
  expect handler.air_gap(10) fails Refused { step: none, reason: :not_at_well(none) }
  expect Serial.commands.size == 4 and handler.steps_done == 1
}

test "a refused step or list neither draws air nor pushes it out" {
  var handler = start()
  short_script(edit handler)
  expect handler.dispense(100.001) fails Refused {
    step: none,
    reason: :overdraws(:pipette, in_trough, 100.001, 100),
  }

  expect handler.run([:dispense(0), :air_gap(7), :dispense(101)]) fails Refused { step: 3, .. }
  handler.dispense(100)
  expect Serial.commands[7..] == [:dispense(110)]
}

test "a stop during the lift draws no air, and leaves every volume known" {
  var handler = start()
  Serial.drop_acknowledgement(after: 4)
  expect short_script(edit handler) fails Stopped { command: :move_z(80.1), .. }
  expect handler.air_gap(10) fails Stopped { command: :move_z(80.1), .. }
  expect handler.steps_done == 2 and Serial.commands[5..] == [:move_z(80.1)]
  expect handler.well_volume("trough", "A1") == 1900 and handler.pipette_volume() == 100
}

test "a stop while the air is drawn leaves the well and the pipette unknown" {
  var handler = start()
  Serial.drop_acknowledgement(after: 5)
  expect short_script(edit handler) fails Stopped { command: :aspirate(10), .. }
  expect handler.steps_done == 2
  expect handler.well_volume("trough", "A1") is none and handler.pipette_volume() is none
  expect handler.well_volume("plate", "A1") == 0
}

test "air that the handler rejects leaves every volume known" {
  var handler = start()
  Serial.capacity = 100
  expect short_script(edit handler) fails Stopped { cause: :rejected(:pipette_full), .. }
  expect handler.well_volume("trough", "A1") == 1900 and handler.pipette_volume() == 100
}

test "air takes up room in the pipette" {
  var handler = start()
  short_script(edit handler)
  handler.move_to_well("trough", "A1")
  reason = Reason.overfills(:pipette, in_trough, 890.001, 890)
  expect handler.air_gap(890.001) fails Refused { step: none, reason: reason }
  expect handler.aspirate(890.001) fails Refused { step: none, reason: reason }
  expect handler.run([:air_gap(890), :air_gap(0.001)]) fails Refused {
    step: 2,
    reason: :overfills(:pipette, in_trough, 0.001, 0),
  }

  handler.run([each(Step.air_gap(890), Step.aspirate(890))])
  expect Serial.held == 1000
}

test "air takes up no room in a well" {
  var handler = start()
  handler.run([:move_to_well("trough", "A1"), :aspirate(300), :air_gap(400)])
  handler.run([:move_to_well("plate", "A1"), :dispense(300)])
  expect Serial.commands.last() == :dispense(700) and handler.well_volume("plate", "A1") == 300
}

test "a dispense is refused if it and its air don't fit in one frame" {
  tank = Piece { ..trough, capacity: 5_000_000 }
  var handler = start(Layout {
    pipette_capacity: 5_000_000,
    pipette_starting_volume: 3_000_000,
    pieces: [tank],
  })

  handler.run([:move_to_well("trough", "A1"), :air_gap(10)])
  expect handler.dispense(2_147_473.648) fails Refused {
    step: none,
    reason: :beyond_one_command(in_trough, 2_147_473.648, 10),
  }

  expect handler.run([:air_gap(2_000_000 - 10), :dispense(200_000)]) fails Refused { step: 2, .. }

  // The simulated pipette doesn't have that much, but the command is sent.
  expect handler.dispense(2_147_473.647) fails Stopped { command: :dispense(2_147_483.647), .. }
}

test "air that's behind liquid comes out only once a dispense reaches it" {
  (asked, sent, rest): (Microliters, Microliters, Microliters) =
    each((0, 0, 160), (49.999, 49.999, 110.001), (50, 60, 100), (70, 80, 80), (150, 160, 0))
  var handler = start()
  short_script(edit handler)
  handler.run([:move_to_well("trough", "A1"), :aspirate(50), :move_to_well("plate", "A1")])
  handler.dispense(asked)
  expect Serial.commands.last() == :dispense(sent) and handler.well_volume("plate", "A1") == asked

  handler.dispense(150 - asked)
  expect Serial.commands.last() == :dispense(rest) and Serial.held == 0
}

test "air that was drawn before any liquid follows the last of it" {
  var handler = start()
  handler.run([:move_to_well("trough", "A1"), :air_gap(20), :move_to_well("trough", "A1")])
  handler.run([:aspirate(100), :air_gap(5), :dispense(60), :dispense(40)])
  expect Serial.commands.last_items(2) == [:dispense(65), :dispense(60)]
}

// The stopped run's report ends with that much air, or has no word of any.
fn expect_air_in_report(handler: Handler, air: Microliters) {
  report = handler.stop else panic("the run has stopped")
  expect report.air == air
  if air == 0 {
    expect not "{report}".contains("air") and not "{report}".contains("tip")
  } else {
    expect "{report}".ends_with(
      ". The tip may hold up to {air} µL of air, so clear the tip before connecting again."
    )
  }
}

test "a report gives the air that's in the tip, and so does each later call" {
  var handler = start()
  short_script(edit handler)
  Serial.drop_acknowledgement(after: each(0..3))
  var reports = List<Stopped>()
  handler.move_to_well("plate", "A2") catch Stopped(report) { reports.push(report) }
  handler.dispense(100) catch Stopped(report) { reports.push(report) }
  expect reports.size == 2 and reports.all(report => report == handler.stop)
  expect_air_in_report(handler, 10)
  expect handler.pipette_volume() == 100
}

type Mishap = lost_lift | lost_draw | rejected_draw

test "a report counts the air of a stopped gap only if it was or may have been drawn" {
  var handler = start()
  mishap = each(Mishap.all)
  handler.run([:move_to_well("trough", "A1"), :aspirate(100)])
  match mishap {
    :lost_lift => Serial.drop_acknowledgement()
    :lost_draw => Serial.drop_acknowledgement(after: 1)
    :rejected_draw => Serial.capacity = 105
  }

  expect handler.air_gap(10) fails Stopped { .. }
  expect_air_in_report(handler, if mishap == :lost_draw { 10 } else { 0 })
}

// This leaves 100 µL of liquid, 10 of air, 50 of liquid and 5 of air, with the tip at the plate's
// A1.
fn two_gaps() -> Handler {
  var handler = start()
  short_script(edit handler)
  handler.run([:move_to_well("trough", "A1"), :aspirate(50), :air_gap(5)])
  handler.move_to_well("plate", "A1")
  handler
}

test "a report counts the air that an unconfirmed dispense would have pushed out" {
  var handler = two_gaps()
  Serial.drop_acknowledgement()
  expect handler.dispense(20) fails Stopped { command: :dispense(25), .. }
  expect_air_in_report(handler, 15)
}

test "a report leaves out the air that confirmed dispenses pushed out" {
  var handler = two_gaps()
  handler.dispense(20)
  is_all_out = each(false, true)
  if is_all_out {
    handler.run([:move_to_well("plate", "A2"), :dispense(30)])
    expect Serial.commands.last() == :dispense(40)
  }

  Serial.drop_acknowledgement()
  expect handler.move_to_well("plate", if is_all_out { "A3" } else { "A2" }) fails Stopped { .. }
  expect_air_in_report(handler, if is_all_out { 0 } else { 10 })
}

test "a report counts the air of a dispense that was acknowledged off target" {
  var handler = start()
  short_script(edit handler)
  handler.move_to_well("plate", "A2")
  Serial.offset = at(9, 0, 0)
  expect handler.dispense(50) fails Stopped { command: :dispense(60), cause: :off_target(_), .. }
  expect Serial.commands.last() == :dispense(60)
  expect_air_in_report(handler, 10)
  expect handler.well_volume("plate", "A2") is none and handler.well_volume("plate", "A3") is none
  expect handler.pipette_volume() is none and handler.well_volume("trough", "A1") == 1900
}

test "a report doesn't count an aspiration that missed the liquid as air" {
  var handler = start()
  handler.move_to_well("trough", "A1")
  Serial.offset = at(0, 0, 50)
  expect handler.aspirate(50) fails Stopped { last_seen: at(20, 40, 53), .. }
  expect handler.well_volume("trough", "A1") is none and handler.pipette_volume() is none
  expect_air_in_report(handler, 0)
}

test "a new run starts from its own layout, and knows nothing of an earlier run's air" {
  var first = start()
  short_script(edit first)

  var second = start(Layout { ..trough_and_plate, pipette_starting_volume: 100 })
  expect second.well_volume("trough", "A1") == 2000
  second.move_to_well("plate", "A1")
  second.dispense(100)
  expect Serial.commands.last() == :dispense(100)
  expect second.well_volume("plate", "A1") == 100 and second.pipette_volume() == 0
}
