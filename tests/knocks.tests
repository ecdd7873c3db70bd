// Tests what the volumes read as after a knocked arm has moved liquid somewhere else.

import random
import ../deck { Millimeters, Position, at, bench }
import ../labware { plate, well_names }
import ../layout { Layout, trough_and_plate }
import ../liquid_handler { Handler, Serial, Stopped }
import ./helpers { start }

with liquid_handler

// Starts a run, and takes 100 µL to the plate's A2.
fn loaded_at_a2() -> Handler {
  var handler = start()
  handler.run([:move_to_well("trough", "A1"), :aspirate(100), :move_to_well("plate", "A2")])
  handler
}

// Those wells of the plate read as unknown, and the others as empty.
fn expect_unknown_in_plate(handler: Handler, unknown: [Text]) {
  for well in well_names(plate) {
    expect handler.well_volume("plate", well) == if unknown.has(well) { none } else { 0 }
  }
}

test "the well that a knocked arm dispensed into is unknown, as is the one that was meant" {
  (knock, unknown): (Position, List<Text>) = each(
    (at(9, 0, 0), ["A2", "A3"]),
    (at(6.6, 0, 0), ["A2", "A3"]),
    (at(6.599, 0, 0), ["A2"]),
    (at(-50, 0, 0), ["A2"]),
    (at(0, 9, 0), ["A2", "B2"]),
  )
  var handler = loaded_at_a2()
  Serial.offset = knock
  expect handler.dispense(50) fails Stopped { cause: :off_target(_), .. }
  expect_unknown_in_plate(handler, unknown)
  expect handler.pipette_volume() is none and handler.well_volume("trough", "A1") == 1900
}

test "that well may be in another piece, and far below the tip" {
  var handler = loaded_at_a2()
  Serial.offset = at(-103.38, -21.24, 50)
  expect handler.dispense(50) fails Stopped { last_seen: at(20, 40, 54.5), .. }
  expect_unknown_in_plate(handler, ["A2"])
  expect handler.pipette_volume() is none and handler.well_volume("trough", "A1") is none
}

test "a position report is enough to make a well unknown, and so is an aspiration of nothing" {
  var handler = loaded_at_a2()
  Serial.offset = at(9, 0, 0)
  if each(true, false) {
    Serial.drop_acknowledgement()
    expect handler.dispense(50) fails Stopped { cause: :no_acknowledgement(_), .. }
  } else {
    expect handler.aspirate(0) fails Stopped { cause: :off_target(_), .. }
  }

  expect handler.stop?.last_seen == at(132.38, 61.24, 4.5)
  expect_unknown_in_plate(handler, ["A2", "A3"])
  expect handler.pipette_volume() is none
}

test "a knocked arm that stops in a move leaves every volume known" {
  var handler = loaded_at_a2()
  Serial.offset = at(9, 0, 0)
  expect handler.move_to_well("plate", "A4") fails Stopped { cause: :off_target(_), .. }
  expect_unknown_in_plate(handler, [])
  expect handler.pipette_volume() == 100
}

test "so does one whose dispense is rejected" {
  layout = Layout { ..trough_and_plate, pipette_starting_volume: 100 }
  var handler = liquid_handler.connect(bench, layout: layout)
  handler.move_to_well("plate", "A2")
  Serial.offset = at(9, 0, 0)
  expect handler.dispense(50) fails Stopped { cause: :rejected(:pipette_empty), .. }
  expect_unknown_in_plate(handler, [])
  expect handler.pipette_volume() == 100
}

// Steps of 0.3 mm often meet the edge of an opening, and a micrometer more or less just misses it.
fn any_knock(edit rng: random.Rng) -> Millimeters {
  Millimeters.units(300 * (rng.below(81) - 40) + rng.below(3) - 1)
}

// This goes by where the simulated handler moved the liquid, and not by the report.
test "wherever the arm is knocked to, a well that has a reading really holds that much" (
  seed: u64,
) {
  var rng = random.new(seed), handler = loaded_at_a2()
  handler.dispense(20)
  Serial.offset = at(any_knock(edit rng), any_knock(edit rng), any_knock(edit rng))
  if rng.below(2) == 0 { Serial.drop_acknowledgement() }
  handler.run([if rng.below(2) == 0 { :aspirate(10) } else { :dispense(50) }]) catch Stopped(_) {}

  for index, well in well_names(plate) {
    reading = handler.well_volume("plate", well) else continue
    center = at(114.38 + Millimeters(9) * (index % 12), 61.24 + Millimeters(9) * (index / 12), 0)
    expect reading == Serial.transfers.sum(transfer => match transfer {
      :dispensed(volume, tip) if is_in_opening(tip, center) => volume
      :aspirated(volume, tip) if is_in_opening(tip, center) => -volume
      else => 0
    })
  }
}

fn is_in_opening(tip: Position, center: Position) -> Bool {
  (tip.x - center.x).abs() <= 2.4 and (tip.y - center.y).abs() <= 2.4
}
