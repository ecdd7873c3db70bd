// Tests moves that name a well.

import ../deck { Deck, Millimeters, at, bench }
import ../layout { trough_and_plate }
import ../liquid_handler { NoMoveYet, OutsideDeck, Refused, Serial, Site, Stopped }
import ./helpers { refusal_sentence, start }

with liquid_handler

test "a move goes to a well's center, 1 mm above its floor unless it gives a height" {
  var handler = liquid_handler.connect(bench, layout: trough_and_plate)
  if each(true, false) {
    handler.run([:move_to_well("plate", "B03"), :move_to_well_at("plate", "H12", 2)])
  } else {
    handler.move_to_well("plate", "B03")
    handler.move_to_well("plate", "H12", height: 2)
  }

  expect Serial.commands[1..=3] == [:move_z(80.1), :move_xy(132.38, 70.24), :move_z(4.5)]
  expect Serial.commands[4..] == [:move_z(80.1), :move_xy(213.38, 124.24), :move_z(5.5)]
  expect handler.steps_done == 2 and handler.position() == at(213.38, 124.24, 5.5)
}

test "an unknown piece or well is refused, and the run can go on" {
  (piece, well): (Text, Text) = each(
    ("plate", "I1"),
    ("plate", "A13"),
    ("plate", "A0"),
    ("plate", "a1"),
    ("rack", "A1"),
    ("Plate", "A1"),
  )
  var handler = liquid_handler.connect(bench, layout: trough_and_plate)
  expect handler.move_to_well(piece, well) fails Refused {
    step: none,
    reason: :unknown_well(piece, well),
  }

  expect handler.run([:move_to_well("trough", "A1"), :move_to_well(piece, well)]) fails Refused {
    step: 2,
    reason: :unknown_well(piece, well),
  }

  expect Serial.commands == [:hello]
  expect handler.move_to_well("plate", "A1") succeeds
}

test "a named move is held to the walls and the deck, like any other" {
  var handler = liquid_handler.connect(bench, layout: trough_and_plate)
  expect handler.move_to_well("plate", "A01", each(0.099, -1)) fails Refused {
    reason: :inside_labware(_, Site { piece: "plate", well: "A1" }),
    ..,
  }

  expect handler.move_to_well("plate", "A1", 117) fails OutsideDeck {
    target: at(114.38, 61.24, 120.5),
    axis: :z,
    min: 0,
    max: 120,
  }

  expect Serial.commands == [:hello]
  expect handler.move_to_well("plate", "A1", each(0.1, 116.5)) succeeds
}

test "a height that takes Z beyond a frame's range is outside even the tallest deck" {
  highest: Millimeters = 2_147_483.647
  deck = each(bench, Deck { ..bench, max: at(400, 300, highest) })
  var handler = liquid_handler.connect(deck, layout: trough_and_plate)
  expect handler.move_to_well("plate", "A1", highest) fails OutsideDeck { axis: :z, .. }
  expect handler.run([:move_to_well_at("plate", "A1", highest)]) fails OutsideDeck { axis: :z, .. }
  expect Serial.commands == [:hello]
}

test "a plate may reach outside the deck, and only the moves out there are refused" {
  narrow = Deck { ..bench, max: at(200, 300, 120) }
  var handler = liquid_handler.connect(narrow, layout: trough_and_plate)
  expect refusal_sentence(edit handler, :move_to_well("plate", "A11"))
    == "The target (204.380, 61.240, 4.500) is outside the deck: X has to be from 0.000 to 200.000."
  expect handler.well_volume("plate", "A11") == 0
  expect handler.move_to_well("plate", "A10") succeeds
  expect handler.move_to_well("plate", "A1", height: 2_147_483.647) fails OutsideDeck {
    target: at(114.38, 61.24, 2_147_483.647),
    axis: :z,
    min: 0,
    max: 120,
  }
}

test "an unknown well comes after OutsideDeck, NoMoveYet and a stopped run's report" {
  var handler = start()
  expect handler.run([
    :move_to_well("plate", "I1"),
    each(:move_to(at(401, 0, 10)), :move_to_well_at("plate", "A1", 117)),
  ]) fails OutsideDeck { .. }
  expect handler.run([:aspirate(50), :move_to_well("plate", "I1")]) fails NoMoveYet {}
  expect Serial.commands == [:hello]

  Serial.drop_acknowledgement()
  expect handler.move_to_well("plate", "A1") fails Stopped { .. }
  expect handler.move_to_well("plate", "I1") fails Stopped { .. }
}

test "without a layout, no well is known and nothing is solid or counted" {
  var handler = liquid_handler.connect(bench)
  handler.move_to(at(118.88, 61.24, 5))
  handler.aspirate(50)
  expect handler.move_to_well("plate", "A1") fails Refused { reason: :unknown_well(_, _), .. }
  expect handler.run([:move_to_well("plate", "A1")]) fails Refused { step: 1, .. }
  expect handler.dispense(60) fails Stopped { cause: :rejected(:pipette_empty), .. }
  expect Serial.commands.last() == :dispense(60)
}
