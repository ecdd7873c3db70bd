// Tests that a target is refused if the tip could end up inside labware.

import ../deck { Deck, Position, at, bench }
import ../labware { Opening, Piece, Point, plate, trough }
import ../layout { layout_of, trough_and_plate }
import ../liquid_handler { OutsideDeck, Refused, Serial, Site, Stopped }
import ./helpers { refusal_sentence, start }

with liquid_handler

test "a target may be just the tolerance from a wall, a floor, a top or a side" {
  var handler = liquid_handler.connect(bench, layout: trough_and_plate)
  for target in [
    at(116.68, 61.24, 3.6),
    at(118.88, 61.24, 14.45),
    at(99.9, 60, 1),
    at(211.08, 121.94, 3.6),
    at(227.86, 60, 1),
    at(150, 49.9, 1),
    at(150, 135.58, 1),
  ] {
    handler.move_to(target)
    expect Serial.position() == target
  }
}

test "a micrometer nearer is refused, and the run can go on" {
  (target, well): (Position, Text?) = each(
    (at(116.681, 61.24, 3.6), "A1"),
    (at(114.38, 61.24, 3.599), "A1"),
    (at(118.88, 61.24, 14.449), none),
    (at(99.901, 60, 1), none),
    (at(211.079, 121.94, 3.6), "H12"),
    (at(211.08, 121.939, 3.6), "H12"),
    (at(227.859, 60, 1), none),
    (at(150, 49.901, 1), none),
    (at(150, 135.579, 1), none),
  )
  var handler = liquid_handler.connect(bench, layout: trough_and_plate)
  expect handler.move_to(target) fails Refused {
    step: none,
    reason: :inside_labware(target, Site { piece: "plate", well }),
  }

  expect Serial.commands == [:hello]
  expect handler.move_to(at(20, 40, 3)) succeeds
}

test "half of an opening's width isn't rounded" {
  odd = Piece { ..plate, opening: Opening { x: 4.801, y: 4.799 } }
  var handler = liquid_handler.connect(Deck { ..bench, tolerance: 0 }, layout: layout_of([odd]))
  handler.run([:move_to(at(116.78, 63.639, 3.5)), :move_to(at(111.98, 58.841, 3.5))])
  beyond = each(at(116.781, 61.24, 5), at(111.979, 61.24, 5), at(114.38, 63.64, 5))
  expect handler.move_to(beyond) fails Refused { .. }
}

test "a target that could hit two pieces is refused for the first in the layout" {
  rack = Piece {
    ..trough,
    name: "rack",
    min: Point { x: 30.1, y: 10 },
    max: Point { x: 50, y: 70 },
    a1: Point { x: 40, y: 40 },
  }

  (pieces, name): (List<Piece>, Text) = each(([trough, rack], "trough"), ([rack, trough], "rack"))
  var handler = start(layout_of(pieces))
  expect refusal_sentence(edit handler, :move_to(at(30.05, 40, 10)))
    == "The call was refused, because a move to (30.050, 40.000, 10.000) could hit the piece {name}."
  expect Serial.commands == [:hello]
}

test "a list is refused at its first move into labware, before anything is sent" {
  var handler = liquid_handler.connect(bench, layout: trough_and_plate)
  expect handler.run([
    :move_to(at(20, 40, 3)),
    :move_to(at(11, 40, 3)),
    :move_to(at(101, 60, 3)),
  ]) fails Refused { step: 2, reason: :inside_labware(_, Site { piece: "trough", well: none }) }
  expect Serial.commands == [:hello]
}

test "a move into labware comes after a target outside the deck, and a stopped run's report" {
  var handler = start()
  wall = at(101, 60, 3)
  expect handler.move_to(at(101, 60, -1)) fails OutsideDeck { .. }
  expect handler.run([:move_to(wall), :move_to(at(401, 0, 10))]) fails OutsideDeck { .. }

  Serial.drop_acknowledgement()
  expect handler.move_to(at(20, 40, 3)) fails Stopped { .. }
  expect handler.move_to(wall) fails Stopped { .. }
  expect handler.run([:move_to(wall)]) fails Stopped { .. }
}
