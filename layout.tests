import ./deck { bench }
import ./labware { Opening, Point, plate, trough }
import ./liquid_handler { Serial }

with liquid_handler

pub fn layout_of(pieces: [Piece]) -> Layout { Layout { pipette_capacity: 1000, pieces } }

pub const trough_and_plate = layout_of([trough, plate])

fn with_trough(piece: Piece) -> Layout { layout_of([piece, plate]) }
fn with_plate(piece: Piece) -> Layout { layout_of([trough, piece]) }

// Returns the reason in the refusal's sentence, or none if the run starts.
fn refusal_of(layout: Layout) -> Text? {
  _ = liquid_handler.connect(bench, layout: layout) catch BadLayout(refusal) {
    expect Serial.write never called
    return "{refusal}".trim_prefix("The layout was refused, because ")
  }

  expect Serial.commands == [:hello]
  none
}

test "a bad layout is refused with a sentence, and not even a hello is sent" {
  (layout, why): (Layout, Text) = each(
    (with_trough(Piece { ..trough, name: "plate" }), "two pieces are named plate."),
    (
      with_trough(Piece { ..trough, max: Point { x: 100, y: 70 } }),
      "the boxes of trough and plate touch or overlap.",
    ),
    (
      with_trough(Piece { ..trough, top: 80.001 }),
      "the top of trough, at 80.001, is above the safe height of 80.000.",
    ),
    (
      with_plate(Piece { ..plate, floor: 14.35 }),
      "the floor of plate, at 14.350, isn't below its top of 14.350.",
    ),
    (
      with_plate(Piece { ..plate, opening: Opening { x: 9, y: 4.8 } }),
      "the openings of plate touch or cross in X, where the spacing has to exceed the width.",
    ),
    (
      with_plate(Piece { ..plate, columns: 14 }),
      "an opening of plate touches or crosses the side of its box in X.",
    ),
    (
      with_plate(Piece { ..plate, starting_volumes: [("A1", 300.001)] }),
      "well A1 of plate starts with 300.001 µL, and its capacity is 300.000 µL.",
    ),
    (
      with_plate(Piece { ..plate, starting_volumes: [("I1", 1)] }),
      "there's a starting volume for I1, and plate has no such well.",
    ),
    (
      with_plate(Piece { ..plate, starting_volumes: [("B3", 1), ("B03", 2)] }),
      "well B03 of plate has two different starting volumes.",
    ),
    (
      Layout { ..trough_and_plate, pipette_starting_volume: 1000.001 },
      "the pipette starts with 1000.001 µL, and its capacity is 1000.000 µL.",
    ),
  )
  expect refusal_of(layout) == why
}

test "a layout with several faults is refused for the pipette's, or else the first piece's" {
  overfilled = Piece { ..trough, starting_volumes: [("A1", 20_000.001)] }
  tall = Piece { ..plate, top: 81 }
  expect refusal_of(Layout { ..layout_of([overfilled, tall]), pipette_starting_volume: 1001 })
    == "the pipette starts with 1001.000 µL, and its capacity is 1000.000 µL."
  expect refusal_of(layout_of([overfilled, tall]))
    == "well A1 of trough starts with 20000.001 µL, and its capacity is 20000.000 µL."
  expect refusal_of(layout_of([tall, overfilled]))
    == "the top of plate, at 81.000, is above the safe height of 80.000."
}

test "a layout that's just within the rules is accepted" {
  layout = each(
    trough_and_plate,
    layout_of([]),
    with_trough(Piece { ..trough, max: Point { x: 99.999, y: 70 } }),
    with_trough(Piece {
      ..trough,
      max: Point { x: 300, y: 49.999 },
      opening: Opening { x: 1, y: 1 },
    }),
    with_trough(Piece { ..trough, top: 80 }),
    with_trough(Piece { ..trough, spacing: Point { x: 0, y: -1 } }),
    with_trough(Piece { ..trough, opening: Opening { x: 19.999, y: 59.999 } }),
    with_trough(Piece { ..trough, capacity: 5_000_000, starting_volumes: [("A1", 5_000_000)] }),
    with_plate(Piece { ..plate, floor: 14.349 }),
    with_plate(Piece { ..plate, opening: Opening { x: 8.999, y: 8.999 } }),
    with_plate(Piece { ..plate, columns: 13 }),
    with_plate(Piece { ..plate, starting_volumes: [("A1", 300)] }),
    with_plate(Piece { ..plate, starting_volumes: [("B3", 1), ("B03", 1)] }),
    Layout { ..trough_and_plate, pipette_starting_volume: 1000 },
  )
  expect refusal_of(layout) is none
}

test "every side of a box, and both axes, are checked" {
  (piece, fault): (Piece, Fault) = each(
    (Piece { ..plate, min: Point { x: 111.98, y: 50 } }, :opening_meets_side("plate", :x)),
    (Piece { ..plate, min: Point { x: 100, y: 58.84 } }, :opening_meets_side("plate", :y)),
    (Piece { ..plate, max: Point { x: 215.78, y: 135.48 } }, :opening_meets_side("plate", :x)),
    (Piece { ..plate, max: Point { x: 227.76, y: 126.64 } }, :opening_meets_side("plate", :y)),
    (Piece { ..plate, min: plate.max, max: plate.min }, :opening_meets_side("plate", :x)),
    (Piece { ..plate, spacing: Point { x: 9, y: 4.8 } }, :openings_meet("plate", :y)),
    (Piece { ..plate, spacing: Point { x: -9, y: 9 } }, :openings_meet("plate", :x)),
  )
  expect check_layout(with_plate(piece), bench) fails BadLayout { fault }
}

test "boxes may not share even a corner, or lie one inside the other, in either order" {
  corner = Piece { ..trough, max: Point { x: 100, y: 50 }, opening: Opening { x: 1, y: 1 } }
  other = each(corner, Piece { ..trough, max: Point { x: 400, y: 300 } })
  pieces: List<Piece> = each([other, plate], [plate, other])
  expect check_layout(layout_of(pieces), bench) fails BadLayout { fault: :boxes_meet(_, _) }
}
