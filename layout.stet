// What's on the deck when a run starts, and the checks that it has to pass.

pub module

must only panic explicitly

import ./deck { Axis, Deck, Millimeters, Volume }
import ./labware { Cell, Piece }

pub data Layout {
  pipette_capacity: Volume,
  pipette_starting_volume: Volume = 0,
  pieces: List<Piece>,
}

// A layout was refused, and not even a hello was sent.
pub data BadLayout { fault: Fault }

pub type Fault =
  | pipette_overfilled(volume: Volume, capacity: Volume)
  | same_name(piece: Text)
  | boxes_meet(piece: Text, other: Text)
  | top_too_high(piece: Text, top: Millimeters, safe_z: Millimeters)
  | floor_too_high(piece: Text, floor: Millimeters, top: Millimeters)
  | openings_meet(piece: Text, axis: Axis)
  | opening_meets_side(piece: Text, axis: Axis)
  | no_such_well(piece: Text, well: Text)
  | well_overfilled(piece: Text, well: Text, volume: Volume, capacity: Volume)
  | two_volumes(piece: Text, well: Text)

pub BadLayout is Shown {
  fn text(self) -> LogLine {
    why: LogLine = match @fault {
      :pipette_overfilled(volume, capacity) =>
        "the pipette starts with {volume} µL, and its capacity is {capacity} µL"
      :same_name(piece) => "two pieces are named {piece}"
      :boxes_meet(piece, other) => "the boxes of {piece} and {other} touch or overlap"
      :top_too_high(piece, top, safe_z) =>
        "the top of {piece}, at {top}, is above the safe height of {safe_z}"
      :floor_too_high(piece, floor, top) =>
        "the floor of {piece}, at {floor}, isn't below its top of {top}"
      :openings_meet(piece, axis) => "the openings of {piece} touch or cross in {axis}, where the spacing has to exceed the width"
      :opening_meets_side(piece, axis) =>
        "an opening of {piece} touches or crosses the side of its box in {axis}"
      :no_such_well(piece, well) =>
        "there's a starting volume for {well}, and {piece} has no such well"
      :well_overfilled(piece, well, volume, capacity) =>
        "well {well} of {piece} starts with {volume} µL, and its capacity is {capacity} µL"
      :two_volumes(piece, well) => "well {well} of {piece} has two different starting volumes"
    }

    "The layout was refused, because {why}."
  }
}

internal fn check_layout(layout: Layout, deck: Deck) fails BadLayout {
  claim succeeds == layout.is_sound(deck.safe_z)

  if layout.pipette_starting_volume > layout.pipette_capacity {
    fail BadLayout {
      fault: :pipette_overfilled(layout.pipette_starting_volume, layout.pipette_capacity),
    }
  }

  for index, piece in layout.pieces {
    {
      check_apart(piece, layout.pieces[..index])
      check_shape(piece, deck)
      check_volumes(piece)
    } catch fault {
      fail BadLayout { fault }
    }
  }
}

fn check_apart(piece: Piece, others: [Piece]) fails Fault {
  claim succeeds == every other in others { are_apart(piece, other) }

  for other in others {
    if other.name == piece.name { fail :same_name(piece.name) }
    if other.meets(piece) { fail :boxes_meet(other.name, piece.name) }
  }
}

fn check_shape(piece: Piece, deck: Deck) fails Fault {
  claim succeeds == is_well_shaped(piece, deck.safe_z)

  if piece.top > deck.safe_z { fail :top_too_high(piece.name, piece.top, deck.safe_z) }
  if piece.floor >= piece.top { fail :floor_too_high(piece.name, piece.floor, piece.top) }
  for (axis, profile) in [(Axis.x, piece.along_x()), (Axis.y, piece.along_y())] {
    if not profile.has_walls_between_wells() { fail :openings_meet(piece.name, axis) }
    if not profile.has_outer_walls() { fail :opening_meets_side(piece.name, axis) }
  }
}

fn check_volumes(piece: Piece) fails Fault {
  claim succeeds == starts_soundly(piece)

  var seen = Map<Cell, Volume>()
  for at, (well, volume) in piece.starting_volumes {
    invariant every given in piece.starting_volumes[..at] {
      piece.cell_named(given.0) is some(cell)
        and seen.get(cell) == given.1
        and given.1 <= piece.capacity
    }

    invariant every cell, held in seen {
      any given in piece.starting_volumes[..at] {
        piece.cell_named(given.0) == cell and given.1 == held
      }
    }

    cell = piece.cell_named(well) else fail :no_such_well(piece.name, well)
    if volume > piece.capacity {
      fail :well_overfilled(piece.name, well, volume, piece.capacity)
    }

    if seen.get_or_insert(cell, volume) != volume { fail :two_volumes(piece.name, well) }
  }
}

internal spec fn Layout.is_sound(self, safe_z: Millimeters) -> Bool {
  @pipette_starting_volume <= @pipette_capacity and every index, piece in @pieces {
    is_well_shaped(piece, safe_z)
      and starts_soundly(piece)
      and every other in @pieces[..index] { are_apart(piece, other) }
  }
}

spec fn are_apart(a: Piece, b: Piece) -> Bool {
  a.name != b.name
    and (a.max.x < b.min.x or b.max.x < a.min.x or a.max.y < b.min.y or b.max.y < a.min.y)
}

spec fn is_well_shaped(piece: Piece, safe_z: Millimeters) -> Bool {
  piece.floor < piece.top <= safe_z and piece.has_walls()
}

spec fn starts_soundly(piece: Piece) -> Bool {
  every given in piece.starting_volumes {
    piece.cell_named(given.0) is not none
      and given.1 <= piece.capacity
      and every other in piece.starting_volumes {
        if piece.cell_named(other.0) == piece.cell_named(given.0) { other.1 == given.1 }
      }
  }
}
