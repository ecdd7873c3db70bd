// A piece of labware, such as a plate or a trough, and where its wells are.

pub module

must only panic explicitly

import ./deck { Deck, Millimeters, Position, Volume }

pub data Point { x: Millimeters, y: Millimeters }

pub type Width = Millimeters where it > 0

// The size of a well's rectangular opening.
pub data Opening { x: Width, y: Width }

pub type RowCount = Int where 1 <= it <= 26
pub type ColumnCount = Int where 1 <= it <= 48

// A box that's solid from its top downward, except for a grid of wells that are all alike.
pub data Piece {
  name: Text,
  min: Point,  // the box's corner with the lowest X and Y
  max: Point,  // the opposite corner
  top: Millimeters,
  rows: RowCount,        // Rows run toward greater Y.
  columns: ColumnCount,  // Columns run toward greater X.
  a1: Point,             // the center of the first well
  spacing: Point,        // from one center to the next
  opening: Opening,
  floor: Millimeters,                           // the Z of the wells' floors
  capacity: Volume,                             // of each well
  starting_volumes: List<(Text, Volume)> = [],  // by well, and zero for any other
}

// A well's place in its piece. Both are counted from 0.
internal data Cell { row: Row, column: Column }

type Row = Int where 0 <= it < 26
type Column = Int where 0 <= it < 48

internal fn Cell.name(self) -> Text { "{Char(u8('A' + @row))}{@column + 1}" }

// Finds a well by its name, such as B3 or B03.
internal fn Piece.cell_named(self, name: Str) -> Cell? {
  claim if result is some(cell) { @has(cell) }
  claim every cell: Cell {
    (result == cell)
      == (@has(cell)
        and name.bytes.first() is some(letter)
        and letter == 'A' + cell.row
        and name.bytes[1..].parse_digits(10) == cell.column + 1)
  }

  claim never panics

  row = Int(try name.bytes.first()) - Int('A')
  number = try name.bytes[1..].parse_digits(10)
  if 0 <= row < @rows and 1 <= number <= @columns { Cell { row, column: number - 1 } } else { none }
}

// Returns the middle of a well's floor.
internal fn Piece.bottom_of(self, cell: Cell) -> Position {
  proved require @has(cell) and @has_walls()

  Position { x: @a1.x + @spacing.x * cell.column, y: @a1.y + @spacing.y * cell.row, z: @floor }
}

// Whether the position is within the box in X and Y, at any height and with no tolerance.
internal fn Piece.box_surrounds(self, position: Position) -> Bool {
  @min.x <= position.x <= @max.x and @min.y <= position.y <= @max.y
}

// Finds the well whose opening the position is at least `margin` inside, at any height.
internal fn Piece.cell_around(self, position: Position, margin: Millimeters) -> Cell? {
  claim if result is some(cell) { @is_within(cell, position, margin) }
  claim if result is none {
    every cell: Cell { not @is_within(cell, position, margin) }
  }

  claim never panics

  prove every cell: Cell {
    @is_within(cell, position, margin)
      == (@has(cell)
        and @along_x().surrounds(cell.column, position.x, margin)
        and @along_y().surrounds(cell.row, position.y, margin))
  }

  column = try @along_x().index_around(position.x, margin)
  row = try @along_y().index_around(position.y, margin)
  Cell { row, column }
}

// Whether any point within the tolerance of the target is inside the solid, and not just on it.
internal fn Piece.could_be_hit(self, target: Position, tolerance: Millimeters) -> Bool {
  claim result == not @is_clear(target, tolerance)

  lowest = target.z - tolerance
  lowest < @top
    and @min.x - tolerance < target.x < @max.x + tolerance
    and @min.y - tolerance < target.y < @max.y + tolerance
    and (lowest < @floor or @cell_around(target, tolerance) is none)
}

// A piece as it looks along X or along Y, in micrometers. Its box runs from `low` to `high`.
internal data Profile {
  low: i32,
  high: i32,
  count: ColumnCount,
  first: i32,
  spacing: i32,
  width: i32,
}

internal fn Piece.along_x(self) -> Profile {
  Profile {
    low: i32(@min.x.units),
    high: i32(@max.x.units),
    count: @columns,
    first: i32(@a1.x.units),
    spacing: i32(@spacing.x.units),
    width: i32(@opening.x.units),
  }
}

internal fn Piece.along_y(self) -> Profile {
  Profile {
    low: i32(@min.y.units),
    high: i32(@max.y.units),
    count: @rows,
    first: i32(@a1.y.units),
    spacing: i32(@spacing.y.units),
    width: i32(@opening.y.units),
  }
}

fn Profile.center(self, index: Column) -> Int { Int(@first) + Int(@spacing) * index }

internal fn Profile.has_walls_between_wells(self) -> Bool { @count == 1 or @spacing > @width }

// Distances are doubled, since half of an odd width isn't a whole number of micrometers.
internal fn Profile.has_outer_walls(self) -> Bool {
  2 * (@center(0) - @low) > @width and 2 * (@high - @center(@count - 1)) > @width
}

fn Profile.index_around(self, at: Millimeters, margin: Millimeters) -> Column? {
  claim if result is some(index) { index < @count and @surrounds(index, at, margin) }
  claim if result is none {
    every index in 0..@count { not @surrounds(index, at, margin) }
  }

  for index in 0..@count {
    if 2 * ((at.units - @center(index)).abs() + margin.units) <= @width { return index }
  }

  none
}

// Whether the two boxes touch or overlap.
internal fn Piece.meets(self, other: Piece) -> Bool {
  @min.x <= other.max.x
    and other.min.x <= @max.x
    and @min.y <= other.max.y
    and other.min.y <= @max.y
}

internal spec fn Piece.has(self, cell: Cell) -> Bool { cell.row < @rows and cell.column < @columns }

// No opening touches or crosses another, or a side of the box.
internal spec fn Piece.has_walls(self) -> Bool {
  (@columns == 1 or @spacing.x > @opening.x)
    and (@rows == 1 or @spacing.y > @opening.y)
    and (@a1.x - @min.x) * 2 > @opening.x
    and (@a1.y - @min.y) * 2 > @opening.y
    and (@max.x - @a1.x - @spacing.x * (@columns - 1)) * 2 > @opening.x
    and (@max.y - @a1.y - @spacing.y * (@rows - 1)) * 2 > @opening.y
}

// The piece has this well, and the position is at least `margin` inside its opening in X and Y.
internal spec fn Piece.is_within(
  self,
  cell: Cell,
  position: Position,
  margin: Millimeters,
) -> Bool {
  @has(cell)
    and margin * 2 - @opening.x
      <= (position.x - @a1.x - @spacing.x * cell.column) * 2
      <= @opening.x - margin * 2
    and margin * 2 - @opening.y
      <= (position.y - @a1.y - @spacing.y * cell.row) * 2
      <= @opening.y - margin * 2
}

spec fn Profile.surrounds(self, index: Int, at: Millimeters, margin: Millimeters) -> Bool {
  2 * ((at.units - @first - @spacing * index).abs() + margin.units) <= @width
}

// The target is at least the tolerance above the piece, beside it, or inside one of its wells.
internal spec fn Piece.is_clear(self, target: Position, tolerance: Millimeters) -> Bool {
  target.z >= @top + tolerance
    or target.x <= @min.x - tolerance
    or target.x >= @max.x + tolerance
    or target.y <= @min.y - tolerance
    or target.y >= @max.y + tolerance
    or (target.z >= @floor + tolerance and any cell: Cell { @is_within(cell, target, tolerance) })
}

// The point is inside the solid, and not just on its surface.
internal spec fn Piece.is_solid_at(self, point: Position) -> Bool {
  point.z < @top
    and @min.x < point.x < @max.x
    and @min.y < point.y < @max.y
    and (point.z < @floor or every cell: Cell { not @is_within(cell, point, 0) })
}

// A position is inside at most one opening, and is then over the box.
internal proof fn openings_are_apart(
  piece: Piece,
  position: Position,
  margin: Millimeters,
  a: Cell,
  b: Cell,
) {
  require piece.has_walls(), margin >= 0, piece.is_within(a, position, margin)
  claim piece.box_surrounds(position)
  claim if piece.is_within(b, position, margin) { a == b }
}

// A tip that comes down to a clear target meets nothing, even if it's a whole tolerance off.
internal proof fn clear_means_no_hit(piece: Piece, deck: Deck, target: Position, point: Position) {
  require piece.is_clear(target, deck.tolerance)
  require deck.is_on_target(target, Position { ..point, z: target.z }),
    point.z >= target.z - deck.tolerance
  claim not piece.is_solid_at(point)
}
