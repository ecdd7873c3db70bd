// A piece of labware, such as a plate or a trough, and where its wells are.

pub module

must only panic explicitly

import ./deck { Millimeters, Position, Volume }

pub data Point { x: Millimeters, y: Millimeters }

pub type Width = Millimeters where it > 0

// The size of a well's rectangular opening.
pub data Opening { x: Width, y: Width }

pub type RowCount = Int where 1 <= it <= 26
pub type ColumnCount = Int where 1 <= it <= 48

// A box that's solid from its top downward, except for a grid of wells that are all alike.
pub data Piece {
  name: Text,
  min: Point,  // the box's corner with the lowest X and Y
  max: Point,  // the opposite corner
  top: Millimeters,
  rows: RowCount,        // Rows run toward greater Y.
  columns: ColumnCount,  // Columns run toward greater X.
  a1: Point,             // the center of the first well
  spacing: Point,        // from one center to the next
  opening: Opening,
  floor: Millimeters,                           // the Z of the wells' floors
  capacity: Volume,                             // of each well
  starting_volumes: List<(Text, Volume)> = [],  // by well, and zero for any other
}

// A well's place in its piece. Both are counted from 0.
internal data Cell { row: Row, column: Column }

type Row = Int where 0 <= it < 26
type Column = Int where 0 <= it < 48

internal fn Cell.name(self) -> Text { "{Char(u8('A' + @row))}{@column + 1}" }

// Finds a well by its name, such as B3 or B03.
internal fn Piece.cell_named(self, name: Str) -> Cell? {
  row = Int(try name.bytes.first()) - Int('A')
  number = try name.bytes[1..].parse_digits(10)
  if 0 <= row < @rows and 1 <= number <= @columns { Cell { row, column: number - 1 } } else { none }
}

// Returns the middle of a well's floor.
internal fn Piece.bottom_of(self, cell: Cell) -> Position {
  x = Millimeters.of(@a1.x + @spacing.x * cell.column) else panic("a well is inside its box")
  y = Millimeters.of(@a1.y + @spacing.y * cell.row) else panic("a well is inside its box")
  Position { x, y, z: @floor }
}

// Whether the position is within the box in X and Y.
internal fn Piece.is_under(self, position: Position) -> Bool {
  @min.x <= position.x <= @max.x and @min.y <= position.y <= @max.y
}

// Finds the well whose opening the position is at least `margin` inside, at any height.
internal fn Piece.cell_around(self, position: Position, margin: Millimeters) -> Cell? {
  column = try @along_x().index_around(position.x, margin)
  row = try @along_y().index_around(position.y, margin)
  Cell { row, column }
}

// Whether any point within the tolerance of the target is inside the solid, and not just on it.
internal fn Piece.could_be_hit(self, target: Position, tolerance: Millimeters) -> Bool {
  lowest = target.z - tolerance
  lowest < @top
    and @min.x - tolerance < target.x < @max.x + tolerance
    and @min.y - tolerance < target.y < @max.y + tolerance
    and (lowest < @floor or @cell_around(target, tolerance) is none)
}

// A piece as it looks along X or along Y, in micrometers. Its box runs from `low` to `high`.
internal data Profile {
  low: i32,
  high: i32,
  count: ColumnCount,
  first: i32,
  spacing: i32,
  width: i32,
}

internal fn Piece.along_x(self) -> Profile {
  Profile {
    low: i32(@min.x.units),
    high: i32(@max.x.units),
    count: @columns,
    first: i32(@a1.x.units),
    spacing: i32(@spacing.x.units),
    width: i32(@opening.x.units),
  }
}

internal fn Piece.along_y(self) -> Profile {
  Profile {
    low: i32(@min.y.units),
    high: i32(@max.y.units),
    count: @rows,
    first: i32(@a1.y.units),
    spacing: i32(@spacing.y.units),
    width: i32(@opening.y.units),
  }
}

fn Profile.center(self, index: Column) -> Int { Int(@first) + Int(@spacing) * index }

internal fn Profile.has_walls_between_wells(self) -> Bool { @count == 1 or @spacing > @width }

// Distances are doubled, since half of an odd width isn't a whole number of micrometers.
internal fn Profile.has_outer_walls(self) -> Bool {
  2 * (@center(0) - @low) > @width and 2 * (@high - @center(@count - 1)) > @width
}

fn Profile.index_around(self, at: Millimeters, margin: Millimeters) -> Column? {
  for index in 0..@count {
    if 2 * ((at.units - @center(index)).abs() + margin.units) <= @width { return index }
  }

  none
}

// Whether the two boxes touch or overlap.
internal fn Piece.meets(self, other: Piece) -> Bool {
  @min.x <= other.max.x
    and other.min.x <= @max.x
    and @min.y <= other.max.y
    and other.min.y <= @max.y
}
