// The labware that most of the package's tests use.
pub const trough = Piece {
  name: "trough",
  min: Point { x: 10, y: 10 },
  max: Point { x: 30, y: 70 },
  top: 40,
  rows: 1,
  columns: 1,
  a1: Point { x: 20, y: 40 },
  spacing: Point { x: 9, y: 9 },
  opening: Opening { x: 16, y: 50 },
  floor: 2,
  capacity: 20_000,
  starting_volumes: [("A1", 2000)],
}

pub const plate = Piece {
  name: "plate",
  min: Point { x: 100, y: 50 },
  max: Point { x: 227.76, y: 135.48 },
  top: 14.35,
  rows: 8,
  columns: 12,
  a1: Point { x: 114.38, y: 61.24 },
  spacing: Point { x: 9, y: 9 },
  opening: Opening { x: 4.8, y: 4.8 },
  floor: 3.5,
  capacity: 300,
}

// This has as many wells as a piece may.
pub const largest_plate = Piece {
  ..plate,
  rows: 26,
  columns: 48,
  a1: Point { x: 111, y: 57.87 },
  spacing: Point { x: 2.25, y: 2.25 },
  opening: Opening { x: 1.7, y: 1.7 },
}

// Returns "A1", "A2" and so on, row by row.
pub fn well_names(piece: Piece) -> List<Text> {
  var names = List<Text>()
  for letter in "ABCDEFGHIJKLMNOPQRSTUVWXYZ"[..piece.rows].chars {
    for number in 1..=piece.columns { names.push("{letter}{number}") }
  }

  names
}

test "a well's name is a capital letter and a number" {
  expect plate.cell_named("A1") == Cell { row: 0, column: 0 }
  expect plate.cell_named("H12") == Cell { row: 7, column: 11 }
  expect plate.cell_named(each("B3", "B03", "B0000000000000000000003"))
    == Cell { row: 1, column: 2 }
  expect plate.cell_named(each("I1", "A13", "A0", "a1", "@1", "A99999999999999999999")) is none
  expect plate.cell_named(each("", "A", "1", "AA1", "A+1", "A-1", " A1", "A1 ", "A1.0", "Ä1"))
    is none
}

expect largest_plate.cell_named("Z48") == Cell { row: 25, column: 47 }
expect well_names(Piece { ..plate, rows: 2, columns: 3 }) == ["A1", "A2", "A3", "B1", "B2", "B3"]
