// The deck that most of the package's tests use. The arm travels at a height of 80.1.
pub const bench = Deck {
  min: Position { x: 0, y: 0, z: 0 },
  max: Position { x: 400, y: 300, z: 120 },
  safe_z: 80,
  tolerance: 0.1,
}

// No two of this deck's numbers are the same, so none can stand in for another.
pub const lopsided = Deck {
  min: Position { x: -50, y: 20, z: -7 },
  max: Position { x: 150, y: 90, z: 60 },
  safe_z: 40,
  tolerance: 0.25,
}

pub fn at(x: Millimeters, y: Millimeters, z: Millimeters) -> Position { Position { x, y, z } }

// Where a run that has no layout draws its liquid.
pub const source = at(20, 40, 10)

test "the limits themselves are allowed, and a micrometer beyond them isn't" {
  expect bench.axis_outside(at(0, 0, 0)) is none
  expect bench.axis_outside(at(400, 300, 120)) is none
  expect bench.axis_outside(at(each(-0.001, 400.001), 5, 5)) == :x
  expect bench.axis_outside(at(5, each(-0.001, 300.001), 5)) == :y
  expect bench.axis_outside(at(5, 5, each(-0.001, 120.001))) == :z
}

test "the tolerance applies to each axis separately, in both directions" {
  target = at(10, 20, 30)
  expect bench.axis_off_target(target, at(10.1, 19.9, 30.1)) is none
  expect bench.axis_off_target(target, at(each(9.899, 10.101), 20, 30)) == :x
  expect bench.axis_off_target(target, at(10, each(19.899, 20.101), 30)) == :y
  expect bench.axis_off_target(target, at(10, 20, each(29.899, 30.101))) == :z
}

test "the two ends of an axis are far apart" {
  expect bench.axis_off_target(at(-2_147_483.648, 0, 0), at(2_147_483.647, 0, 0)) == :x
}

test "the arm travels a tolerance above the safe height, or higher if it's already there" {
  expect bench.travel_height(each(-5, 10, 80, 80.1)) == 80.1
  expect bench.travel_height(100) == 100
  expect bench.travel_height(125) == 120
}

expect "{at(1, -2.5, 0.001)}" == "(1.000, -2.500, 0.001)"

test "a deck may be a single point, with no tolerance" {
  point = at(1, 2, 3)
  deck = Deck { min: point, max: point, safe_z: 3, tolerance: 0 }
  expect deck.axis_outside(point) is none and deck.axis_off_target(point, point) is none
  expect deck.travel_height(each(0, 3, 5)) == 3
}
