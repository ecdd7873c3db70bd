// Positions and volumes, and the limits that the arm has to work within.

pub module

must only panic explicitly

// A length to the micrometer. The range is that of a frame's 32-bit field.
pub type Millimeters = Decimal(3) where -2_147_483.648 <= it <= 2_147_483.647

// The two ends of that range.
internal const least_length = Millimeters.units(i32.min_value())
internal const greatest_length = Millimeters.units(i32.max_value())

// What a well or a pipette holds, in microliters, to the nanoliter.
pub type Volume = Decimal(3) where it >= 0

// A volume that one command can move. The upper limit is that of a frame's 32-bit field.
pub type Microliters = Volume where it <= 2_147_483.647

// Where the pipette's tip is. Z grows upward.
pub data Position { x: Millimeters, y: Millimeters, z: Millimeters }

pub Position is Shown {
  fn text(self) -> LogLine { "({@x}, {@y}, {@z})" }
}

pub type Axis = x | y | z

pub Axis is Shown {
  fn text(self) -> LogLine {
    match self {
      :x => "X"
      :y => "Y"
      :z => "Z"
    }
  }
}

pub fn Position.along(self, axis: Axis) -> Millimeters {
  claim result == [@x, @y, @z][Int(axis)]

  match axis {
    :x => @x
    :y => @y
    :z => @z
  }
}

pub data Deck {
  min: Position,           // the lowest target on each axis, which is itself allowed
  max: Position,           // the highest
  safe_z: Millimeters,     // the height from which the tip clears everything on the deck
  tolerance: Millimeters,  // how far from its target the arm may stop, on each axis
}
  where min.x <= max.x and min.y <= max.y, "min must not be beyond max",
    tolerance >= 0, "the tolerance must not be negative",
    min.z <= safe_z, "the safe height must not be below the deck",
    safe_z + tolerance <= max.z, "the arm must be able to reach safe_z + tolerance"

// Returns the first axis on which the target is outside the limits, or none if it's allowed.
pub fn Deck.axis_outside(self, target: Position) -> Axis? {
  claim (result is none) == @allows(target)
  claim result == first_axis(
    not (@min.x <= target.x <= @max.x),
    not (@min.y <= target.y <= @max.y),
    not (@min.z <= target.z <= @max.z),
  )

  for axis in Axis.all {
    if not (@min.along(axis) <= target.along(axis) <= @max.along(axis)) { return axis }
  }

  none
}

// Returns the first axis on which the arm is too far from its target, or none if it has arrived.
pub fn Deck.axis_off_target(self, target: Position, actual: Position) -> Axis? {
  claim (result is none) == @is_on_target(target, actual)
  claim result == first_axis(
    (actual.x - target.x).abs() > @tolerance,
    (actual.y - target.y).abs() > @tolerance,
    (actual.z - target.z).abs() > @tolerance,
  )

  for axis in Axis.all {
    if (actual.along(axis) - target.along(axis)).abs() > @tolerance { return axis }
  }

  none
}

// Returns the height to retract to before travel, for an arm that's now at `z`. It's a tolerance
// above the safe height, or else an arm that stopped slightly short could never travel. An arm
// that's higher stays where it is, unless it's above the deck's limit.
pub fn Deck.travel_height(self, z: Millimeters) -> Millimeters {
  claim result - @tolerance >= @safe_z
  claim @min.z <= result <= @max.z
  claim if z <= @max.z { result >= z }
  claim result
    == if z > @max.z { @max.z } else if z - @tolerance > @safe_z { z } else { @safe_z + @tolerance }

  min(max(z, @safe_z + @tolerance), @max.z)
}

// Returns the position at the travel height that's straight above this one.
internal fn Deck.lifted(self, position: Position) -> Position {
  Position { ..position, z: @travel_height(position.z) }
}

// Whether an arm is so high that it would have to be lowered to travel, and isn't over the deck.
pub fn Deck.is_above_and_outside(self, position: Position) -> Bool {
  claim result == (position.z > @max.z + @tolerance and not @is_under(position))

  position.z - @max.z > @tolerance
    and (max(@min.x - position.x, position.x - @max.x) > @tolerance
      or max(@min.y - position.y, position.y - @max.y) > @tolerance)
}

pub spec fn Deck.allows(self, target: Position) -> Bool {
  @min.x <= target.x <= @max.x and @min.y <= target.y <= @max.y and @min.z <= target.z <= @max.z
}

// The position is within tolerance of the limits in X and Y, at any height.
pub spec fn Deck.is_under(self, position: Position) -> Bool {
  @min.x - @tolerance <= position.x <= @max.x + @tolerance
    and @min.y - @tolerance <= position.y <= @max.y + @tolerance
}

pub spec fn Deck.is_on_target(self, target: Position, actual: Position) -> Bool {
  target.x - @tolerance <= actual.x <= target.x + @tolerance
    and target.y - @tolerance <= actual.y <= target.y + @tolerance
    and target.z - @tolerance <= actual.z <= target.z + @tolerance
}

spec fn first_axis(is_x: Bool, is_y: Bool, is_z: Bool) -> Axis? {
  if is_x { :x } else if is_y { :y } else if is_z { :z } else { none }
}
