// Compares runs with a plain model of the rules for labware. The labware is a few micrometers
// across, so that the model can try every point near a target, and edges are often met exactly.

import random
import ../deck { Deck, Microliters, Millimeters, Position, Volume, at }
import ../labware { Opening, Piece, Point }
import ../layout { Layout }
import ../liquid_handler { Handler, Refused, Serial, Step, Transfer }
import ../refusal { Reason, Vessel }
import ./helpers { call }

with liquid_handler

// The model counts in quarters of a micrometer, which is fine enough to land inside any wall.
fn quarters(length: Millimeters) -> Int { 4 * length.units }

data ModelWell { piece: Piece, name: Text, x: Int, y: Int, held: Volume }

type Nanoliter = liquid | air

data Model {
  layout: Layout,
  tolerance: Int,
  travel_z: Millimeters,
  wells: List<ModelWell>,
  contents: List<Nanoliter>,  // of the pipette, with its mouth at the end
  tip: Position = at(0, 0, 0),
}

fn Model.new(layout: Layout, deck: Deck) -> Model {
  var wells = List<ModelWell>()
  for piece in layout.pieces {
    for row in 0..piece.rows {
      for column in 0..piece.columns {
        name = "{["A", "B"][row]}{column + 1}"
        x = quarters(piece.a1.x + piece.spacing.x * column)
        y = quarters(piece.a1.y + piece.spacing.y * row)
        held = piece.starting_volumes.filter(given => given.0 == name).sum(given => given.1)
        wells.push(ModelWell { piece, name, x, y, held })
      }
    }
  }

  Model {
    layout,
    tolerance: quarters(deck.tolerance),
    travel_z: deck.safe_z + deck.tolerance,
    wells,
    contents: List.filled(layout.pipette_starting_volume.units, :liquid),
  }
}

fn Model.pipette(self) -> Volume { Volume.units(@contents.count(each => each == :liquid)) }

fn Model.air(self) -> Volume { Volume.units(@contents.count(each => each == :air)) }

fn Model.room(self) -> Volume { @layout.pipette_capacity - Volume.units(@contents.size) }

fn Model.draw(edit self, volume: Microliters, what: Nanoliter) {
  for _ in 0..volume.units { @contents.push(what) }
}

fn ModelWell.surrounds(self, x: Int, y: Int, margin: Int) -> Bool {
  (x - @x).abs() + margin <= quarters(@piece.opening.x) / 2
    and (y - @y).abs() + margin <= quarters(@piece.opening.y) / 2
}

fn Model.is_solid(self, x: Int, y: Int, z: Int) -> Bool {
  @layout.pieces.any(
    piece => z < quarters(piece.top)
      and quarters(piece.min.x) < x < quarters(piece.max.x)
      and quarters(piece.min.y) < y < quarters(piece.max.y)
  ) and not @wells.any(well => well.surrounds(x, y, 0) and z >= quarters(well.piece.floor))
}

fn Model.is_near_solid(self, target: Position) -> Bool {
  for dx in -@tolerance..=@tolerance {
    for dy in -@tolerance..=@tolerance {
      for dz in -@tolerance..=@tolerance {
        if @is_solid(quarters(target.x) + dx, quarters(target.y) + dy, quarters(target.z) + dz) {
          return true
        }
      }
    }
  }

  false
}

type Kind =
  | unknown
  | inside
  | no_well
  | above
  | overdraws(Vessel, Volume)
  | overfills(Vessel, Volume)

fn kind_of(reason: Reason) -> Kind {
  match reason {
    :unknown_well(_, _) => :unknown
    :inside_labware(_, _) => :inside
    :not_at_well(_) => :no_well
    :above_well(_) => :above
    :overdraws(vessel, _, _, held) => :overdraws(vessel, held)
    :overfills(vessel, _, _, room) => :overfills(vessel, room)
    :beyond_one_command(_, _, _) => panic("these volumes are tiny")
  }
}

fn Model.move(edit self, target: Position) fails Kind {
  if @is_near_solid(target) { fail :inside }
  @tip = target
}

fn Model.move_into(edit self, piece: Str, name: Str, height: Millimeters) fails Kind {
  well =
    @wells.first_where(well => well.piece.name == piece and well.name == name) else fail :unknown
  @move(at(Millimeters.units(well.x / 4), Millimeters.units(well.y / 4), well.piece.floor + height))
}

fn Model.well_at_tip(self) -> Int? {
  @wells.find_where(well => well.surrounds(quarters(@tip.x), quarters(@tip.y), @tolerance))
}

fn Model.apply(edit self, step: Step) fails Kind {
  match step {
    :move_to(target) => @move(target)
    :move_to_well(piece, name) => @move_into(piece, name, 1)
    :move_to_well_at(piece, name, height) => @move_into(piece, name, height)
    :aspirate(volume) => {
      index = @well_at_tip() else fail :no_well
      ModelWell { piece, held, .. } = @wells[index]
      if @tip.z >= piece.top { fail :above }
      if held - volume < 0 { fail :overdraws(:well, held) }
      if volume > @room() { fail :overfills(:pipette, @room()) }
      @wells[index].held -= volume
      @draw(volume, :liquid)
    }
    :dispense(volume) => {
      index = @well_at_tip() else fail :no_well
      ModelWell { piece, held, .. } = @wells[index]
      if held + volume > piece.capacity { fail :overfills(:well, piece.capacity - held) }
      if @pipette() - volume < 0 { fail :overdraws(:pipette, @pipette()) }
      @wells[index].held += volume
      left = @pipette() - volume
      while @pipette() > left or @contents.last() == :air { _ = @contents.pop() }
    }
    :air_gap(volume) => {
      if @well_at_tip() is none { fail :no_well }
      if volume > @room() { fail :overfills(:pipette, @room()) }
      @tip.z = max(@tip.z, @travel_z)
      @draw(volume, :air)
    }
  }
}

// Does what a real tip would, going only by where the plunger moved and how far. It knows nothing
// of steps: it draws air if it's above the labware, and gives out whatever is nearest its mouth.
fn Model.replay(edit self, transfer: Transfer) {
  match transfer {
    :aspirated(volume, position) => {
      @tip = position
      index = @well_at_tip() else panic("the plunger moves only at a well")
      is_dipped = position.z < @wells[index].piece.top
      if is_dipped { @wells[index].held -= volume }
      @draw(volume, if is_dipped { :liquid } else { :air })
    }
    :dispensed(volume, position) => {
      @tip = position
      index = @well_at_tip() else panic("the plunger moves only at a well")
      for _ in 0..volume.units {
        if @contents.pop() == :liquid { @wells[index].held += 0.001 }
      }
    }
  }
}

fn micrometers(edit rng: random.Rng, low: Int, high: Int) -> Millimeters {
  Millimeters.units(low + rng.below(high - low + 1))
}

fn nanoliters(edit rng: random.Rng, most: Int) -> Microliters {
  Microliters.units(rng.below(most + 1))
}

// Returns a piece that keeps to the rules, often only just. Its box starts at `min`.
fn small_piece(edit rng: random.Rng, name: Str, min: Point) -> Piece {
  opening = Opening { x: micrometers(edit rng, 1, 7), y: micrometers(edit rng, 1, 7) }
  spacing = Point {
    x: opening.x + micrometers(edit rng, 1, 2),
    y: opening.y + micrometers(edit rng, 1, 2),
  }

  rim = Point {
    x: opening.x.div(2, :down) + micrometers(edit rng, 1, 2),
    y: opening.y.div(2, :down) + micrometers(edit rng, 1, 2),
  }

  (rows, columns) = (1 + rng.below(2), 1 + rng.below(3))
  Piece {
    name,
    min,
    max: Point {
      x: min.x + rim.x * 2 + spacing.x * (columns - 1),
      y: min.y + rim.y * 2 + spacing.y * (rows - 1),
    },
    top: micrometers(edit rng, 5, 8),
    rows,
    columns,
    a1: Point { x: min.x + rim.x, y: min.y + rim.y },
    spacing,
    opening,
    floor: micrometers(edit rng, -2, 2),
    capacity: 0.004 + nanoliters(edit rng, 2),
    starting_volumes: [("A1", nanoliters(edit rng, 4))],
  }
}

fn any_step(edit rng: random.Rng) -> Step {
  (piece, well) = (["left", "right"][rng.below(2)], ["A1", "A1", "A2", "B1", "B3"][rng.below(5)])
  match rng.below(14) {
    0 => :move_to_well(piece, well)
    1..=3 => :move_to_well_at(piece, well, micrometers(edit rng, 0, 7))
    4..=5 => :move_to(
      at(
        micrometers(edit rng, -13, 30),
        micrometers(edit rng, -8, 12),
        micrometers(edit rng, -2, 9),
      )
    )
    6..=8 => :aspirate(nanoliters(edit rng, 3))
    9..=10 => :air_gap(nanoliters(edit rng, 2))
    else => :dispense(nanoliters(edit rng, 3))
  }
}

// Returns the number and kind of the first step at fault, and changes the model only if there's
// none.
fn Model.try_all(edit self, steps: [Step]) -> (Int, Kind)? {
  var trial = copy self
  for index, step in steps {
    trial.apply(step) catch kind { return (index + 1, kind) }
  }

  self = trial
  none
}

// Returns a deck and a layout, and sets up the simulated handler for them.
fn set_up(edit rng: random.Rng) -> (Deck, Layout) {
  deck = Deck {
    min: at(-1, -1, -1),
    max: at(2, 2, 2),
    safe_z: 0.008,
    tolerance: micrometers(edit rng, 0, 2),
  }

  left = small_piece(edit rng, "left", Point { x: -0.01, y: -0.005 })
  right =
    small_piece(edit rng, "right", Point { x: left.max.x + micrometers(edit rng, 1, 5), y: -0.003 })
  layout = Layout {
    pipette_capacity: 0.005,
    pipette_starting_volume: nanoliters(edit rng, 5),
    pieces: [left, right],
  }

  // The simulated pipette is made to match, so that it would reject an overdraw or an overfill.
  Serial.capacity = 0.005
  var filler = liquid_handler.connect(deck)
  filler.run([:move_to(at(0, 0, 1)), :aspirate(layout.pipette_starting_volume)])
  (deck, layout)
}

test "a run refuses and counts as the model does, and loses no liquid" (seed: u64) {
  var rng = random.new(seed)
  (deck, layout) = set_up(edit rng)
  var model = Model.new(layout, deck), handler = liquid_handler.connect(deck, layout: layout)
  var real = Model.new(layout, deck)
  total = model.pipette() + model.wells.sum(well => well.held)
  handler.move_to(at(0, 0, 1))
  model.move(at(0, 0, 1))

  for _ in 0..60 {
    steps = List.filled_by(1 + rng.below(3), _ => any_step(edit rng))
    is_list = steps.size > 1 or rng.below(2) == 0
    (sent, transferred) = (Serial.commands.size, Serial.transfers.size)
    var refusal: (Int, Kind)? = none
    {
      if is_list { handler.run(steps) } else { call(edit handler, steps[0]) }
    } catch Refused(refused) {
      expect (refused.step is not none) == is_list and Serial.commands.size == sent
      refusal = (refused.step else 1, kind_of(refused.reason))
    }

    expect refusal == model.try_all(steps)
    expect Serial.position() == model.tip and handler.pipette_volume() == model.pipette()
    for transfer in Serial.transfers[transferred..] { real.replay(transfer) }
    expect real.wells == model.wells and real.contents == model.contents
    expect Serial.held.units == real.contents.size

    var counted = real.pipette()
    for well in model.wells {
      held = handler.well_volume(well.piece.name, well.name) else panic("the run hasn't stopped")
      expect held == well.held and held <= well.piece.capacity
      counted += held
    }

    expect counted == total
  }
}

// The handler carries out the command whose acknowledgement is lost, but the run can't know that.
// So the tip may be as it was before that command, or after it.
test "wherever a run stops, its report gives the most air that the tip may hold" (seed: u64) {
  var rng = random.new(seed)
  (deck, layout) = set_up(edit rng)
  var handler = liquid_handler.connect(deck, timeout: 200ms, layout: layout)
  var real = Model.new(layout, deck)
  transferred = Serial.transfers.size
  Serial.drop_acknowledgement(after: rng.below(80))
  while handler.stop is none {
    steps = List.filled_by(1 + rng.below(3), _ => any_step(edit rng))
    {
      if steps.size > 1 { handler.run(steps) } else { call(edit handler, steps[0]) }
    } catch _ {}
  }

  var earlier = real.air()
  for transfer in Serial.transfers[transferred..] {
    earlier = real.air()
    real.replay(transfer)
  }

  was_transfer = Serial.commands.last() is some(:aspirate(_) | :dispense(_))
  expect handler.stop?.air == if was_transfer { max(earlier, real.air()) } else { real.air() }
}
