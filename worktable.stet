// What a run knows about its labware and its liquid, and which steps that allows.

import ./air { Air }
import ./deck { Deck, Microliters, Position, Volume }
import ./labware { Cell, Piece, openings_are_apart }
import ./layout { BadLayout, Layout, check_layout }
import ./refusal { Reason, Site }
import ./wire_format { field_limit }

// A step whose well, if it named one, has been looked up. A dispense's volume is its liquid alone.
pub type Action =
  | move_to(Position)
  | aspirate(Microliters)
  | dispense(Microliters)
  | air_gap(Microliters)

// `piece` is an index in the layout's pieces.
pub data Well { piece: Size, cell: Cell }

pub type Worktable {
  pub readonly layout: Frozen<Layout>,  // shared with the copy that a list is tried out on
  pub readonly deck: Deck,
  pub readonly tip: Position? = none,  // the latest move's target
  pub readonly pipette: Volume,        // its liquid alone
  air: Air = Air.new(),
  wells: Map<Well, Volume>,  // A well that isn't here is empty.
}
  claim @layout.is_sound(@deck.safe_z)
  claim @air.is_within(@pipette)

  // Nothing is ever above its capacity. A Volume can't be below empty.
  claim @pipette + @air.total() <= @layout.pipette_capacity
  claim every well, held in @wells {
    well.piece < @layout.pieces.size and held <= @layout.pieces[well.piece].capacity
  }

pub fn Worktable.new(layout: Layout, deck: Deck) -> Worktable fails BadLayout {
  claim succeeds == layout.is_sound(deck.safe_z)
  claim if succeeds {
    identical(result.layout.value, layout)
      and result.deck == deck
      and result.tip is none
      and result.pipette == layout.pipette_starting_volume
      and result.has_no_air()
  }

  // A well starts with what it's given, or else with nothing.
  claim if succeeds {
    every index, piece in layout.pieces {
      every given in piece.starting_volumes {
        piece.cell_named(given.0) is some(cell)
          and result.volume_of(Well { piece: index, cell }) == given.1
      }
    }
  }

  claim if succeeds {
    every well, held in result.wells { is_given(layout.pieces[well.piece], well.cell, held) }
  }

  check_layout(layout, deck)

  var wells = Map<Well, Volume>()
  for index, piece in layout.pieces {
    invariant every well, held in wells {
      well.piece < index and is_given(layout.pieces[well.piece], well.cell, held)
    }

    invariant every earlier in 0..index {
      is_loaded(wells, earlier, layout.pieces[earlier], layout.pieces[earlier].starting_volumes)
    }

    for at, (name, volume) in piece.starting_volumes {
      invariant every well, held in wells {
        well.piece <= index and is_given(layout.pieces[well.piece], well.cell, held)
      }

      invariant every earlier in 0..index {
        is_loaded(wells, earlier, layout.pieces[earlier], layout.pieces[earlier].starting_volumes)
      }

      invariant is_loaded(wells, index, piece, piece.starting_volumes[..at])

      cell = piece.cell_named(name) else panic("the layout has been checked")
      wells[Well { piece: index, cell }] = volume
    }
  }

  pipette = layout.pipette_starting_volume
  Worktable { layout: Frozen.of(layout), deck, pipette, wells }
}

pub fn Worktable.well_named(self, piece: Str, well: Str) -> Well? {
  claim every index, each in @layout.pieces {
    if each.name == piece {
      if each.cell_named(well) is some(cell) {
        result == Well { piece: index, cell }
      } else {
        result is none
      }
    }
  }

  claim if result is some(found) { @layout.pieces[found.piece].name == piece }
  claim never panics

  index = try @layout.pieces.find_where(each => each.name == piece)
  Well { piece: index, cell: try @layout.pieces[index].cell_named(well) }
}

// Returns the middle of a well's floor, or none if there's no such piece or well.
pub fn Worktable.bottom_of(self, piece: Str, well: Str) -> Position? {
  claim (result is none) == (@well_named(piece, well) is none)
  claim if result is some(bottom) and @well_named(piece, well) is some(found) {
    named = @layout.pieces[found.piece]
    bottom.x == named.a1.x + named.spacing.x * found.cell.column
      and bottom.y == named.a1.y + named.spacing.y * found.cell.row
      and bottom.z == named.floor
  }

  claim never panics

  found = try @well_named(piece, well)
  @layout.pieces[found.piece].bottom_of(found.cell)
}

pub fn Worktable.volume_of(self, well: Well) -> Volume { @wells.get(well) else 0 }

pub fn Worktable.air_in_tip(self) -> Volume {
  claim result.units == @all_air_after([])

  @air.total()
}

// Returns the air that a dispense of that much liquid pushes out. That's all of it, unless liquid
// was drawn after an air gap.
pub fn Worktable.air_pushed_by(self, liquid: Microliters) -> Volume {
  proved require liquid <= @pipette

  claim result.units == @air_pushed_after([], liquid)

  @air.ahead_of(@pipette - liquid)
}

pub fn Worktable.well_at_tip(self) -> Well? { well_at(@layout.pieces, @deck, @tip) }

// Whether the position is in the well's opening or on its edge, at any height.
pub fn Worktable.is_over(self, well: Well, position: Position) -> Bool {
  proved require well.piece < @layout.pieces.size

  claim result == @layout.pieces[well.piece].is_within(well.cell, position, 0)

  piece = @layout.pieces[well.piece]
  cell = piece.cell_around(position, 0) else return false
  cell == well.cell
}

// Returns the well that the tip is at, at any height.
fn well_at(pieces: [Piece], deck: Deck, tip: Position?) -> Well? {
  claim if result is some(well) {
    tip is some(position)
      and well.piece < pieces.size
      and pieces[well.piece].is_within(well.cell, position, deck.tolerance)
  }

  claim never panics

  position = try tip
  index = try pieces.find_where(piece => piece.box_surrounds(position))
  Well { piece: index, cell: try pieces[index].cell_around(position, deck.tolerance) }
}

// Fails if the action can't be taken next.
pub fn Worktable.check(self, action: Action) fails Reason {
  claim succeeds == @allows(action)

  match action {
    :move_to(target) => @check_move(target)
    :aspirate(volume) => @check_aspirate(volume)
    :dispense(volume) => @check_dispense(volume)
    :air_gap(volume) => @check_air_gap(volume)
  }
}

// Counts an action that has passed `check`.
pub fn Worktable.record(edit self, action: Action) {
  proved require @allows(action)

  claim @follows(old self, [action])
  claim @total() == (old self).total()

  match action {
    :move_to(target) => @tip = target
    :aspirate(volume) => {
      well = @well_at_tip() else panic("the action has been checked")
      @wells[well] = @volume_of(well) - volume
      @pipette += volume
    }
    :dispense(volume) => {
      well = @well_at_tip() else panic("the action has been checked")
      @wells[well] = @volume_of(well) + volume
      @pipette -= volume
      @air.push_out(@pipette)
    }
    :air_gap(volume) => {
      @tip = @deck.lifted(@tip else panic("the action has been checked"))
      @air.draw(@pipette, volume)
    }
  }
}

// The way there needs no check: the arm travels above every top, and labware has no overhangs.
fn Worktable.check_move(self, target: Position) fails Reason {
  for piece in @layout.pieces {
    if piece.could_be_hit(target, @deck.tolerance) {
      fail :inside_labware(target, site_of(piece, target))
    }
  }
}

fn Worktable.check_aspirate(self, volume: Microliters) fails Reason {
  well = @well_at_tip() else fail :not_at_well(@site_at_tip())
  top = @layout.pieces[well.piece].top
  if @tip is some(tip) and tip.z >= top { fail :above_well(@site(well)) }

  held = @volume_of(well)
  room = @room_in_pipette()
  if volume > held { fail :overdraws(:well, @site(well), volume, held) }
  if volume > room { fail :overfills(:pipette, @site(well), volume, room) }
}

fn Worktable.check_dispense(self, volume: Microliters) fails Reason {
  well = @well_at_tip() else fail :not_at_well(@site_at_tip())
  room = @layout.pieces[well.piece].capacity - @volume_of(well)
  if volume > room { fail :overfills(:well, @site(well), volume, room) }
  if volume > @pipette { fail :overdraws(:pipette, @site(well), volume, @pipette) }

  air = @air_pushed_by(volume)
  if Microliters.of(volume + air) is none { fail :beyond_one_command(@site(well), volume, air) }
}

// The lift needs no check, since it goes straight up and ends above every top.
fn Worktable.check_air_gap(self, volume: Microliters) fails Reason {
  well = @well_at_tip() else fail :not_at_well(@site_at_tip())
  room = @room_in_pipette()
  if volume > room { fail :overfills(:pipette, @site(well), volume, room) }
}

// Air isn't liquid, but the plunger has to travel as far for it.
fn Worktable.room_in_pipette(self) -> Volume { @layout.pipette_capacity - @pipette - @air.total() }

fn Worktable.site(self, well: Well) -> Site {
  proved require well.piece < @layout.pieces.size

  Site { piece: @layout.pieces[well.piece].name, well: well.cell.name() }
}

fn Worktable.site_at_tip(self) -> Site? {
  tip = try @tip
  site_of(try @layout.pieces.first_where(piece => piece.box_surrounds(tip)), tip)
}

fn site_of(piece: Piece, position: Position) -> Site {
  Site { piece: piece.name, well: piece.cell_around(position, 0).map(cell => cell.name()) }
}

spec fn is_given(piece: Piece, cell: Cell, volume: Volume) -> Bool {
  any given in piece.starting_volumes { piece.cell_named(given.0) == cell and given.1 == volume }
}

spec fn is_loaded(
  wells: Map<Well, Volume>,
  index: Size,
  piece: Piece,
  volumes: [(Text, Volume)],
) -> Bool {
  every given in volumes {
    piece.cell_named(given.0) is some(cell) and wells.get(Well { piece: index, cell }) == given.1
  }
}

// If the tip is at least the tolerance inside a well's opening, that's the well that's found.
pub proof fn finds_the_well(table: Worktable, tip: Position, well: Well) {
  require well.piece < table.layout.pieces.size
  require table.layout.pieces[well.piece].is_within(well.cell, tip, table.deck.tolerance)
  claim well_at(table.layout.pieces, table.deck, tip) == well

  piece = table.layout.pieces[well.piece]
  openings_are_apart(
    piece,
    tip,
    table.deck.tolerance,
    well.cell,
    piece.cell_around(tip, table.deck.tolerance) else well.cell,
  )
}

// All the liquid that there is, in nanoliters.
pub spec fn Worktable.total(self) -> Int {
  @pipette.units + @wells.values().sum(held => held.units)
}

pub spec fn Worktable.allows(self, action: Action) -> Bool { @allows_after([], action) }

// Each action is allowed by what the earlier ones would leave.
pub spec fn Worktable.allows_all(self, actions: [Action]) -> Bool {
  every index in 0..actions.size { @allows_after(actions[..index], actions[index]) }
}

pub spec fn Worktable.allows_after(self, done: [Action], action: Action) -> Bool {
  if action is :move_to(target) {
    return every piece in @layout.pieces { piece.is_clear(target, @deck.tolerance) }
  }

  tip = @tip_after(done) else return false
  well = well_at(@layout.pieces, @deck, tip) else return false
  piece = @layout.pieces[well.piece]
  liquid = @pipette_after(done) + drawn_by(action)
  air = @all_air_after(done) + if action is :air_gap(volume) { volume.units } else { 0 }
  (action is not :aspirate(_) or tip.z < piece.top)
    and 0 <= @held_after(done, well) - drawn_by(action) <= piece.capacity.units
    and 0 <= liquid
    and liquid + air <= @layout.pipette_capacity.units
    and if action is :dispense(volume) {
      volume.units + @air_pushed_after(done, volume) <= field_limit
    }
}

// This is what `start` comes to after those actions.
pub spec fn Worktable.follows(self, start: Worktable, done: [Action]) -> Bool {
  identical(@layout, start.layout)
    and @deck == start.deck
    and @tip == start.tip_after(done)
    and @pipette.units == start.pipette_after(done)
    and every well: Well { @volume_of(well).units == start.held_after(done, well) }
    and @air.total().units == start.all_air_after(done)
    and every level: Int { @air.behind(level) == start.air_after(done, level) }
}

spec fn Worktable.tip_after(self, done: [Action]) -> Position? {
  latest = done.last() else return @tip
  match latest {
    :move_to(target) => target
    :air_gap(_) => @deck.lifted(try @tip_after(done[..done.size - 1]))
    :aspirate(_) | :dispense(_) => @tip_after(done[..done.size - 1])
  }
}

spec fn Worktable.pipette_after(self, done: [Action]) -> Int {
  @pipette.units + done.sum(action => drawn_by(action))
}

spec fn Worktable.held_after(self, done: [Action], well: Well) -> Int {
  latest = done.last() else return @volume_of(well).units
  earlier = done[..done.size - 1]
  is_here = well_at(@layout.pieces, @deck, @tip_after(earlier)) == well
  @held_after(earlier, well) - if is_here { drawn_by(latest) } else { 0 }
}

// The nanoliters of air that are still in the pipette, with less than `level` of liquid between
// them and the plunger. A gap is gone once the liquid has been dispensed down to it.
spec fn Worktable.air_after(self, done: [Action], level: Int) -> Int {
  latest = done.last() else return @air.behind(level)
  earlier = done[..done.size - 1]
  match latest {
    :air_gap(volume) => @air_after(earlier, level)
      + if @pipette_after(earlier) < level { volume.units } else { 0 }
    :dispense(_) => @air_after(earlier, min(level, @pipette_after(done)))
    :move_to(_) | :aspirate(_) => @air_after(earlier, level)
  }
}

spec fn Worktable.all_air_after(self, done: [Action]) -> Int {
  latest = done.last() else return @air.total().units
  earlier = done[..done.size - 1]
  match latest {
    :air_gap(volume) => @all_air_after(earlier) + volume.units
    :dispense(_) => @air_after(earlier, @pipette_after(done))
    :move_to(_) | :aspirate(_) => @all_air_after(earlier)
  }
}

// The nanoliters of air that a dispense would then push out.
pub spec fn Worktable.air_pushed_after(self, done: [Action], liquid: Microliters) -> Int {
  @all_air_after(done) - @air_after(done, @pipette_after(done) - liquid.units)
}

pub spec fn Worktable.has_no_air(self) -> Bool { @air.total() == 0 }

// The nanoliters of liquid that go from the well to the pipette.
spec fn drawn_by(action: Action) -> Int {
  match action {
    :move_to(_) | :air_gap(_) => 0
    :aspirate(volume) => volume.units
    :dispense(volume) => -volume.units
  }
}

pub proof fn judges_alike(start: Worktable, done: [Action], now: Worktable, action: Action) {
  require now.follows(start, done)
  claim now.allows(action) == start.allows_after(done, action)
}

pub proof fn follows_on(
  start: Worktable,
  done: [Action],
  now: Worktable,
  action: Action,
  next: Worktable,
) {
  require now.follows(start, done), next.follows(now, [action])
  claim next.follows(start, done + [action])
}

// Only an air gap brings air in, so without one a dispense has nothing added to it.
pub proof fn no_gap_no_air(start: Worktable, done: [Action], now: Worktable, liquid: Microliters) {
  require start.has_no_air(), now.follows(start, done)
  require every action in done { action is not :air_gap(_) }
  claim now.has_no_air() and now.air_pushed_after([], liquid) == 0

  stays_airless(start, done, 0)
}

proof fn stays_airless(start: Worktable, done: [Action], level: Int) {
  require start.has_no_air(), every action in done { action is not :air_gap(_) }
  claim start.all_air_after(done) == 0 and start.air_after(done, level) == 0

  if done.size > 0 {
    earlier = done[..done.size - 1]
    stays_airless(start, earlier, level)
    stays_airless(start, earlier, start.pipette_after(done))
  }
}
