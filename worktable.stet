// What a run knows about its labware and its liquid, and which steps that allows.

import ./deck { Deck, Microliters, Position, Volume }
import ./labware { Cell, Piece }
import ./layout { BadLayout, Layout, check_layout }
import ./refusal { Reason, Site }

// A step whose well, if it named one, has been looked up.
pub type Action = move_to(Position) | aspirate(Microliters) | dispense(Microliters)

// `piece` is an index in the layout's pieces.
pub data Well { piece: Size, cell: Cell }

pub type Worktable {
  layout: Frozen<Layout>,  // shared with the copy that a list is tried out on
  pub readonly deck: Deck,
  tip: Position? = none,  // the latest move's target
  pub readonly pipette: Volume,
  wells: Map<Well, Volume>,  // A well that isn't here is empty.
}
  claim @layout.is_sound(@deck.safe_z)

pub fn Worktable.new(layout: Layout, deck: Deck) -> Worktable fails BadLayout {
  check_layout(layout, deck)

  var wells = Map<Well, Volume>()
  for index, piece in layout.pieces {
    for (name, volume) in piece.starting_volumes {
      cell = piece.cell_named(name) else panic("the layout has been checked")
      wells[Well { piece: index, cell }] = volume
    }
  }

  pipette = layout.pipette_starting_volume
  Worktable { layout: Frozen.of(layout), deck, pipette, wells }
}

pub fn Worktable.well_named(self, piece: Str, well: Str) -> Well? {
  index = try @layout.pieces.find_where(each => each.name == piece)
  Well { piece: index, cell: try @layout.pieces[index].cell_named(well) }
}

// Returns the middle of a well's floor, or none if there's no such piece or well.
pub fn Worktable.bottom_of(self, piece: Str, well: Str) -> Position? {
  found = try @well_named(piece, well)
  @layout.pieces[found.piece].bottom_of(found.cell)
}

pub fn Worktable.volume_of(self, well: Well) -> Volume { @wells.get(well) else 0 }

// Returns the well that the tip is at, at any height.
pub fn Worktable.well_at_tip(self) -> Well? {
  tip = try @tip
  index = try @layout.pieces.find_where(piece => piece.is_under(tip))
  Well { piece: index, cell: try @layout.pieces[index].cell_around(tip, @deck.tolerance) }
}

// Fails if the action can't be taken next.
pub fn Worktable.check(self, action: Action) fails Reason {
  match action {
    :move_to(target) => @check_move(target)
    :aspirate(volume) => @check_aspirate(volume)
    :dispense(volume) => @check_dispense(volume)
  }
}

// Counts an action that has passed `check`.
pub fn Worktable.record(edit self, action: Action) {
  match action {
    :move_to(target) => @tip = target
    :aspirate(volume) => {
      well = @well_at_tip() else panic("the action has been checked")
      @wells[well] = @volume_of(well) - volume
      @pipette += volume
    }
    :dispense(volume) => {
      well = @well_at_tip() else panic("the action has been checked")
      @wells[well] = @volume_of(well) + volume
      @pipette -= volume
    }
  }
}

// The way there needs no check: the arm travels above every top, and labware has no overhangs.
fn Worktable.check_move(self, target: Position) fails Reason {
  for piece in @layout.pieces {
    if piece.could_be_hit(target, @deck.tolerance) {
      fail :inside_labware(target, site_of(piece, target))
    }
  }
}

fn Worktable.check_aspirate(self, volume: Microliters) fails Reason {
  well = @well_at_tip() else fail :not_at_well(@site_at_tip())
  top = @layout.pieces[well.piece].top
  if @tip is some(tip) and tip.z >= top { fail :above_well(@site(well)) }

  held = @volume_of(well)
  room = @layout.pipette_capacity - @pipette
  if volume > held { fail :overdraws(:well, @site(well), volume, held) }
  if volume > room { fail :overfills(:pipette, @site(well), volume, room) }
}

fn Worktable.check_dispense(self, volume: Microliters) fails Reason {
  well = @well_at_tip() else fail :not_at_well(@site_at_tip())
  room = @layout.pieces[well.piece].capacity - @volume_of(well)
  if volume > room { fail :overfills(:well, @site(well), volume, room) }
  if volume > @pipette { fail :overdraws(:pipette, @site(well), volume, @pipette) }
}

fn Worktable.site(self, well: Well) -> Site {
  Site { piece: @layout.pieces[well.piece].name, well: well.cell.name() }
}

fn Worktable.site_at_tip(self) -> Site? {
  tip = try @tip
  site_of(try @layout.pieces.first_where(piece => piece.is_under(tip)), tip)
}

fn site_of(piece: Piece, position: Position) -> Site {
  Site { piece: piece.name, well: piece.cell_around(position, 0).map(cell => cell.name()) }
}
