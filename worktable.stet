// What a run knows about its labware, and which steps that allows.

import ./deck { Deck, Microliters, Millimeters, Position }
import ./labware { Piece }
import ./layout { BadLayout, Layout, check_layout }
import ./refusal { Reason, Site }

// A step whose well, if it named one, has been looked up.
pub type Action = move_to(Position) | aspirate(Microliters) | dispense(Microliters)

pub type Worktable { layout: Layout, tolerance: Millimeters }

pub fn Worktable.new(layout: Layout, deck: Deck) -> Worktable fails BadLayout {
  check_layout(layout, deck)
  Worktable { layout, tolerance: deck.tolerance }
}

// Returns the middle of a well's floor, or none if there's no such piece or well.
pub fn Worktable.bottom_of(self, piece: Str, well: Str) -> Position? {
  found = try @layout.pieces.first_where(each => each.name == piece)
  found.bottom_of(try found.cell_named(well))
}

// The way there needs no check: the arm travels above every top, and labware has no overhangs.
pub fn Worktable.check_move(self, target: Position) fails Reason {
  for piece in @layout.pieces {
    if piece.could_be_hit(target, @tolerance) {
      fail :inside_labware(target, site_of(piece, target))
    }
  }
}

fn site_of(piece: Piece, position: Position) -> Site {
  Site { piece: piece.name, well: piece.cell_around(position, 0).map(cell => cell.name()) }
}
