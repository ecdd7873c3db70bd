// What a run knows about its labware, and which steps that allows.

import ./deck { Deck, Millimeters, Position }
import ./labware { Piece }
import ./layout { BadLayout, Layout, check_layout }
import ./refusal { Reason, Site }

pub type Worktable { layout: Layout, tolerance: Millimeters }

pub fn Worktable.new(layout: Layout, deck: Deck) -> Worktable fails BadLayout {
  check_layout(layout, deck)
  Worktable { layout, tolerance: deck.tolerance }
}

// The way there needs no check: the arm travels above every top, and labware has no overhangs.
pub fn Worktable.check_move(self, target: Position) fails Reason {
  for piece in @layout.pieces {
    if piece.could_be_hit(target, @tolerance) {
      fail :inside_labware(target, site_of(piece, target))
    }
  }
}

fn site_of(piece: Piece, position: Position) -> Site {
  Site { piece: piece.name, well: piece.cell_around(position, 0).map(cell => cell.name()) }
}
