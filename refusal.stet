// Why a step doesn't fit the layout, in words for the script's author.

pub module

must only panic explicitly

import ./deck { Position }

// Nothing was sent, no volume changed, and the handler can still be used.
pub data Refused {
  step: Int? = none,  // its number in a list, counting from 1
  reason: Reason,
}

pub type Reason =
  | unknown_well(piece: Text, well: Text)  // The run has no such piece, or the piece no such well.
  | inside_labware(target: Position, site: Site)

// A piece, and the well whose opening is at the same X and Y, if any.
pub data Site { piece: Text, well: Text? }

pub Site is Shown {
  fn text(self) -> LogLine {
    if @well is some(well) { "well {well} of {@piece}" } else { "the piece {@piece}" }
  }
}

pub Refused is Shown {
  fn text(self) -> LogLine {
    why: LogLine = match @reason {
      :unknown_well(piece, well) => "this run knows of no well {well} in a piece named {piece}"
      :inside_labware(target, site) => "a move to {target} could hit {site}"
    }

    if @step is some(number) {
      "Step {number} was refused, because {why}."
    } else {
      "The call was refused, because {why}."
    }
  }
}
