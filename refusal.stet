// Why a step was refused, in words for the script's author.

pub module

must only panic explicitly

import ./deck { Axis, Microliters, Millimeters, Position, Volume }

// A target was refused, and nothing was sent. The handler can still be used.
pub data OutsideDeck { target: Position, axis: Axis, min: Millimeters, max: Millimeters }

pub OutsideDeck is Shown {
  fn text(self) -> LogLine {
    "The target {@target} is outside the deck: {@axis} has to be from {@min} to {@max}."
  }
}

// An aspiration, a dispense or an air gap was refused, because this run hasn't yet had a move
// confirmed. Nothing was sent, and the handler can still be used.
pub data NoMoveYet {}

pub NoMoveYet is Shown {
  fn text(self) -> LogLine {
    "This run hasn't moved the arm yet, so move to a position first, and then aspirate or dispense."
  }
}

// A step doesn't fit the layout. Nothing was sent, no volume changed, and the handler can still be
// used.
pub data Refused {
  step: Int? = none,  // its number in a list, counting from 1
  reason: Reason,
}

pub type Reason =
  | unknown_well(piece: Text, well: Text)  // The run has no such piece, or the piece no such well.
  | inside_labware(target: Position, site: Site)
  | not_at_well(Site?)  // The tip was outside any well, but perhaps over a piece.
  | above_well(Site)    // An aspiration's tip wasn't below the top.
  | overdraws(vessel: Vessel, site: Site, asked: Microliters, held: Volume)
  | overfills(vessel: Vessel, site: Site, asked: Microliters, room: Volume)
  | beyond_one_command(site: Site, asked: Microliters, air: Volume)  // No frame holds their sum.

pub type Vessel = well | pipette

// A piece, and the well whose opening is at the same X and Y, if any.
pub data Site { piece: Text, well: Text? }

pub Site is Shown {
  fn text(self) -> LogLine {
    if @well is some(well) { "well {well} of {@piece}" } else { "the piece {@piece}" }
  }
}

pub Refused is Shown {
  fn text(self) -> LogLine {
    why: LogLine = match @reason {
      :unknown_well(piece, well) => "this run knows of no well {well} in a piece named {piece}"
      :inside_labware(target, site) => "a move to {target} could hit {site}"
      :not_at_well(none) => "liquid moves only at a well, and the tip isn't over any labware"
      :not_at_well(some(site)) =>
        "liquid moves only at a well, and the tip is over {site} but isn't safely within an opening"
      :above_well(site) => "the tip has to be below the top of {site} to aspirate"
      :overdraws(vessel, site, asked, held) =>
        "at {site}, it takes {asked} µL from the {vessel.name}, which holds {held} µL"
      :overfills(vessel, site, asked, room) =>
        "at {site}, it puts {asked} µL into the {vessel.name}, which has room for {room} µL"
      :beyond_one_command(site, asked, air) =>
        "at {site}, {asked} µL and {air} µL of air are more than one command can dispense"
    }

    if @step is some(number) {
      "Step {number} was refused, because {why}."
    } else {
      "The call was refused, because {why}."
    }
  }
}
