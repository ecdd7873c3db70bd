// The air in a pipette, and where it lies among the liquid. A tip is a stack: what was drawn last
// comes out first. A level is an amount of liquid, counted from the plunger.

import ./deck { Volume }

// `total` is this gap's air together with that of the earlier ones.
data Gap { level: Volume, total: Volume }

pub type Air { gaps: List<Gap> }  // from the plunger to the tip's mouth

pub fn Air.new() -> Air { Air { gaps: [] } }

pub fn Air.total(self) -> Volume { @gaps.last()?.total else 0 }

// Adds a gap to a pipette that holds `level` of liquid.
pub fn Air.draw(edit self, level: Volume, volume: Volume) {
  @gaps.push(Gap { level, total: @total() + volume })
}

// Returns the air that comes out if the liquid is dispensed down to `level`. That includes a gap
// that's only just reached.
pub fn Air.ahead_of(self, level: Volume) -> Volume {
  @total() - (@gaps.last_where(gap => gap.level < level)?.total else 0)
}

// Forgets that air, once it has come out.
pub fn Air.push_out(edit self, level: Volume) {
  @gaps.truncate(
    if @gaps.find_last_where(gap => gap.level < level) is some(at) { at + 1 } else { 0 }
  )
}
