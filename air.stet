// The air in a pipette, and where it lies among the liquid. A tip is a stack: what was drawn last
// comes out first. A level is an amount of liquid, counted from the plunger.

import ./deck { Volume }

// `total` is this gap's air together with that of the earlier ones.
data Gap { level: Volume, total: Volume }

pub type Air { gaps: List<Gap> }  // from the plunger to the tip's mouth
  claim every later in 0..@gaps.size {
    every earlier in 0..later { @gaps[earlier].total <= @gaps[later].total }
  }

pub fn Air.new() -> Air { Air { gaps: [] } }

pub fn Air.total(self) -> Volume { @gaps.last()?.total else 0 }

// Adds a gap to a pipette that holds `level` of liquid.
pub fn Air.draw(edit self, level: Volume, volume: Volume) {
  proved require @is_within(level) and @total().units + volume.units <= Int.max_value()

  claim @is_within(level) and @total() == (old self).total() + volume
  claim every other: Int {
    @behind(other) == (old self).behind(other) + if level.units < other { volume.units } else { 0 }
  }

  @gaps.push(Gap { level, total: @total() + volume })
}

// Returns the air that comes out if the liquid is dispensed down to `level`. That includes a gap
// that's only just reached.
pub fn Air.ahead_of(self, level: Volume) -> Volume {
  claim result.units == @total().units - @behind(level.units)

  @total() - (@gaps.last_where(gap => gap.level < level)?.total else 0)
}

// Forgets that air, once it has come out.
pub fn Air.push_out(edit self, level: Volume) {
  claim @is_within(level) and @total().units == (old self).behind(level.units)
  claim every other: Int { @behind(other) == (old self).behind(min(other, level.units)) }

  @gaps.truncate(
    if @gaps.find_last_where(gap => gap.level < level) is some(at) { at + 1 } else { 0 }
  )
}

// The nanoliters of air that were drawn when the pipette had less liquid than `level`.
pub spec fn Air.behind(self, level: Int) -> Int {
  @gaps.last_where(gap => gap.level.units < level)?.total.units else 0
}

// A pipette with that much liquid has reached the level of its last gap.
pub spec fn Air.is_within(self, level: Volume) -> Bool {
  if @gaps.last() is some(gap) { gap.level <= level } else { true }
}
