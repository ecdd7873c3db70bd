// Drives a liquid handler over a serial line, one confirmed command at a time.
//
//     var handler = liquid_handler.connect(deck, layout: layout)
//     handler.move_to_well("trough", "A1")
//     handler.aspirate(50)
//
// This file has the calls that a script makes, and what each one promises. Their work is done in
// the parts in handler/.

pub module

must only panic explicitly

part handler/serial, handler/checks, handler/planning, handler/sending
part handler/safety_terms, handler/volume_terms

import ./arm { Arm, Sent, is_within_limits }
import ./deck { greatest_length, least_length }
import ./labware
import ./layout
import ./link { Link, is_idle }
import ./protocol { Command }
import ./refusal
import ./report
import ./wire_format { field_limit }
import ./worktable { Action, Well, Worktable, follows_on, judges_alike }

pub type Millimeters = deck.Millimeters
pub type Microliters = deck.Microliters
pub type Volume = deck.Volume
pub type Position = deck.Position
pub type Axis = deck.Axis
pub type Deck = deck.Deck
pub type Stopped = report.Stopped
pub type Point = labware.Point
pub type Opening = labware.Opening
pub type Piece = labware.Piece
pub type Layout = layout.Layout
pub type BadLayout = layout.BadLayout
pub type OutsideDeck = refusal.OutsideDeck
pub type NoMoveYet = refusal.NoMoveYet
pub type Refused = refusal.Refused
pub type Site = refusal.Site

pub type Step =
  | move_to(Position)
  | move_to_well(piece: Text, well: Text)
  | move_to_well_at(piece: Text, well: Text, height: Millimeters)
  | aspirate(Microliters)
  | dispense(Microliters)
  | air_gap(Microliters)

// How far above a well's floor a move goes, unless it says.
const default_height: Millimeters = 1

// One run on a handler. Once it has stopped, every call fails with the same report and sends
// nothing. To go on, see to the handler and connect again.
pub unique type Handler {
  pub readonly deck: Deck,
  pub readonly steps_done: Int = 0,  // the steps that were confirmed
  pub readonly stop: Stopped? = none,
  arm: Arm?,
  worktable: Worktable?,  // if the run has a layout
}
  claim (@arm is none) == (@stop is not none)
  claim if @arm is some(arm) { arm.deck == @deck }
  claim @steps_done >= 0
  claim if @destination() is some(target) { @deck.allows(target) }
  claim if @worktable is some(table) {
    table.deck == @deck and (@stop is not none or table.tip == @destination())
  }

  // However a run stops, its report hides none of the air that the confirmed steps left.
  claim if @stop is some(report) { report.air >= @counted_air() }

  claim every pub method {
    if old @stop is not none {
      @stop == old @stop and Serial.write never called and Link.transmit never called
    }
  }

  // No method gets past a stop by quietly starting another run.
  claim every pub method { Arm.connect never called }

  // The safety rules hold within each call, including that of a method that's added later.
  claim every pub method {
    before Link.transmit(_, command) { may_transmit(old @deck, command) }
  }

  claim every pub method {
    before Arm.send(arm, _) { may_send(old @deck, old @position(), arm) }
  }

  // A run stops only if a command fails. That call and every later one fail with its report.
  claim every pub method {
    if fails Stopped(report) {
      @stop == report and (old @stop is not none or is_from_command(report))
    } else {
      @stop is none
    }
  }

  // Each call leaves the run either stopped, or ready for the next call.
  claim every pub method {
    @deck == old @deck
      and if @position() is some(position) {
        is_at_rest() and is_latest_acknowledged(position, old @position())
      }
  }

  // Liquid moves only at the run's destination, and only a move or an air gap's lift sets that.
  claim every pub method {
    before Link.transmit(_, command) { may_transfer(old @deck, (old self).destination(), command) }
  }

  claim every pub method {
    if @stop is none {
      is_latest_destination(@destination(), (old self).destination())
    }
  }

  // No command sends the tip into labware, and no liquid is made or lost.
  claim every pub method {
    before Arm.send(arm, command) {
      keeps_clear((old self).layout(), old @deck, arm.target, command)
    }
  }

  claim every pub method {
    identical(@layout(), (old self).layout()) and @total() == (old self).total()
  }

  claim every pub method {
    if fails Refused(_) { Serial.write never called and identical(self, old self) }
  }

// Starts a run, and moves nothing. `timeout` is how long each command may take. With a layout, each
// step is also checked against its labware and its volumes.
pub fn connect(deck: Deck, timeout: Duration = 30s, layout: Layout? = none) -> Handler
    fails BadLayout | Stopped uses Serial, Clock, Random {
  claim before Arm.connect(_, limit) { limit == timeout }

  // Unless the layout is refused, the hello is tried once, and connecting fails only with that
  // attempt's report.
  claim Arm.connect.calls.size == if fails BadLayout(_) { 0 } else { 1 }
  claim (fails BadLayout) == (layout is some(given) and not given.is_sound(deck.safe_z))
  claim if fails BadLayout(_) { Serial.write never called }
  claim if succeeds { identical(result.layout(), layout) }
  claim if succeeds and result.worktable is some(table) { table.has_no_air() }
  claim if fails Stopped(report) { Arm.connect failed report }
  claim if succeeds {
    result.deck == deck and result.steps_done == 0 and result.stop is none
  }

  worktable: Worktable? = if layout is some(given) { Worktable.new(given, deck) } else { none }
  Handler { deck, arm: Arm.connect(deck, timeout), worktable }
}

// Returns the last acknowledged position, or none once the run has stopped.
pub fn Handler.position(self) -> Position? { @arm?.acknowledged }

// Returns the pipette's liquid after the confirmed steps, or none if that's unknown: the run has
// no layout, or stopped on an aspiration or a dispense that may have been carried out.
pub fn Handler.pipette_volume(self) -> Volume? {
  claim result == if @is_in_doubt() { none } else { @worktable?.pipette }

  if @has_lost_count() { none } else { @worktable?.pipette }
}

// The same for a well. Only two can be unknown: the one that the script meant, and the one that the
// arm was last seen over. It fails if the layout has no such well.
pub fn Handler.well_volume(self, piece: Str, well: Str) -> Volume? fails Refused {
  claim if @worktable is some(table) and table.well_named(piece, well) is some(found) {
    succeeds
      and (result is none)
        == (@is_in_doubt() and (table.well_at_tip() == found or @was_last_seen_over(found)))
      and (result is none or result == table.volume_of(found))
  } else {
    fails
  }

  if @worktable is some(table) and table.well_named(piece, well) is some(found) {
    is_affected = table.well_at_tip() == found
      or (@stop?.last_seen is some(seen) and table.is_over(found, seen))
    return if @has_lost_count() and is_affected { none } else { table.volume_of(found) }
  }

  fail Refused { reason: :unknown_well(piece, well) }
}

fn Handler.has_lost_count(self) -> Bool {
  @stop is some(stopped) and stopped.may_have_moved_liquid()
}

// Moves the tip to the target. If X or Y has to change, it goes up, across and then down.
pub fn Handler.move_to(edit self, target: Position) fails OutsideDeck | Refused | Stopped
    uses Serial, Clock, tasks {
  claim if not (old @deck).allows(target) { fails and Serial.write never called }
  claim (fails OutsideDeck) == (old @stop is none and not (old @deck).allows(target))
  claim if fails OutsideDeck(refusal) {
    refusal.target == target and is_accurate(refusal, old @deck)
  }

  claim if succeeds {
    @position() is some(actual) and @deck.is_on_target(target, actual)
  }

  // The move is taken once, and nothing else is sent.
  claim before Handler.perform(_, action) { action == :move_to(target) }
  claim Handler.perform.calls.size <= 1
  claim if succeeds { Handler.perform returned _ }
  claim never uses Link.transmit except [Handler.perform]
  claim @steps_done == old @steps_done + if succeeds { 1 } else { 0 }

  claim (fails Refused)
    == (old @stop is none
      and (old @deck).allows(target)
      and not (old self).layout_allows(:move_to(target)))
  claim @has_counted(old @worktable, if succeeds { [:move_to(target)] } else { [] })

  @check_not_stopped()
  check_target(@deck, target)
  check_layout_allows(@worktable, :move_to(target))
  @perform(:move_to(target))
}

// Moves the tip to the center of a well such as "B3", at `height` above its floor.
pub fn Handler.move_to_well(edit self, piece: Str, well: Str, height: Millimeters = default_height)
    fails OutsideDeck | Refused | Stopped uses Serial, Clock, tasks {
  // It's one `move_to`, unless the well is unknown or the target is outside the deck.
  spec step = Step.move_to_well_at(piece, well, height)
  spec place = (old self).place_in(piece, well, height)
  claim (fails OutsideDeck) == (old @stop is none and (old self).is_outside(step))
  claim if fails OutsideDeck(refusal) and place is some(target) {
    refusal.target == target and is_accurate(refusal, old @deck)
  }

  claim before Handler.move_to(_, target) { target == place }
  claim Handler.move_to.calls.size
    == if old @stop is none and place is some(target) and (old @deck).allows(target) {
      1
    } else {
      0
    }

  claim succeeds == Handler.move_to returned _
  claim never uses Link.transmit except [Handler.move_to]
  claim @steps_done == old @steps_done + if succeeds { 1 } else { 0 }
  claim @has_counted(
    old @worktable,
    if succeeds and place is some(target) { [:move_to(target)] } else { [] },
  )

  @check_not_stopped()
  bottom = @bottom_of(piece, well)
  check_target_above(@deck, bottom, height)
  @move_to(raised(bottom, height))
}

// Draws liquid where the latest move left the tip.
pub fn Handler.aspirate(edit self, volume: Microliters) fails NoMoveYet | Refused | Stopped
    uses Serial, Clock, tasks {
  claim @has_used_pipette(old self, :aspirate(volume), succeeds, fails NoMoveYet, fails Refused)
  claim before Link.transmit(_, command) { command == :aspirate(volume) }

  @use_pipette(:aspirate(volume))
}

// Releases liquid where the latest move left the tip. The same command pushes out any air that's
// ahead of it.
pub fn Handler.dispense(edit self, volume: Microliters) fails NoMoveYet | Refused | Stopped
    uses Serial, Clock, tasks {
  claim @has_used_pipette(old self, :dispense(volume), succeeds, fails NoMoveYet, fails Refused)
  claim before Link.transmit(_, command) { command == dispense_of(old @worktable, volume) }

  @use_pipette(:dispense(volume))
}

// Lifts the tip from a well to the travel height, and draws air there so that it doesn't drip.
pub fn Handler.air_gap(edit self, volume: Microliters) fails NoMoveYet | Refused | Stopped
    uses Serial, Clock, tasks {
  claim @has_used_pipette(old self, :air_gap(volume), succeeds, fails NoMoveYet, fails Refused)
  claim before Link.transmit(_, command) {
    command == (old self).commands_for(:air_gap(volume)).get(Link.transmit.calls.size)
  }

  // Air is never counted as liquid.
  claim if old @worktable is some(start) and @worktable is some(now) {
    now.pipette == start.pipette
      and every well: Well { now.volume_of(well) == start.volume_of(well) }
  }

  // Nor is liquid drawn in its place: the tip is acknowledged above every top.
  claim before Link.transmit(_, command) {
    if command is :aspirate(_) {
      last Link.await_acknowledgement returned actual and actual.z >= old @deck.safe_z
    }
  }

  @use_pipette(:air_gap(volume))
}

// Takes the steps in order. The whole list is checked before the first step, so that a mistake near
// the end doesn't leave a plate half done.
pub fn Handler.run(edit self, steps: [Step]) fails OutsideDeck | NoMoveYet | Refused | Stopped
    uses Serial, Clock, tasks {
  spec is_safe = every step in steps { not (old self).is_outside(step) }
  claim if not is_safe { fails and Serial.write never called }
  claim (fails OutsideDeck) == (old @stop is none and not is_safe)
  claim if fails OutsideDeck { @stop is none }

  // A refusal is about the first target that's outside.
  claim if fails OutsideDeck(refusal) {
    steps.first_where(step => (old self).is_outside(step)) is some(step)
      and if (old self).meaning_of(step) is some(action) {
        action == :move_to(refusal.target) and is_accurate(refusal, old @deck)
      }
  }

  // Failing that, a run's first step is refused unless it's a move.
  spec is_too_early =
    old @steps_done == 0 and steps.first() is some(:aspirate(_) | :dispense(_) | :air_gap(_))
  claim (fails NoMoveYet) == (old @stop is none and is_safe and is_too_early)
  claim if fails NoMoveYet { Serial.write never called }

  // Failing that too, it's refused at the first step that doesn't fit the layout.
  spec does_fit = every index in 0..steps.size { (old self).fits(steps, index) }
  claim (fails Refused) == (old @stop is none and is_safe and not is_too_early and not does_fit)
  claim if fails Refused(refusal) {
    refusal.step is some(number) and (old self).is_first_at_fault(steps, number)
  }

  // The steps are taken once each and in order, and nothing else is sent. Success means that all of
  // them were confirmed.
  claim before Handler.perform(_, action) {
    steps.get(Handler.perform.calls.size) is some(step) and action == (old self).meaning_of(step)
  }

  claim before Handler.perform(_, _) { Handler.perform never failed }
  claim if succeeds {
    Handler.perform.calls.size == steps.size and Handler.perform never failed
  }

  claim never uses Link.transmit except [Handler.perform]

  // A step that fails isn't counted, so `steps_done` says where the list stopped.
  claim @steps_done
    == old @steps_done + Handler.perform.calls.size - if Handler.perform failed { 1 } else { 0 }
  claim @has_counted(old @worktable, (old self).meanings_of(steps)[..@steps_done - old @steps_done])

  @check_not_stopped()
  for step in steps { @check_within_deck(step) }
  if steps.first() is some(:aspirate(_) | :dispense(_) | :air_gap(_)) { @check_has_moved() }

  actions = @plan(steps)
  for index, action in actions {
    invariant @has_counted(old @worktable, actions[..index]) and @total() == (old self).total()
    invariant Handler.perform.calls.size == index and @steps_done == old @steps_done + index
    invariant is_at_rest() and @deck == old @deck
    invariant is_latest_destination(@destination(), (old self).destination())
    invariant @position() is some(position) and is_latest_acknowledged(position, old @position())
    invariant if index > 0 {
      @destination() is some(target) and is_acknowledged_at(@deck, target)
    }

    prove if action is not :move_to(_) {
      may_transfer(old @deck, (old self).destination(), :aspirate(0))
    }

    spec earlier = @worktable
    proof if old @worktable is some(start) and earlier is some(now) {
      judges_alike(start, actions[..index], now, action)
    }

    @perform(action)
    proof if old @worktable is some(start) and earlier is some(now) and @worktable is some(next) {
      follows_on(start, actions[..index], now, action, next)
    }
  }
}
