// Why a run stopped, in words for the person at the bench.

pub module

must only panic explicitly

import ./deck { Axis, Position, Volume }
import ./protocol { Command, Rejection }

pub data Stopped {
  command: Command,  // the last one that the package tried to send
  cause: Cause,
  last_seen: Position?,  // from the handler's latest acknowledgement or position report
  air: Volume = 0,       // the most that the run's air gaps may have left in the tip
}

pub type Cause =
  | off_target(OffTarget)
  | no_acknowledgement(Duration)
  | rejected(Rejection)
  | line_failed(Text)
  | canceled
  | above_and_outside(Position)  // Connecting found the arm here, too high and not over the deck.
  | low_travel(Position)  // The arm was reported here, below the safe height, while X and Y moved.

// The arm was acknowledged at `actual`. `axis` is the first on which that's out of tolerance.
pub data OffTarget { axis: Axis, target: Position, actual: Position }

// Whether the run stopped on an aspiration or a dispense that was, or may have been, carried out.
internal fn Stopped.may_have_moved_liquid(self) -> Bool {
  @command is :aspirate(_) | :dispense(_)
    and @cause is not :rejected(:out_of_sequence | :pipette_full | :pipette_empty)
}

pub Stopped is Shown {
  fn text(self) -> LogLine {
    unknown: LogLine = "The command may have been carried out."
    why: LogLine = match @cause {
      :off_target(miss) => {
        distance = (miss.actual.along(miss.axis) - miss.target.along(miss.axis)).abs()
        missed: LogLine = "the arm is {distance} mm from its target {miss.target} on {miss.axis}."

        // A miss only shows in the acknowledgement, and by then the liquid has moved.
        if @command is :aspirate(_) | :dispense(_) {
          "{missed} The command was carried out anyway."
        } else {
          missed
        }
      }
      :no_acknowledgement(timeout) => "no acknowledgement came within {timeout}. {unknown}"
      :rejected(rejection) => match rejection {
        :out_of_sequence | :pipette_full | :pipette_empty => "the handler rejected it: {rejection}."
        :hardware_fault(_) => "the handler rejected it: {rejection}. {unknown}"
      }
      :line_failed(reason) => "the serial line failed: {reason}. {unknown}"
      :canceled => "the task was canceled. {unknown}"
      :above_and_outside(position) => {
        advice: LogLine = "Bring it over the deck, or raise the deck's top."
        "the arm is at {position}, which is above the deck's top and outside its limits. {advice}"
      }
      :low_travel(position) => {
        warning: LogLine = "The tip may have hit something, and the move may still finish."
        "the arm was reported at {position}, which is below the safe height. {warning}"
      }
    }

    whereabouts: LogLine = match @last_seen {
      some(position) => "The arm was last seen at {position}."
      none => "The arm's position is unknown."
    }

    story: LogLine = "The run stopped while trying to {@command}, because {why} {whereabouts}"
    if @air == 0 { return story }
    "{story} The tip may hold up to {@air} µL of air, so clear the tip before connecting again."
  }
}
