// Tests the words of a report. tests/stopped_transfers.tests holds them to what a run really did.

import ./deck { at }

fn stopped_by(take cause: Cause) -> Text {
  "{Stopped { command: :dispense(20), cause, last_seen: at(1, 2, 3) }}"
}

test "a report says which command failed, why, and where the arm was" {
  expect stopped_by(:rejected(:pipette_empty))
    == "The run stopped while trying to dispense 20.000 µL, because the handler rejected it: the "
      + "pipette doesn't have that much. The arm was last seen at (1.000, 2.000, 3.000)."
}

test "a report warns when the command's fate is unknown" {
  cause: Cause = each(:no_acknowledgement(2s), :line_failed("unplugged"), :canceled)
  expect stopped_by(cause).contains("The command may have been carried out.")
}

test "a report doesn't make up a position" {
  expect "{Stopped { command: :hello, cause: :no_acknowledgement(30s), last_seen: none }}"
    == "The run stopped while trying to connect, because no acknowledgement came within 30s. The "
      + "command may have been carried out. The arm's position is unknown."
}

test "a report says how far off the arm is" {
  expect stopped_by(:off_target(OffTarget {
    axis: :y,
    target: at(1, 2.25, 3),
    actual: at(1, 2, 3),
  })).contains("the arm is 0.250 mm from its target (1.000, 2.250, 3.000) on Y.")
}

test "a report on an arm that's parked high beside the deck says what to do" {
  parked = at(-50, 0, 150)
  expect "{Stopped { command: :hello, cause: :above_and_outside(parked), last_seen: parked }}"
    == "The run stopped while trying to connect, because the arm is at (-50.000, 0.000, 150.000), "
      + "which is above the deck's top and outside its limits. Bring it over the deck, or raise the "
      + "deck's top. The arm was last seen at (-50.000, 0.000, 150.000)."
}

test "a report on low travel says where, and what may come of it" {
  low = at(10, 20, 79.999)
  expect "{Stopped { command: :move_xy(20, 40), cause: :low_travel(low), last_seen: low }}"
    == "The run stopped while trying to move X and Y to (20.000, 40.000), because the arm was "
      + "reported at (10.000, 20.000, 79.999), which is below the safe height. The tip may have hit "
      + "something, and the move may still finish. The arm was last seen at (10.000, 20.000, 79.999)."
}

fn words_for(command: Command) -> Text { "{command}" }

test words_for {
  :hello            => "connect"
  :move_z(-1.5)     => "move Z to -1.500"
  :move_xy(1, 2.25) => "move X and Y to (1.000, 2.250)"
  :aspirate(0.5)    => "aspirate 0.500 µL"
  :dispense(20)     => "dispense 20.000 µL"
}

test "each cause has its own words, with a warning only if the outcome is unknown" {
  warning = "The command may have been carried out."
  (cause, words): (Cause, Text) = each(
    (
      :rejected(:out_of_sequence),
      "the handler rejected it: it was restarted, or another run has taken it over.",
    ),
    (:rejected(:pipette_full), "the handler rejected it: the pipette can't hold that much."),
    (:rejected(:pipette_empty), "the handler rejected it: the pipette doesn't have that much."),
    (:rejected(:hardware_fault(-17)), "the handler rejected it: hardware fault -17. {warning}"),
    (:no_acknowledgement(1500ms), "no acknowledgement came within 1.5s. {warning}"),
    (:line_failed("unplugged"), "the serial line failed: unplugged. {warning}"),
    (:canceled, "the task was canceled. {warning}"),
  )
  expect stopped_by(cause)
    == "The run stopped while trying to dispense 20.000 µL, because {words} The arm was last seen "
      + "at (1.000, 2.000, 3.000)."
}

test "a report measures the miss along the axis that it names, in either direction" {
  (axis, distance, name): (Axis, Str, Str) =
    each((:x, "0.500", "X"), (:y, "0.250", "Y"), (:z, "7.000", "Z"))
  miss = OffTarget { axis, target: at(1, 2, 3), actual: at(1.5, 1.75, 10) }
  expect stopped_by(:off_target(miss))
    .contains("because the arm is {distance} mm from its target (1.000, 2.000, 3.000) on {name}. ")
}

test "a report ends with the air in the tip, however little, and what to do about it" {
  report = Stopped { command: :move_z(80.1), cause: :canceled, last_seen: at(1, 2, 3), air: 0.001 }
  expect "{report}"
    == "The run stopped while trying to move Z to 80.100, because the task was canceled. The command "
      + "may have been carried out. The arm was last seen at (1.000, 2.000, 3.000). The tip may hold "
      + "up to 0.001 µL of air, so clear the tip before connecting again."
}
