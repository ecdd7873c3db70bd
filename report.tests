import ./deck { at }

fn stopped_by(take cause: Cause) -> Text {
  "{Stopped { command: :dispense(20), cause, last_seen: at(1, 2, 3) }}"
}

test "a report says which command failed, why, and where the arm was" {
  expect stopped_by(:rejected(:pipette_empty))
    == "The run stopped while trying to dispense 20.000 µL, because the handler rejected it: the "
      + "pipette doesn't have that much. The arm was last seen at (1.000, 2.000, 3.000)."
}

test "a report warns when the command's fate is unknown" {
  cause: Cause = each(:no_acknowledgement(2s), :line_failed("unplugged"), :canceled)
  expect stopped_by(cause).contains("The command may have been carried out.")
}

test "a report doesn't make up a position" {
  expect "{Stopped { command: :hello, cause: :no_acknowledgement(30s), last_seen: none }}"
    == "The run stopped while trying to connect, because no acknowledgement came within 30s. The "
      + "command may have been carried out. The arm's position is unknown."
}

test "a report says how far off the arm is" {
  expect stopped_by(:off_target(OffTarget {
    axis: :y,
    target: at(1, 2.25, 3),
    actual: at(1, 2, 3),
  })).contains("the arm is 0.250 mm from its target (1.000, 2.250, 3.000) on Y.")
}
