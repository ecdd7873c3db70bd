import ./deck { at, bench }
import ./liquid_handler { Serial }

with liquid_handler

test "connecting finds the arm, and moves nothing" {
  Serial.offset = at(10, 20, 30)
  arm = Arm.connect(bench, 2s)
  expect arm.acknowledged == at(10, 20, 30) and Serial.commands == [:hello]
}

test "connecting to a silent handler fails" {
  Serial.drop_acknowledgement()
  expect Arm.connect(bench, 2s) fails Stopped { command: :hello, cause: :no_acknowledgement(_), .. }
}

test "a move that ends at the edge of the tolerance is confirmed" {
  Serial.drift = at(0.1, -0.1, 0.1)
  arm = Arm.connect(bench, 2s).send(:move_z(50)).confirm()
  expect arm.target == at(0, 0, 50) and arm.acknowledged == at(0.1, -0.1, 50.1)
}

test "a move is aborted if any axis is off, even one that it didn't move" {
  (drift, axis): (Position, deck.Axis) =
    each((at(0.101, 0, 0), :x), (at(0, -0.101, 0), :y), (at(0, 0, 0.101), :z))
  Serial.drift = drift
  actual = at(drift.x, drift.y, 50 + drift.z)
  miss = OffTarget { axis, target: at(0, 0, 50), actual }
  expect Arm.connect(bench, 2s).send(:move_z(50)).confirm() fails Stopped {
    command: :move_z(50),
    cause: :off_target(miss),
    last_seen: actual,
    air: 0,
  }
}

test "small errors are caught once they add up" {
  Serial.drift = at(0.06, 0, 0)
  arm = Arm.connect(bench, 2s).send(:move_z(50)).confirm()
  expect arm.send(:move_z(60)).confirm() fails Stopped { cause: :off_target(_), .. }
}

fn lift(take arm: Arm) -> Arm {
  height = arm.deck.safe_z
  arm.send(:move_z(height)).confirm()
}

test "a command that can't be written is aborted" {
  arm = Arm.connect(bench, 2s)
  Serial.is_unplugged = true
  expect lift(arm) fails Stopped {
    command: :move_z(80),
    cause: :line_failed("unplugged"),
    last_seen: at(0, 0, 0),
    air: 0,
  }
}
