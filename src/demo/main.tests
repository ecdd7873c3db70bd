// Tests the script on the simulated handler, as you would test your own.

import sockets
import system

with liquid_handler

test "each well in the row gets 50 µL" {
  Serial.lag = 2s
  expect run("/dev/ttyUSB0") == 0
  expect Serial.transfers.size == 13 and Serial.held == 0
  expect Serial.transfers[1] == :dispensed(50, Position { x: 114.38, y: 61.24, z: 4.5 })
  expect Serial.transfers[12] == :dispensed(50, Position { x: 213.38, y: 61.24, z: 4.5 })
}

test "a drifting arm is stopped before it misses a well" {
  Serial.drift = Position { x: 0.01, y: 0, z: 0 }
  var handler = liquid_handler.connect(deck, layout: layout)
  expect fill_row(edit handler) fails liquid_handler.Stopped { cause: :off_target(_), .. }
  expect Serial.transfers.size == 3
}

test "a lost acknowledgement ends the script" {
  Serial.drop_acknowledgement(after: 4)
  expect run("/dev/ttyUSB0") == 1
  expect Serial.commands.last() == :aspirate(600)
}

test "nothing is sent to a device that can't be opened" {
  Serial.is_unplugged = true
  expect run("/dev/ttyUSB0") == 1
  expect Serial.write never called
}

test "whenever Ctrl-C comes, even as the device is opened, a canceled run is reported"
    with Signals = sockets.FakeSignals.new(), Log = system.FakeLog.new() {
  Serial.lag = 10ms
  Signals.after(1ms * each(0..150), :int)
  expect run_until_signal("/dev/ttyUSB0") == 1 and Signals.exit_signal == :int
  expect Log.lines.size == 1 and Log.lines[0].contains("because the task was canceled.")
}
