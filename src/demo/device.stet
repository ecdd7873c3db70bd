// Provides the package's Serial port with a real device, such as /dev/ttyUSB0.

import exec { Exec }
import liquid_handler { Serial }
import net { Net }
import system

const bits_per_second = 115_200

pub type Device { line: net.Conn? = none }

pub fn Device.new() -> Device { Device {} }

pub Device is Serial {
  fn open(edit self, device: Path) -> Serial.open {
    line = match Exec.open_stream(device, :both) {
      :ok(opened) => opened
      :failed(reason) => return :failed("{reason}")
    }

    configure(line) catch reason { return :failed("it isn't a usable serial line ({reason})") }
    @line = line
    :opened
  }

  fn write(self, bytes: [u8]) -> Serial.write {
    line = @line else return :failed("it isn't open")
    match Net.write(line, bytes) {
      :sent => :written
      :closed | :malformed => :failed("it was closed")
      :timed_out | :canceled => :canceled
    }
  }

  fn read(self) -> Serial.read {
    line = @line else return :failed("it isn't open")
    var bytes = List<u8>()
    match Net.read(line, edit bytes, 4096) {
      :ok(_) => :received(bytes)
      :closed | :malformed => :failed("it was closed")
      :timed_out | :canceled => :canceled
    }
  }
}

// Frames are binary, so the terminal mustn't echo, translate or hold back any byte.
fn configure(line: net.Conn) fails system.FsError {
  var raw = exec.TerminalModes { input: 0, output: 0, local: 0 }
  raw.set([:clocal], true)
  if Exec.set_modes(line, raw) is :failed(reason) { fail reason }
  if Exec.control_line(line, :speed(bits_per_second)) is :failed(reason) { fail reason }
}
