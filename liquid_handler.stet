// Drives a liquid handler over a serial line.

pub module

must only panic explicitly

import ./deck

pub type Millimeters = deck.Millimeters
pub type Microliters = deck.Microliters
pub type Position = deck.Position
pub type Axis = deck.Axis
pub type Deck = deck.Deck

// The serial line to one handler. Your program provides it, as the demo does for a real device.
pub port Serial {
  // Your program calls this before it connects, since a package may not choose a device.
  open(device: Path) reads device, writes device within 5s -> opened | failed(Text)

  // Sends all of the bytes, in order.
  write(bytes: [u8]) within 5s -> written | failed(Text)

  // Returns the bytes that have arrived, and waits if there are none. Running out of time is
  // normal here, and mustn't lose any bytes: the package looks at its own deadline and asks again.
  read() within 100ms -> received(List<u8>) | failed(Text)
}
