// Fills the first row of a 96-well plate from a reservoir. Start your own script from this one.

import cli
import io
import liquid_handler { Deck, Handler, Millimeters, Position, Serial }
import ./device { Device }

// Fills the first row of a plate, on the handler at DEVICE.
data Options { device: cli.File }

Options is cli.Cli { device as "DEVICE" }

const deck = Deck {
  min: Position { x: 0, y: 0, z: 0 },
  max: Position { x: 400, y: 300, z: 120 },
  safe_z: 80,
  tolerance: 0.1,
}

const reservoir = Position { x: 20, y: 40, z: 10 }
const well_a1 = Position { x: 114.38, y: 61.24, z: 8 }
const well_spacing: Millimeters = 9

fn fill_row(edit handler: Handler) {
  handler.move_to(reservoir)
  handler.aspirate(600)
  for column in 0..12 {
    handler.move_to(Position { ..well_a1, x: well_a1.x + well_spacing * column })
    handler.dispense(50)
    Console.print("filled A{column + 1}")
  }
}

fn run(device: Path) -> u8 {
  opening = Serial.open(device)
  if opening is not :opened {
    reason = if opening is :failed(why) { why } else { "it didn't respond" }
    return io.report(1, "demo: can't open the device: {reason}")
  }

  {
    var handler = liquid_handler.connect(deck, timeout: 5s)
    fill_row(edit handler)
  } catch report {
    return io.report(1, "demo: {report}")
  }

  0
}

fn main() -> u8 {
  options = cli.read<Options>("demo") catch e { return cli.report(e) }
  with Serial = Device.new() { run(options.device.path()) }
}
