// Fills the first row of a 96-well plate from a trough. Start your own script from this one.

import cli
import io
import liquid_handler { Deck, Handler, Layout, Opening, Piece, Point, Position, Serial }
import sockets
import tasks
import ./device { Device }

// Fills the first row of a plate, on the handler at DEVICE.
data Options { device: cli.File }

Options is cli.Cli { device as "DEVICE" }

const deck = Deck {
  min: Position { x: 0, y: 0, z: 0 },
  max: Position { x: 400, y: 300, z: 120 },
  safe_z: 80,
  tolerance: 0.1,
}

const trough = Piece {
  name: "trough",
  min: Point { x: 10, y: 10 },
  max: Point { x: 30, y: 70 },
  top: 40,
  rows: 1,
  columns: 1,
  a1: Point { x: 20, y: 40 },
  spacing: Point { x: 9, y: 9 },
  opening: Opening { x: 16, y: 50 },
  floor: 2,
  capacity: 20_000,
  starting_volumes: [("A1", 2000)],
}

const plate = Piece {
  name: "plate",
  min: Point { x: 100, y: 50 },
  max: Point { x: 227.76, y: 135.48 },
  top: 14.35,
  rows: 8,
  columns: 12,
  a1: Point { x: 114.38, y: 61.24 },
  spacing: Point { x: 9, y: 9 },
  opening: Opening { x: 4.8, y: 4.8 },
  floor: 3.5,
  capacity: 300,
}

const layout = Layout { pipette_capacity: 1000, pieces: [trough, plate] }

fn fill_row(edit handler: Handler) {
  handler.move_to_well("trough", "A1")
  handler.aspirate(600)
  for column in 1..=12 {
    handler.move_to_well("plate", "A{column}")
    handler.dispense(50)
    Console.print("filled A{column}")
  }
}

fn run(device: Path) -> u8 {
  // If the task was canceled meanwhile, it's `connect` that reports that.
  opening = Serial.open(device)
  if opening is not :opened and not tasks.is_canceled() {
    reason = if opening is :failed(why) { why } else { "it didn't respond" }
    return io.report(1, "demo: can't open the device: {reason}")
  }

  {
    var handler = liquid_handler.connect(deck, timeout: 5s, layout: layout)
    fill_row(edit handler)
  } catch report {
    return io.report(1, "demo: {report}")
  }

  0
}

// Keep this in your own program. Without it, Ctrl-C ends the program at once, and nothing tells the
// operator what may have been carried out. Here it cancels the run, which stops with a report.
fn run_until_signal(device: Path) -> u8 {
  (exit_code, received) = sockets.until_signal([:int, :term, :hup], 5s, () => run(device))

  // A shell expects the program to end by that signal, and then stops its own script too.
  if received is some(signal) { Signals.exit_with_signal(signal) }
  exit_code
}

fn main() -> u8 {
  options = cli.read<Options>("demo") catch e { return cli.report(e) }
  with Serial = Device.new() { run_until_signal(options.device.path()) }
}
