# liquid_handler
A Stet package that drives a liquid handler over a serial line. It checks each target against the deck limits, retracts Z before X or Y moves, sends one command at a time, and stops the run with a report unless the arm is acknowledged where it should be. A simulated handler comes with it, for your tests.

## Try the demo
The demo fills a row of wells. Without hardware, run it against a stand-in, which needs Python:

    stet build src/demo/main.stet -o tmp/demo
    python3 src/demo/stand_in.py tmp/demo
    python3 src/demo/stand_in.py --drift 40 tmp/demo

The second run drifts, and ends with:

    demo: The run stopped while trying to move X and Y to (123.380, 61.240), because the arm is 0.120 mm from its target (123.380, 61.240, 80.100) on X. The arm was last seen at (123.500, 61.240, 80.100).

With a handler that speaks [PROTOCOL.md](PROTOCOL.md), run `tmp/demo /dev/ttyUSB0`.

## Write a script
Add the package with `stet add DIR lab/liquid_handler`, and write `may use Clock, Random`, indented, below its line in your package.stet. Lengths are in millimeters and volumes in microliters, each with three decimal places. Z grows upward.

```stet
import lab/liquid_handler { Deck, Position, Serial }

const deck = Deck {
  min: Position { x: 0, y: 0, z: 0 },
  max: Position { x: 400, y: 300, z: 120 },
  safe_z: 80,
  tolerance: 0.1,
}

fn transfer() {
  var handler = liquid_handler.connect(deck)
  handler.move_to(Position { x: 20, y: 40, z: 10 })
  handler.aspirate(50)
  handler.move_to(Position { x: 114.38, y: 61.24, z: 8 })
  handler.dispense(50)
}
```

| Call | What it does |
|-|-|
| `connect(deck, timeout: 30s)` | Starts a run and finds the arm. The timeout is for each command. |
| `handler.move_to(target)` | Goes up, across and down, or only up or down if X and Y stay the same. |
| `handler.aspirate(volume)`, `handler.dispense(volume)` | Moves liquid where the tip is. |
| `handler.run(steps)` | Checks every target in a list of `:move_to`, `:aspirate` and `:dispense` steps, and only then takes them. |
| `handler.position()`, `.steps_done`, `.stop` | The last acknowledged position, the number of confirmed steps, and the report if the run has stopped. |

A call fails in one of two ways, and both print as a sentence.
- `OutsideDeck`: nothing was sent, and the run can go on.
- `Stopped`: the arm was off target, no acknowledgement came, the handler rejected the command, the line failed or the task was canceled. Every later call fails with the same report. Nothing is retried, and there's no emergency stop. See to the handler, and then `connect` again.

The package reaches the device through its `Serial` port, which your program provides and opens. Copy [src/demo/device.stet](src/demo/device.stet), change its import to `lab/liquid_handler`, and call your script as [src/demo/main.stet](src/demo/main.stet) does.

## Test a script
A test that says `with liquid_handler` gets a simulated handler, and reaches it as `Serial`. Time is simulated, so lag and timeouts cost nothing.

```stet
test "the transfer survives a slow handler" with liquid_handler {
  Serial.lag = 10s
  transfer()
  expect Serial.transfers.last() == :dispensed(50, Position { x: 114.38, y: 61.24, z: 8 })
}

test "a drifting arm is stopped before it dispenses" with liquid_handler {
  Serial.drift = Position { x: 0.02, y: 0, z: 0 }
  expect transfer() fails liquid_handler.Stopped { cause: :off_target(_), .. }
  expect Serial.held == 50
}

test "a lost acknowledgement stops the run" with liquid_handler {
  Serial.drop_acknowledgement(after: 4)
  expect transfer() fails liquid_handler.Stopped { command: :aspirate(50), .. }
}
```

It can also be knocked aside, restarted, unplugged or given noise. [liquid_handler.fakes](liquid_handler.fakes) describes each of those, and what it records.

## What's proved
These hold within one run, for any script and whatever the line answers. They're about the frames that the package writes, so they can't stop a program from writing to `Serial` itself, or a handler from misreporting its position.
- No command moves X or Y unless the last acknowledged Z is at or above the safe height.
- A command is sent only once the one before it has been acknowledged within tolerance of its target on every axis, including the axes that it didn't move. When `move_to` succeeds, the arm was acknowledged within tolerance of the position that you gave.
- A target outside the deck limits is refused before anything is sent, even if it's the last of a list. No other target is refused as outside, and no command has a coordinate outside the limits.
- Encoding a command or a reply into a frame and decoding the frame gives the same one.
- A call of `aspirate` or `dispense` writes at most one frame, which has the volume that you gave. A run that has stopped sends nothing more.
- An acknowledgement is taken only from a frame that decodes as one, and has the latest command's sequence number.

## What's only tested
- That frames match PROTOCOL.md, that the checksum catches damage, and that frames are found among noise.
- That a sound handler finishes a script, with each step taken once and in order.
- Timeouts, the reports' contents, and the simulated handler.
- Two runs on one line, and replies left over from an earlier run. Telling those apart relies on a random 32-bit sequence number.
- The demo's provider, on a pseudo-terminal. Nothing has been run on real hardware.

A `Deck` whose limits contradict each other, or a number beyond a frame's range (about 2 km or 2 L), is caught by the compiler or by a panic where you make the value.
