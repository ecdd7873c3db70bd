# liquid_handler
This Stet package is for scripts that pipette on a liquid handler, over a serial line. Your script asks for moves, aspirations and dispenses. The package checks each one against the deck and the labware, lifts the tip before it travels, and sends one command at a time. If the arm isn't where it should be, the run stops with a report. A simulated handler comes with it, for your tests.

Its safety rules are [proved](#whats-proved), and the rest is [tested](#whats-only-tested). It has never run on real hardware, so read its [limits](#limits) before you use any.

## Run your first script
You need `stet` and Python, but no hardware. Start in the folder that holds this package's folder, which is called `liquid_handler` here.

**1. Make a project.** `may edit $1` lets your program open the device that its argument names, and `may use` grants the package what it needs. Keep this order, so that each lands in the right block of package.stet. The last line copies the demo's provider, which connects the package's `Serial` port to a device.

```sh
stet new first_run tool empty
cd first_run
echo '  may edit $1' >> package.stet
stet add ../liquid_handler lab/liquid_handler
echo '  may use Clock, Random, tasks' >> package.stet
sed 's|import liquid|import lab/liquid|' ../liquid_handler/src/demo/device.stet > src/device.stet
```

**2. Replace src/main.stet with this script,** which moves 50 µL from one well to another. Lengths are in millimeters and volumes in microliters, each with three decimal places. Z grows upward.

```stet file=src/main.stet
import cli
import io
import lab/liquid_handler { Deck, Handler, Layout, Opening, Piece, Point, Position, Serial }
import sockets
import tasks
import ./device { Device }

const deck = Deck {
  min: Position { x: 0, y: 0, z: 0 },
  max: Position { x: 400, y: 300, z: 120 },
  safe_z: 80,      // the height from which the tip clears everything
  tolerance: 0.1,  // how far from its target the arm may stop, on each axis
}

const plate = Piece {
  name: "plate",
  min: Point { x: 100, y: 50 },  // the corners of its box
  max: Point { x: 227.76, y: 135.48 },
  top: 14.35,
  rows: 8,                            // toward greater Y, from 1 to 26
  columns: 12,                        // toward greater X, from 1 to 48
  a1: Point { x: 114.38, y: 61.24 },  // the center of well A1
  spacing: Point { x: 9, y: 9 },
  opening: Opening { x: 4.8, y: 4.8 },
  floor: 3.5,  // a Z, as the top is
  capacity: 300,
  starting_volumes: [("A1", 200)],  // Other wells start empty.
}

const layout = Layout { pipette_capacity: 1000, pipette_starting_volume: 0, pieces: [plate] }

fn transfer(edit handler: Handler) {
  handler.move_to_well("plate", "A1")
  handler.aspirate(50)
  handler.move_to_well("plate", "B3", height: 2)
  handler.dispense(50)
}

fn script() {
  var handler = liquid_handler.connect(deck, layout: layout)
  transfer(edit handler)
}

fn run(device: Path) -> u8 {
  if Serial.open(device) is not :opened and not tasks.is_canceled() {
    return io.report(1, "The device can't be opened.")
  }

  script() catch report { return io.report(1, "{report}") }
  0
}

fn run_until_signal(device: Path) -> u8 {
  (exit_code, received) = sockets.until_signal([:int, :term, :hup], 5s, () => run(device))
  if received is some(signal) { Signals.exit_with_signal(signal) }
  exit_code
}

data Options { device: cli.File }

Options is cli.Cli { device as "DEVICE" }

fn main() -> u8 {
  options = cli.read<Options>("first_run") catch e { return cli.report(e) }
  with Serial = Device.new() { run_until_signal(options.device.path()) }
}
```

**3. Build it, and run it on the stand-in,** which plays the part of a handler.

```sh
stet build
python3 ../liquid_handler/src/demo/stand_in.py tmp/main
```

It prints what the arm does, and ends with:

    handler: dispense 50 at 132.38 70.24 5.5

To see a run stop, put `--drift 60` before `tmp/main`. With a handler that speaks [PROTOCOL.md](PROTOCOL.md), run `tmp/main /dev/ttyUSB0`. [src/demo/main.stet](src/demo/main.stet) is a longer script, which fills a row of wells.

Keep two things as your script grows.
- **Connect once, and pass the handler on.** Each `connect` starts a new run from the layout's volumes. In one run, a fifth `transfer` is refused because A1 is empty, and a new run wouldn't know that.
- **Keep `run_until_signal`.** The package doesn't catch signals. So without it, Ctrl-C, SIGTERM or SIGHUP ends your program with no report, even though the handler may have carried out a dispense. With it, the program reports a canceled run, and then ends by that signal.

## The calls
| Call | What it does |
|-|-|
| `connect(deck, timeout: 30s, layout: none)` | Starts a run by sending a *hello*, which finds the arm and ends any earlier run on that handler. The timeout is for each command. |
| `handler.move_to(target)` | Goes up, across and down, or only up or down if X and Y stay the same. |
| `handler.move_to_well(piece, well, height: 1)` | Moves in the same way to the center of a well, such as B3 or B03, at a height above its floor. |
| `handler.aspirate(volume)`, `handler.dispense(volume)` | Moves liquid where the latest move left the tip. |
| `handler.air_gap(volume)` | Lifts the tip from a well, and draws [air](#air-gaps) so that it doesn't drip. |
| `handler.run(steps)` | Checks a whole list, each step against what the earlier ones would leave, and only then takes them. The steps are `:move_to(target)`, `:move_to_well(piece, well)`, `:move_to_well_at(piece, well, height)`, `:aspirate(volume)`, `:dispense(volume)` and `:air_gap(volume)`. |
| `handler.position()`, `.steps_done`, `.stop` | Give the last acknowledged position (none after a stop), the number of confirmed steps, and the report if the run has stopped. |
| `handler.pipette_volume()`, `.well_volume(piece, well)` | Give the liquid that each holds after the confirmed steps, or none if [a stop](#when-a-call-fails) has left that unknown. |

The layout is optional. Without one, no well is known, nothing is solid, the pipette reads as unknown, and liquid moves at any target. An air gap needs a layout.

## Test a script
A test that says `with liquid_handler` gets a simulated handler, and reaches it as `Serial`. Time is simulated, so a day of lag takes about a second. Put these in src/main.tests, and run `stet test`.

```stet file=src/main.tests
test "the transfer survives a slow handler" with liquid_handler {
  Serial.lag = 10s
  script()
  expect Serial.transfers.last() == :dispensed(50, Position { x: 132.38, y: 70.24, z: 5.5 })
}

test "a drifting arm is stopped before it dispenses" with liquid_handler {
  Serial.drift = Position { x: 0.02, y: 0, z: 0 }
  expect script() fails liquid_handler.Stopped { cause: :off_target(_), .. }
  expect Serial.held == 50
}

test "a lost acknowledgement stops the run" with liquid_handler {
  Serial.drop_acknowledgement(after: 4)
  expect script() fails liquid_handler.Stopped { command: :aspirate(50), .. }
}

test "an arm that dips while it crosses the deck stops the run" with liquid_handler {
  Serial.report_position(Position { x: 10, y: 20, z: 30 }, after: 2)  // after the hello and the lift
  expect script() fails liquid_handler.Stopped { cause: :low_travel(_), .. }
}
```

The simulated handler can also be knocked aside, restarted, unplugged or given noise, as [liquid_handler.fakes](liquid_handler.fakes) describes. A knock during a command's lag shows in that command's acknowledgement. The handler knows nothing of your layout, so if the pipette starts with liquid, say `with Serial = SimulatedHandler.new(held: 30)`. Nor can it tell air from liquid, so its `held` and `transfers` include air gaps.

A test's lag and timeouts can add up to about 40 hours, counting half a second more for each command. That's enough to fill a plate of 26 by 48 wells at a lag of 10 s. Beyond that, it fails with "it doesn't end, or needs set_time_limit to run this long: its tasks waited 5 million times", which needn't mean a race. To lift the limit, begin the test with `set_time_limit(120s)`, which is the real time that it may take.

## Limits
- A command is never sent again after a lost acknowledgement. The run stops, and its report says that the command may have been carried out.
- A stopped run sends no emergency stop, and doesn't lift the arm. A command that reached the handler whole may still finish, even after you connect again.
- The position isn't checked between commands. An arm that's knocked while idle takes its next command before the run stops, so it may dispense in the wrong place, or be driven down into labware.
- Low travel is only noticed if the handler reports it, and that report arrives undamaged and before the acknowledgement. Straying sideways during a Z command is only noticed if the arm ends off target.
- Volumes are counted, and not measured. Each run starts from its layout's, so give the true ones when you connect again after a stop. An aspiration from above the liquid's surface is counted as liquid, and is never in a report's `air`.
- If a knocked arm moves liquid at another well, and none of that command's replies arrive, that well's reading is wrong.
- A new run takes the tip to hold no air. If an earlier run left an air gap, clear the tip first, or a dispense will fall short by that much. A stop's report gives the amount, but only for that run's own air gaps.
- The tip is taken to be a point. To allow for its width, make the openings narrower and the boxes larger.
- By default, `backoff.retry` won't repeat a script that has sent a command after connecting. `backoff.retry_any_failure` would, and could dispense twice.
- The demo's provider doesn't lock the device, so keeping a second program off it is your job. A second program's hello stops the first run partway, and the second goes on with whatever the pipette holds.
- The demo's provider doesn't put a terminal's modes back. If you give it your own terminal by mistake, that's left with no echo and no Ctrl-C.
- A frame holds a length of up to about 2 km, and a volume of up to about 2 L. A larger number is caught by the compiler, or by a panic where you make the value. So is a negative volume, a `Deck` whose limits contradict each other, and a `Piece` with too many rows or columns, none, or an opening of no width.

## Air gaps
Thin liquids drip as the tip crosses the deck. To stop that, draw a little air after the liquid:

```stet
handler.move_to_well("plate", "A1")
handler.aspirate(50)
handler.air_gap(10)  // Z to 80.1, and aspirate 10
handler.move_to_well("plate", "B3")
handler.dispense(50)  // sent as 60, and the well gets 50
```

The tip has to be at a well, at any height, and where it's lifted to counts as the latest move's target. Air changes no reading, but takes up room in the pipette. Air gaps in a row add up, and the next dispense, even of nothing, pushes the air out in the same command as its liquid. If you aspirate after an air gap, that liquid comes out first, and the air goes with the dispense that takes the last of it.

## When a call fails
Every failure prints as a sentence. One kind ends the run, and the other four send nothing.

**`Stopped` ends the run.** The arm was off target or reported traveling low, no acknowledgement came, the handler rejected the command, the line failed, or the task was canceled. `connect` also gives it if the arm is more than the tolerance both above the deck's top and outside it in X or Y. Every later call fails with the same report, which says whether liquid did move, or may have. If so, the pipette and the wells that it may have used read as unknown. Its `air` is the most that air gaps may have left in the tip, and unless that's zero, it says to clear the tip. See to the handler, and then `connect` again. That needs no restart, even if the line lost the end of a command.

**`BadLayout` comes from `connect`.** Two pieces share a name, boxes or openings touch or cross, an opening reaches its box's side, a top is above the safe height, a floor isn't below its top, or a starting volume is too large, is for no such well or contradicts another.

After the other three, nothing has changed, and the run can go on.
- **`OutsideDeck`** means that a target is beyond the deck's limits.
- **`NoMoveYet`** means that an aspiration, a dispense or an air gap, even of nothing, came before this run had a move confirmed.
- **`Refused`** means that a step doesn't fit the layout, or that `well_volume` was given a well that isn't in it. In a list, `step` is the number of the first step at fault, counting from 1.

| Its `reason` | Why |
|-|-|
| `:unknown_well` | The layout has no such piece or well. |
| `:inside_labware` | A point within the tolerance of the target is inside a piece. A piece is solid from its top downward, except for its wells. Touching it is allowed. |
| `:not_at_well` | Liquid would move or air be drawn, even none, and the latest move's target isn't at least the tolerance inside a well's opening in X and Y. With no layout, any air gap after the first move gets this. |
| `:above_well` | An aspiration's target isn't below the top. A dispense may be at any height. |
| `:overdraws`, `:overfills` | The `:well` or the `:pipette` would go below empty or above its capacity. It has which (the well, if both), the volume asked for, and the volume or room that there is. |
| `:beyond_one_command` | A dispense and the air that it would push out come to more than a frame can hold. |

## What's proved
These hold within one run, for any script and whatever the line answers. The *travel height* is the safe height plus the tolerance, or the latest target's height if that's greater, up to the deck's top.

**The arm**
- No command moves X or Y unless the last acknowledged Z is at or above the safe height.
- A command is sent only once the one before it has been acknowledged within tolerance of its target on every axis, including the axes that it didn't move.
- A target outside the deck is refused before anything is sent, even if it's the last of a list, and no other target is refused as outside. The refusal gives the first such target, its first axis that's outside, and that axis's limits, but those details aren't proved for a named move whose Z is beyond a frame's range.
- No command has a coordinate outside the deck. Nor does one lower the arm by more than the tolerance while it's more than the tolerance outside in X or Y, going by where it was found or last told to be.
- Once its hello is acknowledged, `connect` fails only if the arm is too high and outside the deck, and the report has its position. If it's only outside, the first move takes it to the travel height where it stands, and brings it in.
- Liquid moves only once a move has succeeded, and only if the last acknowledgement is within tolerance of where the latest move or air gap sent the tip. A call or a list that would use the pipette before any move gets `NoMoveYet`, with nothing sent, and no other does.

**Labware, liquid and air,** in a run that has a layout
- A layout is refused, with nothing sent, exactly when it has one of the faults listed under `BadLayout`.
- No command sends the tip into labware, even if it stops a whole tolerance off target. A named move goes to that well's center, at its height above the floor.
- Liquid moves only at a well, and is drawn only if the move's target is below the top. The tip itself may be up to a tolerance higher.
- Air is drawn only at a well, once the tip is acknowledged at or above the safe height.
- No command takes a well or the pipette below empty or above its capacity, counting the pipette's air.
- The volumes start as the layout gives them. Each confirmed aspiration or dispense moves its volume between the pipette and the well that the latest move asked for, and nothing else changes them. So their total stays the same.
- A dispense is sent as its volume plus the air that it pushes out, which is none until there's been an air gap. A gap goes out with the first dispense that leaves no more liquid in the pipette than there was when the gap was drawn.
- A step is `Refused` only if its well is unknown, it would break one of these rules, or no frame can hold it. Nothing is then sent or changed. A list is refused with the number of its first such step.

**Steps and stops**
- A call sends its steps once each and in order, and nothing else. A move is Z to the travel height, across, and Z to the target, or just the last if X and Y stay the same. An aspiration or a dispense is one command. An air gap is Z to the travel height, and an aspiration. Each is sent even if the tip is already high enough, or the volume is zero.
- When a call succeeds, all of its steps were acknowledged within tolerance. Whether or not it succeeds, `steps_done` grows by the number that were. So the step that stopped a run isn't counted, even if it moved liquid.
- A run stops only for the causes listed under `Stopped`. It then sends nothing more, and every call fails with the same report.
- The report names the command. For a rejection, a timeout, a miss or low travel it gives that cause, and for a miss also the axis, the target and the acknowledged position.
- If the run stopped on an aspiration, even of air, or a dispense, the pipette and the well that was meant read as unknown. So does any well whose opening, edges included, holds the X and Y where the report says that the arm was last seen. The exception is a rejection that isn't a hardware fault. Every other reading is as counted.
- The report's `air` is all that the confirmed steps left. If the run stopped on an air gap's aspiration, that air is added, with the same exception.

**The line**
- An acknowledgement is taken only from one whole frame that came over the line, with a matching checksum and the latest command's sequence number.
- The first acknowledgement or rejection that's found for a command settles it, and every kind of rejection stops the run. A position report that's found before either stops the run too, if it's for an X and Y move and is below the safe height. No other position report does.
- No read begins once the clock shows that the command's timeout has passed, and no command times out sooner. The time is counted from just after its write.
- Commands and replies are encoded byte for byte as PROTOCOL.md says, and no other bytes decode as one. So encoding and decoding gives the same command or reply. The frame reader finds the first whole frame in its bytes, however they were split up and whatever noise comes first.
- Connecting can't set off a command that was cut short. Whatever bytes a handler was left holding, the next command that it finds is the hello. If the line loses some of the hello too, none of its bytes can complete any command but a hello.

**Where the proofs stop**
- They're about the bytes that the package writes and reads. They can't stop a program from using `Serial` itself, or a handler from misreporting its position.
- They go by the last acknowledgement and the layout, and not by where the arm has been knocked since, or what's really on the deck, in a well or in the tip.
- They start afresh at each `connect`, and don't cover when the handler acts.
- What a handler makes of a hello is proved of this package's frame reader, which the simulated handler uses. Real firmware has to keep to PROTOCOL.md.
- They judge frames by [wire_format.stet](wire_format.stet), a transcription of PROTOCOL.md, and take the checksum from Stet's CRC-32.
- They don't say that a call ever returns. That relies on the clock, and on the time limits of `Serial`'s operations.

## What's only tested
**That a good script finishes is only tested.** Runs on generated decks and steps are compared with a plain model, which also shows that no reply is lost on its way to the frame reader. Other tests connect straight after a cut command, put two runs on one line, and leave old replies on it. Telling those apart relies on a random 32-bit sequence number.

**The details of a refusal are only tested.** A model that tries every point of generated labware checks that a target refused as inside really could be, and checks each `reason` with its volume or room. Examples check the names in a refusal, which fault a `BadLayout` gives, and the default height of 1 mm.

**What a real tip would do is only tested.** Generated runs are replayed a nanoliter at a time, on a tip where what went in last comes out first. That checks that a well gets just the liquid that was asked for, and that a report's air is right.

**The rest of a report is only tested.** Examples check the words of reports and refusals, and whether a failed read or write is blamed on the line or on a cancel. So it's also only tested that a failed write of liquid leaves the volumes unknown. Generated knocks check where the arm was last seen, and so that the well that it really used is unknown.

**Damage and timing are only tested.** wire_format.stet and the checksum are compared with frames of each kind that were made in Python. The checksum catches any one or two flipped bits, and samples of a changed byte. A timeout is noticed within 100 ms, and a write that hangs is given up after 5 s.

**The code around the package is only tested.** Tests cover the simulated handler, `backoff.retry`, and this page's first script. The demo's provider runs on a pseudo-terminal, where a signal at each command gets a report within a second. A script checks that a program doesn't compile if it copies a run, clears its stop or reaches the layers below it.
