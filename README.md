# liquid_handler
A Stet package that drives a liquid handler over a serial line. It checks each target against the deck limits and the labware, counts volumes, retracts Z before X or Y moves, sends one command at a time, and stops the run with a report unless the arm is acknowledged where it should be. A simulated handler comes with it, for your tests.

## Try the demo
The demo fills a row of wells. Without hardware, run it against a stand-in, which needs Python:

    stet build src/demo/main.stet -o tmp/demo
    python3 src/demo/stand_in.py tmp/demo
    python3 src/demo/stand_in.py --drift 40 tmp/demo

The second run drifts, and ends with:

    demo: The run stopped while trying to move X and Y to (123.380, 61.240), because the arm is 0.120 mm from its target (123.380, 61.240, 80.100) on X. The arm was last seen at (123.500, 61.240, 80.100).

With a handler that speaks [PROTOCOL.md](PROTOCOL.md), run `tmp/demo /dev/ttyUSB0`. On Ctrl-C, SIGTERM or SIGHUP, the demo prints the report of a canceled run, and ends by that signal.

## Write a script
Add the package with `stet add DIR lab/liquid_handler`, and write `may use Clock, Random, tasks`, indented, below its line in your package.stet. Lengths are in millimeters and volumes in microliters, each with three decimal places. Z grows upward.

```stet
import lab/liquid_handler { Deck, Layout, Opening, Piece, Point, Position, Serial }

const deck = Deck {
  min: Position { x: 0, y: 0, z: 0 },
  max: Position { x: 400, y: 300, z: 120 },
  safe_z: 80,
  tolerance: 0.1,
}

const plate = Piece {
  name: "plate",
  min: Point { x: 100, y: 50 },  // the corners of its box
  max: Point { x: 227.76, y: 135.48 },
  top: 14.35,
  rows: 8,      // toward greater Y, from 1 to 26
  columns: 12,  // toward greater X, from 1 to 48
  a1: Point { x: 114.38, y: 61.24 },  // the center of well A1
  spacing: Point { x: 9, y: 9 },
  opening: Opening { x: 4.8, y: 4.8 },
  floor: 3.5,  // a Z, as the top is
  capacity: 300,
  starting_volumes: [("A1", 200)],  // Other wells start empty.
}

const layout = Layout { pipette_capacity: 1000, pipette_starting_volume: 0, pieces: [plate] }

fn transfer() {
  var handler = liquid_handler.connect(deck, layout: layout)
  handler.move_to_well("plate", "A1")
  handler.aspirate(50)
  handler.move_to_well("plate", "B3", height: 2)
  handler.dispense(50)
}
```

| Call | What it does |
|-|-|
| `connect(deck, timeout: 30s, layout: none)` | Starts a run and finds the arm. The timeout is for each command. It fails if the arm is more than the tolerance above the deck's top, and also more than the tolerance outside its limits in X or Y. |
| `handler.move_to(target)` | Goes up, across and down, or only up or down if X and Y stay the same. |
| `handler.move_to_well(piece, well, height: 1)` | Moves in the same way to the center of a well, such as B3 or B03, at a height above its floor. |
| `handler.aspirate(volume)`, `handler.dispense(volume)` | Moves liquid where the latest move left the tip. A run has to move first. |
| `handler.air_gap(volume)` | Lifts the tip from a well to the height at which it would travel, and draws air there. It needs a layout. See [Air gaps](#air-gaps). |
| `handler.run(steps)` | Checks a whole list of `:move_to(target)`, `:move_to_well(piece, well)`, `:move_to_well_at(piece, well, height)`, `:aspirate(volume)`, `:dispense(volume)` and `:air_gap(volume)` steps, each against what the earlier ones would leave, and only then takes them. |
| `handler.position()`, `.steps_done`, `.stop` | The last acknowledged position (none after a stop), the number of confirmed steps, and the report if the run has stopped. |
| `handler.pipette_volume()`, `.well_volume(piece, well)` | The liquid that each holds after the confirmed steps, even after a stop. If the run stopped on an aspiration, even of air, or a dispense that was or may have been carried out, the pipette and that well are unknown, and read as none. So is any well that the arm was last seen over. Reading a well that isn't in the layout fails with `Refused`. |

A call fails in one of five ways, and each prints as a sentence.
- `BadLayout`: `connect` sent nothing, because two pieces share a name, boxes or openings touch or cross, an opening reaches its box's side, a top is above the safe height, a floor isn't below its top, or a starting volume is too large, is for no such well or contradicts another.
- `OutsideDeck`: nothing was sent, and the run can go on.
- `NoMoveYet`: an aspiration, a dispense or an air gap, even of nothing, came before this run had a move confirmed. Nothing was sent, and the run can go on.
- `Refused`: a step doesn't fit the layout. Nothing was sent, no volume changed, and the run can go on. In a list, `step` is the number of the first step at fault, counting from 1. The two refusals above come first. `reason` is one of those in the table below.
- `Stopped`: the arm was off target or reported traveling low, no acknowledgement came, the handler rejected the command, the line failed, the task was canceled, or `connect` found the arm above and outside the deck. Every later call fails with the same report. The report says whether liquid did move, or may have. Its `air` is the most air that the tip may hold, and unless that's zero, it says to clear the tip. See to the handler, and then `connect` again. That needs no restart, even if the line lost the end of a command.

| `reason` | Why |
|-|-|
| `:unknown_well` | The layout has no such piece or well. |
| `:inside_labware` | A point within the tolerance of the target, named or not, is inside a piece. A piece is solid from its top downward, except for its wells. Touching it is allowed. |
| `:not_at_well` | Liquid would move or air be drawn, even none, and the latest move's target isn't at least the tolerance inside a well's opening in X and Y. With no layout, any air gap after the first move gets this. |
| `:above_well` | An aspiration's target isn't below the top. A dispense may be at any height. |
| `:overdraws`, `:overfills` | The `:well` or the `:pipette` would go below empty or above its capacity. It has which (the well, if both), the volume asked for, and the volume or room that there is. Air takes up room in the pipette. |
| `:beyond_one_command` | A dispense and the air that it would push out come to more than a frame can hold, which is about 2 L. |

The layout is optional. Without one, no well is known, nothing is solid, no volume is counted, and liquid moves at any target.

Every command after connecting counts as a side effect, so by default `backoff.retry` won't repeat a script that has sent one. `backoff.retry_any_failure` would, and could dispense twice.

The package reaches the device through its `Serial` port, which your program provides and opens. Copy [src/demo/device.stet](src/demo/device.stet), change its import to `lab/liquid_handler`, and call your script as [src/demo/main.stet](src/demo/main.stet) does.

**Keep the demo's `run_until_signal` in your own program.** The package doesn't catch signals. So without it, Ctrl-C, SIGTERM or SIGHUP ends your program with no report, even though the handler may have carried out a dispense.

## Air gaps
Thin liquids drip as the tip crosses the deck. To stop that, draw a little air after the liquid:

```stet
handler.move_to_well("plate", "A1")
handler.aspirate(50)
handler.air_gap(10)  // Z to 80.1, and aspirate 10
handler.move_to_well("plate", "B3")
handler.dispense(50)  // sent as 60, and the well gets 50
```

The tip has to be at a well, at any height, and where it's lifted to counts as the latest move's target. Air changes no reading of a well or of the pipette. Air gaps in a row add up, and the next dispense, even of nothing, pushes the air out in the same command as its liquid. If you aspirate after an air gap, that liquid comes out first, and the air goes with the dispense that takes the last of it.

## Limits
- A command is never sent again after a lost acknowledgement. The run stops, and its report says that the command may have been carried out.
- A stopped run sends no emergency stop, and doesn't lift the arm. A move that's under way may still finish.
- There's no extra check of the position before liquid moves. An arm that's knocked while idle takes its next command, even a dispense, before the run stops.
- Volumes are counted, and not measured. Each run starts from its layout's, so give the true ones when you connect again after a stop.
- A new run takes the tip to hold no air. If an earlier run left an air gap, clear the tip first, or a dispense will fall short by that much. A stop's report gives the amount, but only for that run's own air gaps.
- The tip is taken to be a point. To allow for its width, make the openings narrower and the boxes larger.
- Keeping a second program off the device is your job, and the demo's provider doesn't lock it. A second program's hello stops the first run partway, and the second goes on with whatever the pipette holds.

## Test a script
A test that says `with liquid_handler` gets a simulated handler, and reaches it as `Serial`. Time is simulated, so a day of lag and timeouts takes about a second. [Very long tests](#very-long-tests) need one more line.

```stet
test "the transfer survives a slow handler" with liquid_handler {
  Serial.lag = 10s
  transfer()
  expect Serial.transfers.last() == :dispensed(50, Position { x: 132.38, y: 70.24, z: 5.5 })
}

test "a drifting arm is stopped before it dispenses" with liquid_handler {
  Serial.drift = Position { x: 0.02, y: 0, z: 0 }
  expect transfer() fails liquid_handler.Stopped { cause: :off_target(_), .. }
  expect Serial.held == 50
}

test "a lost acknowledgement stops the run" with liquid_handler {
  Serial.drop_acknowledgement(after: 4)
  expect transfer() fails liquid_handler.Stopped { command: :aspirate(50), .. }
}

test "an arm that dips while it crosses the deck stops the run" with liquid_handler {
  Serial.report_position(Position { x: 10, y: 20, z: 30 }, after: 2)  // after the hello and the lift
  expect transfer() fails liquid_handler.Stopped { cause: :low_travel(_), .. }
}
```

It knows nothing of your layout, so if the pipette starts with liquid, say `with Serial = SimulatedHandler.new(held: 30)`. Nor can it tell air from liquid, so its `held` and `transfers` include air gaps. It can also be knocked aside, restarted, unplugged or given noise. [liquid_handler.fakes](liquid_handler.fakes) describes each of those, and what it records. It acknowledges where the arm is when the command's lag ends, so a knock from another task during the lag shows in that command.

### Very long tests
A run reads the line at least every 100 ms while it waits, and Stet limits how often a test may wait. So a test's lag and timeouts can add up to about 40 hours, counting half a second more for each command. That's enough to fill a plate of 26 by 48 wells, one at a time, at a lag of 10 s.

Beyond that, it fails with "it doesn't end, or needs set_time_limit to run this long: its tasks waited 5 million times". That needn't mean a race, whatever the advice below it says. To lift the limit, begin the test with `set_time_limit`, which takes the real time that it may run for:

```stet
test "a very slow handler fills the plate" with liquid_handler {
  set_time_limit(120s)
  Serial.lag = 29s
  fill_plate()  // your own script
}
```

## What's proved
These hold within one run, for any script and whatever the line answers. The *travel height* is the safe height plus the tolerance, or the latest target's height if that's greater, up to the deck's top.

**Safety**
- No command moves X or Y unless the last acknowledged Z is at or above the safe height.
- A command is sent only once the one before it has been acknowledged within tolerance of its target on every axis, including the axes that it didn't move. When `move_to` succeeds, the arm was acknowledged within tolerance of the position that you gave.
- A target outside the deck limits is refused before anything is sent, even if it's the last of a list. No other target is refused as outside, and no command has a coordinate outside the limits.
- That refusal gives the first such target, its first axis that's outside, and that axis's limits. Those details aren't proved for a named move whose Z is beyond a frame's range.
- If a position report is found for the X and Y move that's under way, and it's below the safe height, the run stops with that position, whatever follows. No other position report stops a run.
- No command lowers the arm by more than the tolerance while it's more than the tolerance outside the deck in X or Y. That goes by where it was found, or last told to be.
- Once its hello is acknowledged, `connect` fails only if the arm is more than the tolerance both above the deck's top and outside it in X or Y. The report has its position.
- Liquid moves only if this run's latest move succeeded, and the last acknowledgement is within tolerance of the position that you gave it, or that an air gap lifted it to.
- An aspiration, a dispense or an air gap before the first move is refused with nothing sent, and so is a list that begins with one. No other call gets that refusal.

**Labware and volumes,** in a run that has a layout
- A layout is refused, with nothing sent, exactly when it has one of the faults listed under `BadLayout`.
- No command sends the tip into labware, even if it stops a whole tolerance off target. X and Y move only at a height that clears every top, and Z moves only to a target that's at least the tolerance above each piece, beside it or inside one of its wells.
- A named move goes to that well's center, at its height above the floor.
- Liquid moves only at a well, and is drawn only if the move's target is below the top. The tip itself may be up to a tolerance higher.
- No command takes a well or the pipette below empty or above its capacity.
- The volumes start as the layout gives them. Each confirmed aspiration or dispense moves its volume between the pipette and the well at the tip, and nothing else changes them. So their total stays the same.
- If the run stopped on an aspiration, even of air, or a dispense, the pipette and the well at the tip read as unknown. So does any well whose opening, edges included, holds the X and Y where the report says that the arm was last seen. The exception is when the report gives a rejection that isn't a hardware fault. Every other reading is as counted.
- A step is `Refused` only if its well is unknown, or if it would break one of these rules on labware, liquid or air. Nothing is then sent or changed. A list is refused with the number of its first such step, going by what the earlier ones would leave.

**Air gaps**
- Air is drawn only at a well, and only once the tip is acknowledged at or above the safe height. An air gap changes no counted volume, and the liquid and the air together never exceed the pipette's capacity.
- A dispense is sent as its volume plus the air that it pushes out, and is refused if no frame can hold that. A gap goes out with the first dispense that leaves no more liquid in the pipette than there was when the gap was drawn.
- A run's count of air starts at zero, and only an air gap adds to it. So until there's been one, each dispense is sent with just the volume that you gave.
- When a step stops a run, the report's `air` is all that the confirmed steps left. If the run stopped on an air gap's aspiration, that air is added, unless the report gives a rejection that isn't a hardware fault.

**Steps**
- A call sends its steps once each and in order, and nothing else. A move is Z to the travel height, across, and Z to the target, or just the last if X and Y stay the same. An aspiration or a dispense is one frame, with the volume that you gave, and any air that the dispense pushes out. An air gap is Z to the travel height, and an aspiration of its volume.
- When a call succeeds, all of its steps were sent and acknowledged within tolerance. Whether or not it succeeds, `steps_done` grows by the number that were. So the step that stopped a run isn't counted, even if it moved liquid.
- A run stops only if the line fails, the task is canceled, or a command is rejected, times out, ends off target or is reported traveling low. It then sends nothing more, and every call fails with the same report.
- The report names the command. For a rejection, a timeout, a miss or low travel it gives that cause, and for a miss also the axis, the target and the acknowledged position.

**Replies**
- An acknowledgement is taken only from bytes that came over the line as one whole frame, with a matching checksum and the latest command's sequence number.
- The first acknowledgement or rejection that's found for a command settles it, whatever follows, unless low travel came first. Every kind of rejection stops the run.
- No read begins once the clock shows that the command's timeout has passed, whatever the handler has sent meanwhile. Nor does a command time out sooner. The time is counted from just after its write.

**Frames**
- Commands and replies are encoded byte for byte as PROTOCOL.md says, and no other bytes decode as one. So encoding and decoding gives the same command or reply.
- The frame reader returns the first whole frame in the bytes that it's been given, however they were split up and whatever noise comes before it.
- Connecting can't set off a command that was cut short. Whatever bytes a handler was left holding, the next command that it finds is the hello. If the line loses some of the hello too, none of its bytes can complete any command but a hello.

## Where the proofs stop
- They're about the bytes that the package writes and reads. They can't stop a program from using `Serial` itself, or a handler from misreporting its position.
- They go by the last acknowledgement, and not by where the arm has been knocked since.
- "The well at the tip" is the one that the latest move asked for. If a knocked arm moves liquid at another well, that well is only unknown if the arm was last seen over it. So its reading is wrong if none of the command's replies arrived.
- They go by the layout, and not by what's really on the deck, in a well or in the tip. An aspiration from above the liquid's surface is counted as liquid, and is never in a report's `air`.
- Low travel is only noticed if the handler reports it, and that report arrives undamaged and before the acknowledgement. Straying sideways during a Z command is only noticed if the arm ends off target.
- They start afresh at each `connect`, which accepts an arm that's outside the deck unless it's also too high. The first move takes it to the travel height where it stands, and brings it in.
- They don't cover when the handler acts. A command that reached it whole may still be under way when you connect again.
- What a handler makes of a hello is proved of this package's frame reader, which the simulated handler uses. Real firmware has to keep to PROTOCOL.md.
- They judge frames by [wire_format.stet](wire_format.stet), a transcription of PROTOCOL.md, and take the checksum from Stet's CRC-32.
- They don't say that a call ever returns. That relies on the clock, and on the time limits of `Serial`'s operations.

## What's only tested
- That wire_format.stet and the checksum match PROTOCOL.md, against a frame of each kind that was made in Python.
- That the checksum catches damage: any one or two bits, and samples of a changed byte.
- That no reply is lost between the line and the frame reader, and so that a sound handler finishes a script. That's compared with a plain model, on generated decks and steps.
- That `connect` succeeds straight after a cut command, on the simulated handler and on the demo's stand-in.
- That a target is refused as inside labware only if some point within tolerance of it really is, and which `reason`, names and volumes a refusal gives. The reason, and the volume or room, are compared with a model that tries every point, on generated labware.
- That the air that's added to a dispense leaves the well with just the liquid that was asked for. The commands of generated runs are replayed, a nanoliter at a time, on a tip where what went in last comes out first. The air in a stop's report is compared with that tip's too.
- Which fault a `BadLayout` names, and that `move_to_well` goes 1 mm above the floor if it's given no height.
- That a timeout is noticed within 100 ms, and that a write that hangs is given up after 5 s.
- That a failed write is reported as a failed line or a cancel, and so that the volumes read as unknown if it was an aspiration or a dispense.
- The words of the reports and refusals, and whether a failed read is blamed on the line or on a cancel.
- Where a report says that the arm was last seen, and so that the well that a knocked arm really used is unknown. The readings after generated knocks are compared with what the simulated handler moved.
- That `backoff.retry` doesn't repeat a script that has sent a command after connecting.
- Two runs on one line, and replies left over from an earlier run. Telling those apart relies on a random 32-bit sequence number.
- That a program doesn't compile if it copies a run, clears its stop or reaches the layers below it.
- The simulated handler, and the demo's provider on a pseudo-terminal, where a signal at each command gets a report within a second. Nothing has been run on real hardware.

## What's checked at run time
A `Deck` whose limits contradict each other, a number beyond a frame's range (about 2 km, or 2 L in one command), a negative volume, or a `Piece` with too many rows or columns, none, or an opening of no width, is caught by the compiler or by a panic where you make the value.
