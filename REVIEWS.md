# Reviews

## 2027-01-07, at 80ddce5
**No bug found.**

### What I tried
- README.md's examples, in a new project that imports the package and copies the demo's provider.
- 1,800 generated calls and lists, against a model written apart in Python. Every command, refused step and final volume matched. They mixed air gaps with later aspirations, and had volumes of 0 and 0.001, no tolerance, a top at the safe height, negative X and a pipette that starts with liquid.
- Odd well names, the largest heights and volumes, timeouts at their edge, stops in both halves of an air gap, and a second run on the line.
- The built demo on a pseudo-terminal, with stale, doubled, noisy and byte-by-byte replies, endless reports and noise (each timed out at 5.00 s), a terminal left in odd modes, a link to it, and a plain file in its place.
- 243,360 steps on 40 of the largest plates. That took 0.3 s as one list, and 12 s as lists of five. The cost of a list grows with the number of wells in use, but was still only 0.24 ms.

### For the owner to decide
None of these breaks a stated rule, but each could hurt a user. The worst is first. They use README.md's deck and plate.

1. **Should a new run be able to start with air in the tip?** Aspirate 100, draw an air gap of 10, and lose an acknowledgement on the way to A2. Connect again with the true volumes, and dispense 100 at A2. It's sent as 100, so the well gets 90 and reads 100, with no warning. The pipette reads 0, and dispensing its last 10 is refused. README.md says to clear the tip first, but the report doesn't mention the air, and a script can neither read it nor put it in a layout.
2. **Should the well that really got the liquid read as unknown?** Move to A2 with 100 in the pipette, knock the arm 9 mm in X, and dispense 50. The run stops, and the acknowledgement is at the center of A3, where the liquid went. A2 reads as unknown, but A3 reads 0.
3. **Should an aspiration have to be a tolerance below the top?** With 20 in A1, a move there at a height of 10.849 and an aspiration of 20 succeed, though the tip is acknowledged at Z 14.449 and the top is 14.35. That draws air, and the pipette reads 20. The same goes for any height above the liquid, whose level the package doesn't know.
4. **Should the demo catch Ctrl-C?** Scripts are meant to start from it. SIGINT, SIGTERM or SIGHUP during a dispense ends it with no report, so nothing says that the dispense may have been carried out.
5. **Should more signs of low travel stop a run?** It goes on if the low report has one bit damaged, or comes just after the acknowledgement. It also goes on after a report of (119, 61.24, 6), inside the wall beside A1, during the lift from A1.
6. **Should the refusal of an air gap say that it needs a layout?** Without one, at the center of a well, it says "liquid moves only at a well, and the tip isn't over any labware". That sends the author to check the position.
7. **Is NOTES.md's first open question answered as you want?** After "aspirate 100, air gap 10, aspirate 50", dispenses of 30 and 20 are each sent as 30. The ticket's words would give 40 and 20. I think that the package is right, since the well would otherwise get 10 too much.

## 2027-01-07, second review, at c0a9c8c
**One minor bug, in the simulated handler.** I found none in the code that drives a real one.

### Bug: with lag, a long and sound script fails its test
**Input.** In a project that imports the package, take the demo's deck and trough, and this test:

```stet
const dense = Piece {
  ..plate,  // the demo's
  rows: 26,
  columns: 48,
  a1: Point { x: 111, y: 57.87 },
  spacing: Point { x: 2.25, y: 2.25 },
  opening: Opening { x: 1.7, y: 1.7 },
}

test "the largest plate is filled by a slow handler" with liquid_handler {
  Serial.lag = 10s  // as in README.md
  given = Layout { pipette_capacity: 1000, pieces: [trough, dense] }
  var handler = liquid_handler.connect(deck, layout: given)
  for row in "ABCDEFGHIJKLMNOPQRSTUVWXYZ".chars {
    for column in 1..=48 {
      handler.move_to_well("trough", "A1")
      handler.aspirate(1)
      handler.move_to_well("plate", "{row}{column}")
      handler.dispense(1)
    }
  }

  expect handler.well_volume("plate", "Z48") == 1
}
```

**The right answer.** It passes, as it does with no lag. Each of its 9,985 commands is well within the timeout, and README.md says that "lag and timeouts cost nothing".

**What happened.** It fails with "it doesn't end, or needs set_time_limit to run this long: its tasks waited 5 million times", and advice to look for a race. That happens once a test's lag adds up to about a day, so the same script passes at a lag of 5 s. It also passes if it begins with `set_time_limit(120s)`, which README.md doesn't mention.

### What I tried
The first review covered scripts, geometry and damaged replies, so I looked at the simulated handler, tasks and the ways that a run can be interrupted.
- A script with an air gap, cut off by a deadline at each of 1,800 milliseconds, canceled by another task at 600 moments, and given a restart, an unplugging or noise at 260 moments each. Then the same under `simulate`, with a reconnection and without. Every known reading matched what the simulated handler had really moved.
- `backoff.retry` around a script in a child task, an isolated call or a time limit. It never repeated a transfer.
- As an importer: two handlers at once, a provider that wraps another, odd piece names, odd lags, and `stet release`. The package's own release passes too.
- 7,000 pieces, with a list for each and 7,000 air gaps at different levels. That took under 2 s, and the last dispense had the right air.
- The built demo on a pseudo-terminal that echoes, loops back, holds its output, hangs up or restarts, with the demo suspended, with two demos at once, and with a pipe or a folder as the device. In 36 runs whose lag was within 2 ms of a read's time limit, no reply was lost.

### For the owner to decide
These are in addition to the first review's seven. None breaks a stated rule. The worst is first.

8. **Should README.md's example connect inside `transfer()`?** Call it seven times, and all seven succeed. They draw 350 from a well that had 200, and put 350 in one that holds 300. Each call starts a new run from the layout's volumes, as "Limits" says, but scripts will copy the example's shape, and it turns off the checks on volume between transfers.
9. **Should the demo keep a second program off the device?** Start a second demo when the first has filled two wells. The first stops. The second draws 600 on top of the 500 that's left, which the stand-in allows, and ends with success. A1 and A2 get 100 each, and it counts 50.
10. **Should the arm's position be checked before it goes down?** After an air gap at A1, knock the arm 4.5 mm in X, and move to A1 again. That's a lone Z command, so the tip is driven to (118.88, 61.24, 4.5), almost 10 mm into the wall, before the run stops. The first review's question 2 has the same gap for a dispense.
11. **Should the protocol have a halt?** If the arm is reported at Z 5 while it crosses the deck, the run stops at once, but nothing tells the handler, and the arm goes on to the plate.
12. **Should a knock during the simulated handler's lag show in that command's acknowledgement?** With a lag of 2 s, knock the arm 9 mm from another task, 1 s into an aspiration. The aspiration succeeds, and `handler.position()` is 9 mm from `Serial.position()`. A real handler would acknowledge where the arm came to rest, so the test passes where the real run would stop.
13. **Should the demo put a terminal's modes back?** Given `/dev/tty` in place of `/dev/ttyUSB0`, it ignores Ctrl-C, times out, and leaves the user's terminal with no echo and no Ctrl-C.
