# Notes

## Rules that must always hold
1. The arm never travels sideways while it's low. No command that moves X or Y is sent unless the last acknowledged Z is at or above the safe height.
2. Nothing is done from the wrong place. A command is sent only after the previous move's acknowledged position is within tolerance of its target on every axis.
3. A target outside the deck limits is refused before anything is sent.
4. The handler is told what the script meant. Encoding a command into a frame and decoding the frame gives the same command.
5. Once something goes wrong, the run stops with a report and sends nothing more, so no liquid is drawn or dispensed twice. The report says if liquid did move, or may have.
6. A damaged, stale or missing reply is never taken for an acknowledgement. Nor is a position report, or a reply that follows a rejection.
7. No step is skipped, repeated or taken out of order, even one that changes nothing. A call that succeeds has had every step confirmed.
8. Nothing that the handler sends can keep a command waiting past its timeout.
9. Connecting never moves the arm or any liquid, whatever an earlier run left on the line. A command whose end was lost is never carried out, and doesn't keep the next hello from being heard.
10. Liquid moves only at a position that this run's script asked for, going by the last acknowledgement. An air gap asks for the position that it lifts the tip to.
11. The arm is never told to go down by more than the tolerance while it's more than the tolerance outside the deck in X or Y.
12. Once the handler has reported low travel, by however little, the run stops without waiting for the move to end.
13. The tip is never sent into labware, even if it stops a whole tolerance off target.
14. No command overdraws or overfills a well or the pipette, going by the layout.
15. Unless one is unknown, the volumes add up to what the run began with.
16. Air is never counted as liquid. An air gap changes no reading, and a well gets the volume that a dispense asked for.
17. If liquid may have moved unconfirmed, the pipette, the well that was meant and any well that the arm was last seen over read as unknown. That's after any stop on an aspiration or a dispense, even of air or of nothing, but for a rejection that isn't a hardware fault. A stop in a move, or in an air gap's lift, leaves every reading known.
18. A stopped run's report never gives less air than the run's air gaps may have left in the tip. So it includes what an unconfirmed dispense would have pushed out, even one that was acknowledged off target. It counts only air gaps, and never an aspiration that may have missed the liquid.
19. The simulated handler acknowledges where the arm is when the command ends.

## Other rules
**The deck and the layout**
- The deck limits and the tolerance include their ends. A deck needs `min.z <= safe_z` and `safe_z + tolerance <= max.z`.
- An axis that a command doesn't move is compared with where it was last told to be, or else where `connect` found it. So drift is caught once it adds up, even by an aspiration or a dispense.
- A move to where the arm already is counts as a run's first move.
- Names are compared exactly, and case matters. A well's number may have any number of leading zeros, and a refusal prints a known well without them.
- A piece with one column ignores its spacing in X, and one with one row its spacing in Y.
- Labware may reach outside the deck, but a move to a well out there is refused as outside the deck. If a move's height takes its Z beyond a frame's range, that refusal shows the end of the range.
- Without a layout, the handler is left to reject too large a volume, and that stops the run.

**Which fault is named, if there are several**
- A stopped run's report comes first, then `OutsideDeck`, then `NoMoveYet`, and then `Refused`. In a list, that holds whichever steps they're at. Only a list's `Refused` has a step number.
- A step that isn't at a well is refused for that before its volume is looked at, and `:beyond_one_command` comes after a dispense's other refusals.
- A refusal or a miss names the first axis that's at fault, in the order X, Y, Z.
- A target that's within tolerance of two pieces is refused as inside the first in the layout.
- A layout's refusal gives the pipette's fault first, and then each piece's in order.

**Reports**
- A report gives the command as it was sent, so a dispense's volume there includes its air.
- If the caller's own deadline passes during a write, the report blames the line, and not a cancel.
- The demo takes a closed pipe on its output as it does a signal. If a signal comes while it opens the device, it reports a canceled hello. If one comes after the last acknowledgement, there's no report, but it still ends by that signal. Under nohup, it goes on ignoring SIGHUP.

**The simulated handler**
- It records a transfer, and the lowest travel, where the arm is when the command arrives. A knock during the lag changes only its replies, and never a position that a test gave to `report_position`.
- It notices a knock at the next read or write. If the line is left alone from a knock until after the lag has ended, it can't tell which came first, and takes the knock to be later. In a run that `simulate` has varied, it takes the knock to be earlier.
