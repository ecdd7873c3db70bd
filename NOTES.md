# Notes

## Open questions
- Should a report's air include an aspiration that may have missed the liquid? If the arm is knocked 50 mm up and aspirates 50, the tip gets air, and the report says that the command was carried out, with the pipette unknown. Its air leaves those 50 out, since "a drawing of air" is taken to mean an air gap's (rule 19). Otherwise every aspiration whose acknowledgement is lost would have to count as air too.

## Rules that must always hold
1. The arm never travels sideways while it's low. No command that moves X or Y is sent unless the last acknowledged Z is at or above the safe height.
2. Nothing is done from the wrong place. A command is sent only after the previous move's acknowledged position is within tolerance of its target on every axis.
3. A target outside the deck limits is refused before anything is sent.
4. The handler is told what the script meant. Encoding a command into a frame and decoding the frame gives the same command.
5. Once something goes wrong, the run stops with a report and sends nothing more, so no liquid is drawn or dispensed twice. The report says if liquid did move, or may have.
6. A damaged, stale or missing reply is never taken for an acknowledgement. Nor is one that follows a rejection.
7. No step is skipped, repeated or taken out of order, even one that changes nothing. A call that succeeds has had every step confirmed.
8. Nothing that the handler sends can keep a command waiting past its timeout.
9. Connecting never moves the arm or any liquid, whatever an earlier run left on the line. A command whose end was lost is never carried out, and doesn't keep the next hello from being heard.
10. Liquid moves only at a position that this run's script asked for, going by the last acknowledgement. An air gap asks for the position that it lifts the tip to.
11. The arm is never told to go down by more than the tolerance while it's more than the tolerance outside the deck in X or Y.
12. Once the handler has reported low travel, the run sends nothing more.
13. The tip is never sent into labware, even if it stops a whole tolerance off target.
14. No command overdraws or overfills a well or the pipette, going by the layout.
15. Unless one is unknown, the volumes add up to what the run began with.
16. Air is never counted as liquid. An air gap changes no reading, and a well gets the volume that a dispense asked for.
17. A script with no air gap sends the commands that it would if air gaps didn't exist.
18. If liquid may have moved unconfirmed, the well where the tip was last seen reads as unknown.
19. A stopped run's report never gives less air than the run may have left in the tip.
20. The simulated handler acknowledges where the arm is when the command ends.

## Other rules
- The deck limits and the tolerance include their ends. One tolerance applies to each axis separately.
- A deck needs `min.z <= safe_z` and `safe_z + tolerance <= max.z`.
- The arm retracts to the safe height plus the tolerance, so that stopping slightly short still leaves it safe. If it's already higher it keeps its height, up to the deck's limit.
- A Z command precedes every travel, even if the arm was last seen high enough.
- If connecting succeeds, the position that it found counts as the first target, even if it's outside the deck. The first move to another X or Y takes the arm to the travel height where it stands, and brings it in.
- An axis that a command doesn't move is compared with where it was last told to be, so drift is caught once it adds up. Aspirations and dispenses are checked in the same way. An arm that's knocked while idle is only noticed at its next acknowledgement.
- Connecting is allowed after a run has stopped. It sends only a hello, and it ends any earlier run on that handler.
- A position report never counts as an acknowledgement. A timeout is counted from just after the command's write, which may itself take 5 s, and may be noticed up to 100 ms late.
- Low travel stops the run as soon as it's reported, with no wait for the move to end, and no tolerance below the safe height. A report that comes after its move's acknowledgement is ignored, since that move is no longer under way.
- If the caller's own deadline passes during a write, the report blames the line, and not a cancel.
- The demo takes a closed pipe on its output as it does a signal. If a signal comes while it opens the device, it reports a canceled hello. If one comes after the last acknowledgement, there's no report, but it still ends by that signal. Under nohup, it goes on ignoring SIGHUP.
- A stopped run's report comes before any refusal, and a target outside the deck comes before liquid or an air gap that's too early. A move to where the arm already is counts as the run's first move.
- A refusal or a miss names the first axis that's at fault, in the order X, Y, Z.
- Without a layout, the package doesn't track how much the pipette holds, and it reads as unknown. The handler rejects too large a volume, and that stops the run.
- A layout's refusal gives its first fault: the pipette's, and then each piece's in order. Names are compared exactly, and case matters.
- A layout that gives one well two different starting volumes, as "B3" and "B03" could, is refused.
- An opening's widths are more than zero. A piece with one column ignores its spacing in X, and one with one row its spacing in Y. Any other spacing has to be more than the opening's width.
- Labware may reach outside the deck, but a move to a well out there is refused as outside the deck. If a move's height takes its Z beyond a frame's range, that refusal shows the end of the range.
- A well's number may have any number of leading zeros. A refusal prints a known well without them.
- In a list, a target outside the deck, named or not, and then liquid or an air gap that's too early, come before the layout's refusals, whichever step they're at. Those two have no step number, and nor has the refusal of a single call.
- A target that's within tolerance of two pieces' solids is refused as inside the first in the layout.
- Every rejection but a hardware fault means that no liquid moved. After any other stop on an aspiration or a dispense, even of nothing, the pipette, that well and any well that the arm was last seen over read as unknown.
- Each run starts from its own layout's volumes and with no air, whatever an earlier run moved.
- An air gap is one step of two commands, even if it's of nothing or the tip is already high enough: Z to the travel height, and an aspiration. A stop on the first is like one in a move, and a stop on the second like one on any aspiration.
- An air gap that isn't at a well is refused for that, before its volume is looked at.
- A dispense and its air go in one command, so it's refused if together they're beyond a frame's range. That comes after its other refusals.
- A report's air includes what an unconfirmed dispense would have pushed out, even if that dispense was acknowledged off target.
- A stop's report gives the command as it was sent, so a dispense's volume there includes its air.
- The simulated handler records a transfer, and the lowest travel, where the arm is when the command arrives. A knock during the lag changes only its replies.
- It notices a knock at the next read or write. If the line is left alone from a knock until after the lag has ended, it can't tell which came first, and takes the knock to be later. In a run that `simulate` has varied, it takes the knock to be earlier.
