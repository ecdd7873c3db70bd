# Notes

## Open questions
- **Should a lost acknowledgement be retried?** The spec lets a command go out only after the previous move was acknowledged, and a repeat or a position query would be such a command. So nothing is ever sent again: the run stops, and the report says that the command may have been carried out.
- **Should a stopped run send an emergency stop or lift the arm?** For the same reason it sends nothing. A move that's already under way may still finish.

## Rules that must always hold
1. The arm never travels sideways while it's low. No command that moves X or Y is sent unless the last acknowledged Z is at or above the safe height.
2. Nothing is done from the wrong place. A command is sent only after the previous move's acknowledged position is within tolerance of its target on every axis.
3. A target outside the deck limits is refused before anything is sent.
4. The handler is told what the script meant. Encoding a command into a frame and decoding the frame gives the same command.
5. Once something goes wrong, the run stops with a report and sends nothing more, so no liquid is drawn or dispensed twice.
6. A damaged, stale or missing reply is never taken for an acknowledgement.
