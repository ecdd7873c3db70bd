# Reviews

## 2027-01-07, at 80ddce5
**No bug found.**

### What I tried
- README.md's examples, in a new project that imports the package and copies the demo's provider.
- 1,800 generated calls and lists, against a model written apart in Python. Every command, refused step and final volume matched. They mixed air gaps with later aspirations, and had volumes of 0 and 0.001, no tolerance, a top at the safe height, negative X and a pipette that starts with liquid.
- Odd well names, the largest heights and volumes, timeouts at their edge, stops in both halves of an air gap, and a second run on the line.
- The built demo on a pseudo-terminal, with stale, doubled, noisy and byte-by-byte replies, endless reports and noise (each timed out at 5.00 s), a terminal left in odd modes, a link to it, and a plain file in its place.
- 243,360 steps on 40 of the largest plates. That took 0.3 s as one list, and 12 s as lists of five. The cost of a list grows with the number of wells in use, but was still only 0.24 ms.

### For the owner to decide
None of these breaks a stated rule, but each could hurt a user. The worst is first. They use README.md's deck and plate.

1. **Should a new run be able to start with air in the tip?** Aspirate 100, draw an air gap of 10, and lose an acknowledgement on the way to A2. Connect again with the true volumes, and dispense 100 at A2. It's sent as 100, so the well gets 90 and reads 100, with no warning. The pipette reads 0, and dispensing its last 10 is refused. README.md says to clear the tip first, but the report doesn't mention the air, and a script can neither read it nor put it in a layout.
2. **Should the well that really got the liquid read as unknown?** Move to A2 with 100 in the pipette, knock the arm 9 mm in X, and dispense 50. The run stops, and the acknowledgement is at the center of A3, where the liquid went. A2 reads as unknown, but A3 reads 0.
3. **Should an aspiration have to be a tolerance below the top?** With 20 in A1, a move there at a height of 10.849 and an aspiration of 20 succeed, though the tip is acknowledged at Z 14.449 and the top is 14.35. That draws air, and the pipette reads 20. The same goes for any height above the liquid, whose level the package doesn't know.
4. **Should the demo catch Ctrl-C?** Scripts are meant to start from it. SIGINT, SIGTERM or SIGHUP during a dispense ends it with no report, so nothing says that the dispense may have been carried out.
5. **Should more signs of low travel stop a run?** It goes on if the low report has one bit damaged, or comes just after the acknowledgement. It also goes on after a report of (119, 61.24, 6), inside the wall beside A1, during the lift from A1.
6. **Should the refusal of an air gap say that it needs a layout?** Without one, at the center of a well, it says "liquid moves only at a well, and the tip isn't over any labware". That sends the author to check the position.
7. **Is NOTES.md's first open question answered as you want?** After "aspirate 100, air gap 10, aspirate 50", dispenses of 30 and 20 are each sent as 30. The ticket's words would give 40 and 20. I think that the package is right, since the well would otherwise get 10 too much.
