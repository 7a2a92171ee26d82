# Reviews

## 2027-01-09, at bd94575
**No bug was found.**

### What was tried
- A program that imports the package by `stet add`. README.md's first example prints what it says, and the demo and test/full_size.stet run.
- 270,000 questions on 4,500 random ships, against a separate model that reads the raw tables and measures turns in exact fractions. It compared the number of stray passes, the worst-case verdict and best headings, the sector, and the advice with and without a figure. The only differences were 57 choices between turns whose lengths are within 10⁻¹² degrees (see 4 below).
- Those ships had one to 100 headings, wide gaps, up to 130 winds, many ties, stray passes, repeated names, fresh intervals from 1 to 255, and saving and loading between cases. The headings included one float either side of the grid's, −0, 360, −10⁻²⁰ and ±10³⁰⁰. The figures included a margin's exact value.
- Grids of 3,600 to 360,000 headings. The time grew in step, to a second for building, loading and asking.
- A slip put into a scratch copy, by which `add` left the index changed when `report` failed. The prover refused it.

### For the owner to decide
README.md or NOTES.md names each of these, so none is counted as a bug. Each was seen. The winds are 10, 20, 30 and 40 and the headings are every 30°, unless it says otherwise.

1. **A slight dip can send the ship nearly all the way round, or leave it short of enough.** This is NOTES.md's open question. Take headings every 1°, winds every 0.5, a wind of 15, and 5 as enough. The limit is 19 at 1°, 30 at 2° and 19.5 elsewhere. From 0°, the advice is to turn **−358°**, though +2° gets there and never has less than 4 to spare, against 4.5 now. With 19.5 at 0°, 19 at 1° and 359°, and 30 elsewhere, the advice is to **stay**. The ticket's words alone give +2° both times. Should a turn for enough be allowed through any heading that holds?
2. **A ship with exactly enough, in decimals, can be told to turn.** The limit is 40 at 180° and 20 elsewhere. At 0°, in a wind of 15.3 and with 4.7 as enough, the advice is to turn **180°**, since `extra_wind` is 4.699999999999999. A round figure meets it too: a limit of 8.2 in a wind of 3.2 is short of 5. That follows the ticket's definition, but a display that rounds would show "4.7 to spare" beside the turn. Should the comparison allow for rounding?
3. **Worse weather can turn the alarm off.** With a limit of 10 everywhere, a wind of 40 is `:loses_position`, and 41 is `:not_simulated`, with no case named. Neither approves, but a display that only sounds for `:loses_position` goes quiet as the storm grows. Should weather beyond a known failure lose position?
4. **Rounding can decide a tie, for the lower limit.** Take headings every 7.2°, with a limit of 40 at 7.2°, 30 at 352.8° and 20 elsewhere. From 0°, in a wind of 15 and with 10 as enough, the advice is −7.199999999999989° to 352.8°. The ticket's tie-break gives +7.2°, with 10 more to spare. Should turns that close count as equal?
5. **A heading that's wrapped can miss its own run.** On that grid, with a limit of 40 at 7.2° and 10 elsewhere, 7.2° holds in a wind of 15, but 367.2° loses position. With 20 elsewhere, 367.2° is told to turn 10⁻¹⁴ degrees. It errs on the safe side, but is a false alarm.
6. **A failure between two headings that pass is approved.** A ship whose real limit is 40 at 0° and 30°, but 10 between them, is told that 15° holds in a wind of 35. Sectors and turns cross such a gap too. The table can't show it, and README.md warns of it. Should a caller be able to ask for a tighter limit than 30.05°?
