# Reviews

## 2027-01-09, at bd94575
**No bug was found.**

### What was tried
- A program that imports the package by `stet add`. README.md's first example prints what it says, and the demo and test/full_size.stet run.
- 270,000 questions on 4,500 random ships, against a separate model that reads the raw tables and measures turns in exact fractions. It compared the number of stray passes, the worst-case verdict and best headings, the sector, and the advice with and without a figure. The only differences were 57 choices between turns whose lengths are within 10⁻¹² degrees (see 4 below).
- Those ships had one to 100 headings, wide gaps, up to 130 winds, many ties, stray passes, repeated names, fresh intervals from 1 to 255, and saving and loading between cases. The headings included one float either side of the grid's, −0, 360, −10⁻²⁰ and ±10³⁰⁰. The figures included a margin's exact value.
- Grids of 3,600 to 360,000 headings. The time grew in step, to a second for building, loading and asking.
- A slip put into a scratch copy, by which `add` left the index changed when `report` failed. The prover refused it.

### For the owner to decide
README.md or NOTES.md names each of these, so none is counted as a bug. Each was seen. The winds are 10, 20, 30 and 40 and the headings are every 30°, unless it says otherwise.

1. **A slight dip can send the ship nearly all the way round, or leave it short of enough.** This is NOTES.md's open question. Take headings every 1°, winds every 0.5, a wind of 15, and 5 as enough. The limit is 19 at 1°, 30 at 2° and 19.5 elsewhere. From 0°, the advice is to turn **−358°**, though +2° gets there and never has less than 4 to spare, against 4.5 now. With 19.5 at 0°, 19 at 1° and 359°, and 30 elsewhere, the advice is to **stay**. The ticket's words alone give +2° both times. Should a turn for enough be allowed through any heading that holds?
2. **A ship with exactly enough, in decimals, can be told to turn.** The limit is 40 at 180° and 20 elsewhere. At 0°, in a wind of 15.3 and with 4.7 as enough, the advice is to turn **180°**, since `extra_wind` is 4.699999999999999. A round figure meets it too: a limit of 8.2 in a wind of 3.2 is short of 5. That follows the ticket's definition, but a display that rounds would show "4.7 to spare" beside the turn. Should the comparison allow for rounding?
3. **Worse weather can turn the alarm off.** With a limit of 10 everywhere, a wind of 40 is `:loses_position`, and 41 is `:not_simulated`, with no case named. Neither approves, but a display that only sounds for `:loses_position` goes quiet as the storm grows. Should weather beyond a known failure lose position?
4. **Rounding can decide a tie, for the lower limit.** Take headings every 7.2°, with a limit of 40 at 7.2°, 30 at 352.8° and 20 elsewhere. From 0°, in a wind of 15 and with 10 as enough, the advice is −7.199999999999989° to 352.8°. The ticket's tie-break gives +7.2°, with 10 more to spare. Should turns that close count as equal?
5. **A heading that's wrapped can miss its own run.** On that grid, with a limit of 40 at 7.2° and 10 elsewhere, 7.2° holds in a wind of 15, but 367.2° loses position. With 20 elsewhere, 367.2° is told to turn 10⁻¹⁴ degrees. It errs on the safe side, but is a false alarm.
6. **A failure between two headings that pass is approved.** A ship whose real limit is 40 at 0° and 30°, but 10 between them, is told that 15° holds in a wind of 35. Sectors and turns cross such a gap too. The table can't show it, and README.md warns of it. Should a caller be able to ask for a tighter limit than 30.05°?

## 2027-01-09, second review, at 580e939
**No bug was found.** The first review looked at single answers, so this one looked at bytes, sizes, importing, and a ship that follows its advice.

### What was tried
- 36,000 saved indexes, against a separate reader written from the format's comments. 1,500 came from a separate writer, with needlessly wide patches and odd names. The rest were those altered under a fresh checksum, doubled, padded or zeroed. The two readers refused the same files, and gave the same limits for the others.
- 1,500 tables of up to 300 winds or 257 currents, by `from_bits` with its spare bits set, and by `set` in another order. The saved staircases, README.md's bound on their size, and each of 3.6 million stray passes with its failure were right. So was adding a table again after `report` had refused it.
- 30 million margins, from subnormal limits to the largest floats. The rounding check never panicked, and the wind plus its margin always held.
- A table of 9.3 billion results, an index of 570 MB, a million winds, 70,000 currents or waves, 50,000 failure cases, and a full-size table of nothing but stray passes. No call took much over 2 seconds.
- 50,000 situations, each asked again with the ship rotated, mirrored, in higher waves, with a shorter list and with another fresh interval. Each of the 22,258 advised turns was also followed half a degree at a time. The limit never fell, the advice never reversed, and at the advised heading it was to stay. Native, JavaScript and WebAssembly builds agreed.
- An importing program's first `stet prove` (37 s), its `stet release`, and `stet prove deps`. All passed. A `Cell` outside its grid panics, as README.md says.

### For the owner to decide
None of these breaks a stated rule, so none is counted as a bug. Each was seen. The first review's six are still open.

The first two use winds of 10, 20, 30 and 40, headings every 30°, and a wind of 15, with 20 as enough or with no figure. The limits from 0° to 120° are 20, 30, 30, 20 and 40, and 10 elsewhere.

1. **The advised heading can be the very edge of the sector.** From 0°, the advice is +120° to 120°, with 25 to spare. But 119.9° has only 5 to spare, and **120.1° loses position**. No ship holds a heading that exactly. Should the advice keep some room on both sides, or README.md tell a display to warn of it?
2. **A display that keeps asking drops the turn part of the way round.** From 0° and from 15°, the advice is to turn to 120°. From 30° to 60° it's to **stay**, with 15 to spare where 20 is enough, since 90° is now a dip. From 61° it's to turn to 120° again. On rough random tables, 4,095 of the 22,258 turns that were followed stopped short of the limit first advised. This bears on NOTES.md's open question, and happens with no figure too.
3. **Bits packed in the wrong order can approve a failed run, with no report.** Take headings of 0° and 30°, those four winds, and a ship that always passes at 0° and never at 30°. Packed highest bit first, that's `0b1111_0000`, and `Table.from_bits` then has 30° hold in a wind of 40. It's the caller's mistake, but only the function's comment gives the order. Should README.md give it too?
4. **An index that's altered on purpose is trusted,** as README.md warns. In the index that tests/saving.tests works by hand, change the chain's byte from `17` to `0f` and compute the checksum again. It loads, and approves the wind that failed. Does an index reach the ship by a route that needs a signature?
