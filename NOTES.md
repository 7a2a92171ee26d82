# Notes

## Open questions about the spec
None.

## Rules that must always hold
1. I'm never told that the ship holds where the table says that it fails, in that weather or in any
   that's milder.
2. I lose no capability: a pass with no failure in milder weather is still a pass.
3. Every pass that's turned into a failure is reported to me once, and nothing else is.
4. A saved index gives the same answers when I load it, and a damaged one is refused.
5. Weather between grid values is judged as the harsher value. Weather beyond the grid, or a broken
   reading, is never approved, and has no margin, sector or advice.
6. A heading on the grid is answered from its own runs, however far away its neighbors are. Any
   other gets the worse of its two neighbors' answers if they're less than 30.05° apart, and is
   never approved if they aren't. A heading that has to be wrapped, and is then less than 10⁻⁹° from
   one of the grid's, counts as that one in all of these rules.
7. The ship still holds if the wind rises by the margin that I'm shown, and no more is approved.
8. If I'm told that the ship loses position, I'm told so in all worse weather at that heading, with
   at least the same cases named.
9. I'm told that the ship holds for a list of failure cases just where it holds for every case on
   it, and with the least of their margins.
10. The best headings are just those that hold, with the most margin first.
11. Every heading in my sector holds for every listed case, and no wider arc does.
12. An advised turn never takes me through a heading that loses position, isn't simulated or has a
    lower wind limit than I have when I ask, even if that sends me the long way round or leaves me
    short of enough.
13. If I say how much wind to spare is enough, that only changes the advice, and I'm never told to
    turn when I already have it. I have it if my extra wind is at least the figure less 10⁻⁹.

## Other rules that a user would notice
- A wrapped heading's distance from the grid's is measured as a float, after it's wrapped. If two
  within 10⁻⁹° are exactly as near, it counts as the one toward rising degrees.
- A gap is measured between the headings as floats, so one that's written as exactly 30.05° can
  fall on either side of the limit. 0° to 30.05° is too wide, but 10° to 40.05° is a hair under.
- Only turns in opposite directions tie within 10⁻⁹°. Of two headings with enough that lie the same
  way, the first is advised, however close the second is.
- A question with several faults reports the first of these: a bad figure, an empty list, an unknown
  name, and then a broken heading, wind, current or wave. Of several unknown names, it reports the
  one that sorts first, so that the list's order makes no difference.
- No failure case is taken to be worse than another. Each is a name, and is answered from its own
  table.
