# Notes

## Open questions about the spec
- **Headings between grid values.** The spec rounds weather toward the harsher case, but no heading
  is always harsher than another. For now, the headings on both sides have to pass. A gap of 180° or
  more counts as not simulated, so a table of 0° to 180° approves nothing on the other side.
- **How wide a gap between headings can be trusted?** A ship can fail between two headings that
  pass. For the demo's weakened ship in random weather, its force balance contradicts none of
  219,000 approvals with headings 15° apart, 12 of 142,000 at 90°, and 186 of 148,000 at 120°. For
  now, any gap under half a circle is bridged, so a table of 0° to 190° approves 270° from its two
  ends. The alternative is a widest gap, such as 30°, beyond which the answer is `:not_simulated`.
- **Are failure cases ordered?** Losing one more thruster shouldn't help either, but the spec speaks
  only of weather. For now, each case is a name, and is never compared with another.
- **Which neighbor?** Staircases nest as the waves rise, but each is coded against the previous
  heading's. That is the order in which a display reads them.

## Rules that must always hold
1. I'm never told that the ship holds where the table says that it fails, in that weather or in any
   that's milder.
2. I lose no capability: a pass with no failure in milder weather is still a pass.
3. Weather between grid values is judged as the harsher value, and weather beyond the grid, or a
   broken reading, is never approved.
4. The ship still holds if the wind rises by the margin that I'm shown, and no more is approved.
5. Every pass that's turned into a failure is reported to me once, and nothing else is.
6. The best headings are just those that hold, with the most margin first.
7. A saved index gives the same answers when I load it, and a damaged one is refused.

## Other rules that a user would notice
- A heading outside 0° to 360° is wrapped in floating point, so it may land a hair beside a grid
  heading, and then needs both neighbors to pass.
- A gap between headings of 179.95° or more counts as 180°, since the ends of a half table may have
  been rounded, to 32 bits or to three places of radians.
- Weather beyond the grid is `:not_simulated`, even if milder weather already fails.
