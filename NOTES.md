# Notes
README.md says what the words mean, and gives the rules that aren't here.

## Rules that always hold
1. Every new piece with no support within the allowed overhang is reported at its first layer, and
   no supported piece is.
2. A hollow connected to the outside is never called sealed.
3. Every sealed hollow is reported once, and its volume is its exact count of cells.
4. A neck that's reported really is overloaded. Not every neck is found, but these never pass without
   one being reported:
   - A part of a piece on the plate that's above a level cut, and too heavy for its joint in that cut.
     For this promise, what rests on a former island counts as joint, though it holds nothing up. So
     even a level neck can be missed, in the side that's joined by an island that has forked.
   - If the print forks only once, any part on the plate that's too heavy for the joint under it,
     level or not.
   - A part of an island that's below a level cut, and too heavy for its joint with the layer above,
     once the island joins the plate.
5. Old layers aren't kept: a tall print takes no more memory than a short one.
6. The answers depend on which pixels are solid, and not on how they were cut into runs.
7. A cell is counted in a ledge exactly when it's too far from its region's footing.
8. If no report was cut short, and a pillar of one pixel is added from the plate up to each prop, then
   the print has no ledge and no unsupported start under the same settings.
9. `max_ledge` changes no event but the ledges.
10. A prop is a cell of its own ledge.

## Other rules
### Support and ledges
- An unsupported piece can support another. What grows on an island, or starts within the overhang of
  one, is part of that island, which was already reported.
- A region that overlaps nothing below belongs to the nearest solid within the overhang (the earliest,
  if there's a tie).
- A cavity's ceiling is a ledge like any other, since routing a support is the slicer's job.
- For a lone prop, the center of the ledge's box may fall between pixels, and isn't rounded. A pillar
  under the middle is taken to give footing to all of the region that's within the overhang of it,
  and other props' pillars aren't counted on.

### Necks
- Of the joints along one limb, the one with the least load to spare is reported (the lowest, if
  there's a tie). All of that limb so far then counts as unbreakable, but for the next rule. So a
  pillar that's far too long is reported again each time it grows by more than `max_load` layers.
- Where limbs come to share a load, each one's weakest joint is taken, reported or not. They're
  reported as one neck once they're overloaded together, if more than half of their area is in limbs
  that have had no neck reported. So one thin support adds no report to a reported figure, but several
  may. A limb's area still counts as unreported after it joins a reported one, until they have a neck
  together.
- An island holds nothing up, and adds its volume to a neck's load from the layer where it joins. Its
  own branches may have necks.
- A hanging weight is any connected part of an island below a level cut, up to the layer that joins the
  island to a piece on the plate. It hangs on its joint with the layer above, and the load is its own
  cells alone. The joining layer reports the overloaded joint with the least load to spare (the
  earliest, if there's a tie), once for each island, and after the layer's other necks. An island that
  never joins has no such neck.
