# Notes

## Open questions
SPEC.md is silent on these. Each has the answer that the library gives today.

- **Does the build plate seal a hollow?** No. A hollow that's open to the plate drains once the
  print is taken off, so it counts as connected to the outside.
- **Do cells connect across an edge or a corner?** No, only across a face, for solid and empty cells
  alike. Such a gap has no width to drain through, and such a contact has none to hold by.
- **Can an unsupported piece support another?** Yes. What grows on an island, or starts within the
  overhang of one, is part of that island, which was already reported.
- **What overloads a neck?** Volume: more than `max_load` cells hanging on each cell of the joint.
  Peel forces and leverage aren't modeled, and a neck is only looked for between layers.

## Rules that always hold
1. Every new piece with no support within the allowed overhang is reported at its first layer, and
   no supported piece is.
2. A hollow connected to the outside is never called sealed.
3. Every sealed hollow is reported once, and its volume is its exact count of cells.
4. A neck that's reported really is overloaded, and a piece on the plate that would break across a
   layer never passes without a neck being reported.
5. Old layers aren't kept: a tall print takes no more memory than a short one.
6. The answers depend on which pixels are solid, and not on how they were cut into runs.

## Other rules
- A region is a set of one layer's solid pixels that are connected by their sides. If any of it is
  supported, all of it is, so a long ledge isn't reported.
- The overhang is a straight distance between pixel centers, and includes its limit. So 1 doesn't
  reach a diagonal neighbor, and 2 does. Only the layer just below can give support.
- A region that overlaps nothing below belongs to the nearest solid within the overhang (the earliest,
  if there's a tie), and its joint there counts as one cell.
- Any other joint's area is the overlap of its two layers. The first layer's hold on the plate is a
  joint too.
- An island adds its volume to a neck's load from the layer where it joins. It holds nothing up.
- Of the joints along one limb, the one with the least load to spare is reported (the lowest, if
  there's a tie).
- Once a neck is reported it counts as unbreakable, as does any joint while it shares a load with it.
  So a pillar that's far too long is reported again each time it grows by more than `max_load` layers.
- There's no edge of the plate: all the space around the solid is outside, as is all above the last
  layer.
- A cavity's volume leaves out any solid inside it.
- A layer's events come in this order: unsupported starts, pieces, necks, hollows.
