# Notes

## Open questions
SPEC.md is silent on these. Each has the answer that the library gives today.

- **May a print with an overloaded neck get no neck reported?** Yes, if two sides join, each has a
  side branch that's still growing, and their weak spots aren't level. So a thin left ankle and a
  thin right knee can pass if a scabbard rises from one leg and a cloak from the other. In the same
  way, an island that has forked can hide a neck in the side that it joins. Finding every such neck
  takes a search of old layers, which SPEC.md says aren't kept.
- **Does the build plate seal a hollow?** No. A hollow that's open to the plate drains once the
  print is taken off, so it counts as connected to the outside. So an upturned cup, which holds
  resin and suction while it prints, gives no event.
- **Do cells connect across an edge or a corner?** No, only across a face, for solid and empty cells
  alike. Such a gap has no width to drain through, and such a contact has none to hold by.
- **Is a long ledge a fault?** No. If any of a region is supported, all of it is, however far it
  reaches past the overhang.
- **Can an unsupported piece support another?** Yes. What grows on an island, or starts within the
  overhang of one, is part of that island, which was already reported.
- **What overloads a neck?** Volume: more than `max_load` cells hanging on each cell of the joint.
  Peel forces and leverage aren't modeled, and a neck is only looked for between layers. So an arm
  that's attached sideways, by one cell within a layer, has no neck there.
- **How strong is a thin wall that leans?** One cell, however long it is, in any layer where it
  overlaps nothing below and is only within the overhang. So a sound wall may be called a neck.
- **Should a reported neck hide others?** It does. Of two thin spots on one limb, the second may not
  show until the first is thickened.

## Rules that always hold
1. Every new piece with no support within the allowed overhang is reported at its first layer, and
   no supported piece is.
2. A hollow connected to the outside is never called sealed.
3. Every sealed hollow is reported once, and its volume is its exact count of cells.
4. A neck that's reported really is overloaded, and a piece on the plate that would break across a
   layer never passes without a neck being reported. If the print forks only once, the same goes for
   a piece that would break anywhere between layers, level or not.
5. Old layers aren't kept: a tall print takes no more memory than a short one.
6. The answers depend on which pixels are solid, and not on how they were cut into runs.

## Other rules
- A region is a set of one layer's solid pixels that are connected by their sides. A fork is a region
  that holds several others.
- The overhang is a straight distance between pixel centers, and includes its limit. So 1 doesn't
  reach a diagonal neighbor, and 2 does. Only the layer just below can give support.
- A region that overlaps nothing below belongs to the nearest solid within the overhang (the earliest,
  if there's a tie), and its joint there counts as one cell.
- Any other joint's area is the overlap of its two layers. The first layer's hold on the plate is a
  joint too.
- An island adds its volume to a neck's load from the layer where it joins. It holds nothing up, but
  for the case in the first open question. Its own branches may have necks.
- Of the joints along one limb, the one with the least load to spare is reported (the lowest, if
  there's a tie).
- Once a neck is reported, all of its limb so far counts as unbreakable, and so may a joint that
  comes to share a load with it. So a pillar that's far too long is reported again each time it grows
  by more than `max_load` layers.
- A joint that shares a load with a limb that forks may be in several necks, one for each stretch of
  that limb.
- There's no edge of the plate: all the space around the solid is outside, as is all above the last
  layer.
- A cavity's volume leaves out any solid inside it.
- A layer's events come in this order: unsupported starts, pieces, necks, hollows.
