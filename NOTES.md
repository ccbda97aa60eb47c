# Notes

## Open questions
SPEC.md is silent on these. Each has the answer that the library gives today.

- **Does the build plate seal a hollow?** No. A hollow that's open to the plate drains once the
  print is taken off, so it counts as connected to the outside.
- **Do cells connect across an edge or a corner?** No, only across a face, for solid and empty cells
  alike. Such a gap has no width to drain through, and such a contact has none to hold by.
- **Can an unsupported piece support another?** Yes. What grows on an island, or starts within the
  overhang of one, is part of that island, which was already reported.
- **What overloads a neck?** Volume: more than `max_load` cells hanging on each cell of the joint.
  Peel forces and leverage aren't modeled, and a neck is only looked for between layers.

## Rules that always hold
1. Every new piece with no support within the allowed overhang is reported at its first layer, and
   no supported piece is.
2. A hollow connected to the outside is never called sealed.
3. Every sealed hollow is reported once, and its volume is its exact count of cells.
4. A neck that's reported really is overloaded, and a print that would break at some layer is never
   passed without a neck being reported.
5. Old layers aren't kept: a tall print takes no more memory than a short one.
6. The answers depend on which pixels are solid, and not on how they were cut into runs.
