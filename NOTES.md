# Notes

## Rules that always hold
1. Every new piece with no support within the allowed overhang is reported at its first layer, and
   no supported piece is.
2. A hollow connected to the outside is never called sealed.
3. Every sealed hollow is reported once, and its volume is its exact count of cells.
4. A neck that's reported really is overloaded, and these never pass without a neck being reported:
   - a part of a piece on the plate that's above a level cut, and too heavy for its joint in that cut,
     even with what rests on a former island counted as joint;
   - if the print forks only once, any part on the plate that's too heavy for the joint under it,
     level or not;
   - a part of an island that's below a level cut, and too heavy for its joint with the layer above,
     once the island joins the plate. No other cut of a hanging weight is promised.
5. Old layers aren't kept: a tall print takes no more memory than a short one.
6. The answers depend on which pixels are solid, and not on how they were cut into runs.
7. A cell is counted in a ledge exactly when it's too far from its region's footing.
8. If no report was cut short, and a pillar of one pixel is added from the plate up to each prop, then
   the print has no ledge and no unsupported start under the same settings.
9. `max_ledge` changes no event but the ledges.
10. A prop is a cell of its own ledge.
11. Moving a lone prop to the middle changes no report's number of props, and nothing else in any
    event.

## Other rules
### Regions and support
- Cells connect only across a face, and not an edge or a corner, whether they're solid or empty. Such
  a gap has no width to drain through, and such a contact has none to hold by.
- A region is a set of one layer's solid pixels that are connected by their sides. A fork is a region
  that holds several others.
- The overhang is a straight distance between pixel centers, and includes its limit. So 1 doesn't
  reach a diagonal neighbor, and 2 does. Only the layer just below can give support.
- An unsupported piece can support another. What grows on an island, or starts within the overhang of
  one, is part of that island, which was already reported.
- A 12K layer with a perforated island takes a few seconds at most, at any overhang.
- A layer's events come in this order: unsupported starts, ledges, pieces, necks, hollows. Its ledges
  are in the order of their first cells.

### Ledges and props
- A region's footing is those of its own pixels that are within the overhang of a solid pixel in the
  layer below. Its ledge is all of its pixels that are further than `max_ledge` from every pixel of
  that footing. Another region's footing doesn't count, however near. Distances are as for the
  overhang.
- The first layer has no ledges. An unsupported start has no footing, so it's reported as a ledge too.
- A region has one ledge report, even if its ledge is in several parts.
- A cavity's ceiling is a ledge like any other, since routing a support is the slicer's job.
- Take a ledge's cells by row, and then by column. Each that's further than `max_ledge` from all of
  this ledge's earlier props is a prop, and they're listed in that order.
- If that gives just one prop, it goes to the ledge's middle instead. That's the ledge's cell that's
  nearest to the center of its box, which may fall between pixels (the earliest, if there's a tie).
  A ledge that needs more keeps its props, even if it's cut short and lists only one.
- A lone prop stays at the first cell if a pillar under the middle would leave some of the ledge too
  far from the footing. That pillar gives footing to all of the region that's within the overhang of
  it. Other props' pillars aren't counted on.
- A layer's 100,000 props go to its reports in order. A report that's left with fewer than it needs,
  even none, is cut short. Its count, box and first cell are still exact.
- With `max_ledge` at 40, the 12K plate of knights takes at most three times as long as with it off.
  More `max_ledge` than a print needs doesn't slow it down.

### Necks
- Only volume overloads a neck. Peel forces and leverage aren't modeled, and a neck is only looked for
  between layers. So an arm that's attached sideways, by one cell within a layer, has no neck there.
- A region that overlaps nothing below belongs to the nearest solid within the overhang (the earliest,
  if there's a tie), and its joint there counts as one cell, however long it is. So a thin wall that
  leans may be called a neck, though it's sound.
- Any other joint's area is the overlap of its two layers. The first layer's hold on the plate is a
  joint too.
- An island adds its volume to a neck's load from the layer where it joins. It holds nothing up, but
  for the case in the next rule. Its own branches may have necks.
- A print with an overloaded neck may get no neck reported, if two sides join, each has a side branch
  that's still growing, and their weak spots aren't level. So a thin left ankle and a thin right knee
  can pass if a scabbard rises from one leg and a cloak from the other. In the same way, an island
  that has forked can hide a neck in the side that it joins, even a level one. Finding every such neck
  would take a search of old layers.
- An island may be cut straight across under any layer, up to the one that joins it to a piece on the
  plate. Each connected part below the cut hangs on its joint with the layer above, and the load is
  that part's cells alone. The joining layer reports the overloaded joint with the least load to spare
  (the earliest, if there's a tie), once for each island that it joins. Those necks come after the
  layer's others. An island that never joins has none, and no other cut of a hanging weight is tried.
- Of the joints along one limb, the one with the least load to spare is reported (the lowest, if
  there's a tie).
- Once a neck is reported, all of its limb so far counts as unbreakable, but for the next rule. So a
  pillar that's far too long is reported again each time it grows by more than `max_load` layers. And
  of two thin spots on one limb, the second may not show until the first is thickened.
- Where limbs come to share a load, each one's weakest joint is taken, reported or not. They're
  reported as one neck once they're overloaded together, if more than half of their area is in limbs
  that have had no neck reported. So a thin support that joins a reported figure adds no report. A
  limb's area still counts as unreported after it joins a reported one, until they have a neck together.
- A joint that shares a load with a limb that forks may be in several necks, one for each stretch of
  that limb.
- Islands take about as long to join a piece, however many layers it forked in before they started.

### Hollows
- The build plate doesn't seal a hollow. One that's open to the plate drains once the print is taken
  off, so an upturned cup, which holds resin and suction while it prints, isn't a cavity.
- There's no edge of the plate: all the space around the solid is outside, as is all above the last
  layer.
- A cavity's volume leaves out any solid inside it.

### Memory
- The library has no limit of its own on memory. A caller's cap is the only one.
