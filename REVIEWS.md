# Reviews

## 2027-01-09, of e579029
Ranges include both ends. In a picture, `#` is solid, `/` starts the next row, and layers are listed
from the plate on. `overhang` is 0 and ledges are off, unless they're given.

### What was tried
All of it went through the released crate, from Rust callers that aren't committed.
- 104,000 random prints, up to 34 pixels wide or 27 layers tall, at the corners of the largest plate,
  with shuffled runs and refused layers among them. Every event but the necks matched a new model that
  keeps every cell.
- The same prints' necks, against a maximum flow. No sound piece on the plate had a neck reported. Of
  40,615 overloaded prints, 129 had none reported, and each of those forks more than once (gap 1).
- The demo, the plate of knights, a 12K gyroid, lids on it and on a ring, the ticket's cases 6 and 7,
  a cavity a million pixels each way, four threads at once, and a call that hits a memory limit.

No wrong cavity, unsupported start, ledge or prop was found.

### Bugs
1. **A weight that hangs from a later layer never has a neck.** At `max_load` 8, push this lantern on
   a chain:

       ##########
       ##########.######
       ##########.######
       ##########.#
       ############

   Once the last layer joins it to the piece on the plate, 12 cells hang on a joint of one cell, so a
   neck should be reported. NOTES.md's rule 4 promises one for a piece that would break anywhere
   between layers, and this print has no fork. The library reports the unsupported start and the join,
   and no neck. With the last four layers reversed, it does report one. Likewise, a cube of 64,000
   cells on a thread of one pixel has no neck at `max_load` 2,000. The unsupported start is some
   warning, but it says nothing of the chain. If this is meant, then rule 4 and README.md's "any part
   on the plate" promise too much.
2. **One 12K layer with a perforated island takes minutes at a large overhang.** Layer 0 is columns
   0-99 of rows 0-5,119. Layer 1 is that and a grille: those pixels of columns 3,000-11,519, in the
   same rows, where `x % 40 < 10` or `y % 40 < 10`. That's 824,320 runs.

   | `overhang` | 2 | 10 | 100 | 1,000 | `u32::MAX` |
   |-|-|-|-|-|-|
   | Time | 0.2 s | 2 s | 19 s | 162 s | 542 s |

   The events are right, but it should take seconds at most. README.md says "seconds for a layer", and
   only of an overhang in the thousands. If row 0 ties the grille to the wall and `max_ledge` is 40, the
   library finds that layer's exact footing in 0.2 s or less at each of the last three overhangs.

### Known gaps, for the owner to decide
README.md or NOTES.md names each of these. Each was tried, and could hurt a user.
1. **A side branch of one pixel can hide a neck, however great the load.** At `max_load` 18, `#####.#####`,
   `..#...#####`, `#####.#####`, `#.###.###.#`, `#.###.#...#`, `#.#######.#` and three of `..#######`
   hang 44 cells on 2, and no fault is reported. In a larger figure, 715,000 cells on 18 passed at
   2,000. One side may be an island that has forked. Then 700,000 cells passed at 2,000 on a single
   level joint of 9, though rule 4 reads as if a break across one layer is always found.
2. **A part that's attached sideways has no neck.** A cube of 27,000 cells, held by one pixel in its
   first layer, gives no event at `overhang` 2, `max_load` 2,000 and `max_ledge` 40.
3. **An upturned cup on the plate isn't reported.** `###/#.#/###` twice and then `###/###/###` give no
   event, though the cup holds resin and suction while it prints.
4. **A slope in small steps is never a ledge.** A shelf that grows by 40 pixels a layer, to 3,960 past
   its base, gives no event at `overhang` 2 and `max_ledge` 40.
5. **One neck can hide another.** At `max_load` 10, `#####`, `#`, `##`, `#` and three of `#####` have
   the neck in layer 1 reported, and not the one in layer 3, which carries 16.
6. **A thin leaning wall is a false alarm.** One that's 1,000 rows long and one pixel thick, and moves
   a pixel a layer, is a neck of one cell every third layer at `overhang` 2 and `max_load` 2,000.
7. **Props can still be on the rim.** The L in NOTES.md's open question keeps its prop at the corner,
   against the ticket. And as the ticket asks, at `max_ledge` 40 a disc of radius 20 has one prop in its
   center, but one of radius 21 has two on its rim, though its center would hold it.
8. **One large ledge can use all of a layer's props.** An island after those of the ticket's case 6 gets
   none, though it's marked as cut short.
9. **The largest layer can take gigabytes.** A slab of a million pixels each way, on 10,000 posts at
   `overhang` 2 and `max_ledge` 4,000, took 33 s and 3.9 GB here.

## 2027-01-09, of ecf5a8a
This one looked where the review above didn't. The code is the same, so that review's two bugs and nine
gaps are still open. Ranges include both ends. Unless they're given, `overhang` is 2, `max_load` is
2,000 and `max_ledge` is 40.

### What was tried
All of it went through the released crate, from Rust callers that aren't committed.
- 40,000 random prints of up to 122 layers, changing one thing at a time. A print with no neck got
  none at a larger `max_load`. A second print far away changed none of its events. At `overhang` 0,
  magnifying it only magnified its necks, and mirroring it never changed whether it passed. No neck was
  reported twice.
- 100,000 single limbs, against NOTES.md's rules for which joint is reported, ties and reporting again.
  All matched.
- 600 branching figures of some 200 layers, on a raft and supports, against a maximum flow at
  `overhang` 0. None of 3,554 reported necks claimed more overload than there was. Five finished
  figures passed at a `max_load` that they can't bear, the worst by a factor of two. None of those
  would break across a layer, so they're gap 1 above.
- The binding: README.md's example, 60,000 inspectors finished or dropped, 20,000 open at once, a
  million refused layers, a new thread for each layer, small stacks, and small layers after a huge one.
  Nothing leaked, and too small a stack gave an error.
- 12K layers of rings, combs, crossed bars, diagonal stripes, random dither, and 59 million runs of one
  pixel in column order. The slowest layer was a dither, at 13 s. The rest took 6 s or less.

### Bugs
No new bug was found.

### Known gaps, for the owner to decide
Each was tried, and could hurt a user. README.md or NOTES.md gives the rule behind the first five, and
neither mentions the costs in the last two.
1. **Adding the advised supports can hide a neck in the model.** The demo's knight at scale 20 and
   `max_load` 40,000 has his ankles reported. Add a pillar of one pixel up to each prop, and the only
   neck is the four pillars under his sword. The ankles and all the pillars still carry 478 million
   cells, against a limit of 406 million. README.md's advice to inspect again speaks only of necks along
   one limb, and these are on different limbs.
2. **A piece that touches nothing can pass with no event.** Layers 0-19 are rows 0-19 of columns 0-19.
   Layers 5-16 also have rows 0-11 of columns 21-32. That cube of 1,728 cells has air on every side, but
   starts within the overhang. One column further off, it's an unsupported start and a loose piece.
3. **A ledge is measured across air, so a long blade beside its own body isn't one.** Layer 0 is rows
   0-19 of columns 0-999. Layer 1 is that, a blade in rows 50-59 of the same columns, and a tie in rows
   20-49 of columns 0-9. The blade hangs 990 pixels from its tie, and there's no event. With the blade 11
   rows further off, it's a ledge of 9,990 cells that needs 25 props.
4. **A drain of one pixel is enough for any hollow.** A cube of 120 cells a side, with a hollow of a
   million cells and a hole one pixel wide through its floor of 10 layers, gives no event at all.
5. **One weight can give a thousand necks.** A wall leaves a thin post behind in each of 1,000 layers,
   and then joins a pillar and takes a slab that's too heavy. That layer has 1,001 necks, each with
   nearly the same box and load.
6. **A layer takes about 900 bytes for each region, so a fine pattern can end the slicer.** Three layers
   of a one-pixel checkerboard, 3,000 each way, took 4 GB. At 12K, the first layer took 13 GB, and the
   process was killed during the second, on a machine with 23 GB. A random 12K dither took 4 to 6 GB.
7. **Many islands are slow to join a piece that has forked in many layers.** A wall leaves a post behind
   in each of 2,000 layers. Then 588,672 islands of one pixel start, and a 12K lid joins them to the
   wall. With ledges off and `max_load` too large to matter, the lid took 14 s, against under half a
   second if the wall has no posts. Four times the islands took 55 s. It isn't called a bug, since no
   likely model was found that has both.
