# Reviews

## 2027-01-09, of e579029
Ranges include both ends. In a picture, `#` is solid, `/` starts the next row, and layers are listed
from the plate on. `overhang` is 0 and ledges are off, unless they're given.

### What was tried
All of it went through the released crate, from Rust callers that aren't committed.
- 104,000 random prints, up to 34 pixels wide or 27 layers tall, at the corners of the largest plate,
  with shuffled runs and refused layers among them. Every event but the necks matched a new model that
  keeps every cell.
- The same prints' necks, against a maximum flow. No sound piece on the plate had a neck reported. Of
  40,615 overloaded prints, 129 had none reported, and each of those forks more than once (gap 1).
- The demo, the plate of knights, a 12K gyroid, lids on it and on a ring, the ticket's cases 6 and 7,
  a cavity a million pixels each way, four threads at once, and a call that hits a memory limit.

No wrong cavity, unsupported start, ledge or prop was found.

### Bugs
1. **A weight that hangs from a later layer never has a neck.** At `max_load` 8, push this lantern on
   a chain:

       ##########
       ##########.######
       ##########.######
       ##########.#
       ############

   Once the last layer joins it to the piece on the plate, 12 cells hang on a joint of one cell, so a
   neck should be reported. NOTES.md's rule 4 promises one for a piece that would break anywhere
   between layers, and this print has no fork. The library reports the unsupported start and the join,
   and no neck. With the last four layers reversed, it does report one. Likewise, a cube of 64,000
   cells on a thread of one pixel has no neck at `max_load` 2,000. The unsupported start is some
   warning, but it says nothing of the chain. If this is meant, then rule 4 and README.md's "any part
   on the plate" promise too much.
2. **One 12K layer with a perforated island takes minutes at a large overhang.** Layer 0 is columns
   0-99 of rows 0-5,119. Layer 1 is that and a grille: those pixels of columns 3,000-11,519, in the
   same rows, where `x % 40 < 10` or `y % 40 < 10`. That's 824,320 runs.

   | `overhang` | 2 | 10 | 100 | 1,000 | `u32::MAX` |
   |-|-|-|-|-|-|
   | Time | 0.2 s | 2 s | 19 s | 162 s | 542 s |

   The events are right, but it should take seconds at most. README.md says "seconds for a layer", and
   only of an overhang in the thousands. If row 0 ties the grille to the wall and `max_ledge` is 40, the
   library finds that layer's exact footing in 0.2 s or less at each of the last three overhangs.

### Known gaps, for the owner to decide
README.md or NOTES.md names each of these. Each was tried, and could hurt a user.
1. **A side branch of one pixel can hide a neck, however great the load.** At `max_load` 18, `#####.#####`,
   `..#...#####`, `#####.#####`, `#.###.###.#`, `#.###.#...#`, `#.#######.#` and three of `..#######`
   hang 44 cells on 2, and no fault is reported. In a larger figure, 715,000 cells on 18 passed at
   2,000. One side may be an island that has forked. Then 700,000 cells passed at 2,000 on a single
   level joint of 9, though rule 4 reads as if a break across one layer is always found.
2. **A part that's attached sideways has no neck.** A cube of 27,000 cells, held by one pixel in its
   first layer, gives no event at `overhang` 2, `max_load` 2,000 and `max_ledge` 40.
3. **An upturned cup on the plate isn't reported.** `###/#.#/###` twice and then `###/###/###` give no
   event, though the cup holds resin and suction while it prints.
4. **A slope in small steps is never a ledge.** A shelf that grows by 40 pixels a layer, to 3,960 past
   its base, gives no event at `overhang` 2 and `max_ledge` 40.
5. **One neck can hide another.** At `max_load` 10, `#####`, `#`, `##`, `#` and three of `#####` have
   the neck in layer 1 reported, and not the one in layer 3, which carries 16.
6. **A thin leaning wall is a false alarm.** One that's 1,000 rows long and one pixel thick, and moves
   a pixel a layer, is a neck of one cell every third layer at `overhang` 2 and `max_load` 2,000.
7. **Props can still be on the rim.** The L in NOTES.md's open question keeps its prop at the corner,
   against the ticket. And as the ticket asks, at `max_ledge` 40 a disc of radius 20 has one prop in its
   center, but one of radius 21 has two on its rim, though its center would hold it.
8. **One large ledge can use all of a layer's props.** An island after those of the ticket's case 6 gets
   none, though it's marked as cut short.
9. **The largest layer can take gigabytes.** A slab of a million pixels each way, on 10,000 posts at
   `overhang` 2 and `max_ledge` 4,000, took 33 s and 3.9 GB here.
