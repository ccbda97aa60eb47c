// Finds the necks that islands hang on, from the layers above them.
//
// Cut an island under a layer, and the parts below the cut are just the pieces that there were
// before that layer. So each cut is weighed as its layer is pushed. Later layers add nothing to its
// load, and only an island's weakest is kept, until the island joins the plate.

import ./bodies { Bodies, Change }
import ./joints { Joint }
import ./loads { Cut, Neck }
import ./regions { Link }
import ./shapes { Cell, Shape, combined }

pub type Weights {
  // The weakest cut of each island that has an overloaded one, by the island's first cell.
  weakest: Map<Cell, Cut> = Map(),
}

pub fn Weights.new() -> Weights { Weights {} }

// Hangs each island on its joints with the next layer, which the pieces don't have yet.
pub fn Weights.hang(edit self, pieces: Bodies, joints: Map<Link, Shape>, max_load: u64) {
  var totals = Map<Size, Shape>()
  for link, joint in joints {
    label = pieces.labels[link.below]
    piece = pieces.shapes[label]

    // A fine pattern has millions of islands that are too light to overload even one cell.
    if piece.first.layer == 0 or i128(piece.volume) <= max_load { continue }
    totals[label] = if totals.get(label) is some(total) { combined(total, joint) } else { joint }
  }

  for label, joint in totals {
    island = pieces.shapes[label]
    cut = Cut { joint: Joint(joint), load: island.volume }
    if cut.spare_load(max_load) < 0 { @keep_weaker(island.first, cut, max_load) }
  }
}

// Follows the islands that have joined or ended, and returns the necks of those now on the plate.
pub fn Weights.follow(edit self, changes: [Change], max_load: u64) -> List<Neck> {
  claim every neck in result { neck.load > max_load * neck.joint.volume }

  var necks = List<Neck>()
  for change in changes {
    match change {
      :ended(piece) => _ = @weakest.swap_remove(piece.first)
      :joined(join) => {
        cut = @weakest.swap_remove(join.part.first) else continue
        if join.into.layer > 0 {
          @keep_weaker(join.into, cut, max_load)
        } else if cut.overloaded_neck(max_load) is some(neck) {
          necks.push(neck)
        }
      }
    }
  }

  necks
}

fn Weights.keep_weaker(edit self, island: Cell, cut: Cut, max_load: u64) {
  edit kept = @weakest.get_or_insert(island, cut)
  if rank(cut, max_load) < rank(kept, max_load) { kept = cut }
}

// The cut with the least load to spare is first, and the earliest of a tie.
fn rank(cut: Cut, max_load: u64) -> (i128, Cell) {
  joint = cut.joint else panic("an island is only hung on a joint")
  (cut.spare_load(max_load), joint.shape().first)
}
