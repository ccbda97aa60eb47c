// Finds the necks that islands hang on, from the layers above them.
//
// Cut an island under a layer, and the parts below the cut are just the pieces that there were
// before that layer. So each cut is weighed as its layer is pushed. Later layers add nothing to its
// load, and only an island's weakest is kept, until the island joins the plate.

import ./bodies { Bodies, Change }
import ./joints { Joint }
import ./loads { Neck, overloaded_neck, spare_load }
import ./regions { Link }
import ./shapes { Cell, Shape, combined }

// The part of an island that's below a cut, and the joint that it hangs on.
data Weight { joint: Joint, load: Int }

fn Weight.spare_load(self, max_load: u64) -> i128 { spare_load(@joint.area, @load, max_load) }

// The weight with the least load to spare is first, and the earliest of a tie.
fn Weight.rank(self, max_load: u64) -> (i128, Cell) {
  (@spare_load(max_load), @joint.shape().first)
}

pub type Weights {
  // For each island that has an overloaded cut, the weight on its weakest, by its first cell.
  weakest: Map<Cell, Weight> = Map(),
}

pub fn Weights.new() -> Weights { Weights {} }

// Hangs each island on its joints with the next layer. The pieces mustn't have that layer yet.
pub fn Weights.hang(edit self, pieces: Bodies, joints: Map<Link, Shape>, max_load: u64) {
  var totals = Map<Size, Shape>()
  for link, joint in joints {
    label = pieces.labels[link.below]
    piece = pieces.shapes[label]

    // A fine pattern has millions of islands that are too light to overload even one cell.
    if piece.first.layer == 0 or i128(piece.volume) <= max_load { continue }
    totals[label] = if totals.get(label) is some(total) { combined(total, joint) } else { joint }
  }

  for label, joint in totals {
    island = pieces.shapes[label]
    weight = Weight { joint: Joint(joint), load: island.volume }
    if weight.spare_load(max_load) < 0 { @keep_weaker(island.first, weight, max_load) }
  }
}

// Follows the islands that have joined or ended, and returns the necks of those now on the plate.
pub fn Weights.follow(edit self, changes: [Change], max_load: u64) -> List<Neck> {
  claim every neck in result { neck.load > max_load * neck.joint.volume }

  var necks = List<Neck>()
  for change in changes {
    match change {
      :ended(piece) => _ = @weakest.swap_remove(piece.first)
      :joined(join) => {
        weight = @weakest.swap_remove(join.part.first) else continue
        if join.into.layer > 0 {
          @keep_weaker(join.into, weight, max_load)
        } else if overloaded_neck(weight.joint, weight.load, max_load) is some(neck) {
          necks.push(neck)
        }
      }
    }
  }

  necks
}

fn Weights.keep_weaker(edit self, island: Cell, weight: Weight, max_load: u64) {
  edit kept = @weakest.get_or_insert(island, weight)
  if weight.rank(max_load) < kept.rank(max_load) { kept = weight }
}
