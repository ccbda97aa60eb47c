// Finds joints that have too much hanging on them, without keeping the layers that they're in.
//
// Cut the print under any layer, and what's above falls into parts, each holding some of the latest
// layer's regions. The lower the cut, the fewer and larger the parts, so they form a tree whose
// leaves are those regions. A limb of that tree is a stretch of layers where every cut frees the
// same regions. Whatever is printed later loads all of a limb's cuts alike, so only the weakest is
// kept. Limbs fork, or else they're merged, so there are fewer than two for each region.
//
// When a new region rests on two limbs, they share the load from then on. Their paths to the root
// are zipped together, and the weakest cuts of the two sides are added, even if they're in
// different layers. So a figure with one thin ankle and one thin knee is judged by those two. If
// both paths pass a fork, each limb is only paired with those that it's level with, since a tree
// has no place for the other pairs.

import graph { UnionFind }
import ./joints { Joint }
import ./regions { Link }
import ./shapes { Shape, combined }

// A joint, and what hangs on it.
pub data Neck {
  // The cells just above the joint, so its volume is the joint's area. It may be in several places
  // that share the load, such as two ankles.
  joint: Shape,
  // How many cells nothing else holds, with the joint's own. Later layers may add more.
  load: Int,
}

// A piece that's floating hangs on no joint at all.
data Cut { joint: Joint?, load: Int }

data Limb {
  // The highest layer that the limb's cuts are under. They go down to just above its parent's.
  top: Int,
  parent: Size?,
  // It's none once it has been reported. The limb then counts as mended, and isn't reported again.
  weakest: Cut?,
}

pub type Necks {
  // In order of `top`, so a parent is before its children. The latest layer's regions are the last.
  limbs: List<Limb> = [],
  first_leaf: Size = 0,
}

pub fn Necks.new() -> Necks { Necks {} }

// Adds the next layer's regions, and returns the necks that they overload.
pub fn Necks.advance(
  edit self,
  regions: [Shape],
  joints: Map<Link, Shape>,
  layer: Int,
  max_load: u64,
) -> List<Neck> {
  claim every neck in result { neck.load > max_load * neck.joint.volume }

  // Each joint first lengthens the limb that it rests on. So a side that's weakest right here is
  // zipped as such, and a joint on an island gives way to the island's floating cut.
  for link, joint in joints {
    parent = @first_leaf + link.below
    @limbs.push(Limb { top: layer, parent, weakest: Cut { joint: Joint(joint), load: 0 } })
  }

  @prune(joints.size, max_load)

  var fused = UnionFind(), seats = List<Size?>.filled(regions.size, none)
  for i, link in joints.keys() {
    leaf = @first_leaf + i
    if seats[link.above] is some(seat) {
      zip(edit @limbs, edit fused, seat, leaf)
    } else {
      seats[link.above] = leaf
    }
  }

  for edit limb in @limbs { limb.parent = limb.parent.map(parent => fused.find(parent)) }
  for region, seat in seats {
    @limbs.push(
      if seat is some(leaf) {
        // The seat has the region's cut already, and pruning makes one limb of the two.
        Limb { top: layer, parent: fused.find(leaf), weakest: none }
      } else {
        joint = if layer == 0 { some(Joint(regions[region])) } else { none }
        Limb { top: layer, parent: none, weakest: Cut { joint, load: 0 } }
      }
    )
  }

  @prune(regions.size, max_load)
  add_loads(edit @limbs, regions)

  var necks = List<Neck>()
  for edit limb in @limbs {
    if limb.weakest is some(cut) and overloaded_neck(cut, max_load) is some(neck) {
      necks.push(neck)
      limb.weakest = none
    }
  }

  necks
}

// Makes one path of the paths from two leaves, down to where they already meet. Limbs with the same
// top become one, and `fused` says which is left.
fn zip(edit limbs: [Limb], edit fused: UnionFind, left_leaf: Size, right_leaf: Size) {
  var left: Size? = fused.find(left_leaf), right: Size? = fused.find(right_leaf)
  var left_cut: Cut? = none, right_cut: Cut? = none, child: Size? = none
  while left != right {
    // A root's cuts go all the way down, so a side that has run out keeps its last cut.
    top = max(top_of(limbs, left), top_of(limbs, right))
    from_left = step_down(limbs, edit fused, top, edit left, edit left_cut)
    from_right = step_down(limbs, edit fused, top, edit right, edit right_cut)
    if from_left is some(a) and from_right is some(b) { _ = fused.union(a, b) }

    limb = fused.find(from_left else from_right else panic("one side has that top"))
    limbs[limb].weakest = side_by_side(left_cut, right_cut)
    if child is some(above) { limbs[above].parent = limb }
    child = limb
  }
}

fn top_of(limbs: [Limb], at: Size?) -> Int {
  if at is some(limb) { limbs[limb].top } else { -1 }
}

// If a path's next limb has this top, takes its cut, moves on to its parent, and returns it.
fn step_down(
  limbs: [Limb],
  edit fused: UnionFind,
  top: Int,
  edit next: Size?,
  edit cut: Cut?,
) -> Size? {
  limb = try next
  if limbs[limb].top != top { return none }
  cut = limbs[limb].weakest
  next = limbs[limb].parent.map(parent => fused.find(parent))
  limb
}

// Two cuts that have to give way together. A mended one never does.
fn side_by_side(left: Cut?, right: Cut?) -> Cut? {
  (a, b) = (try left, try right)
  joint = if a.joint is some(one) and b.joint is some(other) {
    some(Joint(combined(one.shape(), other.shape())))
  } else {
    a.joint else b.joint
  }

  Cut { joint, load: a.load + b.load }
}

// Hangs each of the regions, whose leaves are the last limbs, on every limb under it.
fn add_loads(edit limbs: [Limb], regions: [Shape]) {
  var added = List.filled(limbs.size - regions.size, 0) + regions.map(region => region.volume)
  for i in reverse 0..limbs.size {
    if edit limbs[i].weakest is some(cut) { cut.load += added[i] }
    if limbs[i].parent is some(parent) { added[parent] += added[i] }
  }
}

// Makes the last limbs the leaves. Drops each limb that leads to none of them, and merges each that
// no longer forks into its child.
fn Necks.prune(edit self, leaf_count: Size, max_load: u64) {
  first_leaf = @limbs.size - leaf_count
  var branches = List.filled(@limbs.size, 0)
  for i in reverse 0..@limbs.size {
    is_live = i >= first_leaf or branches[i] > 0
    if is_live and @limbs[i].parent is some(parent) { branches[parent] += 1 }
  }

  var kept = List<Limb>(), new_indexes = List<Size>.filled(@limbs.size, 0)
  for i in 0..@limbs.size {
    if i < first_leaf and branches[i] == 0 { continue }
    if @limbs[i].parent is some(parent) {
      if branches[parent] == 1 {
        @limbs[i].weakest = weaker(@limbs[parent].weakest, @limbs[i].weakest, max_load)
        @limbs[i].parent = @limbs[parent].parent
      } else {
        @limbs[i].parent = new_indexes[parent]
      }
    }

    if branches[i] != 1 {
      new_indexes[i] = kept.size
      kept.push(@limbs[i])
    }
  }

  self = Necks { first_leaf: kept.size - leaf_count, limbs: kept }
}

// The cut that will give way first, or the lower one if they tie.
fn weaker(lower: Cut?, upper: Cut?, max_load: u64) -> Cut? {
  a = lower else return upper
  b = upper else return lower
  if spare_load(b, max_load) < spare_load(a, max_load) { b } else { a }
}

// How many more cells the cut can carry.
fn spare_load(cut: Cut, max_load: u64) -> i128 {
  area = cut.joint?.area else 0
  i128(max_load) * area - cut.load
}

// A floating piece has no neck to blame, and was reported when it started.
fn overloaded_neck(cut: Cut, max_load: u64) -> Neck? {
  joint = try cut.joint
  if spare_load(cut, max_load) < 0 { Neck { joint: joint.shape(), load: cut.load } } else { none }
}
