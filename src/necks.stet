// Finds joints that have too much hanging on them, without keeping the layers that they're in.
//
// Cut the print under any layer, and what's above falls into parts, each holding some of the latest
// layer's regions. The lower the cut, the fewer and larger the parts, so they form a tree whose
// leaves are those regions. A limb of that tree is a stretch of layers where every cut frees the
// same regions. Whatever is printed later loads all of a limb's cuts alike, so only the weakest are
// kept. Limbs fork, or else they're merged, so there are fewer than two for each region.
//
// When a new region rests on two limbs, they share the load from then on. Their paths to the root
// are zipped together, and the weakest cuts of the two sides are added, even if they're in
// different layers. So a figure with one thin ankle and one thin knee is judged by those two. If
// both paths pass a fork, each limb is only paired with those that it's level with, since a tree
// has no place for the other pairs.

import graph { UnionFind }
import ./loads { Cuts, Neck }
import ./regions { Link }
import ./shapes { Shape }

data Limb {
  // The highest layer that the limb's cuts are under. They go down to just above its parent's.
  top: Int,
  parent: Size?,
  cuts: Cuts,
}

pub type Necks {
  // In order of `top`, so a parent is before its children. The latest layer's regions are the last.
  limbs: List<Limb> = [],
  first_leaf: Size = 0,
}

pub fn Necks.new() -> Necks { Necks {} }

// Adds the next layer's regions, and returns the necks that they overload.
pub fn Necks.advance(
  edit self,
  regions: [Shape],
  joints: Map<Link, Shape>,
  layer: Int,
  max_load: u64,
) -> List<Neck> {
  claim every neck in result { neck.load > max_load * neck.joint.volume }

  // Each joint first lengthens the limb that it rests on. So a side that's weakest right here is
  // zipped as such, and a joint on an island gives way to the island's floating cut.
  stubs = joints.map((link, joint) => Limb {
    top: layer,
    parent: @first_leaf + link.below,
    cuts: Cuts(joint),
  })

  @set_leaves(stubs, max_load)

  var fused = UnionFind(), seats = List<Size?>.filled(regions.size, none)
  for i, link in joints.keys() {
    leaf = @first_leaf + i
    if seats[link.above] is some(seat) {
      zip(edit @limbs, edit fused, seat, leaf)
    } else {
      seats[link.above] = leaf
    }
  }

  for edit limb in @limbs { limb.parent = limb.parent.map(parent => fused.find(parent)) }
  leaves = List.filled_by(regions.size, region => {
    if seats[region] is some(seat) { return move_out(edit @limbs[fused.find(seat)]) }
    joint = if layer == 0 { some(regions[region]) } else { none }
    Limb { top: layer, parent: none, cuts: Cuts(joint) }
  })

  @set_leaves(leaves, max_load)
  add_loads(edit @limbs, regions)

  var necks = List<Neck>()
  for edit limb in @limbs {
    if limb.cuts.report(max_load) is some(neck) { necks.push(neck) }
  }

  necks
}

// Makes one path of the paths from two leaves, down to where they already meet. Limbs with the same
// top become one, and `fused` says which is left.
fn zip(edit limbs: [Limb], edit fused: UnionFind, left_leaf: Size, right_leaf: Size) {
  var left: Size? = fused.find(left_leaf), right: Size? = fused.find(right_leaf)
  var left_cuts = Cuts(none), right_cuts = Cuts(none), child: Size? = none
  while left != right {
    // A root's cuts go all the way down, so a side that has run out keeps its last cuts.
    top = max(top_of(limbs, left), top_of(limbs, right))
    from_left = step_down(limbs, edit fused, top, edit left, edit left_cuts)
    from_right = step_down(limbs, edit fused, top, edit right, edit right_cuts)
    if from_left is some(a) and from_right is some(b) { _ = fused.union(a, b) }

    limb = fused.find(from_left else from_right else panic("one side has that top"))
    limbs[limb].cuts = left_cuts.beside(right_cuts)
    if child is some(above) { limbs[above].parent = limb }
    child = limb
  }
}

fn top_of(limbs: [Limb], at: Size?) -> Int {
  if at is some(limb) { limbs[limb].top } else { -1 }
}

// If a path's next limb has this top, takes its cuts, moves on to its parent, and returns it.
fn step_down(
  limbs: [Limb],
  edit fused: UnionFind,
  top: Int,
  edit next: Size?,
  edit cuts: Cuts,
) -> Size? {
  limb = try next
  if limbs[limb].top != top { return none }
  cuts = limbs[limb].cuts
  next = limbs[limb].parent.map(parent => fused.find(parent))
  limb
}

// Hangs each of the regions, whose leaves are the last limbs, on every limb under it.
fn add_loads(edit limbs: [Limb], regions: [Shape]) {
  var added = List.filled(limbs.size - regions.size, 0) + regions.map(region => region.volume)
  for i in reverse 0..limbs.size {
    limbs[i].cuts.add_load(added[i])
    if limbs[i].parent is some(parent) { added[parent] += added[i] }
  }
}

// Adds the new leaves. Drops each limb that leads to none of them, and merges each that no longer
// forks into its child.
fn Necks.set_leaves(edit self, take leaves: List<Limb>, max_load: u64) {
  var branches = List.filled(@limbs.size, 0)
  for leaf in leaves {
    if leaf.parent is some(parent) { branches[parent] += 1 }
  }

  for i in reverse 0..@limbs.size {
    if branches[i] > 0 and @limbs[i].parent is some(parent) { branches[parent] += 1 }
  }

  var forks = List<Limb>(), new_indexes = List<Size?>.filled(@limbs.size, none)
  for i in 0..@limbs.size {
    if branches[i] == 0 { continue }
    var limb = move_out(edit @limbs[i])
    attach(edit limb, edit @limbs, new_indexes, max_load)
    if branches[i] == 1 {
      @limbs[i] = limb
    } else {
      new_indexes[i] = forks.size
      forks.push(limb)
    }
  }

  for edit leaf in leaves { attach(edit leaf, edit @limbs, new_indexes, max_load) }

  // The old limbs are freed before the leaves are moved, so only two lists are ever in memory.
  self = Necks { first_leaf: forks.size, limbs: forks }
  @limbs.append(leaves)
}

// Points a limb at its parent's new place, or takes the parent in if that isn't kept.
fn attach(edit limb: Limb, edit old_limbs: [Limb], new_indexes: [Size?], max_load: u64) {
  parent = limb.parent else return
  limb.parent = new_indexes[parent]
  if limb.parent is none {
    lower = move_out(edit old_limbs[parent])
    limb.parent = lower.parent
    limb.cuts.add_lower(take lower.cuts, max_load)
  }
}

// Saves copying a limb's boxes. What's left in its place leads to no leaf.
fn move_out(edit limb: Limb) -> Limb {
  replace(edit limb, Limb { top: limb.top, parent: none, cuts: Cuts(none) })
}
