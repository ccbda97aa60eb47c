// Finds joints that have too much hanging on them, without keeping the layers that they're in.
//
// Cut the print under any layer, and what's above falls into parts, each holding some of the latest
// layer's regions. The lower the cut, the fewer and larger the parts, so they form a tree whose
// leaves are those regions. A limb of that tree is a stretch of layers where every cut frees the
// same regions. Whatever is printed later loads all of a limb's cuts alike, so only the weakest are
// kept. Limbs fork, or else they're merged, so there are fewer than two for each region.
//
// When a new region rests on two limbs, they share the load from then on. Their paths to the root
// are zipped together, and the weakest cuts of the two sides are added, even if they're in
// different layers. So a figure with one thin ankle and one thin knee is judged by those two. If
// both paths pass a fork, each limb is only paired with those that it's level with, since a tree
// has no place for the other pairs.

import graph { UnionFind }
import ./cuts { Cuts }
import ./loads { Neck }
import ./regions { Link }
import ./shapes { Shape }

data Limb {
  // The highest layer that the limb's cuts are under. They go down to just above its parent's.
  top: Int,
  parent: Size?,
  cuts: Cuts,
}

pub type Necks {
  // In order of `top`, so a parent is before its children. The latest layer's regions are the last.
  limbs: List<Limb> = [],
  first_leaf: Size = 0,
}

pub fn Necks.new() -> Necks { Necks {} }

// Adds the next layer's regions, and returns the necks that they overload.
pub fn Necks.advance(
  edit self,
  regions: [Shape],
  joints: Map<Link, Shape>,
  layer: Int,
  max_load: u64,
) -> List<Neck> {
  claim every neck in result { neck.load > max_load * neck.joint.volume }

  // The leaves are set twice. They're the joints first, so that each limb has its newest cut before
  // it's zipped. Then a side that's weakest right here is zipped as such, and a joint on an island
  // gives way to the island's floating cut.
  @set_leaves(@joint_leaves(joints, layer), max_load)

  // Then they're the regions. That also clears away the limbs that zipping has fused into others.
  zipped = @zip_joints(joints, regions.size)
  @set_leaves(@region_leaves(regions, zipped, layer), max_load)

  @add_loads(regions)
  @report(max_load)
}

// Returns a leaf for each joint, on the leaf of the region that it rests on.
fn Necks.joint_leaves(self, joints: Map<Link, Shape>, layer: Int) -> List<Limb> {
  joints.map((link, joint) => Limb {
    top: layer,
    parent: @first_leaf + link.below,
    cuts: Cuts.at(joint),
  })
}

// Zips each region's later joints into its first, since they share its load. Returns that first
// joint's leaf for each region, if it has a joint at all.
fn Necks.zip_joints(edit self, joints: Map<Link, Shape>, region_count: Size) -> List<Size?> {
  var zipper = Zipper {}, zipped = List<Size?>.filled(region_count, none), leaf = @first_leaf
  for link, _ in joints {
    if zipped[link.above] is some(first) {
      zipper.zip(edit @limbs, first, leaf)
    } else {
      zipped[link.above] = leaf
    }

    leaf += 1
  }

  zipper.finish(edit @limbs)
  zipped
}

// Returns a leaf for each region. One that has no joint starts a tree, on the plate or in midair.
// It takes `zipped` so that it's freed before the leaves are set, when memory peaks.
fn Necks.region_leaves(
  edit self,
  regions: [Shape],
  take zipped: List<Size?>,
  layer: Int,
) -> List<Limb> {
  List.filled_by(regions.size, region => {
    if zipped[region] is some(leaf) { return move_out(edit @limbs[leaf]) }
    cuts = if layer == 0 { Cuts.at(regions[region]) } else { Cuts.floating() }
    Limb { top: layer, parent: none, cuts }
  })
}

// Hangs each of the regions on its leaf, and on every limb under that.
fn Necks.add_loads(edit self, regions: [Shape]) {
  var added = List.filled(@first_leaf, 0) + regions.map(region => region.volume)
  for i in reverse 0..@limbs.size {
    @limbs[i].cuts.add_load(added[i])
    if @limbs[i].parent is some(parent) { added[parent] += added[i] }
  }
}

fn Necks.report(edit self, max_load: u64) -> List<Neck> {
  claim every neck in result { neck.load > max_load * neck.joint.volume }

  var necks = List<Neck>()
  for edit limb in @limbs {
    if limb.cuts.report(max_load) is some(neck) { necks.push(neck) }
  }

  necks
}

// Adds the new leaves. Drops each limb that leads to none of them, and merges each that no longer
// forks into its child.
fn Necks.set_leaves(edit self, take leaves: List<Limb>, max_load: u64) {
  var branches = List.filled(@limbs.size, 0)
  for leaf in leaves {
    if leaf.parent is some(parent) { branches[parent] += 1 }
  }

  for i in reverse 0..@limbs.size {
    if branches[i] > 0 and @limbs[i].parent is some(parent) { branches[parent] += 1 }
  }

  var forks = List<Limb>(), new_indexes = List<Size?>.filled(@limbs.size, none)
  for i in 0..@limbs.size {
    if branches[i] == 0 { continue }
    attach(edit @limbs[i], edit @limbs[..i], new_indexes, max_load)
    if branches[i] > 1 {
      new_indexes[i] = forks.size
      forks.push(move_out(edit @limbs[i]))
    }
  }

  for edit leaf in leaves { attach(edit leaf, edit @limbs, new_indexes, max_load) }

  // The old limbs are freed before the leaves are moved, so only two lists are ever in memory.
  self = Necks { first_leaf: forks.size, limbs: forks }
  @limbs.append(leaves)
}

// Points a limb at its parent's new place, or takes the parent in if that isn't kept.
fn attach(edit limb: Limb, edit old_limbs: [Limb], new_indexes: [Size?], max_load: u64) {
  parent = limb.parent else return
  limb.parent = new_indexes[parent]
  if limb.parent is none {
    edit lower = old_limbs[parent]
    lower.cuts.add_upper(limb.cuts, max_load)
    limb.cuts = lower.cuts.move_out()
    limb.parent = lower.parent
  }
}

// Returns a limb that won't be read again where it was, without copying its cuts.
fn move_out(edit limb: Limb) -> Limb {
  Limb { top: limb.top, parent: limb.parent, cuts: limb.cuts.move_out() }
}

// Zips one layer's paths together.
type Zipper {
  // Limbs with the same top become one, and this says which is left. That's always the first.
  fused: UnionFind = UnionFind(),
  // A root's cuts go all the way down, so they're beside a limb and every limb under it. They're
  // added to those at the end, or each of many islands would walk the whole of one long path.
  root_cuts: Map<Size, Cuts> = Map(),
}

// Makes one path of the paths from two leaves, down to where they already meet or one runs out. The
// left leaf has to be the earlier, and is the one that's kept.
fn Zipper.zip(edit self, edit limbs: [Limb], left_leaf: Size, right_leaf: Size) {
  var left = @step_past(limbs[left_leaf]), right = @step_past(limbs[right_leaf])
  _ = @fused.union(left_leaf, right_leaf)

  // The lowest limb of the zipped path so far.
  var limb = left_leaf
  while left.next is some(a) and right.next is some(b) {
    limbs[limb].cuts = left.cuts.beside(right.cuts)
    if a == b { return }

    (left_top, right_top) = (limbs[a].top, limbs[b].top)
    if left_top >= right_top { left = @step_past(limbs[a]) }
    if right_top >= left_top { right = @step_past(limbs[b]) }
    if left_top == right_top { _ = @fused.union(a, b) }

    lower = @fused.find(if left_top >= right_top { a } else { b })
    limbs[limb].parent = lower
    limb = lower
  }

  // At least one side has passed its root. If the other goes on, so does the zipped path.
  match (left.next, right.next) {
    (none, none) => limbs[limb].cuts = left.cuts.beside(right.cuts)
    (some(_), _) => @go_on_beside_root(edit limbs, limb, left, right.cuts)
    (_, some(_)) => @go_on_beside_root(edit limbs, limb, right, left.cuts)
  }
}

// Leads the zipped path from `limb` down the rest of the longer side, which the root is beside.
fn Zipper.go_on_beside_root(
  edit self,
  edit limbs: [Limb],
  limb: Size,
  take longer: Walk,
  take root: Cuts,
) {
  limbs[limb] = Limb { top: limbs[limb].top, parent: longer.next, cuts: longer.cuts }
  @add_root_cuts(limb, root)
}

// One side of a zip, with the cuts of the limb that it last passed.
data Walk { next: Size?, cuts: Cuts }

fn Zipper.step_past(edit self, limb: Limb) -> Walk {
  Walk { next: limb.parent.map(parent => @fused.find(parent)), cuts: limb.cuts }
}

fn Zipper.add_root_cuts(edit self, limb: Size, take cuts: Cuts) {
  @root_cuts[limb] = if @root_cuts.get(limb) is some(others) { others.beside(cuts) } else { cuts }
}

// Points each limb at a parent that's left, and adds the roots' cuts in one pass from the top.
fn Zipper.finish(edit self, edit limbs: [Limb]) {
  for i in reverse 0..limbs.size {
    edit limb = limbs[i]
    limb.parent = limb.parent.map(parent => @fused.find(parent))
    cuts = @root_cuts.swap_remove(i) else continue

    // The limb that's left is the first of those that were fused, so it's still to come.
    kept = @fused.find(i)
    if kept != i {
      @add_root_cuts(kept, cuts)
    } else {
      limb.cuts = limb.cuts.beside(cuts)
      if limb.parent is some(parent) { @add_root_cuts(parent, cuts) }
    }
  }
}
