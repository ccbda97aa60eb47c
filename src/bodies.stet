// Follows bodies from layer to layer. A body is a set of regions that are linked across layers, and
// only its shape is kept, for as long as it reaches the latest layer.

import graph { UnionFind }
import ./regions { Link, numbered }
import ./shapes { Cell, Shape, describes }
import ./spots { Spots }
import ./totals { add_to, adding_keeps_totals, are_all_apart, are_totals, skipping_keeps_totals }

// Two bodies became one. A body is known by its first cell, so the earlier one lives on.
pub data Join {
  // The later body, as it was before the layer that joined them.
  part: Shape,
  // The first cell of the body that it's now part of.
  into: Cell,
}

pub type Change = joined(Join) | ended(Shape)

pub type Bodies {
  pub readonly shapes: List<Shape> = [],
  // Which body each region of the latest layer is in.
  pub readonly labels: List<Size> = [],
  // Which body each of the bodies before that layer went into. It's past the last if that one
  // ended.
  pub readonly successors: ProofOnly<List<Size>> = proof_only([]),
}
  claim every label in @labels { label < @shapes.size }
  claim every body in 0..@shapes.size {
    any label in @labels { label == body }
  }

pub fn Bodies.new() -> Bodies { Bodies {} }

// The claims below number the new regions first and then the old bodies, and call them all parts.
pub spec fn Bodies.part_labels(self) -> [Size] { @labels + @successors }

// The part that's the lower end of a link.
pub spec fn Bodies.part_below(self, link: Link, region_count: Int) -> Int {
  region_count + (@labels.get(link.below) else 0)
}

// A way to put each part on one of two sides.
pub spec data Split { sides: List<Bool> }

pub spec fn Split.cuts_no_link(self, links: [Link], before: Bodies, region_count: Int) -> Bool {
  every link in links {
    @sides.get(link.above) == @sides.get(before.part_below(link, region_count))
  }
}

// Linked parts have the same label, and parts with the same label can't be split without cutting a
// link.
pub spec fn are_grouped(labels: [Size], links: [Link], before: Bodies, region_count: Int) -> Bool {
  opaque
  (every link in links {
    below = before.part_below(link, region_count)
    if link.above < labels.size and 0 <= below < labels.size { labels[link.above] == labels[below] }
  })
    and every split: Split {
      if split.cuts_no_link(links, before, region_count) {
        every i in 0..labels.size {
          every j in 0..labels.size {
            if labels[i] == labels[j] { split.sides.get(i) == split.sides.get(j) }
          }
        }
      }
    }
}

// The cells of each part.
pub spec data Parts { spots: List<Spots> }

// The parts in body 0 are let off, since among hollows that's the outside, which isn't counted.
pub spec fn Parts.fit(self, shapes: [Shape], labels: [Size]) -> Bool {
  @spots.size == shapes.size == labels.size
    and are_all_apart(@spots)
    and every i in 0..shapes.size { labels[i] == 0 or describes(shapes[i], @spots[i]) }
}

// The changes say that a body has ended for just those that have, and once for each.
pub spec fn lists_ends(changes: [Change], before: [Shape], successors: [Size], count: Int) -> Bool {
  opaque
  before.size <= successors.size
    and (every i, shape in before { successors[i] < count or changes.has(:ended(shape)) })
    and (every change in changes {
      if change is :ended(shape) {
        any i, body in before { body == shape and successors[i] >= count }
      }
    })
    and every later in 0..changes.size {
      every earlier in 0..later {
        if changes[earlier] is :ended(a) and changes[later] is :ended(b) {
          any j in 0..before.size {
            any i in 0..j {
              before[i] == a
                and before[j] == b
                and successors[i] >= count
                and successors[j] >= count
            }
          }
        }
      }
    }
}

// What `advance` does.
pub spec fn Bodies.follows(self, before: Bodies, regions: [Shape], links: [Link]) -> Bool {
  labels = @part_labels()
  @labels.size == regions.size
    and @successors.size == before.shapes.size
    and (regions.size == 0 or @labels[0] == 0)
    and are_grouped(labels, links, before, regions.size)
    and every parts: Parts {
      if parts.fit(regions + before.shapes, labels) {
        are_totals(@shapes, 1, parts.spots, labels, labels.size)
      }
    }
}

// Adds the next layer's regions, and returns what became of each body that didn't just grow.
pub fn Bodies.advance(edit self, regions: [Shape], links: [Link]) -> List<Change> {
  claim @follows(old self, regions, links)
  claim lists_ends(result, old @shapes, @successors, @shapes.size)

  var labels = @labels_of_parts(regions.size, links)
  successors = labels.split_off(regions.size)

  shapes = grown_shapes(regions, labels, @shapes, successors)
  changes = changes_to(@shapes, successors, shapes)
  self = Bodies { shapes, labels, successors: proof_only(successors) }
  changes
}

// The new regions are numbered before the old bodies, so the sets that live on come first.
fn Bodies.labels_of_parts(self, region_count: Size, links: [Link]) -> List<Size> {
  spec count = region_count + @shapes.size

  claim result.size == count and (count == 0 or result[0] == 0)
  claim are_grouped(result, links, self, region_count)

  var sets = UnionFind()
  for done, link in links {
    invariant every k in 0..done {
      sets.smallest_in_set(links[k].above)
        == sets.smallest_in_set(@part_below(links[k], region_count))
    }

    invariant every split: Split {
      if split.cuts_no_link(links, self, region_count) {
        every i: Int {
          split.sides.get(i) == split.sides.get(sets.smallest_in_set(i))
        }
      }
    }

    _ = sets.union(link.above, region_count + @labels[link.below])
  }

  numbered(sets, region_count + @shapes.size)
}

fn grown_shapes(
  regions: [Shape],
  labels: [Size],
  bodies: [Shape],
  successors: [Size],
) -> List<Shape> {
  spec all = labels + successors

  proved require labels.size == regions.size, successors.size == bodies.size
  claim every label in labels { label < result.size }
  claim every body in 0..result.size {
    any label in labels { label == body }
  }

  claim every parts: Parts {
    if parts.fit(regions + bodies, all) { are_totals(result, 1, parts.spots, all, all.size) }
  }

  var shapes = List<Shape>()
  for i, region in regions {
    invariant every done in 0..i { labels[done] < shapes.size }
    invariant every parts: Parts {
      if parts.fit(regions + bodies, all) { are_totals(shapes, 1, parts.spots, all, i) }
    }

    spec before = shapes
    add_to(edit shapes, labels[i], region)
    prove every parts: Parts {
      if parts.fit(regions + bodies, all) { are_totals(shapes, 1, parts.spots, all, i + 1) }
    } by {
      adding_keeps_totals(shapes, before, region, 1, parts.spots, all, i)
    }
  }

  spec count = shapes.size
  for i, body in bodies {
    invariant shapes.size == count
    invariant every parts: Parts {
      if parts.fit(regions + bodies, all) {
        are_totals(shapes, 1, parts.spots, all, regions.size + i)
      }
    }

    spec before = shapes
    if successors[i] < shapes.size { add_to(edit shapes, successors[i], body) }
    prove every parts: Parts {
      if parts.fit(regions + bodies, all) {
        are_totals(shapes, 1, parts.spots, all, regions.size + i + 1)
      }
    } by {
      if successors[i] < count {
        adding_keeps_totals(shapes, before, body, 1, parts.spots, all, regions.size + i)
      } else {
        skipping_keeps_totals(shapes, 1, parts.spots, all, regions.size + i)
      }
    }
  }

  shapes
}

fn changes_to(bodies: [Shape], successors: [Size], shapes: [Shape]) -> List<Change> {
  proved require successors.size == bodies.size
  claim lists_ends(result, bodies, successors, shapes.size)

  var changes = List<Change>()
  for i, body in bodies {
    if shapes.get(successors[i]) is some(grown) {
      if grown.first != body.first {
        changes.push(:joined(Join { part: body, into: grown.first }))
      }
    } else {
      changes.push(:ended(body))
    }
  }

  changes
}
