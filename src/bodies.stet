// Follows bodies from layer to layer. A body is a set of regions that are linked across layers, and
// only its shape is kept, for as long as it reaches the latest layer.

import graph { UnionFind }
import ./regions { Link, is_well_formed, numbered }
import ./shapes { Cell, Shape, combined }
import ./totals { add_to }

// Two bodies became one. A body is known by its first cell, so the earlier one lives on.
pub data Join {
  // The later body, as it was before the layer that joined them.
  part: Shape,
  // The first cell of the body that it's now part of.
  into: Cell,
}

pub type Change = joined(Join) | ended(Shape)

pub type Bodies {
  shapes: List<Shape> = [],
  // Which body each region of the latest layer is in.
  labels: List<Size> = [],
}

pub fn Bodies.new() -> Bodies { Bodies {} }

// Adds the next layer's regions, and returns what became of each body that didn't just grow.
pub fn Bodies.advance(edit self, regions: [Shape], links: [Link]) -> List<Change> {
  // The new regions are numbered before the old bodies, so the sets that live on come first.
  var sets = UnionFind()
  for link in links {
    invariant is_well_formed(sets, regions.size + @shapes.size)

    _ = sets.union(link.above, regions.size + @labels[link.below])
  }

  var labels = numbered(sets, regions.size + @shapes.size)
  successors = labels.split_off(regions.size)

  var shapes = List<Shape>()
  for i, region in regions { add_to(edit shapes, labels[i], region) }
  for i, body in @shapes {
    successor = successors[i]
    if successor < shapes.size { shapes[successor] = combined(shapes[successor], body) }
  }

  var changes = List<Change>()
  for i, body in @shapes {
    if shapes.get(successors[i]) is some(grown) {
      if grown.first != body.first {
        changes.push(:joined(Join { part: body, into: grown.first }))
      }
    } else {
      changes.push(:ended(body))
    }
  }

  self = Bodies { shapes, labels }
  changes
}
