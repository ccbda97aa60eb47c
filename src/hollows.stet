// Follows the empty space. The outside is one body among the others, which is in every layer. So a
// hollow opens by joining it, and a hollow that ends without having joined it is sealed.

import ./bodies { Bodies, Change }
import ./regions { Link, Regions, add_link, is_well_formed, numbered, touching_sets }
import ./shapes { Cell, Shape, span_shape }
import ./spans { Span, each_overlap, gaps_around, is_solid_layer, row_of, row_stride }
import ./totals { add_to }

// The outside begins under the print. That's before any hollow, so it lives on in every join.
pub const outside = Cell { layer: -1, y: 0, x: 0 }

// Its cells aren't counted.
const outside_shape = Shape { volume: 0, first: outside, low: outside, high: outside }

pub type Hollows { latest: Regions, bodies: Bodies }

// The print comes off the plate, so all that's under the first layer is outside.
pub fn Hollows.new() -> Hollows {
  var hollows = Hollows { latest: empty_regions([], outside.layer), bodies: Bodies() }
  _ = hollows.bodies.advance(hollows.latest.shapes, [])
  hollows
}

// Adds the space around the next layer's solid.
pub fn Hollows.advance(edit self, solid: [Span], layer: Int) -> List<Change> {
  proved require is_solid_layer(solid)

  above = empty_regions(solid, layer)
  var links = List<Link>()
  each_overlap(@latest.spans, above.spans, 0, (i, j, _) => {
    add_link(edit links, Link { below: @latest.labels[i], above: above.labels[j] })
  })

  changes = @bodies.advance(above.shapes, links)
  @latest = above
  changes
}

// Region 0 is the outside, and the rest are holes that have solid all around them.
fn empty_regions(solid: [Span], layer: Int) -> Regions {
  proved require is_solid_layer(solid)

  gaps = gaps_around(solid)
  var sets = touching_sets(gaps, proof_only(layer))

  // A gap that runs off the end of a row is outside, as the first gap is.
  for i, gap in gaps {
    invariant is_well_formed(sets, gaps.size)

    if row_of(gap.start) != row_of(gap.end) { _ = sets.union(0, i) }
  }

  labels = numbered(sets, gaps.size)
  var shapes: List<Shape> = [outside_shape]
  for i, gap in gaps {
    if labels[i] != 0 { add_to(edit shapes, labels[i], span_shape(gap, layer)) }
  }

  Regions { spans: gaps, labels, shapes }
}
