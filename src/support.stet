// Finds what holds up each solid region of a layer.

import ./regions { Link, Regions }
import ./shapes { Shape, combined, span_shape }
import ./distances { is_in_reach, overlap_is_in_reach }
import ./reach { Reach, shorter, shortest_reach }
import ./span_tree { SpanTree }
import ./spans { Span, each_overlap, is_solid_layer, pixel_span }

pub data Support {
  // The cells by which a region below holds a region above, for each pair that's linked.
  joints: Map<Link, Shape>,
  // For each region above, whether a joint or the plate holds it.
  is_held: List<Bool>,
}

pub spec fn is_supported(region: Int, above: Regions, below: [Span], overhang: Int) -> Bool {
  any j in 0..min(above.spans.size, above.labels.size) {
    above.labels[j] == region and is_in_reach(above.spans[j], below, overhang)
  }
}

// A region is held by the plate, or by all that lies directly under it. Failing that, it leans on
// the nearest solid pixel below, if that's within the overhang, and is held by one cell.
pub fn find_support(below: Regions, above: Regions, layer: Int, overhang: u32) -> Support {
  proved require is_solid_layer(below.spans), is_solid_layer(above.spans)
  claim result.is_held.size == above.shapes.size
  claim every region, is_held in result.is_held {
    is_held == (layer == 0 or is_supported(region, above, below.spans, overhang))
  }

  if layer == 0 {
    return Support { joints: Map(), is_held: List.filled(above.shapes.size, true) }
  }

  var joints = Map<Link, Shape>(), is_held = List.filled(above.shapes.size, false)
  each_overlap(below.spans, above.spans, 0, (i, j, shared) => {
    proof overlap_is_in_reach(above.spans[j], below.spans, i, shared.start, overhang)
    link = Link { below: below.labels[i], above: above.labels[j] }
    cells = span_shape(shared, layer)
    if edit joints.get(link) is some(joint) {
      joint = combined(joint, cells)
    } else {
      joints[link] = cells
    }

    is_held[link.above] = true
  })

  // A search takes time for each row in its radius, so it starts small and doubles. Then it goes
  // less than twice as far as a region's nearest support, however large the overhang is.
  var radius = min(overhang, first_radius), tree: SpanTree? = none
  loop {
    invariant every r in 0..is_held.size {
      not is_held[r] or is_supported(r, above, below.spans, overhang)
    }

    proof wider_reach_supports(above, below.spans, radius, overhang)
    for region, shortest in shortest_reaches(below.spans, above, is_held, radius, tree) {
      some(reach) = shortest else continue
      link = Link { below: below.labels[reach.span_index], above: region }
      joints[link] = span_shape(pixel_span(reach.from), layer)
      is_held[region] = true
    }

    if radius == overhang or not is_held.has(false) { return Support { joints, is_held } }
    radius = u32(min(2 * Int(radius), overhang))

    // Once the rows would take longer than building a tree, that finishes the search.
    if Int(radius) * above.labels.count(region => not is_held[region]) > below.spans.size {
      (radius, tree) = (overhang, some(SpanTree(below.spans)))
    }
  }
}

// The usual overhangs are no more than this, and so take one search.
const first_radius = 4

// Returns the shortest step down from each region that isn't held yet, if it has one in the radius.
fn shortest_reaches(
  below: [Span],
  above: Regions,
  is_held: [Bool],
  radius: u32,
  tree: SpanTree?,
) -> List<Reach?> {
  proved require is_solid_layer(below), is_solid_layer(above.spans)
  proved require if tree is some(boxes) { boxes.is_of(below) }
  claim result.size == is_held.size
  claim every region, reach in result {
    (reach is not none) == (not is_held[region] and is_supported(region, above, below, radius))
  }

  var reaches = List<Reach?>.filled(is_held.size, none)
  for j, span in above.spans {
    region = above.labels[j]
    if is_held[region] { continue }
    if tree is some(boxes) {
      boxes.shorten(edit reaches[region], span, below, radius)
    } else if shortest_reach(span, below, radius) is some(reach) {
      reaches[region] = shorter(reaches[region], reach)
    }
  }

  reaches
}

proof fn wider_reach_supports(above: Regions, below: [Span], radius: Int, overhang: Int) {
  require 0 <= radius <= overhang
  claim every region: Int {
    if is_supported(region, above, below, radius) { is_supported(region, above, below, overhang) }
  }
}
