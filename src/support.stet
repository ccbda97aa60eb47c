// Finds what holds up each solid region of a layer.

import ./regions { Link, Regions }
import ./shapes { Shape, combined, span_shape }
import ./distances { is_in_reach, overlap_is_in_reach }
import ./reach { Reach, shorter, shortest_reach }
import ./span_tree { SpanTree }
import ./spans { Span, each_overlap, is_solid_layer, pixel_span }

pub data Support {
  // The cells by which a region below holds a region above, for each pair that's linked.
  joints: Map<Link, Shape>,
  // For each region above, whether a joint or the plate holds it.
  is_held: List<Bool>,
}

pub spec fn is_supported(region: Int, above: Regions, below: [Span], overhang: Int) -> Bool {
  any j in 0..min(above.spans.size, above.labels.size) {
    above.labels[j] == region and is_in_reach(above.spans[j], below, overhang)
  }
}

// A region is held by the plate, or by all that lies directly under it. Failing that, it leans on
// the nearest solid pixel below, if that's within the overhang, and is held by one cell.
pub fn find_support(below: Regions, above: Regions, layer: Int, overhang: u32) -> Support {
  proved require is_solid_layer(below.spans), is_solid_layer(above.spans)
  claim result.is_held.size == above.shapes.size
  claim every region, is_held in result.is_held {
    is_held == (layer == 0 or is_supported(region, above, below.spans, overhang))
  }

  if layer == 0 {
    return Support { joints: Map(), is_held: List.filled(above.shapes.size, true) }
  }

  var support = direct_support(below, above, layer, proof_only(overhang))

  // Most regions lean on something near, and trying the rows around them finds it soonest. That
  // takes time for each row, so the radius starts small and doubles.
  var radius = min(overhang, first_radius)
  loop {
    invariant every r in 0..support.is_held.size {
      not support.is_held[r] or is_supported(r, above, below.spans, overhang)
    }

    proof wider_reach_supports(above, below.spans, radius, overhang)
    support.lean(reaches_by_rows(below.spans, above, support.is_held, radius), below, layer)
    if radius == overhang or not support.is_held.has(false) { return support }

    radius = u32(min(2 * Int(radius), overhang))
    rows_to_try = Int(radius) * above.labels.count(region => not support.is_held[region])
    if rows_to_try > below.spans.size { break }
  }

  // The rows would now take longer than building a tree, which searches all of the overhang at
  // once.
  support.lean(reaches_by_tree(below.spans, above, support.is_held, overhang), below, layer)
  support
}

// The usual overhangs are no more than this, and so take one search.
const first_radius = 4

// Returns the joints where the two layers overlap. This and `lean` are inline, since a layer of
// many regions is measurably slower otherwise.
inline fn direct_support(
  below: Regions,
  above: Regions,
  layer: Int,
  overhang: ProofOnly<Int>,
) -> Support {
  claim result.is_held.size == above.shapes.size
  claim every region, is_held in result.is_held {
    if is_held { is_supported(region, above, below.spans, overhang) }
  }

  var joints = Map<Link, Shape>(), is_held = List.filled(above.shapes.size, false)
  each_overlap(below.spans, above.spans, 0, (i, j, shared) => {
    proof overlap_is_in_reach(above.spans[j], below.spans, i, shared.start, overhang)
    link = Link { below: below.labels[i], above: above.labels[j] }
    cells = span_shape(shared, layer)
    if edit joints.get(link) is some(joint) {
      joint = combined(joint, cells)
    } else {
      joints[link] = cells
    }

    is_held[link.above] = true
  })

  Support { joints, is_held }
}

// Gives each region that has a step down a joint of one cell, where that step starts.
inline fn Support.lean(edit self, reaches: [Reach?], below: Regions, layer: Int) {
  proved require reaches.size == @is_held.size
  claim @is_held.size == reaches.size
  claim every region, reach in reaches {
    @is_held[region] == ((old @is_held)[region] or reach is not none)
  }

  for region, shortest in reaches {
    some(reach) = shortest else continue
    link = Link { below: below.labels[reach.span_index], above: region }
    @joints[link] = span_shape(pixel_span(reach.from), layer)
    @is_held[region] = true
  }
}

// There's a step down for just those regions that aren't held yet, and have solid in the radius.
spec fn are_found(
  reaches: [Reach?],
  below: [Span],
  above: Regions,
  is_held: [Bool],
  radius: Int,
) -> Bool {
  reaches.size == is_held.size and every region, reach in reaches {
    (reach is not none) == (not is_held[region] and is_supported(region, above, below, radius))
  }
}

// Returns the shortest step down from each region that isn't held yet, if it has one in the radius.
fn reaches_by_rows(below: [Span], above: Regions, is_held: [Bool], radius: u32) -> List<Reach?> {
  proved require is_solid_layer(below), is_solid_layer(above.spans)
  claim are_found(result, below, above, is_held, radius)

  var reaches = List<Reach?>.filled(is_held.size, none)
  for j, span in above.spans {
    region = above.labels[j]
    if not is_held[region] and shortest_reach(span, below, radius) is some(reach) {
      reaches[region] = shorter(reaches[region], reach)
    }
  }

  reaches
}

// Returns the same steps, in a time that hardly depends on the radius.
fn reaches_by_tree(below: [Span], above: Regions, is_held: [Bool], radius: u32) -> List<Reach?> {
  proved require is_solid_layer(below), is_solid_layer(above.spans)
  claim are_found(result, below, above, is_held, radius)

  tree = SpanTree(below)
  var reaches = List<Reach?>.filled(is_held.size, none)
  for j, span in above.spans {
    region = above.labels[j]
    if not is_held[region] { tree.shorten(edit reaches[region], span, below, radius) }
  }

  reaches
}

proof fn wider_reach_supports(above: Regions, below: [Span], radius: Int, overhang: Int) {
  require 0 <= radius <= overhang
  claim every region: Int {
    if is_supported(region, above, below, radius) { is_supported(region, above, below, overhang) }
  }
}
