// Finds what holds up each solid region of a layer.

import ./regions { Link, Regions }
import ./shapes { Shape, combined, span_shape }
import ./reach { Reach, is_in_reach, overlap_is_in_reach, shorter, shortest_reach }
import ./spans { Span, each_overlap, is_solid_layer }

pub data Support {
  // The cells by which a region below holds a region above, for each pair that's linked.
  joints: Map<Link, Shape>,
  // For each region above, whether a joint or the plate holds it.
  is_held: List<Bool>,
}

pub spec fn is_supported(region: Int, above: Regions, below: [Span], overhang: Int) -> Bool {
  any j in 0..min(above.spans.size, above.labels.size) {
    above.labels[j] == region and is_in_reach(above.spans[j], below, overhang)
  }
}

// A region is held by the plate, or by all that lies directly under it. Failing that, it leans on
// the nearest solid pixel below, if that's within the overhang, and is held by one cell.
pub fn find_support(below: Regions, above: Regions, layer: Int, overhang: u32) -> Support {
  proved require is_solid_layer(below.spans), is_solid_layer(above.spans)
  claim result.is_held.size == above.shapes.size
  claim every region, is_held in result.is_held {
    is_held == (layer == 0 or is_supported(region, above, below.spans, overhang))
  }

  if layer == 0 {
    return Support { joints: Map(), is_held: List.filled(above.shapes.size, true) }
  }

  var joints = Map<Link, Shape>(), is_held = List.filled(above.shapes.size, false)
  each_overlap(below.spans, above.spans, 0, (i, j, shared) => {
    invariant every r in 0..is_held.size {
      not is_held[r] or is_supported(r, above, below.spans, overhang)
    }

    proof overlap_is_in_reach(above.spans[j], below.spans, i, shared.start, overhang)
    link = Link { below: below.labels[i], above: above.labels[j] }
    cells = span_shape(shared, layer)
    if edit joints.get(link) is some(joint) {
      joint = combined(joint, cells)
    } else {
      joints[link] = cells
    }

    is_held[link.above] = true
  })

  var reaches = List<Reach?>.filled(above.shapes.size, none)
  for j, span in above.spans {
    invariant every r, reach in reaches {
      reach is none or is_supported(r, above, below.spans, overhang)
    }

    invariant every done in 0..j {
      r = above.labels[done]
      r < is_held.size
        and if is_in_reach(above.spans[done], below.spans, overhang) {
          is_held[r] or reaches[r] is not none
        }
    }

    region = above.labels[j]
    if not is_held[region] and shortest_reach(span, below.spans, overhang) is some(reach) {
      reaches[region] = shorter(reaches[region], reach)
    }
  }

  for region, shortest in reaches {
    some(reach) = shortest else continue
    link = Link { below: below.labels[reach.span_index], above: region }
    joints[link] = span_shape(Span { start: reach.from, end: reach.from + 1 }, layer)
    is_held[region] = true
  }

  Support { joints, is_held }
}
