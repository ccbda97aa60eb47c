// Finds what holds up each solid region of a layer.

import ./regions { Link, Regions, add_link }
import ./shapes { Shape, extended, span_shape }
import ./reach { Reach, is_in_reach, overlap_is_in_reach, shorter, shortest_reach }
import ./spans { Span, each_overlap, is_solid_layer }

pub data Support {
  // Which regions below hold which regions above.
  links: List<Link>,
  // For each region above, the cells by which it's held. It's none if nothing holds the region.
  joints: List<Shape?>,
}

pub spec fn is_supported(region: Int, above: Regions, below: [Span], overhang: Int) -> Bool {
  any j in 0..min(above.spans.size, above.labels.size) {
    above.labels[j] == region and is_in_reach(above.spans[j], below, overhang)
  }
}

// A region is held by the plate, or by all that lies directly under it. Failing that, it leans on
// the nearest solid pixel below, if that's within the overhang, and is held by one cell.
pub fn find_support(below: Regions, above: Regions, layer: Int, overhang: u32) -> Support {
  proved require is_solid_layer(below.spans), is_solid_layer(above.spans)
  claim result.joints.size == above.shapes.size
  claim every region, joint in result.joints {
    (joint is not none) == (layer == 0 or is_supported(region, above, below.spans, overhang))
  }

  if layer == 0 {
    return Support { links: [], joints: above.shapes.map(shape => some(shape)) }
  }

  var links = List<Link>(), joints = List<Shape?>.filled(above.shapes.size, none)
  each_overlap(below.spans, above.spans, 0, (i, j, shared) => {
    invariant every r, joint in joints {
      joint is none or is_supported(r, above, below.spans, overhang)
    }

    proof overlap_is_in_reach(above.spans[j], below.spans, i, shared.start, overhang)
    region = above.labels[j]
    add_link(edit links, Link { below: below.labels[i], above: region })
    joints[region] = extended(joints[region], span_shape(shared, layer))
  })

  var reaches = List<Reach?>.filled(above.shapes.size, none)
  for j, span in above.spans {
    invariant every r, reach in reaches {
      reach is none or is_supported(r, above, below.spans, overhang)
    }

    invariant every done in 0..j {
      r = above.labels[done]
      r < joints.size
        and if is_in_reach(above.spans[done], below.spans, overhang) {
          joints[r] is not none or reaches[r] is not none
        }
    }

    region = above.labels[j]
    if joints[region] is none and shortest_reach(span, below.spans, overhang) is some(reach) {
      reaches[region] = shorter(reaches[region], reach)
    }
  }

  for region, shortest in reaches {
    some(reach) = shortest else continue
    links.push(Link { below: below.labels[reach.span_index], above: region })
    joints[region] = span_shape(Span { start: reach.from, end: reach.from + 1 }, layer)
  }

  Support { links, joints }
}
