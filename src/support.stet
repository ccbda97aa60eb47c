// Finds what holds up each solid region of a layer.

import ./regions { Link, Regions, add_link }
import ./shapes { Shape, extended, span_shape }
import ./spans { Span, column_of, each_overlap, position, row_of }

pub data Support {
  // Which regions below hold which regions above.
  links: List<Link>,
  // For each region above, the cells by which it's held. It's none if nothing holds the region.
  joints: List<Shape?>,
}

// A region is held by the plate, or by all that lies directly under it. Failing that, it leans on
// the nearest solid pixel below, if that's within the overhang, and is held by one cell.
pub fn find_support(below: Regions, above: Regions, layer: Int, overhang: u32) -> Support {
  if layer == 0 {
    return Support { links: [], joints: above.shapes.map(shape => some(shape)) }
  }

  var links = List<Link>(), joints = List<Shape?>.filled(above.shapes.size, none)
  each_overlap(below.spans, above.spans, 0, (i, j, shared) => {
    region = above.labels[j]
    add_link(edit links, Link { below: below.labels[i], above: region })
    joints[region] = extended(joints[region], span_shape(shared, layer))
  })

  var reaches = List<Reach?>.filled(above.shapes.size, none)
  for j, span in above.spans {
    region = above.labels[j]
    if joints[region] is none and shortest_reach(span, below.spans, overhang) is some(reach) {
      reaches[region] = shorter(reaches[region], reach)
    }
  }

  for region, shortest in reaches {
    some(reach) = shortest else continue
    links.push(Link { below: below.labels[reach.span_index], above: region })
    joints[region] = span_shape(Span { start: reach.from, end: reach.from + 1 }, layer)
  }

  Support { links, joints }
}

// The step from a pixel to one in the layer below, which lies in the span at `span_index`.
data Reach { squared_length: Int, from: Int, to: Int, span_index: Size }

// Ties go by position, so that the answer doesn't depend on the order of the search.
fn shorter(so_far: Reach?, other: Reach) -> Reach {
  best = so_far else return other
  is_shorter =
    (other.squared_length, other.to, other.from) < (best.squared_length, best.to, best.from)
  if is_shorter { other } else { best }
}

// Returns the shortest step from the span to the solid below, if there's one within the overhang.
fn shortest_reach(span: Span, below: [Span], overhang: u32) -> Reach? {
  x = column_of(span.start)
  y = row_of(span.start)

  var best: Reach? = none, row = y - overhang
  while row <= y + overhang {
    // In each row, the nearest span is either the last to end before x, or the next.
    next = below.partition_point(other => other.end <= position(x, row))
    if next > 0 { best = shorter(best, reach_to(span, below, next - 1)) }
    if next == below.size { break }
    best = shorter(best, reach_to(span, below, next))

    // Empty rows are skipped, so that a huge overhang doesn't take long.
    row = max(row + 1, row_of(below[next].start))
  }

  reach = try best
  if reach.squared_length <= i128(overhang) * overhang { reach } else { none }
}

fn reach_to(span: Span, below: [Span], span_index: Size) -> Reach {
  target = below[span_index]
  from_x = column_of(target.start).clamp(column_of(span.start), column_of(span.end - 1))
  to_x = from_x.clamp(column_of(target.start), column_of(target.end - 1))
  (from_y, to_y) = (row_of(span.start), row_of(target.start))
  Reach {
    squared_length: (to_x - from_x) * (to_x - from_x) + (to_y - from_y) * (to_y - from_y),
    from: position(from_x, from_y),
    to: position(to_x, to_y),
    span_index,
  }
}
