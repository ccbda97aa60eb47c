// Finds the nearest solid pixel in the layer below, within the overhang.

import ./distances { columns_apart, is_in_reach, reach_by_gaps, squared_gap }
import ./spans { Span, column_of, in_one_row, is_solid_layer, position, row_of, row_stride }

// The step from a pixel to one in the layer below, which lies in the span at `span_index`.
pub data Reach { squared_length: Int, from: Int, to: Int, span_index: Size }

// Ties go by position, so that the answer doesn't depend on the order of the search.
pub fn shorter(so_far: Reach?, other: Reach) -> Reach {
  best = so_far else return other
  is_shorter =
    (other.squared_length, other.to, other.from) < (best.squared_length, best.to, best.from)
  if is_shorter { other } else { best }
}

// Returns the shortest step from the span to the solid below, if there's one within the overhang.
pub fn shortest_reach(span: Span, below: [Span], overhang: u32) -> Reach? {
  proved require is_solid_layer(below), in_one_row(span), span.start < span.end
  claim (result is not none) == is_in_reach(span, below, overhang)

  x = column_of(span.start)
  y = row_of(span.start)

  var best: Reach? = none, row = y - overhang
  while row <= y + overhang {
    invariant every i in 0..below.size {
      if y - overhang <= below[i].start / row_stride < row {
        best is some(reach) and reach.squared_length <= squared_gap(span, below[i])
      }
    }

    // In each row, the nearest span is either the last to end before x, or the next.
    next = below.partition_point(other => other.end <= position(x, row))
    prove every i in 0..next {
      if below[i].start / row_stride >= row {
        squared_gap(span, below[next - 1]) <= squared_gap(span, below[i])
      }
    }

    prove every i in next..below.size {
      if below[i].start / row_stride == row {
        squared_gap(span, below[next]) <= squared_gap(span, below[i])
      }
    }

    if next > 0 { best = shorter(best, reach_to(span, below, next - 1)) }
    if next == below.size { break }
    best = shorter(best, reach_to(span, below, next))

    // Empty rows are skipped.
    row = max(row + 1, row_of(below[next].start))
  }

  prove is_in_reach(span, below, overhang)
      == any i in 0..below.size { squared_gap(span, below[i]) <= Int(overhang) * overhang } by {
    reach_by_gaps(span, below, overhang)
  }

  reach = try best
  if reach.squared_length <= i128(overhang) * overhang { reach } else { none }
}

pub fn reach_to(span: Span, below: [Span], span_index: Size) -> Reach {
  proved require span_index < below.size,
    is_solid_layer(below),
    in_one_row(span),
    span.start < span.end
  claim result.span_index == span_index
    and result.squared_length == squared_gap(span, below[span_index])

  target = below[span_index]
  from_x = column_of(target.start).clamp(column_of(span.start), column_of(span.end - 1))
  to_x = from_x.clamp(column_of(target.start), column_of(target.end - 1))
  (from_y, to_y) = (row_of(span.start), row_of(target.start))
  prove columns_apart(span, target) == max(to_x - from_x, from_x - to_x)
  Reach {
    squared_length: (to_x - from_x) * (to_x - from_x) + (to_y - from_y) * (to_y - from_y),
    from: position(from_x, from_y),
    to: position(to_x, to_y),
    span_index,
  }
}
