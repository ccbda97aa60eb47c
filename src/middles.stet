// Finds the pixel that's nearest to the center of a box.

import ./shapes { Shape }
import ./spans { Span, column_of, covers, in_one_row, is_solid_layer, position, row_of, row_stride }

// Four times the squared distance to the point that's halfway between the box's corners.
spec fn squared_offset(at: Int, box: Shape) -> Int {
  opaque
  across = (at % row_stride - box.low.x) - (box.high.x - at % row_stride)
  down = (at / row_stride - box.low.y) - (box.high.y - at / row_stride)
  across * across + down * down
}

// The middle is nearer to the center than the other pixel, or else is as near and no later.
pub spec fn is_as_central(middle: Int, other: Int, box: Shape) -> Bool {
  squared_offset(middle, box) < squared_offset(other, box)
    or (squared_offset(middle, box) == squared_offset(other, box) and middle <= other)
}

// Returns the spans' pixel that's nearest to the box's center, or the earliest if there's a tie.
pub fn middle_of(spans: [Span], box: Shape) -> Int {
  proved require is_solid_layer(spans), spans.size > 0
  claim covers(spans, result)
  claim every at: Int {
    if covers(spans, at) { is_as_central(result, at, box) }
  }

  var middle = spans[0].start
  for done, span in spans {
    invariant covers(spans, middle) and every i in done..spans.size { middle <= spans[i].start }

    // No pixel so far is more central. One that's still to come is later, and so loses a tie.
    invariant every i in 0..done {
      every at in spans[i].start..spans[i].end { is_as_central(middle, at, box) }
    }

    nearest = nearest_in(span, box)
    if off_center(nearest, box) < off_center(middle, box) { middle = nearest }
  }

  middle
}

fn nearest_in(span: Span, box: Shape) -> Int {
  proved require in_one_row(span), span.start < span.end
  claim span.start <= result < span.end
  claim every at in span.start..span.end { is_as_central(result, at, box) }

  // If the center is between two columns, this is the earlier.
  center = (box.low.x + box.high.x).floor_div(2)
  x = center.clamp(column_of(span.start), column_of(span.end - 1))
  nearest = position(x, row_of(span.start))
  prove every at in span.start..span.end { is_as_central(nearest, at, box) } by {
    central_by_columns(nearest, at, box)
  }

  nearest
}

// The squared distance to the center. It's measured in half pixels, so that it's a whole number.
fn off_center(at: Int, box: Shape) -> Int {
  proved require at >= 0
  claim result == squared_offset(at, box)

  across = 2 * column_of(at) - (box.low.x + box.high.x)
  down = 2 * row_of(at) - (box.low.y + box.high.y)
  across * across + down * down
}

proof fn central_by_columns(a: Int, b: Int, box: Shape) {
  spec across_a = (a % row_stride - box.low.x) - (box.high.x - a % row_stride)
  spec across_b = (b % row_stride - box.low.x) - (box.high.x - b % row_stride)

  require a / row_stride == b / row_stride

  claim if across_a.abs() < across_b.abs() { squared_offset(a, box) < squared_offset(b, box) }
  claim if across_a.abs() == across_b.abs() { squared_offset(a, box) == squared_offset(b, box) }

  squares_go_by_size(across_a, across_b)
}

proof fn squares_go_by_size(a: Int, b: Int) {
  claim if a.abs() < b.abs() { a * a < b * b }
  claim if a.abs() == b.abs() { a * a == b * b }
}
