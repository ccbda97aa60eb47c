// Finds the pixel that's nearest to the center of a box.

import ./shapes { Shape }
import ./spans { Span, column_of, is_solid_layer, position, row_of }

// Returns the spans' pixel that's nearest to the box's center, or the earliest if there's a tie.
pub fn middle_of(spans: [Span], box: Shape) -> Int {
  proved require is_solid_layer(spans), spans.size > 0

  var middle = spans[0].start
  for span in spans {
    nearest = nearest_in(span, box)
    if off_center(nearest, box) < off_center(middle, box) { middle = nearest }
  }

  middle
}

fn nearest_in(span: Span, box: Shape) -> Int {
  // If the center is between two columns, this is the earlier.
  center = (box.low.x + box.high.x).floor_div(2)
  position(center.clamp(column_of(span.start), column_of(span.end - 1)), row_of(span.start))
}

// The squared distance to the center. It's measured in half pixels, so that it's a whole number.
fn off_center(at: Int, box: Shape) -> Int {
  across = 2 * column_of(at) - (box.low.x + box.high.x)
  down = 2 * row_of(at) - (box.low.y + box.high.y)
  across * across + down * down
}
