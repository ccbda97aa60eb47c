// Says what it is for pixels to be within a distance. The rules for the overhang and `max_ledge`
// all come down to `are_near`. None of this is built.

import ./spans { Span, covers, in_one_row, is_solid_layer, row_stride }

pub spec fn squared_distance(a: Int, b: Int) -> Int {
  across = b % row_stride - a % row_stride
  down = b / row_stride - a / row_stride
  across * across + down * down
}

// The distance is straight, from center to center, and includes its limit.
pub spec fn are_near(a: Int, b: Int, radius: Int) -> Bool {
  opaque
  squared_distance(a, b) <= radius * radius
}

// The pixel is within the radius of some pixel of the spans.
pub spec fn is_near(at: Int, spans: [Span], radius: Int) -> Bool {
  any to: Int { covers(spans, to) and are_near(at, to, radius) }
}

// Some pixel of the span is within the radius of some pixel of the others.
pub spec fn is_in_reach(span: Span, others: [Span], radius: Int) -> Bool {
  any at in span.start..span.end { is_near(at, others, radius) }
}

// The code measures between whole spans. The lemmas below show that this comes to the same thing.

// The squared distance between the nearest pixels of two spans.
pub spec fn squared_gap(a: Span, b: Span) -> Int {
  down = b.start / row_stride - a.start / row_stride
  columns_apart(a, b) * columns_apart(a, b) + down * down
}

pub spec fn columns_apart(a: Span, b: Span) -> Int {
  to_the_right = b.start % row_stride - (a.end - 1) % row_stride
  to_the_left = a.start % row_stride - (b.end - 1) % row_stride
  max(0, max(to_the_right, to_the_left))
}

proof fn no_pair_is_nearer(a: Span, b: Span, from: Int, to: Int) {
  require in_one_row(a), in_one_row(b), a.start <= from < a.end, b.start <= to < b.end
  claim squared_gap(a, b) <= squared_distance(from, to)

  across = to % row_stride - from % row_stride
  squares_rise(columns_apart(a, b), across)
}

pub proof fn squares_rise(a: Int, b: Int) {
  require 0 <= a <= max(b, -b)
  claim a * a <= b * b
  claim if a == max(b, -b) { a * a == b * b }
}

proof fn gap_is_least(a: Span, b: Span) {
  require in_one_row(a), in_one_row(b), a.start < a.end, b.start < b.end
  claim every from in a.start..a.end {
    every to in b.start..b.end { squared_gap(a, b) <= squared_distance(from, to) }
  }

  claim any from in a.start..a.end {
    any to in b.start..b.end { squared_gap(a, b) == squared_distance(from, to) }
  }

  prove every from in a.start..a.end {
    every to in b.start..b.end { squared_gap(a, b) <= squared_distance(from, to) }
  } by {
    no_pair_is_nearer(a, b, from, to)
  }

  shift = (b.start / row_stride - a.start / row_stride) * row_stride
  near_a = max(a.start, min(a.end - 1, b.start - shift))
  near_b = max(b.start, min(b.end - 1, near_a + shift))
  across = near_b % row_stride - near_a % row_stride
  prove near_a / row_stride == a.start / row_stride and near_b / row_stride == b.start / row_stride
  prove columns_apart(a, b) == max(across, -across)
  prove squared_gap(a, b) == squared_distance(near_a, near_b)
}

pub proof fn reach_by_gaps(span: Span, below: [Span], overhang: Int) {
  require is_solid_layer(below), in_one_row(span), span.start < span.end
  claim is_in_reach(span, below, overhang)
    == any i in 0..below.size { squared_gap(span, below[i]) <= overhang * overhang }

  prove every i in 0..below.size {
    (squared_gap(span, below[i]) <= overhang * overhang) == any from in span.start..span.end {
      any to in below[i].start..below[i].end { are_near(from, to, overhang) }
    }
  } by {
    gap_is_least(span, below[i])
  }
}

pub proof fn overlap_is_in_reach(span: Span, below: [Span], i: Size, shared: Int, overhang: Int) {
  require i < below.size, span.start <= shared < span.end, below[i].start <= shared < below[i].end
  claim is_in_reach(span, below, overhang)

  prove squared_distance(shared, shared) == 0
}
