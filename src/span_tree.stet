// Finds the nearest solid pixel in the layer below without trying each row on the way, so it takes
// about as long at any distance. The spans are put in nested boxes, and a search skips each box
// that's further off than the best that it has found.

part proofs/span_tree

import ./distances { is_in_reach, reach_by_gaps, squared_gap, squares_rise }
import ./reach { Reach, reach_to, shorter }
import ./spans {
  Span, column_of, in_one_row, is_solid_layer, max_side, position, row_of, row_stride,
}

// Node 1 is the root, and node n's children are 2n and 2n + 1. The later half are the leaves.
pub type SpanTree {
  // Which span each leaf is.
  order: List<Size>,
  boxes: List<Bounds>,
}

pub spec fn SpanTree.is_of(self, spans: [Span]) -> Bool {
  count = @order.size
  is_solid_layer(spans)
    and @boxes.size == 2 * count
    and (every i in 0..spans.size { @order.has(i) })
    and (every leaf, i in @order {
      i < spans.size and @boxes[count + leaf] == bounds_of(spans[i])
    })
    and every node in 1..count {
      @boxes[node] == around(@boxes[2 * node], @boxes[2 * node + 1])
    }
}

pub fn SpanTree.new(spans: [Span]) -> SpanTree {
  proved require is_solid_layer(spans)
  claim result.is_of(spans)

  keys = spans.map(span => z_order(span.start))
  var order = List<Size>.filled_by(spans.size, i => i)
  order.sort_by_int(i => keys[i])

  var boxes = List.filled(2 * spans.size, Bounds {})
  for leaf, i in order { boxes[spans.size + leaf] = bounds_of(spans[i]) }
  for node in reverse 1..spans.size { boxes[node] = around(boxes[2 * node], boxes[2 * node + 1]) }
  SpanTree { order, boxes }
}

// Takes the bits of the row and the column in turn, so that spans that are near in this order are
// near in the layer too. Only the speed depends on it.
fn z_order(at: Int) -> Int {
  var key = 0
  for bit in 0..20 {
    key |= ((column_of(at) >> bit) & 1) << (2 * bit)
    key |= ((row_of(at) >> bit) & 1) << (2 * bit + 1)
  }

  key
}

// Makes `best` the span's shortest step down, if that's shorter and is within the overhang.
pub fn SpanTree.shorten(self, edit best: Reach?, span: Span, below: [Span], overhang: u32) {
  proved require @is_of(below), in_one_row(span), span.start < span.end
  claim (best is not none) == (old best is not none or is_in_reach(span, below, overhang))

  if not @order.is_empty() { @search(1, edit best, span, below, overhang) }

  proof reach_by_gaps(span, below, overhang)
  prove every leaf, i in @order {
    if squared_gap(span, below[i]) <= Int(overhang) * overhang { @has_near_leaf(1, span, overhang) }
  } by {
    boxes_are_as_far_as_spans(span, below[i])
    root_has_near_leaf(self, @order.size + leaf, span, overhang)
  }
}

// allow(deep-input): Each level halves the spans, so there are 40 at most.
fn SpanTree.search(self, node: Size, edit best: Reach?, span: Span, below: [Span], overhang: u32) {
  proved require @is_of(below), 1 <= node < @boxes.size, in_one_row(span), span.start < span.end
  decreases @boxes.size - node
  claim terminates
  claim if old best is not none or @has_near_leaf(node, span, overhang) { best is not none }
  claim best is none
    or old best is not none
    or any i in 0..below.size { squared_gap(span, below[i]) <= Int(overhang) * overhang }

  own = bounds_of(span)
  least = least_reach(own, @boxes[node])
  proof box_is_near(self, below, node, span, overhang)
  if least.0 > i128(overhang) * overhang { return }
  if best is some(reach) and least > (reach.squared_length, reach.to) { return }

  if node >= @order.size {
    proof boxes_are_as_far_as_spans(span, below[@order[node - @order.size]])
    best = shorter(best, reach_to(span, below, @order[node - @order.size]))
    return
  }

  var near = 2 * node, far = 2 * node + 1
  if least_reach(own, @boxes[far]) < least_reach(own, @boxes[near]) { swap(edit near, edit far) }
  @search(near, edit best, span, below, overhang)
  @search(far, edit best, span, below, overhang)
}

type Side = u32 where it < max_side

// The first and last rows and columns of some pixels.
data Bounds { top: Side = 0, bottom: Side = 0, left: Side = 0, right: Side = 0 }

fn bounds_of(span: Span) -> Bounds {
  proved require in_one_row(span), span.start < span.end
  claim never panics

  y = u32(row_of(span.start))
  Bounds {
    top: y,
    bottom: y,
    left: u32(column_of(span.start)),
    right: u32(column_of(span.end - 1)),
  }
}

fn around(a: Bounds, b: Bounds) -> Bounds {
  Bounds {
    top: min(a.top, b.top),
    bottom: max(a.bottom, b.bottom),
    left: min(a.left, b.left),
    right: max(a.right, b.right),
  }
}

fn rows_between(a: Bounds, b: Bounds) -> Int {
  max(0, max(Int(a.top) - b.bottom, Int(b.top) - a.bottom))
}

fn columns_between(a: Bounds, b: Bounds) -> Int {
  max(0, max(Int(a.left) - b.right, Int(b.left) - a.right))
}

// No step into the box has a lower squared length, or ends earlier. The second saves trying every
// span of a tie.
fn least_reach(from: Bounds, box: Bounds) -> (Int, Int) {
  (down, across) = (rows_between(from, box), columns_between(from, box))
  (across * across + down * down, position(box.left, box.top))
}
