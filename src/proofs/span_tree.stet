// Lemmas that show that a search skips no span that's within the overhang.

part of span_tree

spec fn SpanTree.has_near_leaf(self, node: Int, span: Span, overhang: Int) -> Bool {
  decreases @boxes.size - node

  if not (1 <= node < @boxes.size and in_one_row(span) and span.start < span.end) { return false }
  if node >= @order.size {
    return least_reach(bounds_of(span), @boxes[node]).0 <= overhang * overhang
  }

  @has_near_leaf(2 * node, span, overhang) or @has_near_leaf(2 * node + 1, span, overhang)
}

proof fn boxes_are_as_far_as_spans(a: Span, b: Span) {
  require in_one_row(a), in_one_row(b), a.start < a.end, b.start < b.end
  claim least_reach(bounds_of(a), bounds_of(b)).0 == squared_gap(a, b)

  (one, other) = (bounds_of(a), bounds_of(b))
  squares_rise(rows_between(one, other), b.start / row_stride - a.start / row_stride)
}

proof fn box_is_near(tree: SpanTree, below: [Span], node: Int, span: Span, overhang: Int) {
  require tree.is_of(below), 1 <= node < tree.boxes.size, in_one_row(span), span.start < span.end
  decreases tree.boxes.size - node
  claim if tree.has_near_leaf(node, span, overhang) {
    least_reach(bounds_of(span), tree.boxes[node]).0 <= overhang * overhang
  }

  if node < tree.order.size {
    box_is_near(tree, below, 2 * node, span, overhang)
    box_is_near(tree, below, 2 * node + 1, span, overhang)

    // This is why a search may skip all that's in a distant box.
    outer_box_is_no_further(bounds_of(span), tree.boxes[2 * node], tree.boxes[2 * node + 1])
  }
}

proof fn outer_box_is_no_further(from: Bounds, a: Bounds, b: Bounds) {
  claim least_reach(from, around(a, b)).0 <= min(least_reach(from, a).0, least_reach(from, b).0)
}

proof fn root_has_near_leaf(tree: SpanTree, node: Int, span: Span, overhang: Int) {
  require tree.boxes.size == 2 * tree.order.size, 1 <= node < tree.boxes.size
  decreases node
  claim if tree.has_near_leaf(node, span, overhang) { tree.has_near_leaf(1, span, overhang) }

  if node > 1 { root_has_near_leaf(tree, node / 2, span, overhang) }
}
