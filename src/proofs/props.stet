// Lemmas about lists of props.

part of props

proof fn near_in_one_row(row: [Span], spacing: Int) {
  require is_solid_layer(row), is_one_row(row), spacing >= 0
  claim every a: Int {
    every b: Int {
      if covers(row, a) and covers(row, b) { are_near(a, b, spacing) == ((a - b).abs() <= spacing) }
    }
  } by {
    if covers(row, a) and covers(row, b) { near_by_columns(a, b, spacing) }
  }
}

proof fn near_by_columns(a: Int, b: Int, spacing: Int) {
  require a / row_stride == b / row_stride, spacing >= 0
  claim are_near(a, b, spacing) == ((a - b).abs() <= spacing)

  prove squared_distance(a, b) == (b - a) * (b - a)
}
