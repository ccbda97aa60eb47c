// Lemmas about lists of props.

part of props

proof fn near_in_one_row(row: [Span], spacing: Int) {
  require is_solid_layer(row), is_one_row(row), spacing >= 0
  claim every a: Int {
    every b: Int {
      if covers(row, a) and covers(row, b) { are_near(a, b, spacing) == ((a - b).abs() <= spacing) }
    }
  } by {
    if covers(row, a) and covers(row, b) { near_by_columns(a, b, spacing) }
  }
}

proof fn near_by_columns(a: Int, b: Int, spacing: Int) {
  require a / row_stride == b / row_stride, spacing >= 0
  claim are_near(a, b, spacing) == ((a - b).abs() <= spacing)

  prove squared_distance(a, b) == (b - a) * (b - a)
}

proof fn new_props_are_sources(
  at: Int,
  props: [Int],
  old_props: [Int],
  sources: [Span],
  old_sources: [Span],
  spacing: Int,
) {
  spec shift = old_sources.size - old_props.size

  require old_props.size <= props.size, sources.size == props.size + shift
  require every i in 0..old_props.size { props[i] == old_props[i] }
  require every i in 0..old_sources.size { sources[i] == old_sources[i] }
  require every i in old_props.size..props.size {
    props[i] <= at
      and sources[i + shift].start == props[i]
      and sources[i + shift].end == props[i] + 1
  }

  spec is_near_new = any i in old_props.size..props.size { are_near(at, props[i], spacing) }

  claim is_near(at, sources, spacing) == (is_near(at, old_sources, spacing) or is_near_new)
  claim is_propped(at, props, spacing) == (is_propped(at, old_props, spacing) or is_near_new)
}
