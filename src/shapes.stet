// Describes a set of cells by its place and size, so that the cells themselves needn't be kept.

import ./spans { Span, column_of, row_of }

// One pixel of one layer. Layer 0 lies on the build plate.
pub data Cell { layer: Int, y: Int, x: Int }

// Cells are ordered as they're printed: by layer, then by row, then by column.
pub Cell is Ordered

// The place and size of a set of cells.
pub data Shape {
  // The exact number of cells.
  volume: Int,
  // The earliest cell of the set, by layer, then row, then column.
  first: Cell,
  // The lowest layer, row and column of any of the cells.
  low: Cell,
  // The highest layer, row and column of any of the cells.
  high: Cell,
}

// The span has to lie in one row.
pub fn span_shape(span: Span, layer: Int) -> Shape {
  first = Cell { layer, y: row_of(span.start), x: column_of(span.start) }
  volume = span.end - span.start
  Shape { volume, first, low: first, high: Cell { ..first, x: first.x + volume - 1 } }
}

// The shape of two sets together, which mustn't share a cell.
pub fn combined(a: Shape, b: Shape) -> Shape {
  Shape {
    volume: a.volume + b.volume,
    first: if b.first < a.first { b.first } else { a.first },
    low: Cell {
      layer: min(a.low.layer, b.low.layer),
      y: min(a.low.y, b.low.y),
      x: min(a.low.x, b.low.x),
    },
    high: Cell {
      layer: max(a.high.layer, b.high.layer),
      y: max(a.high.y, b.high.y),
      x: max(a.high.x, b.high.x),
    },
  }
}

// Adds to a set that may be empty so far.
pub fn extended(so_far: Shape?, more: Shape) -> Shape {
  if so_far is some(shape) { combined(shape, more) } else { more }
}
