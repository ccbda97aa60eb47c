// Describes a set of cells by its place and size, so that the cells themselves needn't be kept.

import ./spans { Span, column_of, row_of, row_stride }
import ./spots { Spot, Spots, are_apart, spots_in, together }

// One pixel of one layer. Layer 0 lies on the build plate.
pub data Cell { layer: Int, y: Int, x: Int }

// Cells are ordered as they're printed: by layer, then by row, then by column.
pub Cell is Ordered

// The place and size of a set of cells.
pub data Shape {
  // The exact number of cells.
  volume: Int,
  // The earliest cell of the set, by layer, then row, then column.
  first: Cell,
  // The lowest layer, row and column of any of the cells.
  low: Cell,
  // The highest layer, row and column of any of the cells.
  high: Cell,
}

pub fn cell_at(at: Int, layer: Int) -> Cell { Cell { layer, y: row_of(at), x: column_of(at) } }

pub spec fn spot_of(cell: Cell) -> Spot {
  Spot { layer: cell.layer, at: cell.y * row_stride + cell.x }
}

// Each field of the shape is exactly right for these cells.
pub spec fn describes(shape: Shape, spots: Spots) -> Bool {
  opaque
  shape.volume == spots.all.size
    and spots.has_no_repeats()
    and is_first(shape.first, spots)
    and is_box(shape.low, shape.high, spots)
}

spec fn is_first(cell: Cell, spots: Spots) -> Bool {
  first = spot_of(cell)
  0 <= cell.x < row_stride and spots.has(first) and every spot: Spot {
    if spots.has(spot) {
      first.layer < spot.layer or (first.layer == spot.layer and first.at <= spot.at)
    }
  }
}

// The cells are all in the box, and touch each of its six sides.
spec fn is_box(low: Cell, high: Cell, spots: Spots) -> Bool {
  (every spot: Spot {
    if spots.has(spot) {
      low.layer <= spot.layer <= high.layer
        and low.y <= spot.y() <= high.y
        and low.x <= spot.x() <= high.x
    }
  })
    and touches_sides(spots, low)
    and touches_sides(spots, high)
}

// The cells touch the three sides of a box that meet at this corner.
spec fn touches_sides(spots: Spots, corner: Cell) -> Bool {
  (any spot: Spot { spots.has(spot) and spot.layer == corner.layer })
    and (any spot: Spot { spots.has(spot) and spot.y() == corner.y })
    and (any spot: Spot { spots.has(spot) and spot.x() == corner.x })
}

pub proof fn first_is_in(shape: Shape, spots: Spots) {
  require describes(shape, spots)
  claim spots.has(spot_of(shape.first))
}

// The span has to lie in one row.
pub fn span_shape(span: Span, layer: Int) -> Shape {
  claim if span.start < span.end
      and span.start.floor_div(row_stride) == span.end.floor_div(row_stride) {
    describes(result, spots_in(span, layer))
  }

  prove if span.start < span.end {
    spots_in(span, layer).has(Spot { layer, at: span.start })
      and spots_in(span, layer).has(Spot { layer, at: span.end - 1 })
  }

  first = cell_at(span.start, layer)
  volume = span.end - span.start
  Shape { volume, first, low: first, high: Cell { ..first, x: first.x + volume - 1 } }
}

pub spec fn is_union(whole: Shape, a: Shape, b: Shape) -> Bool {
  opaque
  every one: Spots {
    every other: Spots {
      if describes(a, one) and describes(b, other) and are_apart(one, other) {
        describes(whole, together(one, other))
      }
    }
  }
}

// The shape of two sets together, which mustn't share a cell.
pub fn combined(a: Shape, b: Shape) -> Shape {
  claim is_union(result, a, b)

  Shape {
    volume: a.volume + b.volume,
    first: if b.first < a.first { b.first } else { a.first },
    low: Cell {
      layer: min(a.low.layer, b.low.layer),
      y: min(a.low.y, b.low.y),
      x: min(a.low.x, b.low.x),
    },
    high: Cell {
      layer: max(a.high.layer, b.high.layer),
      y: max(a.high.y, b.high.y),
      x: max(a.high.x, b.high.x),
    },
  }
}
