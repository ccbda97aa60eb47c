// Sets of cells, for claims to talk about. The library never builds one.

import ./spans { Span, max_side, row_stride }

// A cell, by its layer and its position on that layer's number line.
pub spec data Spot { layer: Int, at: Int }

pub spec fn Spot.x(self) -> Int { @at.floor_mod(row_stride) }
pub spec fn Spot.y(self) -> Int { @at.floor_div(row_stride) }

// A cell that a print could fill. All the others are outside.
pub spec fn Spot.is_printable(self) -> Bool {
  @layer >= 0 and 0 <= @y() < max_side and @x() < max_side
}

pub spec data Spots { all: List<Spot> }

pub spec fn Spots.has(self, spot: Spot) -> Bool {
  opaque
  any i in 0..@all.size { @all[i] == spot }
}

pub spec fn Spots.has_no_repeats(self) -> Bool {
  opaque
  every j in 0..@all.size {
    every i in 0..j { @all[i] != @all[j] }
  }
}

pub spec fn Spots.are_printable(self) -> Bool {
  every spot: Spot {
    if @has(spot) { spot.is_printable() }
  }
}

pub spec fn are_apart(a: Spots, b: Spots) -> Bool {
  every spot: Spot { not (a.has(spot) and b.has(spot)) }
}

pub spec fn is_within(a: Spots, b: Spots) -> Bool {
  every spot: Spot {
    if a.has(spot) { b.has(spot) }
  }
}

// The first set has all of the second, or none of it.
pub spec fn keeps_whole(side: Spots, spots: Spots) -> Bool {
  is_within(spots, side) or are_apart(spots, side)
}

// The two cells share a face.
pub spec fn are_neighbors(a: Spot, b: Spot) -> Bool {
  if a.layer == b.layer {
    (a.at - b.at).abs() == 1 or (a.at - b.at).abs() == row_stride
  } else {
    a.at == b.at and (a.layer - b.layer).abs() == 1
  }
}

pub spec fn no_spots() -> Spots {
  claim result.all.size == 0 and result.has_no_repeats()
  claim every spot: Spot { not result.has(spot) }

  Spots { all: [] }
}

pub spec fn together(a: Spots, b: Spots) -> Spots {
  opaque

  claim result.all.size == a.all.size + b.all.size
  claim every spot: Spot { result.has(spot) == (a.has(spot) or b.has(spot)) }
  claim if a.has_no_repeats() and b.has_no_repeats() and are_apart(a, b) { result.has_no_repeats() }

  prove every i in 0..a.all.size { a.has(a.all[i]) }
  prove every i in 0..b.all.size { b.has(b.all[i]) }

  Spots { all: a.all + b.all }
}

pub spec fn common(a: Spots, b: Spots) -> Spots {
  opaque

  claim every spot: Spot { result.has(spot) == (a.has(spot) and b.has(spot)) }

  Spots { all: a.all.filter(spot => b.has(spot)) }
}

pub spec fn spots_in(span: Span, layer: Int) -> Spots {
  opaque

  claim result.all.size == max(span.end - span.start, 0) and result.has_no_repeats()
  claim every spot: Spot {
    result.has(spot) == (spot.layer == layer and span.start <= spot.at < span.end)
  }

  all = range_list(span.start, span.end).map(at => Spot { layer, at })
  prove every at in span.start..span.end { all[at - span.start] == Spot { layer, at } }
  spots = Spots { all }
  prove every spot: Spot {
    if spot.layer == layer and span.start <= spot.at < span.end { spots.has(spot) }
  } by {
    prove all[spot.at - span.start] == spot
  }

  spots
}
