// Divides one layer into regions: sets of pixels that are connected by their sides.

part proofs/regions

import graph { UnionFind }
import ./shapes { Shape, describes, span_shape }
import ./spans { Span, covers, each_overlap, is_solid_layer, is_tidy, overlaps, row_stride }
import ./spots { Spot, Spots, are_neighbors, keeps_whole, spots_in }
import ./totals { add_to, adding_keeps_totals, are_all_apart, are_totals, gathered }

// Regions are numbered in the order of their first pixels.
pub data Regions {
  spans: List<Span> = [],
  // Which region each span is in.
  labels: List<Size> = [],
  // Each region's shape.
  shapes: List<Shape> = [],
}

pub spec fn lies_in(spot: Spot, spans: [Span], layer: Int) -> Bool {
  spot.layer == layer and covers(spans, spot.at)
}

// No step along the spans leads out of the set.
pub spec fn is_closed(spots: Spots, spans: [Span], layer: Int) -> Bool {
  opaque
  every from: Spot {
    every to: Spot {
      if spots.has(from)
          and lies_in(from, spans, layer)
          and lies_in(to, spans, layer)
          and are_neighbors(from, to) {
        spots.has(to)
      }
    }
  }
}

// The set has all that's connected to it in this layer, and is connected itself, since no closed
// set divides it.
pub spec fn is_region(spots: Spots, spans: [Span], layer: Int) -> Bool {
  opaque
  (every spot: Spot {
    if spots.has(spot) { lies_in(spot, spans, layer) }
  })
    and is_closed(spots, spans, layer)
    and every other: Spots {
      if is_closed(other, spans, layer) { keeps_whole(other, spots) }
    }
}

pub spec fn has_span(spots: Spots, span: Span, layer: Int) -> Bool {
  spots.has(Spot { layer, at: span.start })
}

pub spec fn spots_of_each(spans: [Span], layer: Int) -> [Spots] {
  opaque

  claim result.size == spans.size
  claim every i in 0..spans.size { result[i] == spots_in(spans[i], layer) }

  spans.map(span => spots_in(span, layer))
}

// The cells of one region.
pub spec fn Regions.spots(self, region: Int, layer: Int) -> Spots {
  opaque

  claim every spot: Spot {
    result.has(spot)
      == (spot.layer == layer and any i in 0..min(@spans.size, @labels.size) {
        @labels[i] == region and @spans[i].start <= spot.at < @spans[i].end
      })
  }

  gathered(spots_of_each(@spans, layer), @labels, region, @spans.size)
}

// Every span is in a region, and from region `first` on, each shape is exact.
pub spec fn Regions.is_measured(self, first: Int, layer: Int) -> Bool {
  @labels.size == @spans.size
    and (every label in @labels { label < @shapes.size })
    and every region in max(first, 0)..@shapes.size {
      describes(@shapes[region], @spots(region, layer))
    }
}

// The regions are just the connected sets of the spans' pixels, and their shapes are exact.
pub spec fn Regions.is_divided(self, layer: Int) -> Bool {
  @is_measured(0, layer)
    and every region in 0..@shapes.size { is_region(@spots(region, layer), @spans, layer) }
}

// Says that a region of one layer is connected to a region of the next.
pub data Link { below: Size, above: Size }

// A sweep finds the same link row after row. Repeats do no harm, so only the easy ones are dropped.
pub fn add_link(edit links: List<Link>, link: Link) {
  if links.last() != link { links.push(link) }
}

pub fn solid_regions(take spans: List<Span>, layer: Int) -> Regions {
  proved require is_solid_layer(spans)
  claim result.spans == old spans
  claim result.is_divided(layer)

  labels = numbered(touching_sets(spans, proof_only(layer)), spans.size)
  var shapes = List<Shape>()
  spec parts = spots_of_each(spans, layer)
  proof spans_are_apart(spans, layer)
  for i, span in spans {
    invariant are_totals(shapes, 0, parts, labels, i)
    invariant every done in 0..i { labels[done] < shapes.size }

    spec before = shapes
    shape = span_shape(span, layer)
    add_to(edit shapes, labels[i], shape)
    proof adding_keeps_totals(shapes, before, shape, 0, parts, labels, i)
  }

  regions = Regions { spans, labels, shapes }
  prove every region in 0..regions.shapes.size {
    is_region(regions.spots(region, layer), regions.spans, layer)
  } by {
    region_is_closed(regions, region, layer)
    prove every side: Spots {
      if is_closed(side, regions.spans, layer) { keeps_whole(side, regions.spots(region, layer)) }
    } by {
      region_is_whole(regions, region, layer, side)
    }
  }

  regions
}

// Puts spans that share a side in one set, and joins no others.
pub fn touching_sets(spans: [Span], layer: ProofOnly<Int>) -> UnionFind {
  proved require is_tidy(spans)
  claim every i in 0..spans.size {
    every j in 0..spans.size {
      if overlaps(spans[i], spans[j], row_stride) {
        result.smallest_in_set(i) == result.smallest_in_set(j)
      }
    }
  }

  claim every side: Spots {
    if is_closed(side, spans, layer) {
      every i in 0..spans.size {
        has_span(side, spans[i], layer) == has_span(side, spans[result.smallest_in_set(i)], layer)
      }
    }
  }

  var sets = UnionFind()
  each_overlap(spans, spans, row_stride, (i, j, _) => {
    invariant every a in 0..spans.size {
      every b in 0..spans.size {
        if (a < i or b < j) and overlaps(spans[a], spans[b], row_stride) {
          sets.smallest_in_set(a) == sets.smallest_in_set(b)
        }
      }
    }

    // Only spans that are connected have been joined, so no closed set parts one from its set.
    invariant every side: Spots {
      if is_closed(side, spans, layer) {
        every k in 0..spans.size {
          has_span(side, spans[k], layer) == has_span(side, spans[sets.smallest_in_set(k)], layer)
        }
      }
    }

    prove every side: Spots {
      if is_closed(side, spans, layer) {
        has_span(side, spans[i], layer) == has_span(side, spans[j], layer)
      }
    } by {
      touching_spans_agree(side, spans, layer, i, j)
    }

    _ = sets.union(i, j)
  })

  sets
}

// Gives the sets of `0..count` the numbers 0, 1, 2 and so on, in the order of their smallest
// members, and returns the number of each member's set.
pub fn numbered(sets: UnionFind, count: Size) -> List<Size> {
  claim result.size == count and (count == 0 or result[0] == 0)
  claim every i in 0..count {
    every j in 0..count {
      (result[i] == result[j]) == (sets.smallest_in_set(i) == sets.smallest_in_set(j))
    }
  }

  var labels = sets.labels(count), next = 0
  for i in 0..count {
    invariant every k in 0..i {
      labels[k] < next and labels[k] == labels[sets.smallest_in_set(k)]
    }

    invariant every a in 0..i {
      every b in 0..i {
        if labels[a] == labels[b] { sets.smallest_in_set(a) == sets.smallest_in_set(b) }
      }
    }

    smallest = labels[i]
    labels[i] = if smallest == i { next } else { labels[smallest] }
    if smallest == i { next += 1 }
  }

  labels
}
