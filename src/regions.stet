// Divides one layer into regions: sets of pixels that are connected by their sides.

import graph { UnionFind }
import ./shapes { Shape, describes, span_shape }
import ./spans { Span, each_overlap, is_solid_layer, is_tidy, row_stride }
import ./spots { Spot, Spots, spots_in }
import ./totals { add_to, adding_keeps_totals, are_all_apart, are_totals, gathered }

// Regions are numbered in the order of their first pixels.
pub data Regions {
  spans: List<Span> = [],
  // Which region each span is in.
  labels: List<Size> = [],
  // Each region's shape.
  shapes: List<Shape> = [],
}

pub spec fn spots_of_each(spans: [Span], layer: Int) -> [Spots] {
  opaque

  claim result.size == spans.size
  claim every i in 0..spans.size { result[i] == spots_in(spans[i], layer) }

  spans.map(span => spots_in(span, layer))
}

// The cells of one region.
pub spec fn Regions.spots(self, region: Int, layer: Int) -> Spots {
  opaque

  claim every spot: Spot {
    result.has(spot)
      == (spot.layer == layer and any i in 0..min(@spans.size, @labels.size) {
        @labels[i] == region and @spans[i].start <= spot.at < @spans[i].end
      })
  }

  gathered(spots_of_each(@spans, layer), @labels, region, @spans.size)
}

// Every span is in a region, and from region `first` on, each shape is exact.
pub spec fn Regions.is_measured(self, first: Int, layer: Int) -> Bool {
  @labels.size == @spans.size
    and (every label in @labels { label < @shapes.size })
    and every region in max(first, 0)..@shapes.size {
      describes(@shapes[region], @spots(region, layer))
    }
}

pub proof fn spans_are_apart(spans: [Span], layer: Int) {
  require is_tidy(spans)
  claim are_all_apart(spots_of_each(spans, layer))
}

// Says that a region of one layer is connected to a region of the next.
pub data Link { below: Size, above: Size }

// A sweep finds the same link row after row. Repeats do no harm, so only the easy ones are dropped.
pub fn add_link(edit links: List<Link>, link: Link) {
  if links.last() != link { links.push(link) }
}

pub fn solid_regions(take spans: List<Span>, layer: Int) -> Regions {
  proved require is_solid_layer(spans)
  claim result.spans == old spans
  claim result.is_measured(0, layer)

  var sets = UnionFind()
  each_overlap(spans, spans, row_stride, (i, j, _) => { _ = sets.union(i, j) })

  labels = numbered(sets, spans.size)
  var shapes = List<Shape>()
  spec parts = spots_of_each(spans, layer)
  proof spans_are_apart(spans, layer)
  for i, span in spans {
    invariant are_totals(shapes, 0, parts, labels, i)
    invariant every done in 0..i { labels[done] < shapes.size }

    spec before = shapes
    shape = span_shape(span, layer)
    add_to(edit shapes, labels[i], shape)
    proof adding_keeps_totals(shapes, before, shape, 0, parts, labels, i)
  }

  Regions { spans, labels, shapes }
}

// Gives the sets of `0..count` the numbers 0, 1, 2 and so on, in the order of their smallest
// members, and returns the number of each member's set.
pub fn numbered(sets: UnionFind, count: Size) -> List<Size> {
  var labels = sets.labels(count), next = 0
  for i in 0..count {
    smallest = labels[i]
    labels[i] = if smallest == i { next } else { labels[smallest] }
    if smallest == i { next += 1 }
  }

  labels
}
