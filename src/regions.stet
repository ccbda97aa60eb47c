// Divides one layer into regions: sets of pixels that are connected by their sides.

import graph { UnionFind }
import ./shapes { Shape, combined, span_shape }
import ./spans { Span, each_overlap, row_stride }

// Regions are numbered in the order of their first pixels.
pub data Regions {
  spans: List<Span> = [],
  // Which region each span is in.
  labels: List<Size> = [],
  // Each region's shape.
  shapes: List<Shape> = [],
}

// Says that a region of one layer is connected to a region of the next.
pub data Link { below: Size, above: Size }

// A sweep finds the same link row after row. Repeats do no harm, so only the easy ones are dropped.
pub fn add_link(edit links: List<Link>, link: Link) {
  if links.last() != link { links.push(link) }
}

pub fn solid_regions(take spans: List<Span>, layer: Int) -> Regions {
  claim result.spans == old spans

  var sets = UnionFind()
  each_overlap(spans, spans, row_stride, (i, j, _) => { _ = sets.union(i, j) })

  labels = numbered(sets, spans.size)
  var shapes = List<Shape>()
  for i, span in spans { add_to(edit shapes, labels[i], span_shape(span, layer)) }
  Regions { spans, labels, shapes }
}

// Gives the sets of `0..count` the numbers 0, 1, 2 and so on, in the order of their smallest
// members, and returns the number of each member's set.
pub fn numbered(sets: UnionFind, count: Size) -> List<Size> {
  var labels = sets.labels(count), next = 0
  for i in 0..count {
    smallest = labels[i]
    labels[i] = if smallest == i { next } else { labels[smallest] }
    if smallest == i { next += 1 }
  }

  labels
}

// Adds to the shape with this label. New labels have to come in order, as `numbered` gives them.
pub fn add_to(edit shapes: List<Shape>, label: Size, more: Shape) {
  if label == shapes.size {
    shapes.push(more)
  } else {
    shapes[label] = combined(shapes[label], more)
  }
}
