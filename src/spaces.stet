// Divides one layer's empty pixels into regions, and links them to the layer below.

import ./regions {
  Link, Regions, add_link, has_span, is_closed, numbered, region_is_whole, span_is_whole,
  spots_of_each, touching_sets,
}
import ./shapes { Cell, Shape, span_shape }
import ./spans {
  Span, covers, each_overlap, gaps_around, is_solid_layer, is_tidy, max_side, overlaps, row_of,
  row_stride,
}
import ./spots { Spot, Spots, are_apart, keeps_whole }
import ./totals { add_to, adding_keeps_totals, are_totals }

// The outside begins under the print. That's before any hollow, so it lives on in every join.
pub const outside = Cell { layer: -1, y: 0, x: 0 }

// Its cells aren't counted.
const outside_shape = Shape { volume: 0, first: outside, low: outside, high: outside }

// The regions hold just the empty pixels, with a row of margin at each end. Region 0 is all that
// leads off the plate, and each other is one connected hole, with its exact shape.
pub spec fn is_space_around(space: Regions, solid: [Span], layer: Int) -> Bool {
  opaque
  is_tidy(space.spans)
    and space.is_measured(1, layer)
    and space.shapes.size > 0
    and space.spots(0, layer).has(Spot { layer, at: -row_stride })
    and (every spot: Spot {
      covers(space.spans, spot.at)
        == (-row_stride <= spot.at < (max_side + 1) * row_stride and not covers(solid, spot.at))
    })
    and (every region in 1..space.shapes.size { space.spots(region, layer).are_printable() })
    and (every region in 0..space.shapes.size {
      is_closed(space.spots(region, layer), space.spans, layer)
    })
    and every side: Spots {
      if is_closed(side, space.spans, layer) and side.are_printable() {
        are_apart(side, space.spots(0, layer))
          and every region in 0..space.shapes.size { keeps_whole(side, space.spots(region, layer)) }
      }
    }
}

// Region 0 is the outside, and the rest are holes that have solid all around them.
pub fn empty_regions(solid: [Span], layer: Int) -> Regions {
  proved require is_solid_layer(solid), layer >= 0 or solid.size == 0
  claim is_space_around(result, solid, layer)
  claim if solid.size == 0 { result.shapes.size == 1 }

  gaps = gaps_around(solid)
  labels = gap_labels(gaps, proof_only(layer))
  shapes = hole_shapes(gaps, labels, layer)
  space = Regions { spans: gaps, labels, shapes }
  prove space.is_measured(1, layer)
  prove space.spots(0, layer).has(Spot { layer, at: -row_stride })
  prove every spot: Spot {
    covers(space.spans, spot.at)
      == (-row_stride <= spot.at < (max_side + 1) * row_stride and not covers(solid, spot.at))
  }

  prove every region in 0..space.shapes.size {
    is_closed(space.spots(region, layer), space.spans, layer)
  }

  prove every side: Spots {
    if is_closed(side, space.spans, layer) and side.are_printable() {
      every region in 0..space.shapes.size { keeps_whole(side, space.spots(region, layer)) }
    }
  } by {
    prove every region in 0..space.shapes.size {
      keeps_whole(side, space.spots(region, layer))
    } by {
      region_is_whole(space, region, layer, side)
    }
  }

  space
}

spec fn runs_off_row(gap: Span) -> Bool {
  gap.start.floor_div(row_stride) != gap.end.floor_div(row_stride)
}

fn gap_labels(gaps: [Span], layer: ProofOnly<Int>) -> List<Size> {
  proved require is_tidy(gaps), gaps.size > 0, runs_off_row(gaps[0])
  claim result.size == gaps.size
  claim every i, gap in gaps {
    if runs_off_row(gap) { result[i] == 0 }
  }

  claim every i in 0..gaps.size {
    every j in 0..gaps.size {
      if overlaps(gaps[i], gaps[j], row_stride) { result[i] == result[j] }
    }
  }

  claim every side: Spots {
    if is_closed(side, gaps, layer) and side.are_printable() {
      every i in 0..gaps.size {
        every j in 0..gaps.size {
          if result[i] == result[j] {
            has_span(side, gaps[i], layer) == has_span(side, gaps[j], layer)
          }
        }
      }
    }
  }

  prove every side: Spots {
    every i, gap in gaps {
      if is_closed(side, gaps, layer) and side.are_printable() and runs_off_row(gap) {
        not has_span(side, gap, layer)
      }
    }
  } by {
    span_is_whole(side, gaps, layer, i, (gap.start.floor_div(row_stride) + 1) * row_stride - 1)
  }

  // A gap that runs off the end of a row is outside, as the first gap is.
  var sets = touching_sets(gaps, layer)
  for i, gap in gaps {
    invariant every k in 0..i {
      if runs_off_row(gaps[k]) { sets.smallest_in_set(k) == 0 }
    }

    invariant every side: Spots {
      if is_closed(side, gaps, layer) and side.are_printable() {
        every k in 0..gaps.size {
          has_span(side, gaps[k], layer) == has_span(side, gaps[sets.smallest_in_set(k)], layer)
        }
      }
    }

    if row_of(gap.start) != row_of(gap.end) { _ = sets.union(0, i) }
  }

  numbered(sets, gaps.size)
}

fn hole_shapes(gaps: [Span], labels: [Size], layer: Int) -> List<Shape> {
  spec parts = spots_of_each(gaps, layer)

  proved require is_tidy(gaps), labels.size == gaps.size
  proved require every i, gap in gaps {
    if runs_off_row(gap) { labels[i] == 0 }
  }

  claim result.size > 0 and every label in labels { label < result.size }
  claim are_totals(result, 1, parts, labels, gaps.size)

  var shapes: List<Shape> = [outside_shape]
  for i, gap in gaps {
    // Each hole's shape is that of its gaps so far.
    invariant are_totals(shapes, 1, parts, labels, i)
    invariant shapes.size > 0 and every done in 0..i { labels[done] < shapes.size }

    if labels[i] == 0 { continue }

    spec before = shapes
    shape = span_shape(gap, layer)
    add_to(edit shapes, labels[i], shape)
    proof adding_keeps_totals(shapes, before, shape, 1, parts, labels, i)
  }

  shapes
}

// The links are between just those regions that have a pixel in the same place.
pub spec fn are_links_between(links: [Link], below: Regions, above: Regions) -> Bool {
  opaque
  every link: Link {
    links.has(link) == any i in 0..min(below.spans.size, below.labels.size) {
      any j in 0..min(above.spans.size, above.labels.size) {
        below.labels[i] == link.below
          and above.labels[j] == link.above
          and overlaps(below.spans[i], above.spans[j], 0)
      }
    }
  }
}

pub fn links_between(below: Regions, above: Regions) -> List<Link> {
  proved require is_tidy(below.spans), below.labels.size == below.spans.size
  proved require is_tidy(above.spans), above.labels.size == above.spans.size
  claim are_links_between(result, below, above)

  var links = List<Link>()
  each_overlap(below.spans, above.spans, 0, (i, j, _) => {
    invariant every link in links {
      any a in 0..below.spans.size {
        any b in 0..above.spans.size {
          below.labels[a] == link.below
            and above.labels[b] == link.above
            and overlaps(below.spans[a], above.spans[b], 0)
        }
      }
    }

    invariant every a in 0..below.spans.size {
      every b in 0..above.spans.size {
        if (a < i or b < j) and overlaps(below.spans[a], above.spans[b], 0) {
          links.has(Link { below: below.labels[a], above: above.labels[b] })
        }
      }
    }

    add_link(edit links, Link { below: below.labels[i], above: above.labels[j] })
  })

  links
}
