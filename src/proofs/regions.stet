// Lemmas that lead from the labels of spans to sets of cells.

part of regions

pub proof fn spans_are_apart(spans: [Span], layer: Int) {
  require is_tidy(spans)
  claim are_all_apart(spots_of_each(spans, layer))
}

pub proof fn span_is_whole(side: Spots, spans: [Span], layer: Int, i: Int, at: Int) {
  require is_closed(side, spans, layer), 0 <= i < spans.size, spans[i].start <= at < spans[i].end
  decreases at - spans[i].start
  claim side.has(Spot { layer, at }) == has_span(side, spans[i], layer)

  if at > spans[i].start { span_is_whole(side, spans, layer, i, at - 1) }
}

proof fn neighbors_agree(side: Spots, spans: [Span], a: Spot, b: Spot) {
  require is_closed(side, spans, a.layer),
    lies_in(a, spans, a.layer),
    lies_in(b, spans, a.layer),
    are_neighbors(a, b)
  claim side.has(a) == side.has(b)
}

proof fn touching_spans_agree(side: Spots, spans: [Span], layer: Int, i: Int, j: Int) {
  require is_closed(side, spans, layer), 0 <= i < spans.size, 0 <= j < spans.size
  require overlaps(spans[i], spans[j], row_stride)
  claim has_span(side, spans[i], layer) == has_span(side, spans[j], layer)

  at = max(spans[i].start + row_stride, spans[j].start)
  span_is_whole(side, spans, layer, i, at - row_stride)
  span_is_whole(side, spans, layer, j, at)
  neighbors_agree(side, spans, Spot { layer, at }, Spot { layer, at: at - row_stride })
}

pub proof fn region_is_closed(regions: Regions, region: Int, layer: Int) {
  spec spans = regions.spans

  require is_tidy(spans), regions.labels.size == spans.size
  require every i in 0..spans.size {
    every j in 0..spans.size {
      if overlaps(spans[i], spans[j], row_stride) { regions.labels[i] == regions.labels[j] }
    }
  }

  claim is_closed(regions.spots(region, layer), spans, layer)
}

pub proof fn region_is_whole(regions: Regions, region: Int, layer: Int, side: Spots) {
  spec spans = regions.spans

  require is_closed(side, spans, layer), regions.labels.size == spans.size
  require every i in 0..spans.size {
    every j in 0..spans.size {
      if regions.labels[i] == regions.labels[j] {
        has_span(side, spans[i], layer) == has_span(side, spans[j], layer)
      }
    }
  }

  claim keeps_whole(side, regions.spots(region, layer))

  prove every i in 0..spans.size {
    every spot: Spot {
      if spot.layer == layer and spans[i].start <= spot.at < spans[i].end {
        side.has(spot) == has_span(side, spans[i], layer)
      }
    }
  } by {
    span_is_whole(side, spans, layer, i, spot.at)
  }
}
