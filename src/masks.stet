// Picks pixels out of a layer's spans, by a mask of other spans or by their columns. A set of
// columns is written as the spans that they cover in row 0.

import ./spans { Span, column_of, covers, is_solid_layer, is_tidy, max_side, row_stride, union_of }

pub spec fn are_columns(spans: [Span]) -> Bool {
  is_solid_layer(spans) and every span in spans { span.end <= max_side }
}

pub spec fn is_masked(at: Int, masks: [Span], margin: Int) -> Bool {
  any i in 0..masks.size { masks[i].start - margin <= at < masks[i].end + margin }
}

// Returns the pixels that are in none of the masks, once each mask is longer by `margin` at both
// ends.
pub fn without(spans: [Span], masks: [Span], margin: Size = 0) -> List<Span> {
  proved require is_solid_layer(spans), is_tidy(masks)
  claim is_solid_layer(result)
  claim every at: Int {
    covers(result, at) == (covers(spans, at) and not is_masked(at, masks, margin))
  }

  var left = List<Span>(), next = 0
  for done, span in spans {
    // The masks that have been passed can't reach this span or a later one.
    invariant every i in done..spans.size {
      every j in 0..next { masks[j].end + margin <= spans[i].start }
    }

    var start = span.start
    while next < masks.size and masks[next].start - margin < span.end {
      invariant 0 <= next <= masks.size and is_solid_layer(left) and span.start <= start < span.end
      invariant every piece in left { piece.end < start }
      invariant every j in 0..next { masks[j].end + margin <= start }
      invariant every at: Int {
        covers(left, at)
          == ((covers(spans[..done], at) or span.start <= at < start)
            and not is_masked(at, masks, margin))
      }

      mask = Span { start: masks[next].start - margin, end: masks[next].end + margin }
      if start < mask.start { left.push(Span { start, end: mask.start }) }
      start = max(start, mask.end)

      // This mask may reach the next span too.
      if start >= span.end { break }
      next += 1
    }

    if start < span.end { left.push(Span { start, end: span.end }) }
  }

  left
}

pub fn columns_of_span(span: Span) -> Span {
  Span { start: column_of(span.start), end: column_of(span.end) }
}

// Returns the columns that any of the spans has a pixel in.
pub fn columns_of(spans: [Span]) -> List<Span> {
  proved require is_solid_layer(spans)
  claim are_columns(result)
  claim every at: Int {
    if covers(spans, at) { covers(result, at % row_stride) }
  }

  union_of(spans.map(columns_of_span))
}

// Returns the pixels that lie in these columns.
pub fn in_columns(spans: [Span], columns: [Span]) -> List<Span> {
  proved require is_solid_layer(spans), is_tidy(columns)
  claim is_solid_layer(result)
  claim every at: Int {
    covers(result, at) == (covers(spans, at) and covers(columns, at % row_stride))
  }

  var kept = List<Span>()
  for done, span in spans {
    invariant is_solid_layer(kept)
    invariant every i in done..spans.size {
      every piece in kept { piece.end < spans[i].start }
    }

    own = columns_of_span(span)
    shift = span.start - own.start
    var next = columns.partition_point(other => other.end <= own.start)
    while next < columns.size and columns[next].start < own.end {
      invariant every j in next..columns.size {
        every piece in kept { piece.end < max(own.start, columns[j].start) + shift }
      }

      invariant every at: Int {
        covers(kept, at)
          == ((covers(spans[..done], at) and covers(columns, at % row_stride))
            or (span.start <= at < span.end and covers(columns[..next], at - shift)))
      }

      start = max(own.start, columns[next].start)
      end = min(own.end, columns[next].end)
      kept.push(Span { start: start + shift, end: end + shift })
      next += 1
    }
  }

  kept
}

// Says whether the span shares a pixel with any of the others.
pub fn meets(span: Span, others: [Span]) -> Bool {
  proved require is_tidy(others), span.start < span.end
  claim result == any at in span.start..span.end { covers(others, at) }

  next = others.partition_point(other => other.end <= span.start)
  prove if next < others.size { covers(others, max(span.start, others[next].start)) }
  next < others.size and others[next].start < span.end
}
