// Cuts pixels out of a layer's spans. A set of columns is written as the spans that they cover in
// row 0.

import ./spans { Span, column_of, union_of }

// Returns the pixels that are in none of the cuts, once each cut is longer by `margin` at both
// ends.
pub fn without(spans: [Span], cuts: [Span], margin: Size = 0) -> List<Span> {
  var left = List<Span>(), next = 0
  for span in spans {
    var start = span.start
    while next < cuts.size and cuts[next].start - margin < span.end {
      cut = Span { start: cuts[next].start - margin, end: cuts[next].end + margin }
      if start < cut.start { left.push(Span { start, end: cut.start }) }
      start = max(start, cut.end)

      // This cut may reach the next span too.
      if start >= span.end { break }
      next += 1
    }

    if start < span.end { left.push(Span { start, end: span.end }) }
  }

  left
}

pub fn columns_of_span(span: Span) -> Span {
  Span { start: column_of(span.start), end: column_of(span.end) }
}

// Returns the columns that any of the spans has a pixel in.
pub fn columns_of(spans: [Span]) -> List<Span> { union_of(spans.map(columns_of_span)) }

// Returns the pixels that lie in these columns.
pub fn in_columns(spans: [Span], columns: [Span]) -> List<Span> {
  var kept = List<Span>()
  for span in spans {
    own = columns_of_span(span)
    shift = span.start - own.start
    var next = columns.partition_point(other => other.end <= own.start)
    while next < columns.size and columns[next].start < own.end {
      start = max(own.start, columns[next].start)
      end = min(own.end, columns[next].end)
      kept.push(Span { start: start + shift, end: end + shift })
      next += 1
    }
  }

  kept
}

// Says whether a span that isn't empty shares a pixel with any of the others.
pub fn meets(span: Span, others: [Span]) -> Bool {
  next = others.partition_point(other => other.end <= span.start)
  next < others.size and others[next].start < span.end
}
