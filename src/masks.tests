import /tests/pictures { spans_at }
import ./spans { position }

// With so few rows and columns, generated spans often overlap or meet.
type SmallSpan { y: Int, x: Int, length: Int } where 0 <= y < 3 and 0 <= x < 20 and 0 < length < 6

fn spans_of(small: [SmallSpan]) -> List<Span> {
  union_of(small.map(span => {
    start = position(span.x, span.y)
    Span { start, end: start + span.length }
  }))
}

fn pixels_of(spans: [Span]) -> List<Int> {
  var pixels = List<Int>()
  for span in spans {
    for at in span.start..span.end { pixels.push(at) }
  }

  pixels
}

test "a mask takes its own pixels and its margin" (a: List<SmallSpan>, b: List<SmallSpan>) {
  masked = pixels_of(spans_of(b))
  for margin in 0..4 {
    left = pixels_of(spans_of(a)).filter(at => masked.all(other => (at - other).abs() > margin))
    expect without(spans_of(a), spans_of(b), margin) == spans_at(left)
  }
}

test "the columns of some spans pick out pixels in every row" (
  a: List<SmallSpan>,
  b: List<SmallSpan>,
) {
  columns = pixels_of(spans_of(b)).map(column_of)
  expect columns_of(spans_of(b)) == spans_at(columns)
  expect in_columns(spans_of(a), spans_at(columns))
    == spans_at(pixels_of(spans_of(a)).filter(at => columns.has(column_of(at))))
}

test "spans meet if they share a pixel" (one: SmallSpan, others: List<SmallSpan>) {
  span = spans_of([one])[0]
  expect meets(span, spans_of(others))
    == pixels_of(spans_of(others)).any(at => span.start <= at < span.end)
}
