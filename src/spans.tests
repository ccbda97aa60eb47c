// With so few rows and columns, generated runs often overlap or meet.
type SmallRun { y: u32, start: u32, length: u32 } where y < 3 and start < 12 and length < 5

fn runs_of(small: [SmallRun]) -> List<Run> {
  small.map(run => Run { y: run.y, start: run.start, end: run.start + run.length })
}

test "spans cover just the runs' pixels, in order and apart" (small: List<SmallRun>) {
  runs = runs_of(small)
  spans = solid_spans(runs)
  expect spans.all(span => span.start < span.end)
  for i in 1..spans.size { expect spans[i - 1].end < spans[i].start }

  for y in 0..4 {
    for x in 0..17 {
      is_solid = runs.any(run => run.y == y and run.start <= x < run.end)
      expect spans.any(span => span.start <= position(x, y) < span.end) == is_solid
    }
  }
}

test "full rows stay apart" {
  spans = solid_spans([Run { y: 0, start: 0, end: max_side }, Run { y: 1, start: 0, end: 1 }])
  expect spans.map(span => (row_of(span.start), column_of(span.end))) == [(0, max_side), (1, 1)]
}

test "a sweep finds each overlap once" (a: List<SmallRun>, b: List<SmallRun>, is_shifted: Bool) {
  left = solid_spans(runs_of(a))
  right = solid_spans(runs_of(b))
  shift = if is_shifted { row_stride } else { 0 }

  var expected = List<(Int, Int, Span)>(), found = List<(Int, Int, Span)>()
  for i, one in left {
    for j, other in right {
      shared = Span {
        start: max(one.start + shift, other.start),
        end: min(one.end + shift, other.end),
      }

      if shared.start < shared.end { expected.push((i, j, shared)) }
    }
  }

  each_overlap(left, right, shift, (i, j, shared) => found.push((i, j, shared)))
  expect found == expected
}
