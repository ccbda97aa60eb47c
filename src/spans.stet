// A layer's pixels as ranges on one number line, with the rows laid end to end. The rows are set
// far enough apart that no solid reaches from one into the next, so the pixel in the next row is
// always `row_stride` away, and a single sweep along two lists finds everything that touches.

// A million pixels is some 20 m on a printer. The limit keeps counts of cells far inside an Int.
pub const max_side = 1_000_000

pub const row_stride = 1 << 21

// Solid pixels in row `y`, from column `start` up to but not including column `end`.
pub data Run { y: u32, start: u32, end: u32 } where y < max_side and start <= end <= max_side

// The positions from `start` up to but not including `end`.
pub data Span { start: Int, end: Int }

pub fn position(x: Int, y: Int) -> Int { y * row_stride + x }
pub fn column_of(at: Int) -> Int { at.floor_mod(row_stride) }
pub fn row_of(at: Int) -> Int { at.floor_div(row_stride) }

pub fn pixel_span(at: Int) -> Span { Span { start: at, end: at + 1 } }

pub spec fn covers(spans: [Span], at: Int) -> Bool {
  any i in 0..spans.size { spans[i].start <= at < spans[i].end }
}

// No span is empty, and each ends before any later one starts.
pub spec fn is_tidy(spans: [Span]) -> Bool {
  every i in 0..spans.size {
    spans[i].start < spans[i].end and every j in i + 1..spans.size { spans[i].end < spans[j].start }
  }
}

pub spec fn in_one_row(span: Span) -> Bool {
  0 <= span.start <= span.end <= span.start / row_stride * row_stride + max_side
    and span.start / row_stride < max_side
}

pub spec fn is_solid_layer(spans: [Span]) -> Bool {
  is_tidy(spans) and every span in spans { in_one_row(span) }
}

// Returns the runs' pixels as spans that are in order, and of which no two touch.
pub fn solid_spans(runs: [Run]) -> List<Span> {
  claim is_solid_layer(result)
  claim every at: Int {
    covers(result, at) == any run in runs {
      run.y * row_stride + run.start <= at < run.y * row_stride + run.end
    }
  }

  union_of(runs.map(run => Span {
    start: position(run.start, run.y),
    end: position(run.end, run.y),
  }))
}

// Does the same for spans, which may overlap and come in any order.
pub fn union_of(take spans: List<Span>) -> List<Span> {
  proved require every span in spans { in_one_row(span) }
  claim is_solid_layer(result)
  claim every at: Int { covers(result, at) == covers(old spans, at) }

  // A slicer usually scans in order, so there's seldom anything to sort.
  if not is_in_order(spans) { spans.sort_by_int(span => span.start) }
  merged(spans)
}

// There's only one way to write a set of pixels as tidy spans. So `solid_spans` gives the very same
// list, however those pixels were cut into runs.
pub proof fn same_pixels_are_same_spans(a: [Span], b: [Span]) {
  require is_tidy(a), is_tidy(b), every at: Int { covers(a, at) == covers(b, at) }
  claim a == b

  if a.size > 0 {
    prove covers(a, a[a.size - 1].end - 1) and covers(a, a[a.size - 1].start)
  }

  if b.size > 0 {
    prove covers(b, b[b.size - 1].end - 1) and covers(b, b[b.size - 1].start)
  }

  if a.size > 0 and b.size > 0 {
    (last_a, last_b) = (a[a.size - 1], b[b.size - 1])
    prove last_a.start <= last_b.start by {
      if last_a.start > last_b.start { prove covers(b, last_a.start - 1) }
    }

    prove last_b.start <= last_a.start by {
      if last_b.start > last_a.start { prove covers(a, last_b.start - 1) }
    }

    same_pixels_are_same_spans(a[..a.size - 1], b[..b.size - 1])
  }
}

spec fn starts_rise(spans: [Span]) -> Bool {
  every i in 0..spans.size {
    every j in i..spans.size { spans[i].start <= spans[j].start }
  }
}

fn is_in_order(spans: [Span]) -> Bool {
  claim if result { starts_rise(spans) }

  for i in 1..spans.size {
    if spans[i - 1].start > spans[i].start { return false }
  }

  true
}

// Drops the empty spans, and makes one of any that overlap or meet.
fn merged(sorted: [Span]) -> List<Span> {
  proved require starts_rise(sorted), every span in sorted { in_one_row(span) }
  claim is_solid_layer(result)
  claim every at: Int { covers(result, at) == covers(sorted, at) }

  var out = List<Span>()
  for done, span in sorted {
    invariant out.size == 0
      or every j in done..sorted.size { out[out.size - 1].start <= sorted[j].start }

    if span.start >= span.end { continue }
    if out.size > 0 and span.start <= out[out.size - 1].end {
      out[out.size - 1].end = max(out[out.size - 1].end, span.end)
    } else {
      out.push(span)
    }
  }

  out
}

// Returns the spans between the solid ones, from the row before the first that a run can be in to
// the row after the last. All the empty space from one row's last solid to the next solid is one
// gap.
pub fn gaps_around(solid: [Span]) -> List<Span> {
  proved require is_solid_layer(solid)
  claim is_tidy(result)
  claim result.size == solid.size + 1 and result[0].start == -row_stride and result[0].end >= 0
  claim every gap in result {
    -row_stride <= gap.start
      and gap.end <= (max_side + 1) * row_stride
      and if gap.start.floor_div(row_stride) == gap.end.floor_div(row_stride) { in_one_row(gap) }
  }

  claim every at in -row_stride..(max_side + 1) * row_stride {
    covers(result, at) != covers(solid, at)
  }

  var gaps = List<Span>(), start = position(0, -1)
  for done, span in solid {
    invariant gaps.size == done
      and start == if done == 0 { -row_stride } else { solid[done - 1].end }

    gaps.push(Span { start, end: span.start })
    start = span.end
  }

  gaps.push(Span { start, end: position(0, max_side + 1) })
  gaps
}

pub spec fn overlaps(left: Span, right: Span, shift: Int) -> Bool {
  max(left.start + shift, right.start) < min(left.end + shift, right.end)
}

// Calls `visit(i, j, shared)` for each `left[i]` that overlaps `right[j]` once it's moved along by
// `shift`. Each list has to be in order, with no overlaps of its own.
pub inline fn each_overlap(left: [Span], right: [Span], shift: Int, visit: fn(Int, Int, Span)) {
  var i = 0, j = 0
  while i < left.size and j < right.size {
    left_end = left[i].end + shift
    start = max(left[i].start + shift, right[j].start)
    end = min(left_end, right[j].end)
    if start < end { visit(i, j, Span { start, end }) }
    if left_end <= right[j].end { i += 1 } else { j += 1 }
  }
}
