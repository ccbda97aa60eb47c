// Finds the pixels that are further than a radius from every pixel of some other spans, the
// sources.
//
// Trying each row in the radius would take longer the larger the radius is. So the search halves
// the rows again and again, and each band of rows keeps only the columns that are still in doubt,
// and the sources that might reach those.

part proofs/distant

import ./masks { are_columns, columns_of, columns_of_span, in_columns, is_masked, meets, without }
import ./distances { columns_apart, is_near, reach_by_gaps, squared_gap }
import ./spans {
  Span, covers, in_one_row, is_solid_layer, max_side, pixel_span, row_of, row_stride, union_of,
}

pub spec fn is_pixel(at: Int) -> Bool {
  0 <= at and at / row_stride < max_side and at % row_stride < max_side
}

pub spec fn are_sources(spans: [Span]) -> Bool {
  every span in spans { in_one_row(span) and span.start < span.end }
}

// Returns those of the spans' pixels that no source is within the radius of.
pub fn distant_from(spans: [Span], sources: [Span], radius: u32) -> List<Span> {
  proved require is_solid_layer(spans), is_solid_layer(sources)
  claim is_solid_layer(result)
  claim every at: Int {
    covers(result, at) == (covers(spans, at) and not is_near(at, sources, radius))
  }

  // Most pixels of a print are settled by a source in their own row, and at radius 0 all are.
  left = without(spans, sources, margin: min(Int(radius), max_side))
  prove every at: Int {
    if covers(spans, at) {
      if is_masked(at, sources, min(Int(radius), max_side)) {
        is_near(at, sources, radius)
      } else {
        radius > 0 or not is_near(at, sources, radius)
      }
    }
  } by {
    own_row_is_near(at, sources, radius)
  }

  if radius == 0 or left.is_empty() { return left }

  var distant = List<Span>()
  add_distant(edit distant, left, Search(sources, radius))
  distant
}

// allow(deep-input): Each level halves the rows, so there are 21 at most.
fn add_distant(edit distant: List<Span>, band: [Span], outer: Search) {
  proved require is_solid_layer(band), band.size > 0, outer.is_valid(), is_solid_layer(distant)
  proved require every span in distant { span.end < band[0].start }
  decreases band.size
  claim terminates
  claim is_solid_layer(distant)
  claim every span in distant { span.end <= band[band.size - 1].end }
  claim every at: Int {
    covers(distant, at) == (covers(old distant, at) or (covers(band, at) and outer.finds(at)))
  }

  search = outer.narrowed_to(band)
  if search.sources.is_empty() {
    found = in_columns(band, search.columns)
    proof appending_later_spans(distant, found, band)
    distant.append(found)
  } else {
    half = upper_half(band)
    add_distant(edit distant, band[..half], search)
    add_distant(edit distant, band[half..], search)
  }
}

// A pixel is distant if it's in one of the columns, and no source is within the radius of it.
pub data Search { columns: List<Span>, sources: List<Span>, radius: u32 }

pub spec fn Search.is_valid(self) -> Bool { are_columns(@columns) and are_sources(@sources) }

pub spec fn Search.finds(self, at: Int) -> Bool {
  covers(@columns, at % row_stride) and not is_near(at, @sources, @radius)
}

pub spec fn is_one_row(band: [Span]) -> Bool {
  band.size == 0 or band[0].start / row_stride == band[band.size - 1].start / row_stride
}

pub fn Search.new(take sources: List<Span>, radius: u32) -> Search {
  Search { columns: [Span { start: 0, end: max_side }], sources, radius }
}

// Returns a smaller search, which gives the same answers for the band's pixels. If the band is one
// row, the columns say it all, and no source is left.
pub fn Search.narrowed_to(self, band: [Span]) -> Search {
  proved require is_solid_layer(band), band.size > 0, @is_valid()
  claim result.is_valid() and result.radius == @radius
  claim every at: Int {
    if covers(band, at) { result.finds(at) == @finds(at) }
  }

  claim if is_one_row(band) { result.sources.size == 0 }

  (top, bottom) = (row_of(band[0].start), row_of(band[band.size - 1].start))
  reached = reached_in_every_row(@sources, top, bottom, @radius)
  columns = without(in_columns(columns_of(band), @columns), reached)
  prove every span in columns { covers(columns, span.end - 1) }

  if top == bottom or columns.is_empty() { return Search { columns, sources: [], radius: @radius } }
  Search {
    columns,
    sources: sources_in_reach(@sources, columns, top, bottom, @radius),
    radius: @radius,
  }
}

// Returns the columns that one source reaches all the way from row `top` to row `bottom`.
fn reached_in_every_row(sources: [Span], top: Int, bottom: Int, radius: u32) -> List<Span> {
  proved require are_sources(sources), 0 <= top <= bottom < max_side
  claim is_solid_layer(result)
  claim every at: Int {
    if is_pixel(at) and top <= at / row_stride <= bottom {
      if covers(result, at % row_stride) {
        is_near(at, sources, radius)
      } else {
        top < bottom or not is_near(at, sources, radius)
      }
    }
  }

  var columns = List<Span>()
  for source in sources {
    y = row_of(source.start)
    if columns_reached(source, max(y - top, bottom - y), radius) is some(reached) {
      columns.push(reached)
    }
  }

  union_of(columns)
}

// Returns the sources that reach any of the columns, in any row from `top` to `bottom`.
fn sources_in_reach(
  sources: [Span],
  columns: [Span],
  top: Int,
  bottom: Int,
  radius: u32,
) -> List<Span> {
  proved require are_sources(sources), is_solid_layer(columns), 0 <= top <= bottom < max_side
  claim are_sources(result)
  claim every at: Int {
    if is_pixel(at) and top <= at / row_stride <= bottom and covers(columns, at % row_stride) {
      is_near(at, result, radius) == is_near(at, sources, radius)
    }
  }

  var kept = List<Span>()
  for source in sources {
    y = row_of(source.start)
    some(reached) = columns_reached(source, max(0, max(top - y, y - bottom)), radius) else continue
    if meets(reached, columns) { kept.push(source) }
  }

  kept
}

// Returns how many of the spans are in the upper half of their rows.
pub fn upper_half(band: [Span]) -> Size {
  proved require is_solid_layer(band), not is_one_row(band)
  claim 0 < result < band.size
  claim band[result - 1].start / row_stride < band[result].start / row_stride

  middle = (row_of(band[0].start) + row_of(band[band.size - 1].start)) / 2
  band.partition_point(span => row_of(span.start) <= middle)
}

// Returns the columns that are within the radius of the source, in a row that far from its own.
fn columns_reached(source: Span, rows_apart: Int, radius: u32) -> Span? {
  proved require in_one_row(source), source.start < source.end, 0 <= rows_apart < max_side
  claim if result is some(reached) { 0 <= reached.start < reached.end <= max_side }
  claim every at: Int {
    if is_pixel(at) {
      is_reached = result is some(reached) and reached.start <= at % row_stride < reached.end
      down = (at / row_stride - source.start / row_stride).abs()
      (if is_reached and down <= rows_apart { is_near(at, [source], radius) })
        and if is_near(at, [source], radius) and down >= rows_apart { is_reached }
    }
  } by {
    near_by_gap(at, source, radius)
  }

  if rows_apart > radius { return none }

  // No two pixels are this far apart, and the square of a larger radius may not fit in an Int.
  if radius >= 2 * max_side { return Span { start: 0, end: max_side } }

  margin = (Int(radius) * radius - rows_apart * rows_apart).isqrt()
  prove every at: Int {
    if is_pixel(at) {
      down = (at / row_stride - source.start / row_stride).abs()
      if columns_apart(pixel_span(at), source) <= margin {
        down > rows_apart or is_near(at, [source], radius)
      } else {
        down < rows_apart or not is_near(at, [source], radius)
      }
    }
  } by {
    margin_is_exact(
      columns_apart(pixel_span(at), source),
      source.start / row_stride - at / row_stride,
      margin,
      rows_apart,
      radius,
    )
  }

  own = columns_of_span(source)
  Span { start: max(own.start - margin, 0), end: min(own.end + margin, max_side) }
}
