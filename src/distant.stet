// Finds the pixels that are further than a radius from every pixel of some other spans, the
// sources.
//
// Trying each row in the radius would take longer the larger the radius is. So the search halves
// the rows again and again, and each band of rows keeps only the columns that are still in doubt,
// and the sources that might reach those.

import ./cuts { columns_of, columns_of_span, in_columns, meets, without }
import ./spans { Span, max_side, row_of, union_of }

// Returns those of the spans' pixels that no source is within the radius of.
pub fn distant_from(spans: [Span], sources: [Span], radius: u32) -> List<Span> {
  // Most pixels of a print are settled by a source in their own row, and at radius 0 all are.
  left = without(spans, sources, margin: min(Int(radius), max_side))
  if radius == 0 or left.is_empty() { return left }

  var distant = List<Span>()
  add_distant(edit distant, left, Search(sources, radius))
  distant
}

fn add_distant(edit distant: List<Span>, band: [Span], outer: Search) {
  search = outer.narrowed_to(band)
  if search.sources.is_empty() {
    distant.append(in_columns(band, search.columns))
  } else {
    half = upper_half(band)
    add_distant(edit distant, band[..half], search)
    add_distant(edit distant, band[half..], search)
  }
}

// A pixel is distant if it's in one of the columns, and no source is within the radius of it.
pub data Search { columns: List<Span>, sources: List<Span>, radius: u32 }

pub fn Search.new(take sources: List<Span>, radius: u32) -> Search {
  Search { columns: [Span { start: 0, end: max_side }], sources, radius }
}

// Returns a smaller search, which gives the same answers for the band's pixels. If the band is one
// row, the columns say it all, and no source is left.
pub fn Search.narrowed_to(self, band: [Span]) -> Search {
  (top, bottom) = (row_of(band[0].start), row_of(band[band.size - 1].start))

  reached_in_every_row = union_of(@sources.filter_map(source => {
    y = row_of(source.start)
    columns_reached(source, max(y - top, bottom - y), @radius)
  }))

  columns = without(in_columns(columns_of(band), @columns), reached_in_every_row)
  if top == bottom or columns.is_empty() { return Search { columns, sources: [], radius: @radius } }

  sources = @sources.filter(source => {
    y = row_of(source.start)
    columns_reached(source, max(0, max(top - y, y - bottom)), @radius) is some(reached)
      and meets(reached, columns)
  })

  Search { columns, sources, radius: @radius }
}

// Returns how many of the spans are in the upper half of their rows.
pub fn upper_half(band: [Span]) -> Size {
  middle = (row_of(band[0].start) + row_of(band[band.size - 1].start)) / 2
  band.partition_point(span => row_of(span.start) <= middle)
}

// Returns the columns that are within the radius of the source, in a row that far from its own.
fn columns_reached(source: Span, rows_apart: Int, radius: u32) -> Span? {
  if rows_apart > radius { return none }

  // No two pixels are this far apart, and the square of a larger radius may not fit in an Int.
  if radius >= 2 * max_side { return Span { start: 0, end: max_side } }

  margin = (Int(radius) * radius - rows_apart * rows_apart).isqrt()
  own = columns_of_span(source)
  Span { start: max(own.start - margin, 0), end: min(own.end + margin, max_side) }
}
