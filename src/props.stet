// Chooses the cells of a ledge that supports should go under.

import ./cuts { in_columns }
import ./distant { Search, upper_half }
import ./spans { Span, row_of }

// Takes the ledge's pixels in order, and returns each that's further than `spacing` from all that
// were chosen before it. It stops once it has `count`.
pub fn first_props(ledge: [Span], spacing: u32, count: Size) -> List<Int> {
  var props = List<Int>()
  add_props(edit props, ledge, Search([], spacing), count)
  props
}

// This halves the rows as `distant_from` does, and the props so far are the search's sources.
fn add_props(edit props: List<Int>, band: [Span], outer: Search, count: Size) {
  if props.size >= count { return }

  var search = outer.narrowed_to(band)
  if search.columns.is_empty() { return }

  if row_of(band[0].start) == row_of(band[band.size - 1].start) {
    add_row_of_props(edit props, in_columns(band, search.columns), search.radius, count)
  } else {
    (half, known) = (upper_half(band), props.size)
    add_props(edit props, band[..half], search, count)
    search.sources.append(props[known..].map(at => Span { start: at, end: at + 1 }))
    add_props(edit props, band[half..], search, count)
  }
}

// The spans are what no prop of an earlier row reaches.
fn add_row_of_props(edit props: List<Int>, row: [Span], spacing: u32, count: Size) {
  var at = 0
  for span in row {
    at = max(at, span.start)
    while at < span.end {
      if props.size >= count { return }
      props.push(at)
      at += Int(spacing) + 1
    }
  }
}
