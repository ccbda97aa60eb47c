// Chooses the cells of a ledge that supports should go under.

part proofs/props

import ./masks { in_columns }
import ./distances { are_near, is_near, squared_distance }
import ./distant { Search, halves_cover, is_one_row, upper_half }
import ./spans { Span, covers, is_solid_layer, pixel_span, row_of, row_stride }

// The props are in order, and each is further than `spacing` from all that come before it.
pub spec fn are_spaced(props: [Int], spacing: Int) -> Bool {
  every j in 0..props.size {
    every i in 0..j {
      props[i] < props[j] and not are_near(props[j], props[i], spacing)
    }
  }
}

// The pixel is a prop, or is within `spacing` of one that comes before it.
pub spec fn is_propped(at: Int, props: [Int], spacing: Int) -> Bool {
  any i in 0..props.size { props[i] <= at and are_near(at, props[i], spacing) }
}

// Every pixel is propped, but for those after the last prop if there are `count` already.
pub spec fn props_up(props: [Int], spans: [Span], spacing: Int, count: Int) -> Bool {
  every at: Int {
    if covers(spans, at) {
      is_propped(at, props, spacing) or (props.size == count and every prop in props { prop < at })
    }
  }
}

// Props were added from these spans, as far as they were needed and there was room.
spec fn are_added(after: [Int], before: [Int], spans: [Span], spacing: Int, count: Int) -> Bool {
  before.size <= after.size <= count
    and (every i in 0..before.size { after[i] == before[i] })
    and (every i in before.size..after.size { covers(spans, after[i]) })
    and are_spaced(after, spacing)
    and props_up(after, spans, spacing, count)
}

// Takes the ledge's pixels in order, and returns each that's further than `spacing` from all that
// were chosen before it. It stops once it has `count`.
pub fn first_props(ledge: [Span], spacing: u32, count: Size) -> List<Int> {
  proved require is_solid_layer(ledge), ledge.size > 0
  claim result.size <= count and every prop in result { covers(ledge, prop) }
  claim are_spaced(result, spacing) and props_up(result, ledge, spacing, count)

  var props = List<Int>()
  add_props(edit props, ledge, Search([], spacing), count)
  props
}

// This halves the rows as `distant_from` does, and the props so far are the search's sources.
// allow(deep-input): Each level halves the rows, so there are 21 at most.
fn add_props(edit props: List<Int>, band: [Span], outer: Search, count: Size) {
  proved require is_solid_layer(band), band.size > 0, outer.is_valid()
  proved require props.size <= count, are_spaced(props, outer.radius)
  proved require every prop in props { prop < band[0].start }
  proved require every at: Int {
    if covers(band, at) { outer.finds(at) != is_propped(at, props, outer.radius) }
  }

  decreases band.size
  claim terminates
  claim are_added(props, old props, band, outer.radius, count)

  if props.size >= count { return }

  var search = outer.narrowed_to(band)
  if search.columns.is_empty() { return }

  if row_of(band[0].start) == row_of(band[band.size - 1].start) {
    row = in_columns(band, search.columns)
    add_row_of_props(edit props, row, search.radius, count)
  } else {
    (half, known) = (upper_half(band), props.size)
    proof halves_cover(band, half)
    add_props(edit props, band[..half], search, count)

    // The lower half has to keep clear of the upper half's props too.
    search.sources.append(props[known..].map(at => pixel_span(at)))
    add_props(edit props, band[half..], search, count)
  }
}

// The spans are what no prop of an earlier row reaches.
fn add_row_of_props(edit props: List<Int>, row: [Span], spacing: u32, count: Size) {
  spec known = old props.size

  proved require is_solid_layer(row),
    is_one_row(row),
    props.size <= count,
    are_spaced(props, spacing)
  proved require every at: Int {
    if covers(row, at) {
      every prop in props { prop < at and not are_near(at, prop, spacing) }
    }
  }

  claim are_added(props, old props, row, spacing, count)

  proof near_in_one_row(row, spacing)
  var at = 0
  for span in row {
    invariant known <= props.size <= count and are_spaced(props, spacing)

    at = max(at, span.start)
    while at < span.end {
      invariant every i in known..props.size {
        covers(row, props[i]) and props[i] + spacing < at and props[i] < span.end
      }

      invariant every other: Int {
        if covers(row, other) and other < at { is_propped(other, props, spacing) }
      }

      prove covers(row, at)
      if props.size >= count { return }
      props.push(at)
      at += Int(spacing) + 1
    }
  }
}
