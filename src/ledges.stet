// Finds the parts of a layer that reach out too far from what they rest on.

import ./cuts { without }
import ./distant { distant_from }
import ./props { first_props }
import ./regions { Regions }
import ./shapes { Cell, Shape, cell_at, combined, span_shape }
import ./spans { Span, each_overlap }

// The cells of one region that are further than `max_ledge` from all of that region's footing.
pub data Ledge {
  shape: Shape,
  // The cells that a support's tip should go under, by row and then by column. Each is further than
  // `max_ledge` from those before it.
  props: List<Cell>,
  // The ledge needs more props than these, but its layer has listed all that it may.
  is_cut_short: Bool,
}

// How many props a layer's reports may list between them.
const max_props = 100_000

// Returns a report for each region that has a ledge, in the order of the ledges' first cells.
pub fn find_ledges(
  below: [Span],
  above: Regions,
  layer: Int,
  overhang: u32,
  max_ledge: u32,
) -> List<Ledge> {
  if layer == 0 { return [] }

  beyond_footing = distant_from(above.spans, below, overhang)
  if beyond_footing.is_empty() { return [] }

  footings = by_region(without(above.spans, beyond_footing), above)
  var ledges = List<List<Span>>()
  for region, spans in by_region(beyond_footing, above) {
    ledge = distant_from(spans, footings[region], max_ledge)
    if not ledge.is_empty() { ledges.push(ledge) }
  }

  ledges.sort_by_int(ledge => ledge[0].start)
  var reports = List<Ledge>(), room = max_props
  for ledge in ledges {
    report = report_on(ledge, layer, max_ledge, room)
    room -= report.props.size
    reports.push(report)
  }

  reports
}

fn report_on(ledge: [Span], layer: Int, max_ledge: u32, room: Size) -> Ledge {
  // One more prop than there's room for shows that the list is cut short.
  props = first_props(ledge, max_ledge, room + 1)
  Ledge {
    shape: shape_of(ledge, layer),
    props: props.first_items(room).map(at => cell_at(at, layer)),
    is_cut_short: props.size > room,
  }
}

// Returns those of the pixels that are in each region.
fn by_region(pixels: [Span], regions: Regions) -> List<List<Span>> {
  var groups = List.filled(regions.shapes.size, List<Span>())
  each_overlap(regions.spans, pixels, 0, (i, _, shared) => groups[regions.labels[i]].push(shared))
  groups
}

fn shape_of(spans: [Span], layer: Int) -> Shape {
  var shape = span_shape(spans[0], layer)
  for i in 1..spans.size { shape = combined(shape, span_shape(spans[i], layer)) }
  shape
}
