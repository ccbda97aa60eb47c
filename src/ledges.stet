// Finds the parts of a layer that reach out too far from what they rest on.

import ./cuts { without }
import ./distant { distant_from }
import ./regions { Regions }
import ./shapes { Shape, combined, span_shape }
import ./spans { Span, each_overlap }

// The cells of one region that are further than `max_ledge` from all of that region's footing.
pub data Ledge { shape: Shape }

// Returns a report for each region that has a ledge, in the order of the ledges' first cells.
pub fn find_ledges(
  below: [Span],
  above: Regions,
  layer: Int,
  overhang: u32,
  max_ledge: u32,
) -> List<Ledge> {
  if layer == 0 { return [] }

  beyond_footing = distant_from(above.spans, below, overhang)
  if beyond_footing.is_empty() { return [] }

  footings = by_region(without(above.spans, beyond_footing), above)
  var ledges = List<List<Span>>()
  for region, spans in by_region(beyond_footing, above) {
    ledge = distant_from(spans, footings[region], max_ledge)
    if not ledge.is_empty() { ledges.push(ledge) }
  }

  ledges.sort_by_int(ledge => ledge[0].start)
  ledges.map(ledge => Ledge { shape: shape_of(ledge, layer) })
}

// Returns those of the pixels that are in each region.
fn by_region(pixels: [Span], regions: Regions) -> List<List<Span>> {
  var groups = List.filled(regions.shapes.size, List<Span>())
  each_overlap(regions.spans, pixels, 0, (i, _, shared) => groups[regions.labels[i]].push(shared))
  groups
}

fn shape_of(spans: [Span], layer: Int) -> Shape {
  var shape = span_shape(spans[0], layer)
  for i in 1..spans.size { shape = combined(shape, span_shape(spans[i], layer)) }
  shape
}
