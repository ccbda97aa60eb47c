// Finds the parts of a layer that reach out too far from what they rest on.

part proofs/ledges

import ./masks { without }
import ./distances { are_near, is_near }
import ./distant { distant_from }
import ./footings { Scene, positions_of, prop_count, share_props }
import ./middles { is_as_central, middle_of }
import ./props { are_spaced, first_props, is_propped }
import ./regions { Regions }
import ./shapes { Cell, Shape, cell_at, combined, describes, span_shape, spot_of }
import ./spans { Span, covers, each_overlap, is_solid_layer, is_tidy, pixel_span, row_stride }
import ./spots { Spot, Spots, are_apart, spots_in, together }

// The cells of one region that are further than `max_ledge` from all of that region's footing.
pub data Ledge {
  shape: Shape,
  // The cells that a support's tip should go under, by row and then by column. Each is further than
  // `max_ledge` from those before it. If one is enough, it's the cell that's nearest to the center
  // of the box, unless a support there would leave a ledge.
  props: List<Cell>,
  // The ledge needs more props than these, but its layer has listed all that it may.
  is_cut_short: Bool,
}

// The pixels of a region that aren't in its footing, and those of them that are its ledge.
data Overreach { beyond_footing: List<Span>, ledge: List<Span> }

// How many props a layer's reports may list between them.
const max_props = 100_000

// Returns a report for each region that has a ledge, in the order of the ledges' first cells.
pub fn find_ledges(
  below: [Span],
  above: Regions,
  layer: Int,
  overhang: u32,
  max_ledge: u32,
) -> List<Ledge> {
  spec scene = Scene { below, above, layer, overhang, max_ledge }

  proved require is_solid_layer(below),
    is_solid_layer(above.spans),
    above.is_measured(0, layer),
    layer >= 0
  claim scene.is_reported_by(result)

  var overreaches = find_overreaches(below, above, layer, overhang, max_ledge)
  overreaches.sort_by_int(overreach => overreach.ledge[0].start)

  var reports = List<Ledge>(), room = max_props
  for done, overreach in overreaches {
    invariant reports.size == done and 0 <= room == max_props - prop_count(reports)

    var report = report_on(overreach.ledge, layer, max_ledge, room)
    spec spread = report
    if report.props.size == 1 and not report.is_cut_short {
      middle = middle_of(overreach.ledge, report.shape)
      if is_mended_by(overreach, middle, overhang, max_ledge) {
        report.props[0] = cell_at(middle, layer)
      }

      proof lone_prop_is_right(report, spread, middle, overreach, scene)
    } else {
      proof spread_props_are_right(report, overreach, scene)
    }

    room -= report.props.size
    reports.push(report)
  }

  proof reports_are_right(reports, overreaches, scene)
  reports
}

// Returns the overreach of each region that has a ledge.
fn find_overreaches(
  below: [Span],
  above: Regions,
  layer: Int,
  overhang: u32,
  max_ledge: u32,
) -> List<Overreach> {
  spec scene = Scene { below, above, layer, overhang, max_ledge }

  proved require is_solid_layer(below),
    is_solid_layer(above.spans),
    above.is_measured(0, layer),
    layer >= 0
  claim every overreach in result {
    is_solid_layer(overreach.beyond_footing)
      and is_solid_layer(overreach.ledge)
      and overreach.ledge.size > 0
      and every at: Int {
        if covers(overreach.ledge, at) { covers(overreach.beyond_footing, at) }
      }
  }

  claim lists_ledges(result, scene, above.shapes.size)
  claim every j in 0..result.size {
    every i in 0..j { result[i].ledge[0].start != result[j].ledge[0].start }
  }

  if layer == 0 { return [] }

  beyond_footing = distant_from(above.spans, below, overhang)
  if beyond_footing.is_empty() { return [] }

  footings = by_region(without(above.spans, beyond_footing), above, proof_only(layer))
  var overreaches = List<Overreach>()
  for region, spans in take by_region(beyond_footing, above, proof_only(layer)) {
    ledge = distant_from(spans, footings[region], max_ledge)
    proof ledge_is_distant(ledge, spans, footings[region], scene, region)
    proof listing_a_ledge(overreaches, ledge, scene, region)
    if not ledge.is_empty() { overreaches.push(Overreach { beyond_footing: spans, ledge }) }
  }

  overreaches
}

// Returns those of the pixels that are in each region.
fn by_region(pixels: [Span], regions: Regions, layer: ProofOnly<Int>) -> List<List<Span>> {
  spec spans = regions.spans

  proved require is_solid_layer(pixels), is_solid_layer(spans), regions.labels.size == spans.size
  claim result.size == regions.shapes.size and every group in result { is_solid_layer(group) }
  claim every region, group in result {
    every at: Int {
      covers(group, at)
        == (covers(pixels, at) and regions.spots(region, layer).has(Spot { layer, at }))
    }
  }

  var groups = List.filled(regions.shapes.size, List<Span>())
  each_overlap(regions.spans, pixels, 0, (i, j, shared) => {
    invariant i >= spans.size or j >= pixels.size or every group in groups {
      every piece in group { piece.end < max(spans[i].start, pixels[j].start) }
    }

    invariant every region, group in groups {
      every at: Int {
        covers(group, at) == any a in 0..spans.size {
          regions.labels[a] == region
            and spans[a].start <= at < spans[a].end
            and any b in 0..pixels.size {
              (a < i or b < j) and pixels[b].start <= at < pixels[b].end
            }
        }
      }
    }

    groups[regions.labels[i]].push(shared)
  })

  groups
}

fn report_on(ledge: [Span], layer: Int, max_ledge: u32, room: Size) -> Ledge {
  proved require is_solid_layer(ledge), ledge.size > 0
  claim is_report_on(result, ledge, layer, max_ledge)
  claim result.props.size <= room and if result.is_cut_short { result.props.size == room }

  // One more prop than there's room for shows that the list is cut short.
  props = first_props(ledge, max_ledge, room + 1)
  report = Ledge {
    shape: shape_of(ledge, layer),
    props: props.first_items(room).map(at => cell_at(at, layer)),
    is_cut_short: props.size > room,
  }

  spec listed = positions_of(report.props)
  prove listed.size == min(room, props.size) and every i in 0..listed.size { listed[i] == props[i] }
  prove if props.size > room {
    covers(ledge, props[room]) and not is_propped(props[room], listed, max_ledge)
  }

  report
}

// Says whether a pillar under this cell of the ledge would leave the region no ledge.
fn is_mended_by(overreach: Overreach, prop: Int, overhang: u32, max_ledge: u32) -> Bool {
  proved require is_solid_layer(overreach.beyond_footing),
    is_solid_layer(overreach.ledge),
    covers(overreach.ledge, prop),
    covers(overreach.beyond_footing, prop)
  claim result == pillar_mends(overreach, prop, overhang, max_ledge)

  Overreach { beyond_footing, ledge } = overreach

  // The prop's own pixel usually reaches all of the ledge.
  pillar = [pixel_span(prop)]
  left = distant_from(ledge, pillar, max_ledge)
  prove covers(beyond_footing, prop) and are_near(prop, prop, overhang)
  if left.is_empty() { return true }

  new_footing = without(beyond_footing, distant_from(beyond_footing, pillar, overhang))
  prove every at: Int {
    covers(new_footing, at) == (covers(beyond_footing, at) and are_near(at, prop, overhang))
  }

  still_left = distant_from(left, new_footing, max_ledge)
  prove if still_left.size > 0 { covers(still_left, still_left[0].start) }
  still_left.is_empty()
}

fn shape_of(spans: [Span], layer: Int) -> Shape {
  proved require is_solid_layer(spans), spans.size > 0
  claim describes(result, spots_through(spans, spans.size, layer))

  var shape = span_shape(spans[0], layer)
  for i in 1..spans.size {
    prove are_apart(spots_through(spans, i, layer), spots_in(spans[i], layer))
    shape = combined(shape, span_shape(spans[i], layer))
  }

  shape
}
