// Lemmas that lead from the spans that the search finds to the terms of footings.stet.

part of ledges

// The cells of the first `count` spans.
spec fn spots_through(spans: [Span], count: Int, layer: Int) -> Spots {
  require 0 < count <= spans.size
  decreases count
  claim every spot: Spot {
    result.has(spot)
      == (spot.layer == layer and any i in 0..count { spans[i].start <= spot.at < spans[i].end })
  }

  last = spots_in(spans[count - 1], layer)
  if count == 1 { last } else { together(spots_through(spans, count - 1, layer), last) }
}

spec fn is_ledge_of(spans: [Span], scene: Scene, region: Int) -> Bool {
  opaque
  every at: Int { covers(spans, at) == scene.is_in_ledge(at, region) }
}

spec fn is_overreach_of(overreach: Overreach, scene: Scene, region: Int) -> Bool {
  is_ledge_of(overreach.ledge, scene, region)
    and is_beyond_footing(overreach.beyond_footing, scene, region)
}

spec fn is_beyond_footing(spans: [Span], scene: Scene, region: Int) -> Bool {
  opaque
  every at: Int {
    covers(spans, at) == (scene.is_in_region(at, region) and not scene.is_in_footing(at, region))
  }
}

// These are the ledges of the first `count` regions.
spec fn lists_ledges(overreaches: [Overreach], scene: Scene, count: Int) -> Bool {
  (every overreach in overreaches {
    any region in 0..count { is_overreach_of(overreach, scene, region) }
  })
    and every region in 0..count {
      every at: Int {
        if scene.is_in_ledge(at, region) {
          any overreach in overreaches { is_overreach_of(overreach, scene, region) }
        }
      }
    }
}

spec fn is_report_on(report: Ledge, spans: [Span], layer: Int, max_ledge: Int) -> Bool {
  opaque
  props = positions_of(report.props)
  spans.size > 0
    and describes(report.shape, spots_through(spans, spans.size, layer))
    and (every prop in report.props { prop.layer == layer and 0 <= prop.x < row_stride })
    and (every prop in props { covers(spans, prop) })
    and are_spaced(props, max_ledge)
    and (every at: Int {
      if covers(spans, at) and not is_propped(at, props, max_ledge) {
        report.is_cut_short and every prop in props { prop < at }
      }
    })
    and if report.is_cut_short {
      any at: Int { covers(spans, at) and not is_propped(at, props, max_ledge) }
    }
}

spec fn pillar_mends(overreach: Overreach, prop: Int, overhang: Int, max_ledge: Int) -> Bool {
  opaque
  every at: Int {
    if covers(overreach.ledge, at) {
      any to: Int {
        covers(overreach.beyond_footing, to)
          and are_near(to, prop, overhang)
          and are_near(at, to, max_ledge)
      }
    }
  }
}

spec fn is_right_for(report: Ledge, overreach: Overreach, scene: Scene) -> Bool {
  opaque
  overreach.ledge.size > 0
    and spot_of(report.shape.first).at == overreach.ledge[0].start
    and every region: Int {
      if is_overreach_of(overreach, scene, region) {
        scene.is_measured(report, region) and scene.is_advised(report, region)
      }
    }
}

proof fn ledge_is_distant(
  ledge: [Span],
  beyond: [Span],
  footing: [Span],
  scene: Scene,
  region: Int,
) {
  require scene.layer > 0
  require every at: Int { covers(footing, at) == scene.is_in_footing(at, region) }
  require every at: Int {
    covers(beyond, at) == (scene.is_in_region(at, region) and not scene.is_in_footing(at, region))
  }

  require every at: Int {
    covers(ledge, at) == (covers(beyond, at) and not is_near(at, footing, scene.max_ledge))
  }

  claim is_ledge_of(ledge, scene, region)
}

// No two regions share a pixel, so no two ledges begin at the same one.
proof fn listing_a_ledge(earlier: [Overreach], ledge: [Span], scene: Scene, region: Int) {
  require is_tidy(scene.above.spans), is_tidy(ledge), is_ledge_of(ledge, scene, region)
  require lists_ledges(earlier, scene, region),
    every other in earlier { is_tidy(other.ledge) and other.ledge.size > 0 }
  claim ledge.size == 0 or every other in earlier { other.ledge[0].start != ledge[0].start }
  claim ledge.size > 0 or every at: Int { not scene.is_in_ledge(at, region) }

  prove every other in earlier { covers(other.ledge, other.ledge[0].start) }

  if ledge.size > 0 { prove covers(ledge, ledge[0].start) }
}

proof fn report_begins_with(report: Ledge, spans: [Span], layer: Int, max_ledge: Int) {
  require is_report_on(report, spans, layer, max_ledge), is_tidy(spans), spans.size > 0
  claim spot_of(report.shape.first).at == spans[0].start

  prove spots_through(spans, spans.size, layer).has(Spot { layer, at: spans[0].start })
}

proof fn spread_props_are_right(report: Ledge, overreach: Overreach, scene: Scene) {
  require is_report_on(report, overreach.ledge, scene.layer, scene.max_ledge),
    is_tidy(overreach.ledge),
    overreach.ledge.size > 0
  require report.props.size != 1 or report.is_cut_short
  claim is_right_for(report, overreach, scene)

  report_begins_with(report, overreach.ledge, scene.layer, scene.max_ledge)
}

// The old footing reaches none of the ledge, so only the pixels beyond it can help.
proof fn mended_by_new_footing(overreach: Overreach, prop: Int, scene: Scene, region: Int) {
  require is_overreach_of(overreach, scene, region)
  claim scene.is_mended_by(prop, region)
    == pillar_mends(overreach, prop, scene.overhang, scene.max_ledge)
}

proof fn first_cell_reaches_all(report: Ledge, spans: [Span], layer: Int, max_ledge: Int) {
  require is_report_on(report, spans, layer, max_ledge), is_tidy(spans), spans.size > 0
  require report.props.size == 1, not report.is_cut_short
  claim spot_of(report.props[0]).at == spans[0].start
  claim every at: Int {
    if covers(spans, at) { are_near(at, spans[0].start, max_ledge) }
  }

  prove covers(spans, spans[0].start)
}

proof fn lone_prop_is_right(
  report: Ledge,
  spread: Ledge,
  middle: Int,
  overreach: Overreach,
  scene: Scene,
) {
  spec spans = overreach.ledge

  require is_report_on(spread, spans, scene.layer, scene.max_ledge), is_tidy(spans), spans.size > 0
  require spread.props.size == 1, not spread.is_cut_short
  require report.props.size == 1, not report.is_cut_short, report.shape == spread.shape
  require covers(spans, middle),
    every at: Int {
      if covers(spans, at) { is_as_central(middle, at, report.shape) }
    }

  require report.props[0]
    == if pillar_mends(overreach, middle, scene.overhang, scene.max_ledge) {
      cell_at(middle, scene.layer)
    } else {
      spread.props[0]
    }

  claim is_right_for(report, overreach, scene)

  report_begins_with(spread, spans, scene.layer, scene.max_ledge)
  first_cell_reaches_all(spread, spans, scene.layer, scene.max_ledge)
  prove every region: Int {
    if is_overreach_of(overreach, scene, region) {
      scene.is_measured(report, region) and scene.is_advised(report, region)
    }
  } by {
    mended_by_new_footing(overreach, middle, scene, region)
    prove scene.is_middle(middle, report.shape, region)
  }
}

proof fn reports_are_right(reports: [Ledge], overreaches: [Overreach], scene: Scene) {
  require reports.size == overreaches.size,
    share_props(reports),
    lists_ledges(overreaches, scene, scene.above.shapes.size)
  require every overreach in overreaches { overreach.ledge.size > 0 }
  require every j in 0..overreaches.size {
    every i in 0..j {
      overreaches[i].ledge[0].start < overreaches[j].ledge[0].start
    }
  }

  require every i in 0..overreaches.size { is_right_for(reports[i], overreaches[i], scene) }
  claim scene.is_reported_by(reports)
}
