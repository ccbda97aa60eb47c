// Shows that props do their job. If a pillar rises from the plate to each prop of a print, then
// every layer after the first meets the requirements below, and so has no ledge and no island.

import ./src/distances { are_near }
import ./src/footings { Scene, positions_of }
import ./src/islands { an_island_is_an_unsupported_region, is_island }
import ./src/ledges { Ledge }
import ./src/regions { is_closed }
import ./src/shapes { first_is_in }
import ./src/spans { covers }
import ./src/spots { Spots }
import ./src/support { is_supported }

// The second scene is the first, with pillars added. All that's new in its layer has a pixel
// directly under it.
pub spec fn has_pillars_added(before: Scene, after: Scene) -> Bool {
  before.layer == after.layer
    and before.overhang == after.overhang
    and before.max_ledge == after.max_ledge
    and before.above.is_divided(before.layer)
    and after.above.is_divided(after.layer)
    and (every at: Int {
      if covers(before.below, at) { covers(after.below, at) }
    })
    and every at: Int {
      if covers(before.above.spans, at) {
        covers(after.above.spans, at)
      } else {
        covers(after.below, at) or not covers(after.above.spans, at)
      }
    }
}

spec fn has_pillars_for(scene: Scene, ledges: [Ledge]) -> Bool {
  every ledge in ledges {
    not ledge.is_cut_short and every prop in positions_of(ledge.props) { covers(scene.below, prop) }
  }
}

// These are the terms of `push_layer`'s claims, by which it reports only such ledges and islands.
pub proof fn pillars_leave_no_fault(before: Scene, ledges: [Ledge], after: Scene) {
  require before.layer > 0, before.is_reported_by(ledges), has_pillars_added(before, after)
  require has_pillars_for(after, ledges)
  claim every region in 0..after.above.shapes.size {
    every at: Int { not after.is_in_ledge(at, region) }
  } by {
    pillars_mend_region(before, ledges, after, region)
  }

  claim every spots: Spots {
    not is_island(spots, after.above.spans, after.below, after.layer, after.overhang)
  }

  prove every region in 0..after.above.shapes.size {
    is_supported(region, after.above, after.below, after.overhang)
  } by {
    pillars_mend_region(before, ledges, after, region)
  }

  prove every spots: Spots {
    not is_island(spots, after.above.spans, after.below, after.layer, after.overhang)
  } by {
    if is_island(spots, after.above.spans, after.below, after.layer, after.overhang) {
      an_island_is_an_unsupported_region(
        spots, after.above, after.below, after.layer, after.overhang,
      )
    }
  }
}

// A lone prop is kept from its ledge's middle only if a pillar there would really leave a ledge.
pub proof fn mended_means_no_ledge_is_left(before: Scene, prop: Int, after: Scene, region: Int) {
  require after == Scene { ..before, below: after.below }
  require every at: Int {
    covers(after.below, at) == (covers(before.below, at) or at == prop)
  }

  claim before.is_mended_by(prop, region) == every at: Int { not after.is_in_ledge(at, region) }

  prove every to: Int {
    after.is_in_footing(to, region)
      == (before.is_in_footing(to, region)
        or (before.is_in_region(to, region) and are_near(to, prop, before.overhang)))
  }
}

proof fn pillars_mend_region(before: Scene, ledges: [Ledge], after: Scene, region: Int) {
  require before.layer > 0, before.is_reported_by(ledges), has_pillars_added(before, after)
  require has_pillars_for(after, ledges), 0 <= region < after.above.shapes.size
  claim every at: Int { not after.is_in_ledge(at, region) }
  claim is_supported(region, after.above, after.below, after.overhang)

  prove every at: Int {
    if after.is_in_region(at, region) { after.is_near_footing(at, region) }
  } by {
    if covers(before.above.spans, at) {
      pixel_has_a_region(before, at)
      prove every old_region in 0..before.above.shapes.size {
        if before.is_in_region(at, old_region) { after.is_near_footing(at, region) }
      } by {
        regions_only_grow(before, old_region, after, region, at)
        old_pixel_is_near_footing(before, ledges, old_region, after, region, at)
      }
    }
  }

  first_is_in(after.above.shapes[region], after.above.spots(region, after.layer))
  prove every at: Int {
    if after.is_in_footing(at, region) {
      is_supported(region, after.above, after.below, after.overhang)
    }
  }
}

proof fn pixel_has_a_region(scene: Scene, at: Int) {
  require scene.above.is_measured(0, scene.layer), covers(scene.above.spans, at)
  claim any region in 0..scene.above.shapes.size { scene.is_in_region(at, region) }

  prove any i in 0..scene.above.spans.size { scene.is_in_region(at, scene.above.labels[i]) }
}

// A region that shares a pixel with an old one has all of it.
proof fn regions_only_grow(before: Scene, old_region: Int, after: Scene, region: Int, at: Int) {
  require has_pillars_added(before, after),
    before.is_in_region(at, old_region),
    after.is_in_region(at, region)
  require 0 <= old_region < before.above.shapes.size, 0 <= region < after.above.shapes.size
  claim every other: Int {
    if before.is_in_region(other, old_region) { after.is_in_region(other, region) }
  }

  grown = after.above.spots(region, after.layer)
  prove is_closed(grown, after.above.spans, after.layer)
  prove is_closed(grown, before.above.spans, before.layer)
}

proof fn old_pixel_is_near_footing(
  before: Scene,
  ledges: [Ledge],
  old_region: Int,
  after: Scene,
  region: Int,
  at: Int,
) {
  require before.layer > 0, before.is_reported_by(ledges), has_pillars_for(after, ledges)
  require before.overhang == after.overhang, before.max_ledge == after.max_ledge
  require every other: Int {
    if covers(before.below, other) { covers(after.below, other) }
  }

  require 0 <= old_region < before.above.shapes.size, before.is_in_region(at, old_region)
  require every other: Int {
    if before.is_in_region(other, old_region) { after.is_in_region(other, region) }
  }

  claim after.is_near_footing(at, region)

  if before.is_in_ledge(at, old_region) {
    prove every ledge in ledges {
      if before.is_advised(ledge, old_region) { after.is_near_footing(at, region) }
    } by {
      prove every prop in positions_of(ledge.props) { after.is_in_footing(prop, region) }
    }
  }
}
