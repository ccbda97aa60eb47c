// Says what an island is in terms of pixels alone, and shows that the unsupported regions are just
// those.

import ./distances { is_near }
import ./regions { Regions, is_region }
import ./shapes { describes, spot_of }
import ./spans { Span, covers }
import ./spots { Spot, Spots }
import ./support { is_supported }

// A connected set of solid pixels, with all that's connected to it in its layer, none of which is
// within the overhang of a solid pixel below. The plate holds up all of the first layer.
pub spec fn is_island(
  spots: Spots,
  solid: [Span],
  below: [Span],
  layer: Int,
  overhang: Int,
) -> Bool {
  opaque
  layer > 0
    and (any spot: Spot { spots.has(spot) })
    and is_region(spots, solid, layer)
    and not has_support(spots, below, overhang)
}

spec fn has_support(spots: Spots, below: [Span], overhang: Int) -> Bool {
  opaque
  any spot: Spot { spots.has(spot) and is_near(spot.at, below, overhang) }
}

proof fn support_is_by_pixels(
  solid: Regions,
  region: Int,
  below: [Span],
  layer: Int,
  overhang: Int,
) {
  claim has_support(solid.spots(region, layer), below, overhang)
    == is_supported(region, solid, below, overhang)

  spots = solid.spots(region, layer)
  prove every j in 0..min(solid.spans.size, solid.labels.size) {
    every at in solid.spans[j].start..solid.spans[j].end {
      if solid.labels[j] == region { spots.has(Spot { layer, at }) }
    }
  }
}

pub proof fn unsupported_regions_are_islands(
  solid: Regions,
  below: [Span],
  layer: Int,
  overhang: Int,
) {
  require solid.is_divided(layer), layer > 0
  claim every region, shape in solid.shapes {
    spots = solid.spots(region, layer)
    is_supported(region, solid, below, overhang)
      or (is_island(spots, solid.spans, below, layer, overhang) and describes(shape, spots))
  }
}

pub proof fn an_island_is_an_unsupported_region(
  island: Spots,
  solid: Regions,
  below: [Span],
  layer: Int,
  overhang: Int,
) {
  require solid.is_divided(layer), is_island(island, solid.spans, below, layer, overhang)
  claim layer > 0 and any region, shape in solid.shapes {
    island.has(spot_of(shape.first)) and not is_supported(region, solid, below, overhang)
  }

  prove any i in 0..solid.spans.size {
    any spot: Spot {
      island.has(spot) and solid.spots(solid.labels[i], layer).has(spot)
    }
  }

  prove every region, shape in solid.shapes {
    if any spot: Spot { island.has(spot) and solid.spots(region, layer).has(spot) } {
      island.has(spot_of(shape.first)) and not is_supported(region, solid, below, overhang)
    }
  } by {
    spots = solid.spots(region, layer)
    unfold is_region(spots, solid.spans, layer)
    support_is_by_pixels(solid, region, below, layer, overhang)
  }
}
