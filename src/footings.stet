// Says what a layer's ledges are in terms of pixels, and what their reports have to say.

import ./distances { are_near, is_near }
import ./ledges { Ledge }
import ./middles { is_as_central }
import ./props { are_spaced, is_propped }
import ./regions { Regions }
import ./shapes { Cell, Shape, describes, spot_of }
import ./spans { Span, covers, row_stride }
import ./spots { Spot, Spots }

// All that a layer's ledges depend on.
pub spec data Scene { below: List<Span>, above: Regions, layer: Int, overhang: Int, max_ledge: Int }

pub spec fn Scene.is_in_region(self, at: Int, region: Int) -> Bool {
  @above.spots(region, @layer).has(Spot { layer: @layer, at })
}

pub spec fn Scene.is_in_footing(self, at: Int, region: Int) -> Bool {
  opaque
  @is_in_region(at, region) and is_near(at, @below, @overhang)
}

pub spec fn Scene.is_near_footing(self, at: Int, region: Int) -> Bool {
  any to: Int { @is_in_footing(to, region) and are_near(at, to, @max_ledge) }
}

pub spec fn Scene.is_in_ledge(self, at: Int, region: Int) -> Bool {
  opaque
  @layer > 0 and @is_in_region(at, region) and not @is_near_footing(at, region)
}

// The report's count, box and first cell are those of the region's ledge.
pub spec fn Scene.is_measured(self, ledge: Ledge, region: Int) -> Bool {
  opaque
  any spots: Spots {
    describes(ledge.shape, spots) and every spot: Spot {
      spots.has(spot) == (spot.layer == @layer and @is_in_ledge(spot.at, region))
    }
  }
}

pub spec fn positions_of(cells: [Cell]) -> [Int] { cells.map(cell => spot_of(cell).at) }

// Only one list of cells is in order, spaced and leaves none unpropped. The props are all of that
// list, or else are said to be cut short, and are a part from the start.
pub spec fn Scene.are_spread(self, props: [Int], is_cut_short: Bool, region: Int) -> Bool {
  are_spaced(props, @max_ledge)
    and (every at: Int {
      if @is_in_ledge(at, region) and not is_propped(at, props, @max_ledge) {
        is_cut_short and every prop in props { prop < at }
      }
    })
    and if is_cut_short {
      any at: Int {
        @is_in_ledge(at, region) and not is_propped(at, props, @max_ledge)
      }
    }
}

pub spec fn Scene.is_middle(self, middle: Int, box: Shape, region: Int) -> Bool {
  @is_in_ledge(middle, region) and every at: Int {
    if @is_in_ledge(at, region) { is_as_central(middle, at, box) }
  }
}

// A pillar under the prop gives the region footing within `max_ledge` of all of its ledge.
pub spec fn Scene.is_mended_by(self, prop: Int, region: Int) -> Bool {
  opaque
  every at: Int {
    if @is_in_ledge(at, region) {
      any to: Int {
        @is_in_region(to, region) and are_near(to, prop, @overhang) and are_near(at, to, @max_ledge)
      }
    }
  }
}

// The ledge needs just one prop, since its first cell reaches all of it. That prop is its middle if
// a pillar there would mend it, and its first cell if not.
pub spec fn Scene.is_lone_prop(self, prop: Int, shape: Shape, region: Int) -> Bool {
  first = spot_of(shape.first).at
  (every at: Int {
    if @is_in_ledge(at, region) { are_near(at, first, @max_ledge) }
  })
    and any middle: Int {
      @is_middle(middle, shape, region)
        and prop == if @is_mended_by(middle, region) { middle } else { first }
    }
}

pub spec fn Scene.is_advised(self, ledge: Ledge, region: Int) -> Bool {
  opaque
  props = positions_of(ledge.props)
  (every prop in ledge.props { prop.layer == @layer and 0 <= prop.x < row_stride })
    and (every prop in props { @is_in_ledge(prop, region) })
    and if props.size == 1 and not ledge.is_cut_short {
      @is_lone_prop(props[0], ledge.shape, region)
    } else {
      @are_spread(props, ledge.is_cut_short, region)
    }
}

pub spec fn prop_count(ledges: [Ledge]) -> Int { ledges.sum(ledge => ledge.props.size) }

// A report is cut short only if it and those before it have used up the layer's props.
pub spec fn share_props(ledges: [Ledge]) -> Bool {
  prop_count(ledges) <= 100_000 and every i in 0..ledges.size {
    if ledges[i].is_cut_short { prop_count(ledges[..i + 1]) == 100_000 }
  }
}

pub spec fn Scene.is_reported_by(self, ledges: [Ledge]) -> Bool {
  opaque
  all_are_real = every ledge in ledges {
    any region in 0..@above.shapes.size {
      @is_measured(ledge, region) and @is_advised(ledge, region)
    }
  }

  none_is_missed = every region in 0..@above.shapes.size {
    every at: Int {
      if @is_in_ledge(at, region) {
        any ledge in ledges { @is_measured(ledge, region) and @is_advised(ledge, region) }
      }
    }
  }

  // So none is repeated.
  are_in_order = every j in 0..ledges.size {
    every i in 0..j {
      spot_of(ledges[i].shape.first).at < spot_of(ledges[j].shape.first).at
    }
  }

  all_are_real and none_is_missed and are_in_order and share_props(ledges)
}
