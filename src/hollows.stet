// Follows the empty space. The outside is one body among the others, which is in every layer. So a
// hollow opens by joining it, and a hollow that ends without having joined it is sealed.

part proofs/hollows

import ./bodies { Bodies, Change, Parts, Split, are_grouped, lists_ends }
import ./cavities { Print, has_a_roof, has_way_out, is_connected, is_new_cavity, is_sealed }
import ./regions { Link, Regions, is_closed, lies_in }
import ./shapes { Shape, describes, first_is_in, spot_of }
import ./spaces { are_links_between, empty_regions, is_space_around, links_between, outside }
import ./spans { Span, covers, is_solid_layer, is_tidy, max_side, overlaps, row_stride }
import ./spots { Spot, Spots, are_apart, are_neighbors, common, is_within, keeps_whole }
import ./totals { are_all_apart, gathered }

pub type Hollows {
  latest: Regions,
  bodies: Bodies,
  // Only proofs have these two, so the old layers take no memory.
  pub readonly print: ProofOnly<Print>,
  cells: ProofOnly<List<Spots>>,
}
  claim is_tracked(@print, @latest, @bodies, @cells)

// The print comes off the plate, so all that's under the first layer is outside.
pub fn Hollows.new() -> Hollows {
  claim result.print.layers.size == 0

  latest = empty_regions([], outside.layer)
  var bodies = Bodies()
  _ = bodies.advance(latest.shapes, [])
  proof starts_outside(latest, bodies)
  spec cells = rooms_of(latest, outside.layer)
  Hollows { latest, bodies, print: proof_only(Print { layers: [] }), cells: proof_only(cells) }
}

// The bodies that have ended are just the new cavities, each once and with its exact shape.
pub spec fn lists_new_cavities(changes: [Change], before: Print, after: Print) -> Bool {
  opaque
  (every change in changes {
    if change is :ended(shape) {
      any spots: Spots {
        is_new_cavity(spots, before, after) and describes(shape, spots)
      }
    }
  })
    and (every spots: Spots {
      if is_new_cavity(spots, before, after) {
        any change in changes { change is :ended(shape) and spots.has(spot_of(shape.first)) }
      }
    })
    and every j in 0..changes.size {
      every i in 0..j {
        if changes[i] is :ended(a) and changes[j] is :ended(b) { a.first != b.first }
      }
    }
}

// Adds the space around the next layer's solid.
pub fn Hollows.advance(edit self, solid: [Span], layer: Size) -> List<Change> {
  proved require is_solid_layer(solid), layer == @print.layers.size
  claim @print == (old @print).with_layer(solid)
  claim lists_new_cavities(result, old @print, @print)

  above = empty_regions(solid, layer)
  links = links_between(@latest, above)
  spec before = @bodies
  changes = @bodies.advance(above.shapes, links)

  spec step = Step {
    print: @print,
    solid,
    below: rooms_of(@latest, layer - 1),
    below_shapes: @latest.shapes,
    above: rooms_of(above, layer),
    above_shapes: above.shapes,
    links,
    cells: @cells,
    before,
    after: @bodies,
  }

  proof {
    space_is_rooms(above, solid, step.taller())
    links_are_between_rooms(links, @latest, above, layer)
    step_keeps_hollows(step)
    step_reports_cavities(step, changes)
  }

  @latest = above
  @print = proof_only(step.taller())
  @cells = proof_only(step.new_cells())
  changes
}
