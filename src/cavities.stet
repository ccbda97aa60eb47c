// Says what a cavity is, in terms of every cell of a print. None of this is built.

import ./spans { Span, covers }
import ./spots { Spot, Spots, are_neighbors, keeps_whole }

// The solid of each layer so far. Every other cell is empty, under the print and above it too.
pub spec data Print { layers: List<List<Span>> }

pub spec fn Print.is_solid(self, spot: Spot) -> Bool {
  0 <= spot.layer < @layers.size and covers(@layers[spot.layer], spot.at)
}

pub spec fn Print.with_layer(self, solid: [Span]) -> Print { Print { layers: @layers + [solid] } }

// A cell under the print, above it or off the edge of the largest plate.
pub spec fn Print.is_outside(self, spot: Spot) -> Bool {
  not spot.is_printable() or spot.layer >= @layers.size
}

// The cells are empty and inside the print, and each of their faces is against solid or against
// another of them.
pub spec fn is_sealed(spots: Spots, print: Print) -> Bool {
  opaque
  (every spot: Spot {
    if spots.has(spot) { not print.is_solid(spot) and not print.is_outside(spot) }
  })
    and every from: Spot {
      every to: Spot {
        if spots.has(from) and are_neighbors(from, to) { print.is_solid(to) or spots.has(to) }
      }
    }
}

// However the cells are split in two, some cell of one side shares a face with one of the other.
pub spec fn is_connected(spots: Spots) -> Bool {
  opaque
  every side: Spots { keeps_whole(side, spots) or has_way_out(side, spots) }
}

pub spec fn has_way_out(side: Spots, spots: Spots) -> Bool {
  any from: Spot {
    any to: Spot {
      spots.has(from)
        and spots.has(to)
        and are_neighbors(from, to)
        and side.has(from)
        and not side.has(to)
    }
  }
}

pub spec fn is_cavity(spots: Spots, print: Print) -> Bool {
  (any spot: Spot { spots.has(spot) }) and is_sealed(spots, print) and is_connected(spots)
}

// The latest layer has made this a cavity.
pub spec fn is_new_cavity(spots: Spots, before: Print, after: Print) -> Bool {
  opaque
  is_cavity(spots, after) and not is_cavity(spots, before)
}

// So each cavity of the finished print was new in just one layer.
pub proof fn a_cavity_stays_one(spots: Spots, print: Print, solid: [Span]) {
  require is_cavity(spots, print)
  claim is_cavity(spots, print.with_layer(solid))
}

pub proof fn an_empty_layer_seals_nothing(spots: Spots, print: Print) {
  claim not is_new_cavity(spots, print, print.with_layer([]))

  if is_sealed(spots, print.with_layer([])) {
    prove every spot: Spot {
      if spots.has(spot) { spot.layer < print.layers.size }
    } by {
      has_a_roof(spots, print.with_layer([]), spot)
    }
  }
}

pub proof fn has_a_roof(spots: Spots, print: Print, spot: Spot) {
  require is_sealed(spots, print), spots.has(spot)
  claim spot.layer < print.layers.size - 1

  prove are_neighbors(spot, Spot { layer: spot.layer + 1, at: spot.at })
}

// Resin that starts in a cavity, and flows from one empty cell to the next, never gets outside.
pub proof fn nothing_drains_from_a_cavity(spots: Spots, print: Print, path: [Spot]) {
  require is_cavity(spots, print), path.size > 0, spots.has(path[0])
  require every i in 1..path.size {
    are_neighbors(path[i - 1], path[i]) and not print.is_solid(path[i])
  }

  claim spots.has(path[path.size - 1]) and not print.is_outside(path[path.size - 1])

  if path.size > 1 {
    nothing_drains_from_a_cavity(spots, print, path[..path.size - 1])
  }
}
