// Shows that the bodies of empty space are just the print's hollows, layer after layer.
//
// A room is the cells of one empty region. Two things stay true of each hollow: it's walled, so
// nothing that's connected to it was left out, and no walled set divides it, so nothing was put in
// that isn't connected. No walled set touches the outside's body at all. A hollow that ends is then
// a cavity, and a set that's sealed can only be made of hollows that have ended.

part of hollows

// Sealed as far as the print goes. It may be open at the top.
spec fn is_walled(spots: Spots, print: Print) -> Bool {
  opaque
  (every spot: Spot {
    if spots.has(spot) { spot.is_printable() and not print.is_solid(spot) }
  })
    and every from: Spot {
      every to: Spot {
        if spots.has(from)
            and are_neighbors(from, to)
            and from.layer < print.layers.size
            and to.layer < print.layers.size {
          print.is_solid(to) or spots.has(to)
        }
      }
    }
}

spec fn under(spot: Spot) -> Spot { Spot { layer: spot.layer - 1, at: spot.at } }

// The cells of each empty region of a layer.
spec fn rooms_of(space: Regions, layer: Int) -> [Spots] {
  opaque

  claim result.size == space.shapes.size
  claim every region in 0..result.size { result[region] == space.spots(region, layer) }

  range_list(0, space.shapes.size).map(region => space.spots(region, layer))
}

// Set 0 is of cells that no wall can hold in, and no wall can divide any of the others.
spec fn are_undivided(sets: [Spots], print: Print) -> Bool {
  opaque
  every side: Spots {
    if is_walled(side, print) {
      every i, spots in sets {
        keeps_whole(side, spots) and (i > 0 or are_apart(side, spots))
      }
    }
  }
}

// What `is_space_around` says of the print's top layer, in terms of cells alone.
spec fn are_rooms(rooms: [Spots], shapes: [Shape], print: Print) -> Bool {
  layer = print.layers.size - 1
  rooms.size == shapes.size > 0
    and are_all_apart(rooms)
    and are_undivided(rooms, print)
    and rooms[0].has(Spot { layer, at: -row_stride })
    and (every r in 1..rooms.size { describes(shapes[r], rooms[r]) and rooms[r].are_printable() })
    and fill_top_layer(rooms, print)
    and are_unconnected(rooms)
}

spec fn fill_top_layer(rooms: [Spots], print: Print) -> Bool {
  opaque
  every spot: Spot {
    (any r in 0..rooms.size { rooms[r].has(spot) })
      == (spot.layer == print.layers.size - 1
        and -row_stride <= spot.at < (max_side + 1) * row_stride
        and not print.is_solid(spot))
  }
}

spec fn are_unconnected(rooms: [Spots]) -> Bool {
  opaque
  every a in 0..rooms.size {
    every b in 0..rooms.size {
      every from: Spot {
        every to: Spot {
          if rooms[a].has(from) and rooms[b].has(to) and are_neighbors(from, to) { a == b }
        }
      }
    }
  }
}

proof fn rooms_cover_spans(space: Regions, layer: Int) {
  spec rooms = rooms_of(space, layer)

  require space.is_measured(1, layer)

  claim every spot: Spot {
    (any r in 0..rooms.size { rooms[r].has(spot) }) == lies_in(spot, space.spans, layer)
  }

  prove every i, span in space.spans {
    every spot: Spot {
      if spot.layer == layer and span.start <= spot.at < span.end {
        rooms[space.labels[i]].has(spot)
      }
    }
  }
}

proof fn space_is_rooms(space: Regions, solid: [Span], print: Print) {
  spec layer = print.layers.size - 1

  require is_space_around(space, solid, layer)
  require every spot: Spot {
    if spot.layer == layer { print.is_solid(spot) == covers(solid, spot.at) }
  }

  claim are_rooms(rooms_of(space, layer), space.shapes, print)

  rooms = rooms_of(space, layer)
  prove are_all_apart(rooms)
  rooms_cover_spans(space, layer)
  prove every a in 0..rooms.size {
    every from: Spot {
      every to: Spot {
        if rooms[a].has(from) and are_neighbors(from, to) and lies_in(to, space.spans, layer) {
          rooms[a].has(to)
        }
      }
    }
  }

  prove every side: Spots {
    if is_walled(side, print) { is_closed(side, space.spans, layer) and side.are_printable() }
  }
}

// `cells` has the cells of each body. Body 0 is the outside, and each other is one hollow.
spec fn are_hollows(cells: [Spots], bodies: Bodies, rooms: [Spots], print: Print) -> Bool {
  cells.size == bodies.shapes.size
    and bodies.labels.size == rooms.size > 0
    and bodies.labels[0] == 0
    and are_all_apart(cells)
    and are_undivided(cells, print)
    and (every spots in cells {
      every spot: Spot {
        if spots.has(spot) { spot.layer < print.layers.size }
      }
    })
    and (every r, body in bodies.labels { body < cells.size and is_within(rooms[r], cells[body]) })
    and every body in 1..cells.size {
      describes(bodies.shapes[body], cells[body]) and is_walled(cells[body], print)
    }
}

// The links are between just those rooms that have one cell right above another.
spec fn link_rooms(links: [Link], below: [Spots], above: [Spots]) -> Bool {
  opaque
  (every link in links {
    link.below < below.size and link.above < above.size and any spot: Spot {
      above[link.above].has(spot) and below[link.below].has(under(spot))
    }
  })
    and every b in 0..below.size {
      every a in 0..above.size {
        every spot: Spot {
          if above[a].has(spot) and below[b].has(under(spot)) {
            any link in links { link.below == b and link.above == a }
          }
        }
      }
    }
}

proof fn links_are_between_rooms(links: [Link], below: Regions, above: Regions, layer: Int) {
  require are_links_between(links, below, above),
    below.is_measured(1, layer - 1),
    above.is_measured(1, layer)
  claim link_rooms(links, rooms_of(below, layer - 1), rooms_of(above, layer))

  prove every i in 0..below.spans.size {
    every j in 0..above.spans.size {
      spot = Spot { layer, at: max(below.spans[i].start, above.spans[j].start) }
      if overlaps(below.spans[i], above.spans[j], 0) {
        above.spots(above.labels[j], layer).has(spot)
          and below.spots(below.labels[i], layer - 1).has(under(spot))
          and links.has(Link { below: below.labels[i], above: above.labels[j] })
      }
    }
  }
}

// One call of `Hollows.advance`. The lemmas that take a step are about one that `is_valid`.
spec data Step {
  print: Print,
  solid: List<Span>,
  below: List<Spots>,
  below_shapes: List<Shape>,
  above: List<Spots>,
  above_shapes: List<Shape>,
  links: List<Link>,
  cells: List<Spots>,
  before: Bodies,
  after: Bodies,
}

spec fn Step.taller(self) -> Print { @print.with_layer(@solid) }
spec fn Step.parts(self) -> [Spots] { @above + @cells }

spec fn Step.is_valid(self) -> Bool {
  are_rooms(@below, @below_shapes, @print)
    and are_rooms(@above, @above_shapes, @taller())
    and are_hollows(@cells, @before, @below, @print)
    and link_rooms(@links, @below, @above)
    and @after.follows(@before, @above_shapes, @links)
}

// The cells of each body after the step.
spec fn Step.new_cells(self) -> [Spots] {
  opaque

  claim result.size == @after.shapes.size
  claim every body in 0..result.size { result[body] == @gathered_in(body) }

  range_list(0, @after.shapes.size).map(body => @gathered_in(body))
}

spec fn Step.gathered_in(self, body: Int) -> Spots {
  gathered(@parts(), @after.part_labels(), body, @parts().size)
}

proof fn gathered_has(step: Step, body: Int) {
  require step.after.labels.size == step.above.size, step.after.successors.size == step.cells.size
  claim every spot: Spot {
    step.gathered_in(body).has(spot)
      == ((any r in 0..step.above.size { step.after.labels[r] == body and step.above[r].has(spot) })
        or any b in 0..step.cells.size {
          step.after.successors[b] == body and step.cells[b].has(spot)
        })
  }
}

proof fn solid_stays(print: Print, solid: [Span]) {
  claim every spot: Spot {
    if spot.layer < print.layers.size {
      print.with_layer(solid).is_solid(spot) == print.is_solid(spot)
    }
  }
}

proof fn was_walled(side: Spots, print: Print, solid: [Span]) {
  require is_walled(side, print.with_layer(solid))
  claim is_walled(side, print)
}

// Empty cells that are one above the other end up in the same body.
proof fn stacked_cells_join(step: Step, b: Int, a: Int, spot: Spot) {
  require step.is_valid(), 0 <= b < step.below.size, 0 <= a < step.above.size
  require step.above[a].has(spot), step.below[b].has(under(spot))
  claim step.after.labels[a] == step.after.successors[step.before.labels[b]]

  unfold are_grouped(step.after.part_labels(), step.links, step.before, step.above_shapes.size)
}

proof fn outside_lives_on(step: Step) {
  require step.is_valid()
  claim step.after.successors[0] == 0 and step.after.labels[0] == 0

  // The margin before the first row is empty in both layers.
  stacked_cells_join(step, 0, 0, Spot { layer: step.print.layers.size, at: -row_stride })
}

// An empty cell of the top layer is in a room, and so in that room's body alone.
proof fn room_under(step: Step, spot: Spot) {
  require step.is_valid(), spot.layer == step.print.layers.size - 1
  require 0 <= spot.at < max_side * row_stride, not step.print.is_solid(spot)
  claim any r in 0..step.below.size {
    step.below[r].has(spot) and every body in 0..step.cells.size {
      step.cells[body].has(spot) == (body == step.before.labels[r])
    }
  }

  unfold fill_top_layer(step.below, step.print)
}

// What's next to an old hollow is solid, or in the hollow, or in a room of the body that it became.
proof fn next_to_hollow(step: Step, body: Int, from: Spot, to: Spot) {
  require step.is_valid(), 0 < body < step.cells.size, step.cells[body].has(from)
  require are_neighbors(from, to), not step.taller().is_solid(to)
  claim step.cells[body].has(to) or any a in 0..step.above.size {
    step.above[a].has(to) and step.after.labels[a] == step.after.successors[body]
  }

  unfold is_walled(step.cells[body], step.print)
  if to.layer >= step.print.layers.size {
    room_under(step, from)
    prove any a in 0..step.above.size { step.above[a].has(to) }

    prove every b in 0..step.below.size {
      every a in 0..step.above.size {
        if step.above[a].has(to) and step.below[b].has(from) {
          step.after.labels[a] == step.after.successors[step.before.labels[b]]
        }
      }
    } by {
      stacked_cells_join(step, b, a, to)
    }
  }
}

// What's next to a new room, and not above it, is solid, or in the room, or in an old body that has
// joined it.
proof fn next_to_room(step: Step, a: Int, from: Spot, to: Spot) {
  require step.is_valid(), 0 < a < step.above.size, step.above[a].has(from)
  require are_neighbors(from, to),
    not step.taller().is_solid(to),
    to.layer <= step.print.layers.size
  claim step.above[a].has(to) or any body in 0..step.cells.size {
    step.cells[body].has(to) and step.after.labels[a] == step.after.successors[body]
  }

  prove from.is_printable() and from.layer == step.print.layers.size

  if to.layer != from.layer {
    room_under(step, to)
    prove every b in 0..step.below.size {
      if step.below[b].has(to) {
        step.after.labels[a] == step.after.successors[step.before.labels[b]]
      }
    } by {
      stacked_cells_join(step, b, a, from)
    }
  }
}

proof fn hollows_stay_walled(step: Step, body: Int) {
  require step.is_valid(), body > 0
  claim is_walled(step.gathered_in(body), step.taller())

  spots = step.gathered_in(body)
  outside_lives_on(step)
  gathered_has(step, body)
  solid_stays(step.print, step.solid)

  prove every from: Spot {
    every to: Spot {
      if spots.has(from)
          and are_neighbors(from, to)
          and to.layer <= step.print.layers.size
          and not step.taller().is_solid(to) {
        spots.has(to)
      }
    }
  } by {
    prove every a in 1..step.above.size {
      if step.after.labels[a] == body and step.above[a].has(from) { spots.has(to) }
    } by {
      next_to_room(step, a, from, to)
    }

    prove every b in 1..step.cells.size {
      if step.after.successors[b] == body and step.cells[b].has(from) { spots.has(to) }
    } by {
      next_to_hollow(step, b, from, to)
    }
  }
}

proof fn parts_are_whole(step: Step, side: Spots) {
  require step.is_valid(), is_walled(side, step.taller())
  claim every spots in step.parts() { keeps_whole(side, spots) }
  claim are_apart(side, step.parts()[0])

  was_walled(side, step.print, step.solid)
}

proof fn linked_parts_agree(step: Step, side: Spots, link: Link) {
  require step.is_valid(), is_walled(side, step.taller()), step.links.has(link)
  claim link.above < step.above.size and link.below < step.below.size
  claim are_apart(side, step.parts()[link.above])
    == are_apart(side, step.parts()[step.before.part_below(link, step.above.size)])

  prove link.above < step.above.size and link.below < step.below.size

  parts_are_whole(step, side)
  solid_stays(step.print, step.solid)
  upper = step.above[link.above]
  lower = step.cells[step.before.labels[link.below]]
  prove every spot: Spot {
    if upper.has(spot) and step.below[link.below].has(under(spot)) {
      side.has(spot) == side.has(under(spot)) and lower.has(under(spot))
    }
  }
}

// A walled set splits the parts without cutting a link, so it divides no body.
proof fn bodies_stay_whole(step: Step, side: Spots, body: Int) {
  require step.is_valid(), is_walled(side, step.taller())
  claim keeps_whole(side, step.gathered_in(body))
  claim body != 0 or are_apart(side, step.gathered_in(body))

  (parts, labels) = (step.parts(), step.after.part_labels())
  split = Split { sides: parts.map(spots => are_apart(side, spots)) }
  prove every link in step.links {
    split.sides.get(link.above) == split.sides.get(step.before.part_below(link, step.above.size))
  } by {
    linked_parts_agree(step, side, link)
  }

  prove split.cuts_no_link(step.links, step.before, step.above_shapes.size)
  prove every i in 0..parts.size {
    every j in 0..parts.size {
      if labels[i] == labels[j] { are_apart(side, parts[i]) == are_apart(side, parts[j]) }
    }
  }

  parts_are_whole(step, side)
}

proof fn parts_fit(step: Step) {
  require step.is_valid()
  claim Parts { spots: step.parts() }.fit(
    step.above_shapes + step.before.shapes,
    step.after.part_labels(),
  )

  outside_lives_on(step)
}

proof fn step_keeps_hollows(step: Step) {
  require step.is_valid()
  claim are_hollows(step.new_cells(), step.after, step.above, step.taller())

  cells = step.new_cells()
  parts_fit(step)
  prove are_all_apart(cells) by { unfold are_all_apart(step.parts()) }
  prove every side: Spots {
    every body, spots in cells {
      if is_walled(side, step.taller()) {
        keeps_whole(side, spots) and (body > 0 or are_apart(side, spots))
      }
    }
  } by {
    bodies_stay_whole(step, side, body)
  }

  prove every body in 1..cells.size { is_walled(cells[body], step.taller()) } by {
    hollows_stay_walled(step, body)
  }
}

proof fn a_hollow_is_connected(spots: Spots, print: Print, side: Spots) {
  require is_walled(spots, print), not has_way_out(side, spots)
  require every other: Spots {
    if is_walled(other, print) { keeps_whole(other, spots) }
  }

  claim keeps_whole(side, spots)

  prove is_walled(common(side, spots), print)
}

proof fn an_ended_body_is_a_new_cavity(step: Step, body: Int) {
  require step.is_valid(),
    0 <= body < step.cells.size,
    step.after.successors[body] >= step.after.shapes.size
  claim is_new_cavity(step.cells[body], step.print, step.taller())
  claim describes(step.before.shapes[body], step.cells[body])

  spots = step.cells[body]
  outside_lives_on(step)
  prove body > 0
  solid_stays(step.print, step.solid)
  prove every from: Spot {
    every to: Spot {
      if spots.has(from) and are_neighbors(from, to) and not step.taller().is_solid(to) {
        spots.has(to)
      }
    }
  } by {
    next_to_hollow(step, body, from, to)
  }

  prove is_sealed(spots, step.taller()) by { unfold is_walled(spots, step.print) }
  prove every side: Spots {
    if not has_way_out(side, spots) { keeps_whole(side, spots) }
  } by {
    unfold are_undivided(step.cells, step.print)
    a_hollow_is_connected(spots, step.print, side)
  }

  prove is_connected(spots)

  prove every r in 1..step.below.size {
    if step.before.labels[r] == body { is_new_cavity(spots, step.print, step.taller()) }
  } by {
    first = spot_of(step.below_shapes[r].first)
    first_is_in(step.below_shapes[r], step.below[r])
    prove first.layer == step.print.layers.size - 1 by {
      unfold fill_top_layer(step.below, step.print)
    }

    prove spots.has(first)
    prove not is_sealed(spots, step.print) by {
      if is_sealed(spots, step.print) { has_a_roof(spots, step.print, first) }
    }
  }
}

// Had the body gone on, the cavity would have a cell in the top layer, with no roof over it.
proof fn a_sealed_body_ends(step: Step, cavity: Spots, body: Int, spot: Spot) {
  require step.is_valid(), is_sealed(cavity, step.taller()), 0 <= body < step.cells.size
  require cavity.has(spot), step.cells[body].has(spot)
  claim step.after.successors[body] >= step.after.shapes.size
  claim cavity.has(spot_of(step.before.shapes[body].first))

  successor = step.after.successors[body]
  bodies_stay_whole(step, cavity, successor)
  outside_lives_on(step)
  prove every r in 1..step.above.size { step.after.labels[r] != successor } by {
    first = spot_of(step.above_shapes[r].first)
    first_is_in(step.above_shapes[r], step.above[r])

    has_a_roof(cavity, step.taller(), first)
  }
}

proof fn a_new_cavity_is_an_ended_body(step: Step, cavity: Spots) {
  require step.is_valid(), is_new_cavity(cavity, step.print, step.taller())
  claim any body, shape in step.before.shapes {
    step.after.successors[body] >= step.after.shapes.size and cavity.has(spot_of(shape.first))
  }

  prove is_sealed(cavity, step.taller()) and not is_sealed(cavity, step.print)
  prove every spot: Spot {
    if cavity.has(spot) { spot.layer < step.print.layers.size }
  } by {
    has_a_roof(cavity, step.taller(), spot)
  }

  prove any spot: Spot {
    cavity.has(spot) and spot.layer == step.print.layers.size - 1
  }

  prove every spot: Spot {
    if cavity.has(spot) and spot.layer == step.print.layers.size - 1 {
      any body in 0..step.cells.size { step.cells[body].has(spot) }
    }
  } by {
    room_under(step, spot)
  }

  prove every body, shape in step.before.shapes {
    every spot: Spot {
      if cavity.has(spot) and step.cells[body].has(spot) {
        step.after.successors[body] >= step.after.shapes.size and cavity.has(spot_of(shape.first))
      }
    }
  } by {
    a_sealed_body_ends(step, cavity, body, spot)
  }
}

proof fn step_reports_cavities(step: Step, changes: [Change]) {
  require step.is_valid(),
    lists_ends(changes, step.before.shapes, step.after.successors, step.after.shapes.size)
  claim lists_new_cavities(changes, step.print, step.taller())

  unfold lists_ends(changes, step.before.shapes, step.after.successors, step.after.shapes.size)
  prove every body, shape in step.before.shapes {
    if step.after.successors[body] >= step.after.shapes.size {
      is_new_cavity(step.cells[body], step.print, step.taller())
        and describes(shape, step.cells[body])
        and step.cells[body].has(spot_of(shape.first))
    }
  } by {
    an_ended_body_is_a_new_cavity(step, body)
  }

  prove every cavity: Spots {
    if is_new_cavity(cavity, step.print, step.taller()) {
      any change in changes { change is :ended(shape) and cavity.has(spot_of(shape.first)) }
    }
  } by {
    a_new_cavity_is_an_ended_body(step, cavity)
  }

  unfold are_all_apart(step.cells)
}

proof fn starts_outside(space: Regions, bodies: Bodies) {
  spec print = Print { layers: [] }

  require is_space_around(space, [], -1), space.shapes.size == 1, bodies.labels == [0]

  claim is_tracked(print, space, bodies, rooms_of(space, -1))

  space_is_rooms(space, [], print)
}

// What holds of `Hollows` between layers.
spec fn is_tracked(print: Print, latest: Regions, bodies: Bodies, cells: [Spots]) -> Bool {
  opaque
  layer = print.layers.size - 1
  is_tidy(latest.spans)
    and latest.is_measured(1, layer)
    and are_rooms(rooms_of(latest, layer), latest.shapes, print)
    and are_hollows(cells, bodies, rooms_of(latest, layer), print)
}
