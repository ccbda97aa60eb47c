// The library keeps only some of the cuts that it could, so the model doesn't list every neck that
// it will report. These check the things that it promises, on the whole print, by trying every cut.

import random
import resin { Cell, Neck, Run, Settings }
import ./inspection { events_by_layer, necks_among }
import ./model { Hold, Print, components, hanging_necks, holds_of, holds_through, shape_of }
import ./prints { random_print, pixel_layers, untidy_layers }

data Report { layer: Int, neck: Neck }

test "every neck is real, and no overloaded level is passed" (seed: u64) {
  var rng = random.new(seed)
  for rows in 1..=3 {
    // Narrow, tall prints have limbs that fork and join many times.
    print = random_print(edit rng, columns: 10 - 2 * rows, rows, layers: 6 + rng.below(7))
    overhang = rng.below(3)
    max_load = 1 + rng.below(16)

    necks = necks_by_layer(untidy_layers(print, edit rng), overhang, max_load)
    var reports = List<Report>()
    for layer in 0..print.layers {
      holds = holds_through(print, layer, overhang)
      hanging = hanging_necks(print, layer, overhang, max_load)
      for neck in expect_hanging_last(necks[layer], hanging) {
        expect neck.load > max_load * neck.joint.volume
        expect is_real(neck, print, layer, holds)
        expect reports.all(earlier => earlier.neck != neck)
        reports.push(Report { layer, neck })
      }

      for piece in components(print.solid_through(layer), holds) {
        for level in overloaded_levels(piece, holds, max_load) {
          expect reports.any(report => report.layer >= level and piece.has(report.neck.joint.first))
        }
      }
    }
  }
}

// It takes two forks for the library to lose a cut, so with one it has to find them all.
test "in a print with one fork, no overloaded part is passed, whatever layers its joint is in" (
  seed: u64,
) {
  var rng = random.new(seed)
  for rows in [1, 1, 2, 2, 3, 3] {
    overhang = rng.below(3)
    rough = random_print(edit rng, columns: 12 - 2 * rows, rows, layers: 3 + rng.below(5))
    print = with_one_fork(rough, overhang)

    // A part has to hold at every layer, and not only once the print is done.
    var limit = 0, standing = List<List<Cell>>()
    for layer in 0..print.layers {
      holds = holds_through(print, layer, overhang)
      pieces = components(print.solid_through(layer), holds).filter(piece => piece[0].layer == 0)
      for piece in pieces {
        limit = max(limit, least_safe_limit(Set(), regions_in(piece), holds))
      }

      standing.push(pieces.flat_map(piece => piece))
    }

    for report in standing_reports(print, overhang, limit) {
      expect not standing[report.layer].has(report.neck.joint.first)
    }

    if limit > 0 {
      expect standing_reports(print, overhang, limit - 1)
        .any(report => standing[print.layers - 1].has(report.neck.joint.first))
    }
  }
}

test "each island's weakest level cut is reported as it joins the plate, if it's overloaded" (
  seed: u64,
) {
  var rng = random.new(seed)
  for rows in 1..=2 {
    // All is in midair but a wall, which the last layer joins to everything else.
    var print = random_print(edit rng, columns: 16 / rows, rows, layers: 4 + rng.below(6))
    print.solid.retain(cell => cell.layer > 0 and cell.x > 1)
    for layer in 0..print.layers { print.solid.add(Cell { layer, y: 0, x: 0 }) }
    for x in 0..print.side { print.solid.add(Cell { layer: print.layers - 1, y: 0, x }) }

    (overhang, max_load) = (rng.below(3), rng.below(5))
    necks = necks_by_layer(pixel_layers(print), overhang, max_load)
    for layer in 0..print.layers {
      hanging = hanging_necks(print, layer, overhang, max_load)
      expect in_order(necks[layer].last_items(hanging.size)) == in_order(hanging)

      // The layer's other necks come first, and are under their loads.
      for neck in necks[layer][..necks[layer].size - hanging.size] {
        expect is_real(neck, print, layer, holds_through(print, layer, overhang))
      }
    }
  }
}

fn necks_by_layer(layers: [List<Run>], overhang: Int, max_load: Int) -> List<List<Neck>> {
  settings = Settings { overhang: u32(overhang), max_load: u64(max_load) }
  events_by_layer(layers, settings).map(events => necks_among(events))
}

fn in_order(necks: [Neck]) -> List<Neck> { necks.sorted_by(neck => neck.joint.first) }

// Expects a layer's necks to end with the hanging ones, and returns the rest.
fn expect_hanging_last(necks: [Neck], hanging: [Neck]) -> List<Neck> {
  expect in_order(necks.last_items(hanging.size)) == in_order(hanging)
  copy necks[..necks.size - hanging.size]
}

// Returns the necks that are under their loads, and expects the others to be the model's.
fn standing_reports(print: Print, overhang: Int, max_load: Int) -> List<Report> {
  necks = necks_by_layer(pixel_layers(print), overhang, max_load)
  var reports = List<Report>()
  for layer in 0..print.layers {
    hanging = hanging_necks(print, layer, overhang, max_load)
    for neck in expect_hanging_last(necks[layer], hanging) { reports.push(Report { layer, neck }) }
  }

  reports
}

// A fork is a region that holds several others. This leaves out each region that would make a
// second.
fn with_one_fork(rough: Print, overhang: Int) -> Print {
  var print = Print { ..rough, solid: Set.of(rough.solid_in(0)) }, has_fork = false
  for layer in 1..rough.layers {
    below = components(print.solid_in(layer - 1), [])
    var held_counts = List.filled(below.size, 0)
    for region in components(rough.solid_in(layer), []) {
      holds = holds_of(print, region, overhang)
      counts = List.filled_by(below.size, i => {
        held_counts[i] + if holds.any(hold => below[i].has(hold.below)) { 1 } else { 0 }
      })

      if counts.count(count => count > 1) > if has_fork { 0 } else { 1 } { continue }
      held_counts = counts
      print.solid.extend(region)
    }

    has_fork = has_fork or held_counts.any(count => count > 1)
  }

  print
}

// The least `max_load` that holds every part that can be made by adding some of these regions.
fn least_safe_limit(part: Set<Cell>, regions: [List<Cell>], holds: [Hold]) -> Int {
  region = regions.first()
    else return if part.is_empty() { 0 } else { part.size.ceil_div(joint_of(part, holds).size) }

  limit = least_safe_limit(part.union(Set.of(region)), regions[1..], holds)
  if rests_on(part, region, holds) { return limit }
  max(limit, least_safe_limit(part, regions[1..], holds))
}

// Lowest first.
fn regions_in(piece: [Cell]) -> List<List<Cell>> {
  piece.chunks_by(cell => cell.layer).list().flat_map(layer => components(layer, []))
}

fn rests_on(part: Set<Cell>, region: [Cell], holds: [Hold]) -> Bool {
  holds.any(hold => part.has(hold.below) and region.has(hold.above))
}

// The layers of a piece on the plate under which a level cut frees a part that's too heavy for it.
fn overloaded_levels(piece: [Cell], holds: [Hold], max_load: Int) -> List<Int> {
  var levels = List<Int>()
  if piece[0].layer > 0 { return levels }
  for level in 0..=piece[piece.size - 1].layer {
    for part in components(piece.filter(cell => cell.layer >= level), holds) {
      area = joint_of(Set.of(part), holds).size
      if area > 0 and part.size > max_load * area { levels.push(level) }
    }
  }

  levels
}

// The cells of a part that rest on the plate, or on something outside the part.
fn joint_of(part: Set<Cell>, holds: [Hold]) -> List<Cell> {
  var joint = part.keys().filter(cell => cell.layer == 0)
  for hold in holds {
    if part.has(hold.above) and not part.has(hold.below) { joint.push(hold.above) }
  }

  joint
}

// Whether some part of the print has just this load, and is held by just this joint.
fn is_real(neck: Neck, print: Print, last_layer: Int, holds: [Hold]) -> Bool {
  for piece in components(print.solid_through(last_layer), holds) {
    if not piece.has(neck.joint.first) { continue }
    return can_complete(Set(), regions_in(piece), neck, holds)
  }

  false
}

// Tries each region in the part and out of it, lowest first. What rests on the part has to be in
// it.
fn can_complete(part: Set<Cell>, regions: [List<Cell>], neck: Neck, holds: [Hold]) -> Bool {
  joint = joint_of(part, holds)
  if part.size > neck.load or joint.size > neck.joint.volume { return false }
  if joint.any(cell => not neck.joint.first <= cell <= neck.joint.high) { return false }

  region = regions.first()
    else return part.size == neck.load and joint.size > 0 and shape_of(joint) == neck.joint

  can_complete(part.union(Set.of(region)), regions[1..], neck, holds)
    or (not rests_on(part, region, holds) and can_complete(part, regions[1..], neck, holds))
}
