// The library keeps only some of the cuts that it could, so there's no one list of necks to expect.
// These check the two things that it promises, on the whole print, by trying every cut.

import random
import resin { Cell, Inspector, Neck, Settings }
import ./model { Hold, Print, components, holds_through, shape_of }
import ./prints { random_print, untidy_runs }

data Report { layer: Int, neck: Neck }

test "every neck is real, and no overloaded level is passed" (seed: u64) {
  var rng = random.new(seed)
  for rows in 1..=3 {
    // Narrow, tall prints have limbs that fork and join many times.
    print = random_print(edit rng, columns: 10 - 2 * rows, rows, layers: 6 + rng.below(7))
    overhang = rng.below(3)
    max_load = 1 + rng.below(16)

    var inspector = Inspector(Settings { overhang: u32(overhang), max_load: u64(max_load) })
    var reports = List<Report>()
    for layer in 0..print.layers {
      holds = holds_through(print, layer, overhang)
      for event in inspector.push_layer(untidy_runs(print, layer, edit rng)) {
        :overloaded_neck(neck) = event else continue
        expect neck.load > max_load * neck.joint.volume
        expect is_real(neck, print, layer, holds)
        expect reports.all(earlier => earlier.neck != neck)
        reports.push(Report { layer, neck })
      }

      for piece in components(print.solid_through(layer), holds) {
        for level in overloaded_levels(piece, holds, max_load) {
          expect reports.any(report => report.layer >= level and piece.has(report.neck.joint.first))
        }
      }
    }
  }
}

// The layers of a piece on the plate under which a level cut frees a part that's too heavy for it.
fn overloaded_levels(piece: [Cell], holds: [Hold], max_load: Int) -> List<Int> {
  var levels = List<Int>()
  if piece[0].layer > 0 { return levels }
  for level in 0..=piece[piece.size - 1].layer {
    for part in components(piece.filter(cell => cell.layer >= level), holds) {
      area = joint_of(Set.of(part), holds).size
      if area > 0 and part.size > max_load * area { levels.push(level) }
    }
  }

  levels
}

// The cells of a part that rest on the plate, or on something outside the part.
fn joint_of(part: Set<Cell>, holds: [Hold]) -> List<Cell> {
  var joint = part.keys().filter(cell => cell.layer == 0)
  for hold in holds {
    if part.has(hold.above) and not part.has(hold.below) { joint.push(hold.above) }
  }

  joint
}

// Whether some part of the print has just this load, and is held by just this joint.
fn is_real(neck: Neck, print: Print, last_layer: Int, holds: [Hold]) -> Bool {
  for piece in components(print.solid_through(last_layer), holds) {
    if not piece.has(neck.joint.first) { continue }
    regions = piece.chunks_by(cell => cell.layer).list().flat_map(layer => components(layer, []))
    return can_complete(Set(), regions, neck, holds)
  }

  false
}

// Tries each region in the part and out of it, lowest first. What rests on the part has to be in
// it.
fn can_complete(part: Set<Cell>, regions: [List<Cell>], neck: Neck, holds: [Hold]) -> Bool {
  joint = joint_of(part, holds)
  if part.size > neck.load or joint.size > neck.joint.volume { return false }
  if joint.any(cell => not neck.joint.first <= cell <= neck.joint.high) { return false }

  region = regions.first()
    else return part.size == neck.load and joint.size > 0 and shape_of(joint) == neck.joint

  rests_on_part = holds.any(hold => part.has(hold.below) and region.has(hold.above))
  can_complete(part.union(Set.of(region)), regions[1..], neck, holds)
    or (not rests_on_part and can_complete(part, regions[1..], neck, holds))
}
