// Checks what a report may hide, on towers that join and never fork. Each piece is then one limb,
// and its weakest joint can be found by trying every way down from its top.

import random { Rng }
import resin { Cell, Neck, Settings }
import ./inspection { events_by_layer, necks_among }
import ./model { Print, components, holds_of, shape_of }
import ./prints { untidy_layers }

test "an overloaded joint is reported just when most of it is in limbs with no report" (seed: u64) {
  var rng = random.new(seed)
  print = random_towers(edit rng, count: 2 + rng.below(4), layers: 6 + rng.below(9))
  max_load = 3 + rng.below(24)

  settings = Settings { overhang: 0, max_load: u64(max_load) }
  events = events_by_layer(untidy_layers(print, edit rng), settings)
  var reported = Set<Cell>()
  for layer in 0..print.layers {
    necks = necks_among(events[layer])
    for piece in components(print.solid_through(layer), []) {
      top = piece.filter(cell => cell.layer == layer)
      own = necks.filter(neck => piece.has(neck.joint.first))

      // If the weakest joint isn't news, one that's been printed since the last report may be.
      weakest = weakest_part(top, print, max_load, unbreakable: Set())
      is_news = 2 * weakest.joint.count(cell => not reported.has(cell)) > weakest.joint.size
      part = if is_news { weakest } else { weakest_part(top, print, max_load, reported) }
      if part.spare(max_load) < 0 {
        expect own == [Neck { joint: shape_of(part.joint), load: part.load }]
        reported.extend(piece)
      } else {
        expect own == []
      }
    }
  }
}

// Each tower is one run in each layer, of any length, from its first column. Now and then, two
// neighbors become one.
fn random_towers(edit rng: Rng, count: Int, layers: Int) -> Print {
  var edges: List<Int> = [0]
  for i in 0..count { edges.push(edges[i] + 2 + rng.below(7)) }

  var print = Print { side: edges[count], layers, solid: Set() }
  for layer in 0..layers {
    var joined = Set<Int>()
    while layer > 1 and edges.size > 2 and rng.chance(0.3) {
      gap = 1 + rng.below(edges.size - 2)
      joined.add(edges[gap - 1])
      edges.remove(gap)
    }

    for i in 1..edges.size {
      widest = edges[i] - edges[i - 1] - 1
      is_thin = not joined.has(edges[i - 1]) and rng.chance(0.25)
      length = if is_thin { 1 + rng.below(widest) } else { widest }
      for x in edges[i - 1]..edges[i - 1] + length { print.solid.add(Cell { layer, y: 0, x }) }
    }
  }

  print
}

data Part { joint: List<Cell>, load: Int }

fn Part.spare(self, max_load: Int) -> Int { max_load * @joint.size - @load }

// Of the parts whose top is this region, returns the one with the least load to spare, and the
// largest of a tie.
fn weakest_part(region: [Cell], print: Print, max_load: Int, unbreakable: Set<Cell>) -> Part {
  if region[0].layer == 0 { return Part { joint: copy region, load: region.size } }

  holds = holds_of(print, region, 0)
  var part = Part { joint: [], load: region.size }
  for below in components(print.solid_in(region[0].layer - 1), []) {
    joint = holds.filter(hold => below.has(hold.below)).map(hold => hold.above)
    if joint.is_empty() { continue }

    var side = Part { joint, load: 0 }
    if not unbreakable.has(below[0]) {
      lower = weakest_part(below, print, max_load, unbreakable)
      if lower.spare(max_load) <= side.spare(max_load) { side = lower }
    }

    part = Part { joint: part.joint + side.joint, load: part.load + side.load }
  }

  part
}
