// Tries the rules for ledges on random prints.

import random { Rng }
import resin { Cell, Event, Settings }
import ./inspection { all_events, events_by_layer }
import ./model { Print, ledges_in }
import ./prints { random_print, untidy_layers }

// Noise has many small ledges, and blocks have long ones.
fn random_prints(edit rng: Rng) -> [Print; 2] {
  var blocks = Print { side: 24, layers: 4, solid: Set() }
  for _ in 0..16 {
    (layer, top, left) = (rng.below(4), rng.below(24), rng.below(24))
    (rows, columns) = (1 + rng.below(2 << rng.below(4)), 1 + rng.below(2 << rng.below(4)))
    for y in top..min(top + rows, 24) {
      for x in left..min(left + columns, 24) { blocks.solid.add(Cell { layer, y, x }) }
    }
  }

  [random_print(edit rng, columns: 10, rows: 10, layers: 5), blocks]
}

fn random_settings(edit rng: Rng) -> Settings {
  Settings {
    overhang: u32(rng.below(2 << rng.below(3))),
    max_load: u64(rng.below(12)),
    max_ledge: u32(rng.below(2 << rng.below(4))),
  }
}

fn expect_the_models_ledges(print: Print, settings: Settings, edit rng: Rng) {
  max_ledge = settings.max_ledge else panic("it's on")
  for layer, events in events_by_layer(untidy_layers(print, edit rng), settings) {
    expect events.filter(event => event is :ledge(_))
      == ledges_in(print, layer, settings.overhang, max_ledge).map(ledge => Event.ledge(ledge))
  }
}

fn expect_pillars_to_hold(print: Print, settings: Settings, edit rng: Rng) {
  var propped = copy print
  for event in all_events(untidy_layers(print, edit rng), settings) {
    :ledge(ledge) = event else continue
    for prop in ledge.props {
      for layer in 0..prop.layer { propped.solid.add(Cell { ..prop, layer }) }
    }
  }

  expect not all_events(untidy_layers(propped, edit rng), settings)
    .any(event => event is :ledge(_) | :unsupported_start(_))
}

test "each layer has just the ledges and props that the model finds, in order" (seed: u64) {
  var rng = random.new(seed)
  for print in random_prints(edit rng) {
    expect_the_models_ledges(print, random_settings(edit rng), edit rng)
  }
}

test "the other events are the very same as with ledges off" (seed: u64) {
  var rng = random.new(seed)
  for print in random_prints(edit rng) {
    settings = random_settings(edit rng)
    others = events_by_layer(untidy_layers(print, edit rng), settings)
      .map(events => events.filter(event => event is not :ledge(_)))

    ledges_off = Settings { ..settings, max_ledge: none }
    expect others == events_by_layer(untidy_layers(print, edit rng), ledges_off)
  }
}

test "a pillar up to each prop leaves no ledge and no unsupported start" (seed: u64) {
  var rng = random.new(seed)
  for print in random_prints(edit rng) {
    expect_pillars_to_hold(print, random_settings(edit rng), edit rng)
  }
}

// A few thin strokes that branch from one another, in midair or on one post. The middle of such a
// shape is often further from its tips than its first cell is.
fn random_twig(edit rng: Rng) -> Print {
  var cells: List<Cell> = [Cell { layer: 1, y: rng.below(12), x: rng.below(12) }]
  for _ in 0..2 + rng.below(3) {
    var cell = cells[rng.below(cells.size)]
    (down, across) = [(0, 1), (1, 0), (0, -1), (-1, 0)][rng.below(4)]
    for _ in 0..3 + rng.below(6) {
      cell = Cell { ..cell, y: (cell.y + down).clamp(0, 11), x: (cell.x + across).clamp(0, 11) }
      cells.push(cell)
    }
  }

  if rng.chance(0.5) {
    cells.push(Cell { ..cells[rng.below(cells.size)], layer: 0 })
  }

  Print { side: 12, layers: 2, solid: Set.of(cells) }
}

test "a twig's props are the model's and hold it up, at each max_ledge" (seed: u64) {
  var rng = random.new(seed)
  for _ in 0..40 {
    (print, overhang) = (random_twig(edit rng), rng.below(3))
    for max_ledge in 2..12 {
      settings = Settings { overhang: u32(overhang), max_load: 100, max_ledge: u32(max_ledge) }
      expect_the_models_ledges(print, settings, edit rng)
      expect_pillars_to_hold(print, settings, edit rng)
    }
  }
}
