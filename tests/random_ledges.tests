// Tries the rules for ledges on random prints.

import random { Rng }
import resin { Cell, Event, Inspector, Settings }
import ./model { Print, ledge_event, ledges_in }
import ./prints { random_print, untidy_runs }

// Noise has many small ledges, and blocks have long ones.
fn random_prints(edit rng: Rng) -> [Print; 2] {
  var blocks = Print { side: 24, layers: 4, solid: Set() }
  for _ in 0..16 {
    (layer, top, left) = (rng.below(4), rng.below(24), rng.below(24))
    (rows, columns) = (1 + rng.below(2 << rng.below(4)), 1 + rng.below(2 << rng.below(4)))
    for y in top..min(top + rows, 24) {
      for x in left..min(left + columns, 24) { blocks.solid.add(Cell { layer, y, x }) }
    }
  }

  [random_print(edit rng, columns: 10, rows: 10, layers: 5), blocks]
}

fn random_settings(edit rng: Rng) -> Settings {
  Settings {
    overhang: u32(rng.below(2 << rng.below(3))),
    max_load: u64(rng.below(12)),
    max_ledge: u32(rng.below(2 << rng.below(4))),
  }
}

// Returns each layer's events, and then those of finishing.
fn inspect(print: Print, settings: Settings, edit rng: Rng) -> List<List<Event>> {
  var inspector = Inspector(settings), events = List<List<Event>>()
  for layer in 0..print.layers {
    events.push(inspector.push_layer(untidy_runs(print, layer, edit rng)))
  }

  events.push(inspector.finish())
  events
}

test "each layer has just the ledges and props that the model finds, in order" (seed: u64) {
  var rng = random.new(seed)
  for print in random_prints(edit rng) {
    settings = random_settings(edit rng)
    max_ledge = settings.max_ledge else panic("it's on")
    for layer, events in inspect(print, settings, edit rng) {
      expect events.filter(event => event is :ledge(_))
        == ledges_in(print, layer, settings.overhang, max_ledge)
          .map(ledge => ledge_event(ledge, max_ledge))
    }
  }
}

test "the other events are the very same as with ledges off" (seed: u64) {
  var rng = random.new(seed)
  for print in random_prints(edit rng) {
    settings = random_settings(edit rng)
    others = inspect(print, settings, edit rng)
      .map(events => events.filter(event => event is not :ledge(_)))

    expect others == inspect(print, Settings { ..settings, max_ledge: none }, edit rng)
  }
}

test "a pillar up to each prop leaves no ledge and no unsupported start" (seed: u64) {
  var rng = random.new(seed)
  for print in random_prints(edit rng) {
    settings = random_settings(edit rng)
    var propped = copy print
    for event in inspect(print, settings, edit rng).flat_map(events => events) {
      :ledge(ledge) = event else continue
      for prop in ledge.props {
        for layer in 0..prop.layer { propped.solid.add(Cell { ..prop, layer }) }
      }
    }

    for events in inspect(propped, settings, edit rng) {
      expect not events.any(event => event is :ledge(_) | :unsupported_start(_))
    }
  }
}
