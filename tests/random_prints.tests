// Compares the library with the plain model, on small prints of every density.

import random { Rng }
import resin { Cell, Event, Run, Settings }
import ./inspection { all_events, events_by_layer }
import ./model { Print, expected_events, is_outside, shape_of, spaces_through }
import ./prints { random_print, pixel_layers, untidy_layers }

fn square_print(edit rng: Rng) -> Print {
  side = 3 + rng.below(5)
  layers = 2 + rng.below(7)
  random_print(edit rng, columns: side, rows: side, layers)
}

fn in_any_order(events: [Event]) -> List<Text> { events.map(event => "{event}").sorted() }

test "each layer shows what the model finds by keeping every cell" (seed: u64) {
  var rng = random.new(seed)
  for overhang in 0..4 {
    expect_models_events(square_print(edit rng), overhang, edit rng)
  }
}

test "so does each layer of a few specks, whose supports are far away" (seed: u64) {
  var rng = random.new(seed), print = Print { side: 20, layers: 3, solid: Set() }
  for _ in 0..8 {
    print.solid.add(Cell { layer: rng.below(3), y: rng.below(20), x: rng.below(20) })
  }

  expect_models_events(print, 4 + rng.below(20), edit rng)
}

fn expect_models_events(print: Print, overhang: Int, edit rng: Rng) {
  settings = Settings { overhang: u32(overhang), max_load: u64.max_value() }
  for layer, events in events_by_layer(untidy_layers(print, edit rng), settings) {
    expect in_any_order(events) == in_any_order(expected_events(print, layer, overhang))
  }
}

// This asks only about the finished print, and not about what was known at each layer.
test "the cavities are just the spaces that a bath around the finished print can't reach" (
  seed: u64,
) {
  var rng = random.new(seed)
  for _ in 0..8 {
    print = square_print(edit rng)
    events = all_events(untidy_layers(print, edit rng), Settings { overhang: 1, max_load: 3 })
    trapped = spaces_through(print, print.layers).filter(space => not is_outside(space))
    expect in_any_order(events.filter(event => event is :sealed_cavity(_)))
      == in_any_order(trapped.map(space => Event.sealed_cavity(shape_of(space))))
  }
}

// The models leave some things open, such as the order of a layer's joins, and which necks a print
// with forks has. Those mustn't depend on the runs either.
test "the events are the very same however the pixels are cut into runs" (seed: u64) {
  var rng = random.new(seed)
  print = random_print(edit rng, columns: 16, rows: 12, layers: 12)
  settings = Settings { overhang: u32(rng.below(3)), max_load: u64(rng.below(12)) }
  var untidy = untidy_layers(print, edit rng)
  for edit runs in untidy {
    // A run with no pixels may lie anywhere.
    x = u32(rng.below(17))
    runs.push(Run { y: u32(rng.below(13)), start: x, end: x })
  }

  expect events_by_layer(untidy, settings) == events_by_layer(pixel_layers(print), settings)
}
