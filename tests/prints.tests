// Makes random prints, and slices them.

import random { Rng }
import resin { Cell, Run }
import ./model { Print }
import ./pictures { pixel_run }

// Each cell may copy the one below, which makes pillars and shafts as well as noise.
pub fn random_print(edit rng: Rng, columns: Int, rows: Int, layers: Int) -> Print {
  var print = Print { side: max(columns, rows), layers, solid: Set() }
  density = 0.1 + 0.8 * rng.float()
  steadiness = 0.8 * rng.float()
  for layer in 0..print.layers {
    for y in 0..rows {
      for x in 0..columns {
        is_solid = if layer > 0 and rng.chance(steadiness) {
          print.solid.has(Cell { layer: layer - 1, y, x })
        } else {
          rng.chance(density)
        }

        if is_solid { print.solid.add(Cell { layer, y, x }) }
      }
    }
  }

  print
}

// Each layer's pixels in order, with one run for each.
pub fn pixel_layers(print: Print) -> List<List<Run>> {
  List.filled_by(
    print.layers,
    layer => print.solid_in(layer).map(cell => pixel_run(cell.y, cell.x)),
  )
}

// Each layer's pixels as runs of any length, which overlap and come in any order.
pub fn untidy_layers(print: Print, edit rng: Rng) -> List<List<Run>> {
  List.filled_by(print.layers, layer => untidy_runs(print, layer, edit rng))
}

fn untidy_runs(print: Print, layer: Int, edit rng: Rng) -> List<Run> {
  var runs = List<Run>()
  for cell in print.solid_in(layer) {
    var end = cell.x + 1
    while print.solid.has(Cell { ..cell, x: end }) and rng.chance(0.5) { end += 1 }
    runs.push(Run { y: u32(cell.y), start: u32(cell.x), end: u32(end) })
  }

  rng.shuffle(edit runs)
  runs
}
