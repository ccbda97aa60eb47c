// Tries counts and places that are too large for the model to keep cell by cell.

import random { Rng }
import resin { Cell, Neck, Run, Settings, Shape }
import ./inspection { all_events, necks_among }
import ./model { is_outside, shape_of, spaces_through }
import ./prints { random_print }

fn rows(first: Int, count: Int, start: Int, end: Int) -> List<Run> {
  List.filled_by(count, i => Run { y: u32(first + i), start: u32(start), end: u32(end) })
}

fn cuboid(volume: Int, low: Cell, high: Cell) -> Shape { Shape { volume, first: low, low, high } }

// Repeats each layer as many times as it says.
fn stacked(layers: [(List<Run>, Int)]) -> List<List<Run>> {
  layers.flat_map(((runs, count)) => List.filled(count, runs))
}

fn settings(max_load: u64 = u64.max_value()) -> Settings { Settings { overhang: 0, max_load } }

test "a cavity's volume may need more than 32 bits, whether it's wide or tall" {
  for (depth, height) in [(5000, 1), (1, 5000)] {
    slab = rows(0, depth + 2, 0, 1_000_000)
    walls = rows(1, depth, 0, 1) + rows(1, depth, 999_999, 1_000_000) + [slab[0], slab[depth + 1]]
    low = Cell { layer: 1, y: 1, x: 1 }
    high = Cell { layer: height, y: depth, x: 999_998 }
    expect all_events(stacked([(slab, 1), (walls, height), (slab, 1)]), settings())
      == [:sealed_cavity(cuboid(4_999_990_000, low, high))]
  }
}

test "so may a piece's volume" {
  low = Cell { layer: 1, y: 0, x: 0 }
  slab = rows(0, 5000, 0, 1_000_000)
  expect all_events([[], slab, slab], settings()) == [
    :unsupported_start(cuboid(5_000_000_000, low, Cell { layer: 1, y: 4999, x: 999_999 })),
    :loose_piece(cuboid(10_000_000_000, low, Cell { layer: 2, y: 4999, x: 999_999 })),
  ]
}

test "so may a neck's area, its load and the limit" {
  low = Cell { layer: 0, y: 0, x: 0 }
  slab = rows(0, 5000, 0, 1_000_000)
  joint = cuboid(5_000_000_000, low, Cell { layer: 0, y: 4999, x: 999_999 })
  expect all_events([slab, slab, slab], settings(max_load: 2))
    == [:overloaded_neck(Neck { joint, load: 15_000_000_000 })]

  mushroom = [rows(0, 1, 0, 1), slab]
  expect all_events(mushroom, settings(max_load: 5_000_000_001)) == []
  expect all_events(mushroom, settings(max_load: 5_000_000_000))
    == [:overloaded_neck(Neck { joint: cuboid(1, low, low), load: 5_000_000_001 })]
}

test "so may the load on a lantern's chain" {
  wall = rows(0, 10, 0, 1)
  chain = Cell { layer: 2, y: 11, x: 0 }
  lantern = [wall, wall + rows(11, 5000, 0, 1_000_000), wall + rows(10, 2, 0, 1)]
  expect necks_among(all_events(lantern, settings(max_load: 4_999_999_999)))
    == [Neck { joint: cuboid(1, chain, chain), load: 5_000_000_000 }]
}

// Where each column, row and layer of a small print starts in a large one, and where the last ends.
data Stretch { xs: List<Int>, ys: List<Int>, layers: List<Int> }

fn random_edges(edit rng: Rng, first: Int, count: Int, widest: Int) -> List<Int> {
  var edges: List<Int> = [first]
  for i in 0..count { edges.push(edges[i] + 1 + rng.below(widest)) }
  edges
}

fn Stretch.corner(self, cell: Cell) -> Cell {
  Cell { layer: @layers[cell.layer], y: @ys[cell.y], x: @xs[cell.x] }
}

fn Stretch.far_corner(self, cell: Cell) -> Cell {
  Cell { layer: @layers[cell.layer + 1] - 1, y: @ys[cell.y + 1] - 1, x: @xs[cell.x + 1] - 1 }
}

fn Stretch.runs(self, cell: Cell) -> List<Run> {
  rows(@ys[cell.y], @ys[cell.y + 1] - @ys[cell.y], @xs[cell.x], @xs[cell.x + 1])
}

fn Stretch.shape(self, cells: [Cell]) -> Shape {
  small = shape_of(cells)
  volume = cells.sum(cell => {
    (low, high) = (@corner(cell), @far_corner(cell))
    (high.layer - low.layer + 1) * (high.y - low.y + 1) * (high.x - low.x + 1)
  })

  Shape {
    volume,
    first: @corner(small.first),
    low: @corner(small.low),
    high: @far_corner(small.high),
  }
}

test "a print that's stretched across the largest plate has the same cavities, stretched" (
  seed: u64,
) {
  var rng = random.new(seed)
  for _ in 0..4 {
    print = random_print(edit rng, columns: 7, rows: 7, layers: 7)
    first_row = rng.below(1_000_000 - 7 * 4)
    xs = random_edges(edit rng, 0, 7, widest: 1_000_000 / 7)
    ys = random_edges(edit rng, first_row, 7, widest: 4)
    stretch = Stretch { xs, ys, layers: random_edges(edit rng, 0, 7, widest: 4) }

    layers = List.filled_by(print.layers, layer => {
      runs = print.solid_in(layer).flat_map(cell => stretch.runs(cell))
      (runs, stretch.layers[layer + 1] - stretch.layers[layer])
    })

    cavities = all_events(stacked(layers), settings())
      .filter_map(event => if event is :sealed_cavity(shape) { some(shape) } else { none })
    trapped = spaces_through(print, print.layers).filter(space => not is_outside(space))
    expect cavities.sorted_by(shape => shape.first) == trapped.map(space => stretch.shape(space))
  }
}
