// Examples of ledges and their props. Ranges include both ends.

import resin { Cell, Event, Inspector, Ledge, Run, Settings, Shape }

fn block(top: Int, bottom: Int, left: Int, right: Int) -> List<Run> {
  List.filled_by(bottom - top + 1, i => Run {
    y: u32(top + i),
    start: u32(left),
    end: u32(right + 1),
  })
}

fn columns(left: Int, right: Int, y: Int = 0) -> List<Run> { block(y, y, left, right) }
fn cell(layer: Int, y: Int, x: Int) -> Cell { Cell { layer, y, x } }

fn inspect(layers: [List<Run>], overhang: u32, max_ledge: u32?) -> List<Event> {
  var inspector = Inspector(Settings { overhang, max_load: u64.max_value(), max_ledge })
  var events = List<Event>()
  for runs in layers { events.append(inspector.push_layer(runs)) }
  events + inspector.finish()
}

// Cells in row 0 of layer 1.
fn strip(volume: Int, left: Int, right: Int) -> Shape {
  Shape { volume, first: cell(1, 0, left), low: cell(1, 0, left), high: cell(1, 0, right) }
}

fn ledge(shape: Shape, props: [Cell], is_cut_short: Bool = false) -> Event {
  :ledge(Ledge { shape, props, is_cut_short })
}

fn props_at(xs: [Int]) -> List<Cell> { xs.map(x => cell(1, 0, x)) }

fn blade(last: Int) -> List<List<Run>> { [columns(0, 2), columns(0, last), columns(0, last)] }

test "a level blade is reported once, from where it's too long" {
  expect inspect(blade(29), 2, 5) == [ledge(strip(20, 10, 29), props_at([10, 16, 22, 28]))]
  expect inspect(blade(10), 2, 5) == [ledge(strip(1, 10, 10), props_at([10]))]
  expect inspect(blade(9), 2, 5) == []
  expect inspect(blade(29), 2, none) == []
}

test "the distance to the footing is straight" {
  shape = Shape { volume: 10, first: cell(1, 0, 3), low: cell(1, 0, 0), high: cell(1, 3, 3) }
  expect inspect([columns(0, 0), block(0, 3, 0, 3)], 0, 2)
    == [ledge(shape, [cell(1, 0, 3), cell(1, 2, 1), cell(1, 3, 3)])]
}

test "the footing of a wall beside a ledge doesn't count" {
  wall = columns(0, 19, y: 2)
  layers = [wall + columns(0, 0), wall + columns(0, 19)]
  expect inspect(layers, 1, 4) == [ledge(strip(14, 6, 19), props_at([6, 11, 16]))]
  expect inspect(layers, 2, 4) == []
}

test "both ends of a plank on a post are one ledge" {
  expect inspect([columns(10, 10), columns(0, 20)], 0, 3)
    == [ledge(strip(14, 0, 20), props_at([0, 4, 14, 18]))]
}

test "all of an island is a ledge, and its props hold it up" {
  (post, island) = (columns(0, 0), strip(8, 10, 17))
  expect inspect([post, post + columns(10, 17)], 2, 3)
    == [:unsupported_start(island), ledge(island, props_at([10, 14])), :loose_piece(island)]

  propped = post + columns(10, 10) + columns(14, 14)
  expect inspect([propped, post + columns(10, 17)], 2, 3) is [:pieces_joined(_)]
}

test "an island is a ledge at the largest max_ledge too" {
  island = strip(8, 10, 17)
  expect inspect([[], columns(10, 17)], u32.max_value(), u32.max_value())
    == [:unsupported_start(island), ledge(island, props_at([10])), :loose_piece(island)]
}

test "a cavity's lid is a ledge" {
  square = block(0, 8, 0, 8)
  rim = columns(0, 8) + block(1, 7, 0, 0) + block(1, 7, 8, 8) + columns(0, 8, y: 8)
  lid = Shape { volume: 9, first: cell(2, 3, 3), low: cell(2, 3, 3), high: cell(2, 5, 5) }
  cavity = Shape { volume: 49, first: cell(1, 1, 1), low: cell(1, 1, 1), high: cell(1, 7, 7) }
  expect inspect([square, rim, square], 0, 2)
    == [ledge(lid, [cell(2, 3, 3), cell(2, 4, 5)]), :sealed_cavity(cavity)]
}

test "a wall that leans within the overhang has no ledge" {
  expect inspect(List.filled_by(5, layer => columns(0, 99, y: 2 * layer)), 2, 0) == []
}

test "reports past a layer's 100,000 props are cut short, and still exact" {
  slab = block(0, 999_997, 0, 999_999) + columns(5, 5, y: 999_999)
  corner = cell(1, 999_999, 5)
  speck = Shape { volume: 1, first: corner, low: corner, high: corner }
  most = Shape {
    volume: 999_997_999_997,
    first: cell(1, 0, 2),
    low: cell(1, 0, 0),
    high: cell(1, 999_997, 999_999),
  }

  expect inspect([columns(0, 0), slab], 0, 1) == [
    :unsupported_start(speck),
    ledge(most, List.filled_by(100_000, i => cell(1, 0, 2 + 2 * i)), is_cut_short: true),
    ledge(speck, [], is_cut_short: true),
    :loose_piece(speck),
  ]
}

// For each ledge, how many props it lists and whether it's cut short. Every cell is a prop.
fn listed(layers: [List<Run>]) -> List<(Int, Bool)> {
  inspect(layers, 0, 0).filter_map(event => {
    if event is :ledge(report) { some((report.props.size, report.is_cut_short)) } else { none }
  })
}

test "a report is cut short only if it needs more props than are left" {
  first = columns(1, 99_990)
  expect listed([[], first + block(2, 11, 0, 0)]) == [(99_990, false), (10, false)]
  expect listed([[], first + block(2, 12, 0, 0)]) == [(99_990, false), (10, true)]
  expect listed([[], columns(1, 100_000) + columns(0, 0, y: 2)]) == [(100_000, false), (0, true)]
}

test "each layer has 100,000 props of its own" {
  expect listed([[], columns(0, 100_000), columns(0, 100_000, y: 2)])
    == [(100_000, true), (100_000, true)]
}

test "props go to the ledge with the earlier first cell, though its region is the later" {
  post = block(0, 3, 0, 0)
  expect listed([post, post + columns(1, 5, y: 3) + columns(2, 99_999, y: 1)])
    == [(99_998, false), (2, true)]
}
