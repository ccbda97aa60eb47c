// Examples of ledges and their props. Ranges include both ends.

import resin { Cell, Event, Ledge, Run, Settings, Shape }
import ./inspection { all_events }
import ./pictures { runs_in }

fn block(top: Int, bottom: Int, left: Int, right: Int) -> List<Run> {
  List.filled_by(bottom - top + 1, i => Run {
    y: u32(top + i),
    start: u32(left),
    end: u32(right + 1),
  })
}

fn columns(left: Int, right: Int, y: Int = 0) -> List<Run> { block(y, y, left, right) }
fn cell(layer: Int, y: Int, x: Int) -> Cell { Cell { layer, y, x } }

// No load is too much here, so there are no necks among these.
fn events_at(layers: [List<Run>], overhang: u32, max_ledge: u32?) -> List<Event> {
  all_events(layers, Settings { overhang, max_load: u64.max_value(), max_ledge })
}

// Cells in row 0 of layer 1.
fn strip(volume: Int, left: Int, right: Int) -> Shape {
  Shape { volume, first: cell(1, 0, left), low: cell(1, 0, left), high: cell(1, 0, right) }
}

fn ledge(shape: Shape, props: [Cell], is_cut_short: Bool = false) -> Event {
  :ledge(Ledge { shape, props, is_cut_short })
}

fn props_at(xs: [Int]) -> List<Cell> { xs.map(x => cell(1, 0, x)) }

fn blade(last: Int) -> List<List<Run>> { [columns(0, 2), columns(0, last), columns(0, last)] }

test "a level blade is reported once, from where it's too long" {
  expect events_at(blade(29), 2, 5) == [ledge(strip(20, 10, 29), props_at([10, 16, 22, 28]))]
  expect events_at(blade(10), 2, 5) == [ledge(strip(1, 10, 10), props_at([10]))]
  expect events_at(blade(9), 2, 5) == []
  expect events_at(blade(29), 2, none) == []
}

test "the distance to the footing is straight" {
  shape = Shape { volume: 10, first: cell(1, 0, 3), low: cell(1, 0, 0), high: cell(1, 3, 3) }
  expect events_at([columns(0, 0), block(0, 3, 0, 3)], 0, 2)
    == [ledge(shape, [cell(1, 0, 3), cell(1, 2, 1), cell(1, 3, 3)])]
}

test "the footing of a wall beside a ledge doesn't count" {
  wall = columns(0, 19, y: 2)
  layers = [wall + columns(0, 0), wall + columns(0, 19)]
  expect events_at(layers, 1, 4) == [ledge(strip(14, 6, 19), props_at([6, 11, 16]))]
  expect events_at(layers, 2, 4) == []
}

test "both ends of a plank on a post are one ledge" {
  expect events_at([columns(10, 10), columns(0, 20)], 0, 3)
    == [ledge(strip(14, 0, 20), props_at([0, 4, 14, 18]))]
}

test "all of an island is a ledge, and its props hold it up" {
  (post, island) = (columns(0, 0), strip(8, 10, 17))
  expect events_at([post, post + columns(10, 17)], 2, 3)
    == [:unsupported_start(island), ledge(island, props_at([10, 14])), :loose_piece(island)]

  propped = post + columns(10, 10) + columns(14, 14)
  expect events_at([propped, post + columns(10, 17)], 2, 3) is [:pieces_joined(_)]
}

test "an island is a ledge at the largest max_ledge too" {
  island = strip(8, 10, 17)
  expect events_at([[], columns(10, 17)], u32.max_value(), u32.max_value())
    == [:unsupported_start(island), ledge(island, props_at([13])), :loose_piece(island)]
}

test "a cavity's lid is a ledge" {
  square = block(0, 8, 0, 8)
  rim = columns(0, 8) + block(1, 7, 0, 0) + block(1, 7, 8, 8) + columns(0, 8, y: 8)
  lid = Shape { volume: 9, first: cell(2, 3, 3), low: cell(2, 3, 3), high: cell(2, 5, 5) }
  cavity = Shape { volume: 49, first: cell(1, 1, 1), low: cell(1, 1, 1), high: cell(1, 7, 7) }
  expect events_at([square, rim, square], 0, 2)
    == [ledge(lid, [cell(2, 3, 3), cell(2, 4, 5)]), :sealed_cavity(cavity)]
}

test "a wall that leans within the overhang has no ledge" {
  expect events_at(List.filled_by(5, layer => columns(0, 99, y: 2 * layer)), 2, 0) == []
}

test "a slope has no ledge, unless one of its steps is too long" {
  expect events_at(List.filled_by(5, layer => columns(0, 2 + 5 * layer)), 2, 3) == []

  tips = [cell(1, 0, 8), cell(2, 0, 14)]
  expect events_at(List.filled_by(3, layer => columns(0, 2 + 6 * layer)), 2, 3)
    == tips[..].map(tip => ledge(Shape { volume: 1, first: tip, low: tip, high: tip }, [tip]))
}

test "a blade beside its own body is measured across the air between them" {
  layers = [runs_in("##########"), runs_in("##########/#/#/##########")]
  expect events_at(layers, 0, 3) == []
  expect events_at(layers, 0, 2)
    == [ledge(boxed(10, 3, 3, 0, 9), [0, 3, 6, 9].map(x => cell(1, 3, x)))]
}

test "reports past a layer's 100,000 props are cut short, and still exact" {
  slab = block(0, 999_997, 0, 999_999) + columns(5, 5, y: 999_999)
  corner = cell(1, 999_999, 5)
  speck = Shape { volume: 1, first: corner, low: corner, high: corner }
  most = Shape {
    volume: 999_997_999_997,
    first: cell(1, 0, 2),
    low: cell(1, 0, 0),
    high: cell(1, 999_997, 999_999),
  }

  expect events_at([columns(0, 0), slab], 0, 1) == [
    :unsupported_start(speck),
    ledge(most, List.filled_by(100_000, i => cell(1, 0, 2 + 2 * i)), is_cut_short: true),
    ledge(speck, [], is_cut_short: true),
    :loose_piece(speck),
  ]
}

// For each ledge, how many props it lists and whether it's cut short. Every cell is a prop.
fn listed(layers: [List<Run>]) -> List<(Int, Bool)> {
  events_at(layers, 0, 0).filter_map(event => {
    if event is :ledge(report) { some((report.props.size, report.is_cut_short)) } else { none }
  })
}

test "a report is cut short only if it needs more props than are left" {
  first = columns(1, 99_990)
  expect listed([[], first + block(2, 11, 0, 0)]) == [(99_990, false), (10, false)]
  expect listed([[], first + block(2, 12, 0, 0)]) == [(99_990, false), (10, true)]
  expect listed([[], columns(1, 100_000) + columns(0, 0, y: 2)]) == [(100_000, false), (0, true)]
}

test "each layer has 100,000 props of its own" {
  expect listed([[], columns(0, 100_000), columns(0, 100_000, y: 2)])
    == [(100_000, true), (100_000, true)]
}

test "props go to the ledge with the earlier first cell, though its region is the later" {
  post = block(0, 3, 0, 0)
  expect listed([post, post + columns(1, 5, y: 3) + columns(2, 99_999, y: 1)])
    == [(99_998, false), (2, true)]
}

// The ledges of a second layer.
fn ledges_on(below: List<Run>, above: List<Run>, overhang: u32, max_ledge: u32) -> List<Event> {
  events_at([below, above], overhang, max_ledge).filter(event => event is :ledge(_))
}

// Cells of layer 1, whose first is the corner of their box.
fn boxed(volume: Int, top: Int, bottom: Int, left: Int, right: Int) -> Shape {
  Shape { volume, first: cell(1, top, left), low: cell(1, top, left), high: cell(1, bottom, right) }
}

test "a sword tip's prop is in its middle" {
  tip = block(28, 32, 74, 74) + block(29, 31, 73, 75) + columns(72, 76, y: 30)
  shape = Shape { ..boxed(13, 28, 32, 72, 76), first: cell(1, 28, 74) }
  expect ledges_on(columns(0, 0), tip, 2, 40) == [ledge(shape, [cell(1, 30, 74)])]
}

test "a tie for the middle goes to the earliest cell" {
  expect ledges_on(columns(0, 0), block(10, 11, 10, 13), 2, 40)
    == [ledge(boxed(8, 10, 11, 10, 13), [cell(1, 10, 11)])]
}

test "the end of a blade has its prop in the middle, until it needs two" {
  expect events_at(blade(14), 2, 5) == [ledge(strip(5, 10, 14), props_at([12]))]
  expect events_at(blade(15), 2, 5) == [ledge(strip(6, 10, 15), props_at([12]))]
  expect events_at(blade(16), 2, 5) == [ledge(strip(7, 10, 16), props_at([10, 16]))]
}

test "a ring's prop is on the ring" {
  ring =
    block(10, 10, 10, 14) + block(11, 13, 10, 10) + block(11, 13, 14, 14) + block(14, 14, 10, 14)
  expect ledges_on(columns(0, 0), ring, 2, 40)
    == [ledge(boxed(16, 10, 14, 10, 14), [cell(1, 10, 12)])]
}

test "a ledge in two parts has one middle" {
  post = block(0, 2, 0, 0)
  expect ledges_on(post, post + columns(1, 5) + columns(1, 8, y: 2), 0, 4)
    == [ledge(boxed(5, 0, 2, 5, 8), [cell(1, 2, 6)])]
}

test "a layer's last prop goes to the middle only if its ledge needs no more" {
  bar = columns(0, 299_997)
  first = ledge(strip(299_995, 3, 299_997), List.filled_by(99_999, i => cell(1, 0, 3 + 3 * i)))
  expect ledges_on(columns(0, 0), bar + columns(0, 2, y: 5), 0, 2)
    == [first, ledge(boxed(3, 5, 5, 0, 2), [cell(1, 5, 1)])]
  expect ledges_on(columns(0, 0), bar + columns(0, 4, y: 5), 0, 2)
    == [first, ledge(boxed(5, 5, 5, 0, 4), [cell(1, 5, 0)], is_cut_short: true)]
}

test "the largest island's prop is in its middle" {
  expect ledges_on(columns(0, 0), block(2, 999_999, 0, 999_999), 0, 2_000_000)
    == [ledge(boxed(999_998_000_000, 2, 999_999, 0, 999_999), [cell(1, 500_000, 499_999)])]
}

test "a lone prop stays at the first cell just if a pillar under the middle would leave a ledge" {
  (post, ell) = (columns(0, 0), columns(10, 14, y: 10) + block(11, 14, 10, 10))
  (shape, corner, middle) = (boxed(9, 10, 14, 10, 14), cell(1, 10, 10), cell(1, 10, 12))
  under_middle = post + columns(12, 12, y: 10)
  for (overhang, max_ledge, prop) in [
    (0, 4, corner),
    (1, 4, corner),
    (2, 4, middle),
    (0, 5, middle),
  ] {
    expect ledges_on(post, ell, u32(overhang), u32(max_ledge)) == [ledge(shape, [prop])]
    expect ledges_on(under_middle, ell, u32(overhang), u32(max_ledge)).is_empty()
      == (prop == middle)
  }
}

test "a pillar under the middle gives footing to pixels outside the ledge too" {
  // Only row 2 of the stem is near enough to the tip in row 4.
  twig = runs_in("####/...#/...#/...#/####/...###")
  expect ledges_on(columns(5, 5, y: 5), twig, 1, 4)
    == [ledge(boxed(6, 0, 4, 0, 3), [cell(1, 1, 3)])]
}
