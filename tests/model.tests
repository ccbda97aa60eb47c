// A slow, plain inspector, which keeps every cell and floods them again for each question. It's
// written from the rules, and shares nothing with the library but its public types.

import resin { Cell, Event, Join, Ledge, Neck, Shape }

// The solid cells of a whole print, which lie in `0..side` both ways.
pub data Print { side: Int, layers: Int, solid: Set<Cell> }

pub fn Print.solid_in(self, layer: Int) -> List<Cell> {
  @solid.filter(cell => cell.layer == layer).keys().sorted()
}

pub fn Print.solid_through(self, last_layer: Int) -> List<Cell> {
  @solid.keys().filter(cell => cell.layer <= last_layer)
}

// The events that pushing this layer should return, apart from ledges and necks. The one after the
// last stands for finishing.
pub fn expected_events(print: Print, layer: Int, overhang: Int) -> List<Event> {
  solid_events(print, layer, overhang) + hollow_events(print, layer)
}

// The report on each ledge in this layer, in order. The model's prints are too small for one to be
// cut short.
pub fn ledges_in(print: Print, layer: Int, overhang: Int, max_ledge: Int) -> List<Ledge> {
  if layer == 0 { return [] }
  below = print.solid_in(layer - 1)
  var ledges = List<Ledge>()
  for region in components(print.solid_in(layer), []) {
    cells = ledge_of(region, below, overhang, max_ledge)
    if cells.is_empty() { continue }

    var props = List<Cell>()
    for cell in cells {
      if not is_within(cell, max_ledge, props) { props.push(cell) }
    }

    middle = middle_of(cells)
    pillar = Cell { ..middle, layer: layer - 1 }
    if props.size == 1 and ledge_of(region, below + [pillar], overhang, max_ledge).is_empty() {
      props = [middle]
    }

    ledges.push(Ledge { shape: shape_of(cells), props, is_cut_short: false })
  }

  ledges.sorted_by(ledge => ledge.shape.first)
}

fn ledge_of(region: [Cell], below: [Cell], overhang: Int, max_ledge: Int) -> List<Cell> {
  footing = region.filter(cell => is_within(cell, overhang, below))
  region.filter(cell => not is_within(cell, max_ledge, footing))
}

// Halves and their squares are exact as floats.
fn middle_of(cells: [Cell]) -> Cell {
  Shape { low, high, .. } = shape_of(cells)
  (y, x) = (F64(low.y + high.y) / 2.0, F64(low.x + high.x) / 2.0)
  cells.sorted_by(
    cell => ((F64(cell.y) - y).powi(2) + (F64(cell.x) - x).powi(2), cell.y, cell.x)
  )[0]
}

fn is_within(cell: Cell, distance: Int, others: [Cell]) -> Bool {
  others.any(other => squared_distance(cell, other) <= distance * distance)
}

fn hollow_events(print: Print, layer: Int) -> List<Event> {
  var events = List<Event>()
  now = spaces_through(print, layer)
  for space in spaces_through(print, layer - 1) {
    if is_outside(space) or not space.any(cell => cell.layer == layer - 1) { continue }
    grown = group_with(now, space[0])
    if is_outside(grown) {
      events.push(:hollow_opened(shape_of(space)))
    } else if grown == space {
      events.push(:sealed_cavity(shape_of(space)))
    } else if grown[0] != space[0] {
      events.push(:hollows_joined(Join { part: shape_of(space), into: grown[0] }))
    }
  }

  events
}

// The connected sets of empty cells, with a margin of air around the print and under it.
pub fn spaces_through(print: Print, last_layer: Int) -> List<List<Cell>> {
  var empty = List<Cell>()
  for layer in -1..=last_layer {
    for y in -1..=print.side {
      for x in -1..=print.side {
        if not print.solid.has(Cell { layer, y, x }) { empty.push(Cell { layer, y, x }) }
      }
    }
  }

  components(empty, [])
}

pub fn is_outside(space: [Cell]) -> Bool { space.any(cell => cell.x == -1) }

fn solid_events(print: Print, layer: Int, overhang: Int) -> List<Event> {
  var events = List<Event>()
  for region in components(print.solid_in(layer), []) {
    if layer > 0 and holds_of(print, region, overhang).is_empty() {
      events.push(:unsupported_start(shape_of(region)))
    }
  }

  now = pieces_through(print, layer, overhang)
  for piece in pieces_through(print, layer - 1, overhang) {
    if not piece.any(cell => cell.layer == layer - 1) { continue }
    grown = group_with(now, piece[0])
    if grown == piece and piece.all(cell => cell.layer != 0) {
      events.push(:loose_piece(shape_of(piece)))
    }

    if grown[0] != piece[0] {
      events.push(:pieces_joined(Join { part: shape_of(piece), into: grown[0] }))
    }
  }

  events
}

// The neck that each island hangs on, if this layer joins it to the plate and it has one.
pub fn hanging_necks(print: Print, layer: Int, overhang: Int, max_load: Int) -> List<Neck> {
  holds = holds_through(print, layer, overhang)
  now = components(print.solid_through(layer), holds)
  var necks = List<Neck>()
  for island in components(print.solid_through(layer - 1), holds) {
    if island[0].layer == 0 or group_with(now, island[0])[0].layer > 0 { continue }

    var cuts = List<Neck>()
    for level in 1..=layer {
      for part in components(island.filter(cell => cell.layer < level), holds) {
        joint = holds.filter(hold => hold.above.layer == level and part.has(hold.below))
        cuts.push(Neck { joint: shape_of(joint.map(hold => hold.above)), load: part.size })
      }
    }

    weakest = cuts.sorted_by(cut => (max_load * cut.joint.volume - cut.load, cut.joint.first))[0]
    if weakest.load > max_load * weakest.joint.volume { necks.push(weakest) }
  }

  necks
}

fn group_with(groups: [List<Cell>], cell: Cell) -> List<Cell> {
  groups.first_where(group => group.has(cell)) else panic("every cell is in a group")
}

fn pieces_through(print: Print, last_layer: Int, overhang: Int) -> List<List<Cell>> {
  components(print.solid_through(last_layer), holds_through(print, last_layer, overhang))
}

pub fn holds_through(print: Print, last_layer: Int, overhang: Int) -> List<Hold> {
  var holds = List<Hold>()
  for layer in 1..=last_layer {
    for region in components(print.solid_in(layer), []) {
      holds.append(holds_of(print, region, overhang))
    }
  }

  holds
}

// A cell, and the one in the layer below that holds it.
pub data Hold { above: Cell, below: Cell }

pub fn holds_of(print: Print, region: [Cell], overhang: Int) -> List<Hold> {
  var holds = List<Hold>()
  for below in print.solid_in(region[0].layer - 1) {
    for above in region {
      if squared_distance(above, below) <= overhang * overhang { holds.push(Hold { above, below }) }
    }
  }

  nearest = holds.min_by(hold => (squared_distance(hold.above, hold.below), hold.below, hold.above))
    else return []

  direct = holds.filter(hold => squared_distance(hold.above, hold.below) == 0)
  if direct.is_empty() { [nearest] } else { direct }
}

fn squared_distance(a: Cell, b: Cell) -> Int { (a.x - b.x).pow(2) + (a.y - b.y).pow(2) }

// Groups the cells that are connected by faces or by holds. Each group is in order.
pub fn components(cells: [Cell], holds: [Hold]) -> List<List<Cell>> {
  var left = Set.of(cells), groups = List<List<Cell>>(), partners = Map<Cell, List<Cell>>()
  for hold in holds {
    partners.get_or_insert(hold.above, []).push(hold.below)
    partners.get_or_insert(hold.below, []).push(hold.above)
  }

  for cell in cells {
    var group = List<Cell>(), waiting: List<Cell> = [cell]
    while waiting.pop() is some(next) {
      if not left.swap_remove(next) { continue }
      group.push(next)
      waiting.extend(neighbors(next))
      if partners.get(next) is some(others) { waiting.extend(others) }
    }

    if not group.is_empty() { groups.push(group.sorted()) }
  }

  groups
}

fn neighbors(cell: Cell) -> [Cell; 6] {
  [
    Cell { ..cell, x: cell.x - 1 },
    Cell { ..cell, x: cell.x + 1 },
    Cell { ..cell, y: cell.y - 1 },
    Cell { ..cell, y: cell.y + 1 },
    Cell { ..cell, layer: cell.layer - 1 },
    Cell { ..cell, layer: cell.layer + 1 },
  ]
}

pub fn shape_of(cells: [Cell]) -> Shape {
  layers = cells.map(cell => cell.layer).sorted()
  ys = cells.map(cell => cell.y).sorted()
  xs = cells.map(cell => cell.x).sorted()
  last = cells.size - 1
  Shape {
    volume: cells.size,
    first: cells.sorted()[0],
    low: Cell { layer: layers[0], y: ys[0], x: xs[0] },
    high: Cell { layer: layers[last], y: ys[last], x: xs[last] },
  }
}
