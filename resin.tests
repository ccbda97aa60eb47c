// Examples of islands, pieces and hollows, and of the order of events. Those of ledges and necks
// are in tests/.

import ./src/spans { max_side }
import ./tests/descriptions { describe, events_in }
import ./tests/pictures { runs_in }

fn islands_in(pictures: [Str], overhang: u32 = 0) -> List<Text> {
  events_in(pictures, overhang).filter(line => line.contains("island"))
}

test "the plate supports the first layer, and no other" {
  expect islands_in(["#.#"]) == []
  expect islands_in(["", "#"], overhang: 9) == ["1: island of 1 at 0,0,1"]
  expect islands_in(["#", "", "#"], overhang: 9) == ["2: island of 1 at 0,0,2"]
}

test "a sword tip in midair is reported at its first layer alone" {
  expect islands_in(["#", "#...##", "#...##", "#..###"]) == ["1: island of 2 at 4,0,1"]
}

test "the overhang is a straight distance, and includes its limit" {
  expect islands_in(["#", ".#"], overhang: 0) == ["1: island of 1 at 1,0,1"]
  expect islands_in(["#", ".#"], overhang: 1) == []
  expect islands_in(["#", "/.#"], overhang: 1) == ["1: island of 1 at 1,1,1"]
  expect islands_in(["#", "////...#"], overhang: 5) == []
  expect islands_in(["#", "////....#"], overhang: 5) == ["1: island of 1 at 4,4,1"]
}

test "the largest overhang reaches across the largest layer" {
  corner = [Run { y: max_side - 1, start: max_side - 1, end: max_side }]
  for (overhang, count) in [(u32.max_value(), 0), (1_414_213, 0), (1_414_212, 1)] {
    var inspector = Inspector(Settings { overhang, max_load: 1000 })
    _ = inspector.push_layer(runs_in("#"))
    expect inspector.push_layer(corner).count(event => event is :unsupported_start(_)) == count
  }
}

test "an island is followed until it joins the model" {
  expect events_in(["#", "#..#", "#.##", "####"])
    == ["1: island of 1 at 3,0,1", "3: piece of 3 at 3,0,1 joins 0,0,0"]
}

test "three pieces may join at once" {
  expect events_in(["....#", "#...#", "#.#.#", "#####"]) == [
    "1: island of 1 at 0,0,1",
    "2: island of 1 at 2,0,2",
    "3: piece of 2 at 0,0,1 joins 4,0,0",
    "3: piece of 1 at 2,0,2 joins 4,0,0",
  ]
}

test "an island that never joins the model is loose" {
  expect events_in(["#", "#.#", "#.##", "#"])
    == ["1: island of 1 at 2,0,1", "3: loose piece of 3 at 2,0,1"]

  expect events_in(["", "#.#", "###"])[2..]
    == ["2: piece of 1 at 2,0,1 joins 0,0,1", "end: loose piece of 5 at 0,0,1"]
}

test "branches of one piece aren't said to join" { expect events_in(["###", "#.#", "###"]) == [] }

test "a piece within the overhang belongs to the nearest solid" {
  expect events_in(["#", "#....#", "...#"], overhang: 3)
    == ["1: island of 1 at 5,0,1", "end: loose piece of 2 at 5,0,1"]
}

const slab = "#####/#####/#####"
const ring = "#####/#...#/#####"
const two_holes = "#####/#.#.#/#####"

test "a cavity is reported by the layer that closes it" {
  expect events_in([slab, ring, ring, slab, slab]) == ["3: cavity of 6 at 1,1,1"]
}

test "a hollow with a drain isn't sealed, wherever the drain is" {
  expect events_in([slab, ring, ring]) == ["end: hollow of 6 at 1,1,1 opens"]
  expect events_in([slab, ring, "#####/#...#/##.##", ring, slab])
    == ["2: hollow of 3 at 1,1,1 opens"]
  expect events_in([slab, "#####/....#/#####", ring, slab]) == []
  expect events_in(["#####/##.##/#####", ring, slab]) == []
}

test "two hollows that join are one cavity" {
  expect events_in([slab, two_holes, ring, two_holes, slab])
    == ["2: hollow of 1 at 3,1,1 joins 1,1,1", "4: cavity of 7 at 1,1,1"]
}

test "a dead end drains through a branch that opens long after it was capped" {
  chimney = "#####/###.#/#####"
  expect events_in([slab, ring, two_holes, chimney, chimney]) == ["end: hollow of 7 at 1,1,1 opens"]
}

test "resin doesn't drain past an edge or a corner" {
  expect events_in([".#./###/.#.", ".#./#.#/.#.", ".#./###/.#."]) == ["2: cavity of 1 at 1,1,1"]
}

test "a solid inside a cavity isn't counted in its volume" {
  floor = "#####/#####/#####/#####/#####"
  room = "#####/#...#/#...#/#...#/#####"
  expect events_in([floor, room, "#####/#...#/#.#.#/#...#/#####", room, floor])
    == ["2: island of 1 at 2,2,2", "3: loose piece of 1 at 2,2,2", "4: cavity of 26 at 1,1,1"]
}

test "a hollow bead in a cavity is a loose piece with a cavity of its own" {
  floor = "#######/#######/#######/#######/#######/#######/#######"
  room = "#######/#.....#/#.....#/#.....#/#.....#/#.....#/#######"
  cap = "#######/#.....#/#.###.#/#.###.#/#.###.#/#.....#/#######"
  middle = "#######/#.....#/#.###.#/#.#.#.#/#.###.#/#.....#/#######"
  expect events_in([floor, room, cap, middle, cap, room, floor]) == [
    "2: island of 9 at 2,2,2",
    "4: cavity of 1 at 3,3,3",
    "5: loose piece of 26 at 2,2,2",
    "6: cavity of 98 at 1,1,1",
  ]
}

test "a cavity may reach every edge of the largest layer" {
  y: u32 = max_side - 3
  full = [y, y + 1, y + 2].map(row => Run { y: row, start: 0, end: max_side })
  ends = [Run { y: y + 1, start: 0, end: 1 }, Run { y: y + 1, start: max_side - 1, end: max_side }]

  var inspector = Inspector(Settings { overhang: 0, max_load: 1000 })
  expect inspector.push_layer(full) == []
  expect inspector.push_layer([full[0], ends[0], ends[1], full[2]]) == []
  expect inspector.push_layer(full).map(describe) == ["cavity of 999998 at 1,999998,1"]
}

test "a layer's events come in order: unsupported starts, ledges, pieces, necks, hollows" {
  // The last layer roofs a cavity, joins an island, overloads the hold on the plate, and starts
  // another island.
  layers = ["###/###/###", "###.#/#.#/###", "#####.#/###/###"]
  expect events_in(layers, max_load: 2, max_ledge: 0) == [
    "1: island of 1 at 4,0,1",
    "1: ledge of 1 at 4,0,1",
    "2: island of 1 at 6,0,2",
    "2: ledge of 2 at 3,0,2",
    "2: ledge of 1 at 6,0,2",
    "2: piece of 1 at 4,0,1 joins 0,0,0",
    "2: neck of 9 at 0,0,0 carries 29",
    "2: cavity of 1 at 1,1,1",
    "end: loose piece of 1 at 6,0,2",
  ]
}

test "ledges come in the order of their own first cells, and not their regions'" {
  expect events_in(["#.#", "#.###/#/#"], max_ledge: 1)
    == ["1: ledge of 1 at 4,0,1", "1: ledge of 1 at 0,2,1"]
}
