import ./src/spans { max_side }
import ./tests/inspection { events_by_layer }
import ./tests/pictures { runs_in }

// Pushes the drawn layers, and returns a line for each event, which begins with the layer that
// showed it.
fn events_in(
  pictures: [Str],
  overhang: u32 = 0,
  max_load: u64 = 1000,
  max_ledge: u32? = none,
) -> List<Text> {
  layers = pictures.map(picture => runs_in(picture))
  var lines = List<Text>()
  for layer, events in events_by_layer(layers, Settings { overhang, max_load, max_ledge }) {
    when = if layer < layers.size { "{layer}" } else { "end" }
    for event in events { lines.push("{when}: {describe(event)}") }
  }

  lines
}

fn islands_in(pictures: [Str], overhang: u32 = 0) -> List<Text> {
  events_in(pictures, overhang).filter(line => line.contains("island"))
}

fn describe(event: Event) -> Text {
  match event {
    :unsupported_start(shape) => "island of {size_and_place(shape)}"
    :ledge(ledge) => "ledge of {size_and_place(ledge.shape)}"
    :loose_piece(shape) => "loose piece of {size_and_place(shape)}"
    :pieces_joined(join) => "piece of {size_and_place(join.part)} joins {place(join.into)}"
    :overloaded_neck(neck) => "neck of {size_and_place(neck.joint)} carries {neck.load}"
    :sealed_cavity(shape) => "cavity of {size_and_place(shape)}"
    :hollow_opened(shape) => "hollow of {size_and_place(shape)} opens"
    :hollows_joined(join) => "hollow of {size_and_place(join.part)} joins {place(join.into)}"
  }
}

fn size_and_place(shape: Shape) -> Text { "{shape.volume} at {place(shape.first)}" }
fn place(cell: Cell) -> Text { "{cell.x},{cell.y},{cell.layer}" }

test "the plate supports the first layer, and no other" {
  expect islands_in(["#.#"]) == []
  expect islands_in(["", "#"], overhang: 9) == ["1: island of 1 at 0,0,1"]
  expect islands_in(["#", "", "#"], overhang: 9) == ["2: island of 1 at 0,0,2"]
}

test "a sword tip in midair is reported at its first layer alone" {
  expect islands_in(["#", "#...##", "#...##", "#..###"]) == ["1: island of 2 at 4,0,1"]
}

test "the overhang is a straight distance, and includes its limit" {
  expect islands_in(["#", ".#"], overhang: 0) == ["1: island of 1 at 1,0,1"]
  expect islands_in(["#", ".#"], overhang: 1) == []
  expect islands_in(["#", "/.#"], overhang: 1) == ["1: island of 1 at 1,1,1"]
  expect islands_in(["#", "////...#"], overhang: 5) == []
  expect islands_in(["#", "////....#"], overhang: 5) == ["1: island of 1 at 4,4,1"]
}

test "the largest overhang reaches across the largest layer" {
  corner = [Run { y: max_side - 1, start: max_side - 1, end: max_side }]
  for (overhang, count) in [(u32.max_value(), 0), (1_414_213, 0), (1_414_212, 1)] {
    var inspector = Inspector(Settings { overhang, max_load: 1000 })
    _ = inspector.push_layer(runs_in("#"))
    expect inspector.push_layer(corner).count(event => event is :unsupported_start(_)) == count
  }
}

test "an island is followed until it joins the model" {
  expect events_in(["#", "#..#", "#.##", "####"])
    == ["1: island of 1 at 3,0,1", "3: piece of 3 at 3,0,1 joins 0,0,0"]
}

test "an island that never joins the model is loose" {
  expect events_in(["#", "#.#", "#.##", "#"])
    == ["1: island of 1 at 2,0,1", "3: loose piece of 3 at 2,0,1"]

  expect events_in(["", "#.#", "###"])[2..]
    == ["2: piece of 1 at 2,0,1 joins 0,0,1", "end: loose piece of 5 at 0,0,1"]
}

test "branches of one piece aren't said to join" { expect events_in(["###", "#.#", "###"]) == [] }

test "a piece within the overhang belongs to the nearest solid" {
  expect events_in(["#", "#....#", "...#"], overhang: 3)
    == ["1: island of 1 at 5,0,1", "end: loose piece of 2 at 5,0,1"]
}

const slab = "#####/#####/#####"
const ring = "#####/#...#/#####"
const two_holes = "#####/#.#.#/#####"

test "a cavity is reported by the layer that closes it" {
  expect events_in([slab, ring, ring, slab, slab]) == ["3: cavity of 6 at 1,1,1"]
}

test "a hollow with a drain isn't sealed, wherever the drain is" {
  expect events_in([slab, ring, ring]) == ["end: hollow of 6 at 1,1,1 opens"]
  expect events_in([slab, ring, "#####/#...#/##.##", ring, slab])
    == ["2: hollow of 3 at 1,1,1 opens"]
  expect events_in([slab, "#####/....#/#####", ring, slab]) == []
  expect events_in(["#####/##.##/#####", ring, slab]) == []
}

test "two hollows that join are one cavity" {
  expect events_in([slab, two_holes, ring, two_holes, slab])
    == ["2: hollow of 1 at 3,1,1 joins 1,1,1", "4: cavity of 7 at 1,1,1"]
}

test "a dead end drains through a branch that opens long after it was capped" {
  chimney = "#####/###.#/#####"
  expect events_in([slab, ring, two_holes, chimney, chimney]) == ["end: hollow of 7 at 1,1,1 opens"]
}

test "resin doesn't drain past an edge or a corner" {
  expect events_in([".#./###/.#.", ".#./#.#/.#.", ".#./###/.#."]) == ["2: cavity of 1 at 1,1,1"]
}

test "a solid inside a cavity isn't counted in its volume" {
  block = "#####/#####/#####/#####/#####"
  room = "#####/#...#/#...#/#...#/#####"
  expect events_in([block, room, "#####/#...#/#.#.#/#...#/#####", room, block])
    == ["2: island of 1 at 2,2,2", "3: loose piece of 1 at 2,2,2", "4: cavity of 26 at 1,1,1"]
}

test "a cavity may reach every edge of the largest layer" {
  y: u32 = max_side - 3
  full = [y, y + 1, y + 2].map(row => Run { y: row, start: 0, end: max_side })
  ends = [Run { y: y + 1, start: 0, end: 1 }, Run { y: y + 1, start: max_side - 1, end: max_side }]

  var inspector = Inspector(Settings { overhang: 0, max_load: 1000 })
  expect inspector.push_layer(full) == []
  expect inspector.push_layer([full[0], ends[0], ends[1], full[2]]) == []
  expect inspector.push_layer(full).map(describe) == ["cavity of 999998 at 1,999998,1"]
}

fn necks_in(pictures: [Str], max_load: u64, overhang: u32 = 0) -> List<Text> {
  events_in(pictures, overhang, max_load).filter(line => line.contains("neck"))
}

test "a neck may carry its limit, and is reported once for more" {
  expect necks_in(["###", ".#.", ".#.", "###"], 5) == []
  expect necks_in(["###", ".#.", ".#.", "###", ".#.", ".#."], 5)
    == ["4: neck of 1 at 1,0,1 carries 6"]
}

test "the hold on the plate can be overloaded too" {
  expect necks_in(["#", "#####"], 5) == ["1: neck of 1 at 0,0,0 carries 6"]
}

test "a joint is only as wide as the two layers' overlap" {
  expect necks_in(["#####", "....#####"], 4) == ["1: neck of 1 at 4,0,1 carries 5"]
  expect necks_in(["#####", ".....#####"], 4, overhang: 1) == ["1: neck of 1 at 5,0,1 carries 5"]
}

test "two ankles share a load" {
  expect necks_in(["#####", "#...#", "#####", "#####"], 6) == []
  expect necks_in(["#####", "#...#", "#####", "#####"], 5) == ["3: neck of 2 at 0,0,1 carries 12"]
}

test "an ankle and a knee share a load, though they're in different layers" {
  figure = ["#######", "#...###", "###.###", "###...#", "###.###", "#######", "#######"]
  expect necks_in(figure, 14) == []
  expect necks_in(figure, 13) == ["6: neck of 2 at 0,0,1 carries 28"]
}

test "so do an ankle and a hip that barely touches the other leg" {
  figure = ["#########", "..#...###", ".###..###", "#######", "#######", "#######"]
  expect necks_in(figure, 13) == []
  expect necks_in(figure, 12) == ["5: neck of 2 at 2,0,1 carries 25"]
}

test "a thin arm isn't hidden by a thick trunk beside it" {
  expect necks_in(["#########", "#####...#", "#####.###", "#####.###"], 6)
    == ["3: neck of 1 at 8,0,1 carries 7"]
}

test "a trunk carries all its branches, even those that have ended" {
  expect necks_in(["#####", "..#..", "#####", "#...#", "#....", "#...."], 9)
    == ["5: neck of 1 at 2,0,1 carries 10"]
}

test "an island stands on no neck, but loads the limb that it joins" {
  expect necks_in(["", "#", "####", "####"], 2) == []
  expect necks_in(["####", "#.....", "#.####", "#.####", "###"], 13)
    == ["4: neck of 1 at 0,0,1 carries 14"]
}

test "a lantern's chain is a neck, once it joins the piece on the plate" {
  lantern = ["##########", "##########.######", "##########.######", "##########.#", "############"]
  for max_load in [u64(8), 12] {
    expect events_in(lantern, 0, max_load) == [
      "1: island of 6 at 11,0,1",
      "4: piece of 13 at 11,0,1 joins 0,0,0",
      "4: neck of 1 at 11,0,4 carries 13",
    ]
  }

  expect necks_in(lantern, 13) == []
  expect events_in(lantern[..4], max_load: 8)
    == ["1: island of 6 at 11,0,1", "end: loose piece of 13 at 11,0,1"]
}

// The pictures go on from column 20, and from layer 1.
fn necks_beside_a_wall(pictures: [Str], max_load: u64) -> List<Text> {
  wall = "#".repeat(20)
  layers = [wall] + pictures.map(picture => wall + picture)
  necks_in(layers.map(layer => layer[..]), max_load)
}

test "two chains share a lantern's load" {
  lantern = [".########", ".########", ".#......#", "#########"]
  expect necks_beside_a_wall(lantern, 8) == ["4: neck of 2 at 21,0,4 carries 18"]
  expect necks_beside_a_wall(lantern, 9) == []
}

test "a layer reports one neck for each island that it joins to the plate" {
  lanterns = [".#####.######", ".#####.######", ".#.....#"]
  expect necks_beside_a_wall(lanterns[..] + ["########"], 10)
    == ["4: neck of 1 at 21,0,4 carries 11", "4: neck of 1 at 27,0,4 carries 13"]
  expect necks_beside_a_wall(lanterns[..] + [".#######", ".#######", "########"], 10)
    == ["6: neck of 1 at 27,0,4 carries 13"]
}

test "of two chains with as little to spare, the earlier is reported, after the wall" {
  expect necks_beside_a_wall([".#####.#####", ".#.....#", ".#######", "########"], 5)
    == ["4: neck of 20 at 0,0,0 carries 127", "4: neck of 1 at 21,0,3 carries 6"]
}

test "a branch of an island may have a neck" {
  expect necks_in(["", "#####", "#...#", "#..####"], 4) == ["3: neck of 1 at 4,0,2 carries 5"]
}

test "a pillar may be in two necks, if it shares a load with a limb that forks" {
  expect necks_in(["#..###", "#..###", "#..#.#", "#..#.#", "####.#", "####.#"], 5)
    == ["5: neck of 4 at 0,0,0 carries 24", "5: neck of 2 at 0,0,0 carries 14"]
}

test "an island doesn't hold up the arm that joins it" {
  // The arm rests on one cell of the body, and on all five of the sword.
  figure = ["#####", "#####..#####", "....########"]
  expect necks_in(figure, 13) == []
  expect necks_in(figure, 12) == ["2: neck of 1 at 4,0,2 carries 13"]
}

test "a second neck is found after the first" {
  expect necks_in(["####", "#", "####", "####", "#", "####"], 4)
    == ["2: neck of 1 at 0,0,1 carries 5", "5: neck of 1 at 0,0,4 carries 5"]
}

test "a trunk is still watched after its last branch has been reported" {
  expect necks_in(["#####", "#...#", "###.#", "###", "###"], 3)
    == ["2: neck of 1 at 0,0,1 carries 4", "4: neck of 5 at 0,0,0 carries 17"]
}

test "a pillar that's been reported doesn't hide the ankle that it comes to help" {
  figure = ["######.#", "######.#", "..##...#", "######.####", "######.####", "######.####"]
  expect necks_in(figure + ["###########"], 12)
    == ["5: neck of 1 at 7,0,0 carries 15", "6: neck of 3 at 7,0,0 carries 46"]
}

test "a reported joint is reported again only with more than its own area of others" {
  leg = "######.##"
  figure = [leg, "..##...##", leg, leg, leg, leg, "#########", "#########"]
  expect necks_in(figure, 12) == ["5: neck of 2 at 2,0,1 carries 26"]

  wide = "######.###"
  expect necks_in([wide, "..##...###", wide, wide, wide, wide, "##########", "##########"], 12)
    == ["5: neck of 2 at 2,0,1 carries 26", "7: neck of 5 at 7,0,0 carries 64"]
}

test "a thin support adds no report to a figure that has one" {
  leg = "######.#"
  figure = [leg, "..##...#", leg, leg, leg, leg, "########", "########"]
  expect necks_in(figure, 12) == ["5: neck of 2 at 2,0,1 carries 26"]
}

test "a shared load is still watched after the last branch above it has been reported" {
  legs = ["#......####", "######.####", "######.####", "###########"]
  arms = ["#.........#", "########..#", "########..#", "########"]
  expect necks_in(legs[..] + arms, 12) == [
    "2: neck of 1 at 0,0,0 carries 13",
    "6: neck of 1 at 0,0,4 carries 17",
    "7: neck of 5 at 0,0,0 carries 64",
  ]

  // Nor does an island hide it, by joining that branch.
  with_island = ["#.........#", "########..#", "########..#//#", "########/#/#"]
  expect necks_in(legs[..] + with_island, 12).last() == "7: neck of 5 at 0,0,0 carries 67"
}

test "of two joints that give way together on one limb, the lower is reported" {
  expect necks_in(["##", "#", "##"], 2) == ["2: neck of 2 at 0,0,0 carries 5"]
}

test "a piece that's as near to two solids hangs on the earlier one" {
  expect necks_in([".#//#", "/##"], 2, overhang: 1) == ["1: neck of 1 at 1,0,0 carries 3"]
}

test "the limit may be anything from none to the most" {
  expect necks_in(["##"], 0) == ["0: neck of 2 at 0,0,0 carries 2"]
  expect necks_in(["##", "#", "####"], u64.max_value()) == []
}

test "a layer's events come in order: unsupported starts, pieces, necks, hollows" {
  // The last layer roofs a cavity, joins an island, overloads the hold on the plate, and starts
  // another island.
  expect events_in(["###/###/###", "###.#/#.#/###", "#####.#/###/###"], max_load: 2) == [
    "1: island of 1 at 4,0,1",
    "2: island of 1 at 6,0,2",
    "2: piece of 1 at 4,0,1 joins 0,0,0",
    "2: neck of 9 at 0,0,0 carries 29",
    "2: cavity of 1 at 1,1,1",
    "end: loose piece of 1 at 6,0,2",
  ]
}

test "a layer's ledges come after its unsupported starts, and before its other events" {
  layers = ["###/###/###", "###.#/#.#/###", "#####.#/###/###"]
  expect events_in(layers, max_load: 2, max_ledge: 0) == [
    "1: island of 1 at 4,0,1",
    "1: ledge of 1 at 4,0,1",
    "2: island of 1 at 6,0,2",
    "2: ledge of 2 at 3,0,2",
    "2: ledge of 1 at 6,0,2",
    "2: piece of 1 at 4,0,1 joins 0,0,0",
    "2: neck of 9 at 0,0,0 carries 29",
    "2: cavity of 1 at 1,1,1",
    "end: loose piece of 1 at 6,0,2",
  ]
}

test "ledges come in the order of their own first cells, and not their regions'" {
  expect events_in(["#.#", "#.###/#/#"], max_ledge: 1)
    == ["1: ledge of 1 at 4,0,1", "1: ledge of 1 at 0,2,1"]
}
