import ./src/spans { max_side }
import ./tests/pictures { runs_in }

// Pushes the drawn layers, and returns a line for each event, which begins with the layer that
// showed it.
fn inspect(pictures: [Str], overhang: u32 = 0) -> List<Text> {
  var inspector = Inspector(Settings { overhang }), lines = List<Text>()
  for layer, picture in pictures {
    for event in inspector.push_layer(runs_in(picture)) { lines.push("{layer}: {describe(event)}") }
  }

  for event in inspector.finish() { lines.push("end: {describe(event)}") }
  lines
}

fn islands(pictures: [Str], overhang: u32 = 0) -> List<Text> {
  inspect(pictures, overhang).filter(line => line.contains("island"))
}

fn describe(event: Event) -> Text {
  match event {
    :unsupported_start(shape) => "island of {size_and_place(shape)}"
    :loose_piece(shape) => "loose piece of {size_and_place(shape)}"
    :pieces_joined(join) => "piece of {size_and_place(join.part)} joins {place(join.into)}"
  }
}

fn size_and_place(shape: Shape) -> Text { "{shape.volume} at {place(shape.first)}" }
fn place(cell: Cell) -> Text { "{cell.x},{cell.y},{cell.layer}" }

test "the plate supports the first layer, and no other" {
  expect islands(["#.#"]) == []
  expect islands(["", "#"], overhang: 9) == ["1: island of 1 at 0,0,1"]
  expect islands(["#", "", "#"], overhang: 9) == ["2: island of 1 at 0,0,2"]
}

test "a sword tip in midair is reported at its first layer alone" {
  expect islands(["#", "#...##", "#...##", "#..###"]) == ["1: island of 2 at 4,0,1"]
}

test "the overhang is a straight distance, and includes its limit" {
  expect islands(["#", ".#"], overhang: 0) == ["1: island of 1 at 1,0,1"]
  expect islands(["#", ".#"], overhang: 1) == []
  expect islands(["#", "/.#"], overhang: 1) == ["1: island of 1 at 1,1,1"]
  expect islands(["#", "////...#"], overhang: 5) == []
  expect islands(["#", "////....#"], overhang: 5) == ["1: island of 1 at 4,4,1"]
}

test "the largest overhang reaches across the largest layer" {
  corner = [Run { y: max_side - 1, start: max_side - 1, end: max_side }]
  for (overhang, count) in [(u32.max_value(), 0), (1_414_213, 0), (1_414_212, 1)] {
    var inspector = Inspector(Settings { overhang })
    _ = inspector.push_layer(runs_in("#"))
    expect inspector.push_layer(corner).count(event => event is :unsupported_start(_)) == count
  }
}

test "an island is followed until it joins the model" {
  expect inspect(["#", "#..#", "#.##", "####"])
    == ["1: island of 1 at 3,0,1", "3: piece of 3 at 3,0,1 joins 0,0,0"]
}

test "an island that never joins the model is loose" {
  expect inspect(["#", "#.#", "#.##", "#"])
    == ["1: island of 1 at 2,0,1", "3: loose piece of 3 at 2,0,1"]

  expect inspect(["", "#.#", "###"])[2..]
    == ["2: piece of 1 at 2,0,1 joins 0,0,1", "end: loose piece of 5 at 0,0,1"]
}

test "branches of one piece aren't said to join" { expect inspect(["###", "#.#", "###"]) == [] }

test "a piece within the overhang belongs to the nearest solid" {
  expect inspect(["#", "#....#", "...#"], overhang: 3)
    == ["1: island of 1 at 5,0,1", "end: loose piece of 2 at 5,0,1"]
}
