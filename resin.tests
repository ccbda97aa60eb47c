import ./src/spans { max_side }
import ./tests/pictures { runs_in }

// Pushes the drawn layers, and returns a line for each event, which begins with the layer that
// showed it.
fn inspect(pictures: [Str], overhang: u32 = 0) -> List<Text> {
  var inspector = Inspector(Settings { overhang }), lines = List<Text>()
  for layer, picture in pictures {
    for event in inspector.push_layer(runs_in(picture)) { lines.push("{layer}: {describe(event)}") }
  }

  lines
}

fn describe(event: Event) -> Text {
  match event {
    :unsupported_start(shape) => "island of {size_and_place(shape)}"
  }
}

fn size_and_place(shape: Shape) -> Text { "{shape.volume} at {place(shape.first)}" }
fn place(cell: Cell) -> Text { "{cell.x},{cell.y},{cell.layer}" }

test "the plate supports the first layer, and no other" {
  expect inspect(["#.#"]) == []
  expect inspect(["", "#"], overhang: 9) == ["1: island of 1 at 0,0,1"]
  expect inspect(["#", "", "#"], overhang: 9) == ["2: island of 1 at 0,0,2"]
}

test "a sword tip in midair is reported at its first layer alone" {
  expect inspect(["#", "#...##", "#...##", "#..###"]) == ["1: island of 2 at 4,0,1"]
}

test "the overhang is a straight distance, and includes its limit" {
  expect inspect(["#", ".#"], overhang: 0) == ["1: island of 1 at 1,0,1"]
  expect inspect(["#", ".#"], overhang: 1) == []
  expect inspect(["#", "/.#"], overhang: 1) == ["1: island of 1 at 1,1,1"]
  expect inspect(["#", "////...#"], overhang: 5) == []
  expect inspect(["#", "////....#"], overhang: 5) == ["1: island of 1 at 4,4,1"]
}

test "the largest overhang reaches across the largest layer" {
  corner = [Run { y: max_side - 1, start: max_side - 1, end: max_side }]
  for (overhang, islands) in [(u32.max_value(), 0), (1_414_213, 0), (1_414_212, 1)] {
    var inspector = Inspector(Settings { overhang })
    _ = inspector.push_layer(runs_in("#"))
    expect inspector.push_layer(corner).count(event => event is :unsupported_start(_)) == islands
  }
}
