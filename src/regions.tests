import /tests/pictures { runs_in }
import ./shapes { Cell }
import ./spans { solid_spans }

fn solid_areas(picture: Str) -> List<Int> {
  solid_regions(solid_spans(runs_in(picture)), 0).shapes.map(shape => shape.volume)
}

test solid_areas {
  ""                  => []
  "##.#"              => [2, 1]
  "#./.#"             => [1, 1]
  "#/./#"             => [1, 1]
  "#.#.#/#.#.#/#####" => [11]
  "#####/#.#.#/#...#" => [10]
  "#.#.#/#...#/#####" => [9, 1]
}

test "a region's first cell is in it, though a corner of its box may not be" {
  expect solid_regions(solid_spans(runs_in("/..#/.###")), 7).shapes == [
    Shape {
      volume: 4,
      first: Cell { layer: 7, y: 1, x: 2 },
      low: Cell { layer: 7, y: 1, x: 1 },
      high: Cell { layer: 7, y: 2, x: 3 },
    },
  ]
}
