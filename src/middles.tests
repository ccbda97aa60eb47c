import /tests/pictures { runs_in }
import ./shapes { combined, span_shape }
import ./spans { solid_spans }

// The row and column of a picture's middle.
fn middle_in(picture: Str) -> (Int, Int) {
  spans = solid_spans(runs_in(picture))
  var box = span_shape(spans[0], 0)
  for span in spans[1..] { box = combined(box, span_shape(span, 0)) }
  middle = middle_of(spans, box)
  (row_of(middle), column_of(middle))
}

test "the middle is the center, if that's one of the pixels" {
  expect middle_in("#") == (0, 0)
  expect middle_in("..#####") == (0, 4)
  expect middle_in(".#./###/.#.") == (1, 1)
}

test "a tie goes to the earliest row, and then column" {
  expect middle_in("####/####") == (0, 1)
  expect middle_in(".#/#.") == (0, 1)
  expect middle_in("##..##") == (0, 1)
  expect middle_in("###/#.#/###") == (0, 1)
}

test "a center between pixels isn't rounded" {
  expect middle_in("#..###") == (0, 3)
  expect middle_in("#/././#/#/#") == (3, 0)
}

test "distance is straight" {
  // Two rows and two columns away is nearer than three rows.
  expect middle_in("#..#..#/././././.#/#") == (5, 1)

  // But three and three is further than four.
  expect middle_in("#.......#/.#/././././././....#") == (8, 4)
}
