import random { Rng }
import /tests/pictures { spans_at }
import ./spans { column_of, position }

// The pixels of a few blocks, from specks to slabs, in a square of 40 pixels.
fn random_pixels(edit rng: Rng, corner: Int, largest: Int) -> List<Int> {
  var pixels = Set<Int>()
  for _ in 0..rng.below(8) {
    (left, top) = (rng.below(40), rng.below(40))
    (right, bottom) = (min(left + rng.below(largest), 39), min(top + rng.below(largest), 39))
    for y in top..=bottom {
      for x in left..=right { pixels.add(corner + position(x, y)) }
    }
  }

  pixels.keys()
}

fn is_within(a: Int, b: Int, radius: Int) -> Bool {
  (column_of(a) - column_of(b)).pow(2) + (row_of(a) - row_of(b)).pow(2) <= radius * radius
}

test "the distant pixels are those that trying every pair finds, in any corner" (seed: u64) {
  var rng = random.new(seed)
  corner = position((max_side - 40) * rng.below(2), (max_side - 40) * rng.below(2))
  pixels = random_pixels(edit rng, corner, largest: 40)
  sources = random_pixels(edit rng, corner, largest: 4)
  for radius in [rng.below(3), 3 + rng.below(8), rng.below(40)] {
    distant = pixels.filter(at => not sources.any(source => is_within(at, source, radius)))
    expect distant_from(spans_at(pixels), spans_at(sources), u32(radius)) == spans_at(distant)
  }
}

test "a radius may reach across the largest layer" {
  far = spans_at([position(max_side - 1, max_side - 1)])
  expect distant_from(far, spans_at([0]), 1_414_212) == far
  for radius in [u32(1_414_213), 2 * max_side - 1, 2 * max_side, u32.max_value()] {
    expect distant_from(far, spans_at([0]), radius) == []
    expect distant_from(far, [], radius) == far
  }
}

test "the end of one row isn't near the start of the next" {
  start = spans_at([position(0, 1)])
  expect distant_from(start, spans_at([max_side - 1]), max_side - 1) == start
  expect distant_from(start, spans_at([max_side - 1]), max_side) == []
}
