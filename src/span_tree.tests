import random { Rng }
import ./reach { shortest_reach }
import ./spans { union_of }

// Specks and bars on a grid, so that many are as near as each other.
fn random_spans(edit rng: Rng, corner: Int, step: Int) -> List<Span> {
  longest = 1 + rng.below(20)
  union_of(List.filled_by(rng.below(60), _ => {
    start = corner + position(step * rng.below(20), step * rng.below(40))
    Span { start, end: start + 1 + rng.below(step * longest) }
  }))
}

test "the tree finds the very step that trying each row does, at any scale" (seed: u64) {
  var rng = random.new(seed)
  step = [1, 2, 1000, max_side / 40][rng.below(4)]
  corner = position(rng.below(max_side - 40 * step + 1), rng.below(max_side - 40 * step + 1))
  below = random_spans(edit rng, corner, step)
  tree = SpanTree(below)
  for overhang in [u32(rng.below(10 * step)), u32.max_value()] {
    var best: Reach? = none, expected_best: Reach? = none
    for span in random_spans(edit rng, corner, step) {
      var own: Reach? = none
      tree.shorten(edit own, span, below, overhang)
      expect own == shortest_reach(span, below, overhang)

      tree.shorten(edit best, span, below, overhang)
      if own is some(reach) { expected_best = shorter(expected_best, reach) }
      expect best == expected_best
    }
  }
}
