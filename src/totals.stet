// Adds up the shapes of parts that have the same label.

import ./shapes { Shape, combined, describes, is_union }
import ./spots { Spot, Spots, are_apart, no_spots, together }

// The cells of those of the first `count` parts that have this label.
pub spec fn gathered(parts: [Spots], labels: [Int], label: Int, count: Int) -> Spots {
  opaque

  decreases count
  claim every spot: Spot {
    result.has(spot) == any i in 0..min(count, min(parts.size, labels.size)) {
      labels[i] == label and parts[i].has(spot)
    }
  }

  if count <= 0 { return no_spots() }
  before = gathered(parts, labels, label, count - 1)
  if count <= min(parts.size, labels.size) and labels[count - 1] == label {
    together(before, parts[count - 1])
  } else {
    before
  }
}

pub spec fn are_all_apart(parts: [Spots]) -> Bool {
  opaque
  every j in 0..parts.size {
    every i in 0..j { are_apart(parts[i], parts[j]) }
  }
}

// From the label `first` on, each shape is exactly that of its label's parts, of the first `count`.
pub spec fn are_totals(
  shapes: [Shape],
  first: Int,
  parts: [Spots],
  labels: [Int],
  count: Int,
) -> Bool {
  opaque
  every label in max(first, 0)..shapes.size {
    describes(shapes[label], gathered(parts, labels, label, count))
  }
}

pub spec fn is_added(after: [Shape], before: [Shape], label: Int, more: Shape) -> Bool {
  0 <= label <= before.size
    and after.size == max(before.size, label + 1)
    and (every i in 0..before.size { i == label or after[i] == before[i] })
    and if label == before.size {
      after[label] == more
    } else {
      is_union(after[label], before[label], more)
    }
}

// Adds to the shape with this label. New labels have to come in order, as `numbered` gives them.
pub fn add_to(edit shapes: List<Shape>, label: Size, more: Shape) {
  claim is_added(shapes, old shapes, label, more)

  if label == shapes.size {
    shapes.push(more)
  } else {
    shapes[label] = combined(shapes[label], more)
  }
}

pub proof fn adding_keeps_totals(
  after: [Shape],
  before: [Shape],
  more: Shape,
  first: Int,
  parts: [Spots],
  labels: [Int],
  i: Int,
) {
  require 0 <= i < parts.size, i < labels.size, are_all_apart(parts)
  require are_totals(before, first, parts, labels, i), is_added(after, before, labels[i], more)
  require labels[i] < first or describes(more, parts[i])
  require labels[i] < before.size or every j in 0..i { labels[j] < before.size }
  claim are_totals(after, first, parts, labels, i + 1)

  label = labels[i]
  so_far = gathered(parts, labels, label, i)
  prove are_apart(so_far, parts[i])

  if first <= label and label == before.size { nothing_gathered(parts, labels, label, i) }
}

proof fn nothing_gathered(parts: [Spots], labels: [Int], label: Int, count: Int) {
  require count <= labels.size, every i in 0..count { labels[i] != label }
  claim gathered(parts, labels, label, count) == no_spots()

  if count > 0 { nothing_gathered(parts, labels, label, count - 1) }
}

pub proof fn skipping_keeps_totals(
  shapes: [Shape],
  first: Int,
  parts: [Spots],
  labels: [Int],
  i: Int,
) {
  require 0 <= i < labels.size, not first <= labels[i] < shapes.size
  require are_totals(shapes, first, parts, labels, i)
  claim are_totals(shapes, first, parts, labels, i + 1)
}
