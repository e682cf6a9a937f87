// Chooses a pivot from a sample of about the square root of the number of items.
//
// The sample is a tree. A range has three parts of an eighth of its size, one near each end and one
// in the middle, and its pivot is the median of theirs. A part that's too short to divide again
// stands for its middle item.

import random

// This is also the shortest range that a pivot can be chosen for.
const parts_per_range = 8

// Returns the position of an item that's likely to be near the median.
pub fn choose<T: Any, E>(items: [T], before: fn(T, T) -> Bool fails E) -> Size fails E {
  require items.size >= parts_per_range
  claim if succeeds { result < items.size }
  claim never panics except ["deep recursion"]
  claim terminates

  median_around(items, items.size / 2, items.size, before)
}

fn median_around<T: Any, E>(
  items: [T],
  middle: Size,
  size: Size,
  before: fn(T, T) -> Bool fails E,
) -> Size fails E {
  require size >= parts_per_range, size / 2 <= middle, middle + (size + 1) / 2 <= items.size
  decreases size.bit_width()
  claim if succeeds { result < items.size }

  part = size / parts_per_range
  var [a, b, c] = middles_of_parts(middle, part)
  if part >= parts_per_range {
    a = median_around(items, a, part, before)
    b = median_around(items, b, part, before)
    c = median_around(items, c, part, before)
  }

  // Making all three comparisons is cheaper than branching on the first two.
  a_before_b = before(items[a], items[b])
  a_before_c = before(items[a], items[c])
  b_before_c = before(items[b], items[c])
  b_or_c = if a_before_b == b_before_c { b } else { c }
  if a_before_b == a_before_c { b_or_c } else { a }
}

// Swaps each item that `choose` would look at with one from anywhere in the slice, so that a
// pattern which led to one bad pivot is unlikely to lead to another.
pub fn shuffle_sample<T: Any>(edit items: [T]) {
  require items.size >= parts_per_range
  claim is_permutation(items, old items)
  claim never panics except ["deep recursion"]
  claim terminates

  // A fixed seed makes a sort repeatable. Data that's built to defeat it only gets heapsort.
  var rng = random.new(items.size)
  shuffle_around(edit items, items.size / 2, items.size, edit rng)
}

fn shuffle_around<T: Any>(edit items: [T], middle: Size, size: Size, edit rng: random.Rng) {
  require size >= parts_per_range, size / 2 <= middle, middle + (size + 1) / 2 <= items.size
  decreases size.bit_width()
  claim is_permutation(items, old items)

  part = size / parts_per_range
  for at in middles_of_parts(middle, part) {
    if part >= parts_per_range {
      shuffle_around(edit items, at, part, edit rng)
    } else {
      items.swap(at, rng.below(items.size))
    }
  }
}

fn middles_of_parts(middle: Size, part: Size) -> [Int; 3] {
  [middle - 3 * part, middle, middle + 3 * part]
}
