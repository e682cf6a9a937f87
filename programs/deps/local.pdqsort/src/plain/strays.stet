// When the plain sort gives up on strays, which are the items that keep a range from being sorted.
//
// presorted.stet takes them out in one pass, and these are its limits. Each item that's out of
// place makes about two strays, as it takes a neighbor with it. Changing a limit can't make a sort
// wrong, but it changes the comparisons that are made, and so the order of ties.

// How far one pass over a range may go.
pub type Allowance {
  pub readonly limit: Size,

  // Once the middle has looked sorted, it isn't sampled again.
  has_sorted_middle: Bool = false,
}

// The direction is guessed if the range's sample was in order both ways, so that its ends voted.
pub fn Allowance.new(size: Size, is_direction_guessed: Bool) -> Allowance {
  Allowance { limit: full_limit(size, is_direction_guessed) }
}

// Whether a pass should go on, now that it has `count` strays among the first `seen` items.
pub inline fn Allowance.covers<T: Any, E>(
  edit self,
  items: [T],
  count: Int,
  seen: Size,
  before: fn(T, T) -> Bool fails E,
) -> Bool fails E {
  // If that's too many for so early in the range, they may all be at the front, as late entries are
  // once a falling range has been reversed. The middle is then in order.
  if count > running_limit(items.size, seen) and not @has_sorted_middle {
    if not middle_looks_sorted(items, before) { return false }
    @has_sorted_middle = true
  }

  count <= @limit
}

// How many strays a pass accepts with no other sign of order. It starts low, so that little time
// goes on a range that only looked sorted, and rises as more of the range turns out to be.
fn running_limit(size: Size, seen: Size) -> Int { 4 + size / 64 + seen / 8 }

// The most strays that a pass accepts anywhere, since each has to be sorted and merged back in.
// It's usually what the running limit reaches at the end, with about 7% of the items out of place.
//
// But late entries can mislead a guess at the direction. The eighth of the range that's outside the
// sample then goes the wrong way, and each item there can make two strays.
fn full_limit(size: Size, is_direction_guessed: Bool) -> Int {
  if is_direction_guessed { 4 + size / 4 } else { running_limit(size, seen: size) }
}

// Whether the sides of a split are worth a pass, given how many pairs of items crossed the pivot.
//
// A range that's nearly sorted has few crossings, and each leaves two items out of place. So the
// sides are only tried if those are fewer than a pass over the whole range accepts at its start.
// That spares shuffled keys from being sampled again after every split.
pub fn are_few_after_split(size: Size, crossings: Size) -> Bool {
  2 * crossings < running_limit(size, seen: 0)
}

// Samples the third quarter at gaps that grow, so that disorder shows whether it's fine or coarse.
fn middle_looks_sorted<T: Any, E>(items: [T], before: fn(T, T) -> Bool fails E) -> Bool fails E {
  quarter = items[items.size / 2..][..items.size / 4]
  var last = 0, at = 1
  while at < quarter.size {
    if before(quarter[at], quarter[last]) { return false }
    (last, at) = (at, at + 1 + at / 4)
  }

  true
}
