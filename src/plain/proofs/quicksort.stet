// Why sorting the ranges that are left sorts the whole.

part of quicksort

import ../../proofs/order { is_pivot, moves_within }

// Whether the items that come before the one at `middle` are exactly those on its left.
spec fn is_split_at<T: Any>(items: [T], middle: Size, before: fn(T, T) -> Bool) -> Bool {
  middle < items.size and every at in 0..items.size {
    at == middle or before(items[at], items[middle]) == (at < middle)
  }
}

// Whether the items that the first one comes before are exactly those from `ties` on.
spec fn are_ties_gathered<T: Any>(items: [T], ties: Size, before: fn(T, T) -> Bool) -> Bool {
  every at in 1..items.size { before(items[0], items[at]) == (at >= ties) }
}

spec fn Range.is_sorted_in<T: Any>(self, items: [T], before: fn(T, T) -> Bool) -> Bool {
  @end <= items.size and every i in @start..@end {
    every j in @start..i { not before(items[i], items[j]) }
  }
}

// Whether what `follows_pivot` says is true.
spec fn Range.keeps_floor<T: Any>(self, items: [T], before: fn(T, T) -> Bool) -> Bool {
  @end <= items.size
    and (not @follows_pivot or every k in @start..@end { not before(items[k], items[@start - 1]) })
}

// Whether this is the only part of `whole` that's still to be sorted.
spec fn Range.is_rest_of<T: Any>(self, whole: Range, items: [T], before: fn(T, T) -> Bool) -> Bool {
  whole.start <= @start
    and @end <= whole.end <= items.size
    and @keeps_floor(items, before)
    and every i in whole.start..whole.end {
      every j in whole.start..i { (@start <= j and i < @end) or not before(items[i], items[j]) }
    }
}

// The same, but of the two parts of this range that are on either side of `middle`.
spec fn Range.has_sides<T: Any>(
  self,
  whole: Range,
  items: [T],
  middle: Int,
  before: fn(T, T) -> Bool,
) -> Bool {
  @is_rest_of(whole, items, before) and @start <= middle < @end and every i in middle..@end {
    every j in @start..=middle { i == j or not before(items[i], items[j]) }
  }
}

proof fn stays_rest<T: Any>(
  was: [T],
  now: [T],
  range: Range,
  whole: Range,
  before: fn(T, T) -> Bool,
) {
  require range.is_rest_of(whole, was, before)
  require is_permutation(now, was), is_same_except(was, now, range.start, range.end)
  claim range.is_rest_of(whole, now, before)

  moves_within(was, now, range.start, range.end)
}

proof fn ties_are_done<T: Any>(
  was: [T],
  now: [T],
  range: Range,
  whole: Range,
  ties: Size,
  before: fn(T, T) -> Bool,
) {
  require is_sound(before),
    range.is_rest_of(whole, was, before),
    range.follows_pivot,
    0 < ties <= range.size()
  require is_permutation(now, was), is_same_except(was, now, range.start, range.end)
  require not before(now[range.start - 1], now[range.start])
  require are_ties_gathered(now[range.start..range.end], ties, before)
  claim Range { ..range, start: range.start + ties, follows_pivot: false }.is_rest_of(
    whole, now, before,
  )

  stays_rest(was, now, range, whole, before)
}

proof fn split_makes_sides<T: Any>(
  was: [T],
  now: [T],
  range: Range,
  whole: Range,
  middle: Size,
  before: fn(T, T) -> Bool,
) {
  require is_sound(before), range.is_rest_of(whole, was, before), range.start <= middle
  require is_permutation(now, was), is_same_except(was, now, range.start, range.end)
  require is_split_at(now[range.start..range.end], middle - range.start, before)
  claim range.has_sides(whole, now, middle, before)

  stays_rest(was, now, range, whole, before)
}

proof fn keeps_sides<T: Any>(
  was: [T],
  now: [T],
  side: Range,
  range: Range,
  whole: Range,
  middle: Size,
  before: fn(T, T) -> Bool,
) {
  require range.has_sides(whole, was, middle, before)
  require (side.start, side.end) == (range.start, middle)
    or (side.start, side.end) == (middle + 1, range.end)
  require is_permutation(now, was), is_same_except(was, now, side.start, side.end)
  claim range.has_sides(whole, now, middle, before)

  moves_within(was, now, side.start, side.end)
}

// Whether the buckets are in order, and the first few of them are `done`.
spec fn has_buckets<T: Any>(
  items: [T],
  starts: [Size],
  done: Int,
  before: fn(T, T) -> Bool,
) -> Bool {
  (every b in 1..starts.size { is_pivot(items, starts[b] - 1, before) })
    and every i in 0..min(items.size, starts.get(done) else items.size) {
      every j in 0..i { not before(items[i], items[j]) }
    }
}

proof fn bucket_is_done<T: Any>(
  was: [T],
  now: [T],
  range: Range,
  part: Range,
  starts: [Size],
  bucket: Size,
  before: fn(T, T) -> Bool,
) {
  require is_sound(before),
    range.end <= was.size,
    are_starts(starts, range.size()),
    bucket < starts.size
  require part.start == range.start + starts[bucket]
  require part.end
    == if bucket + 1 < starts.size { range.start + starts[bucket + 1] - 1 } else { range.end }
  require is_permutation(now, was),
    is_same_except(was, now, part.start, part.end),
    part.is_sorted_in(now, before)
  require has_buckets(was[range.start..range.end], starts, bucket, before)
  claim has_buckets(now[range.start..range.end], starts, bucket + 1, before)

  moves_within(was, now, part.start, part.end)
}
