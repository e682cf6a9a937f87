// Why merging two sorted runs gives one.

part of merge

import ../../proofs/order { is_same_except, moves_within }

// Whether all that's left to do is to merge items[..start] with items[start..end].
spec fn are_two_runs<T: Any>(items: [T], start: Int, end: Int, before: fn(T, T) -> Bool) -> Bool {
  every i in 0..items.size {
    every j in 0..i { j < start <= i < end or not before(items[i], items[j]) }
  }
}

// Whether the `count` items at `start` have moved down to `stop`, past those in between.
spec fn is_rolled<T: Any>(was: [T], now: [T], stop: Int, start: Int, count: Int) -> Bool {
  0 <= stop <= start
    and 0 <= count
    and start + count <= was.size
    and is_same_except(was, now, stop, start + count)
    and (every k in stop..stop + count { identical(now[k], was[k + start - stop]) })
    and every k in stop + count..start + count { identical(now[k], was[k - count]) }
}

spec fn wrapped(place: Int, count: Int) -> Int {
  if place < 0 { place + count } else { place }
}

// The last stray that moved is now in its final place, with two runs on each side of it.
proof fn rolling_splits<T: Any>(
  was: [T],
  now: [T],
  stop: Size,
  start: Size,
  moving: Size,
  end: Size,
  before: fn(T, T) -> Bool,
) {
  require is_sound(before), stop <= start < start + moving <= end <= was.size
  require are_two_runs(was, start, end, before), is_rolled(was, now, stop, start, moving)

  spec last = was[start + moving - 1]

  require stop == 0 or not before(last, was[stop - 1])
  require stop == start or before(last, was[stop])

  claim every i in 0..now.size {
    every j in 0..i {
      j < stop <= i < stop + moving - 1
        or stop + moving <= j < start + moving <= i < end
        or not before(now[i], now[j])
    }
  }
}

proof fn group_is_done<T: Any>(
  was: [T],
  now: [T],
  stop: Size,
  group: Size,
  end: Size,
  before: fn(T, T) -> Bool,
) {
  require stop <= group <= end <= was.size,
    is_permutation(now, was),
    is_same_except(was, now, group, end)
  require now[group..end].sorted(before)
  require every i in 0..was.size {
    every j in 0..i {
      j < stop <= i < group or (group <= j and i < end) or not before(was[i], was[j])
    }
  }

  claim are_two_runs(now, stop, group, before)

  moves_within(was, now, group, end)
}
