// Finishes a range in close to linear time if it's in order, or in reverse order, apart from a few
// strays.
//
// Splitting doesn't get rid of strays, since each one that crosses the pivot changes places with an
// item that was in order. So we take them out, sort them, and merge them back in. strays.stet says
// how many are too many.

part proofs/presorted

import ./merge
import ../proofs/order { is_sound }
import ./quicksort
import ./strays { Allowance }

const sample_size = 8

// How many items ahead a pass prefetches. A prefetch that's out of range does no harm.
const lookahead = 96

// Once a run is long, it's checked a window at a time, each as several streams.
const streams = 8
const stream_size = 1024
const window = streams * stream_size
const long_run = 4 * window

// Sorts the items and returns true, or else returns false after at most one pass, which may have
// moved some.
pub fn try_finish<T: Any, E>(edit items: [T], before: fn(T, T) -> Bool fails E) -> Bool fails E {
  require items.size >= 2 * sample_size
  decreases quicksort.depth(items.size) - 1
  claim is_permutation(items, old items)
  claim if succeeds and result and is_sound(before) { items.sorted(before) }
  claim never panics except ["deep recursion"]
  claim terminates

  may_rise = looks_sorted(items, before)
  may_fall = looks_sorted(items, (a, b) => before(b, a))
  if not may_rise and not may_fall { return false }

  // A sample of ties is in order both ways, and then only the ends can tell.
  is_falling = may_fall and (not may_rise or ends_fall(items, before))
  checked = if is_falling { reverse_and_check(edit items, before) } else { 0 }

  var allowance = Allowance.new(items.size, is_direction_guessed: may_rise and may_fall)
  kept = move_strays_to_end(edit items, checked, edit allowance, before) else return false
  quicksort.sort_without_buckets(edit items[kept..], before)
  merge.merge(edit items, kept, before)
  true
}

// The two samples share no item, so one stray can't spoil both. They avoid the ends, where strays
// are most likely.
fn looks_sorted<T: Any, E>(items: [T], before: fn(T, T) -> Bool fails E) -> Bool fails E {
  require items.size >= 2 * sample_size

  step = items.size / sample_size
  sample_is_in_order(items, step / 2, before) or sample_is_in_order(items, step / 4, before)
}

// The sample is evenly spread, from the item at `first`.
fn sample_is_in_order<T: Any, E>(items: [T], first: Size, before: fn(T, T) -> Bool fails E) -> Bool
    fails E {
  require first < items.size / sample_size

  step = items.size / sample_size
  for i in 1..sample_size {
    at = first + i * step
    if before(items[at], items[at - step]) { return false }
  }

  true
}

// Whether the last items come before the first. Three pairs vote, so that one stray can't decide.
fn ends_fall<T: Any, E>(items: [T], before: fn(T, T) -> Bool fails E) -> Bool fails E {
  require items.size >= 3

  var votes = 0
  for i in 0..3 { votes += Int(before(items[items.size - 1 - i], items[i])) }
  votes >= 2
}

// Reverses the items, and returns how many at each end are then known to be in order. Checking them
// while they're in the cache saves a second pass over memory.
fn reverse_and_check<T: Any, E>(edit items: [T], before: fn(T, T) -> Bool fails E) -> Size fails E {
  claim is_permutation(items, old items)
  claim if succeeds { has_sorted_ends(items, result, before) }
  claim if succeeds { 2 * result <= items.size }

  half = items.size / 2
  for low in 0..half {
    invariant every k in 0..items.size {
      identical(
        items[k],
        (old items)[if low <= k < items.size - low { k } else { items.size - 1 - k }],
      )
    }

    invariant has_falling_ends(old items, low, before)

    high = items.size - 1 - low
    items.prefetch(low + lookahead)
    items.prefetch(high - lookahead)
    if before(items[low], items[low + 1]) or before(items[high - 1], items[high]) {
      items[low..high + 1].reverse()
      return low
    }

    items.swap(low, high)
  }

  half
}

// Leaves a sorted run at the front and returns its size, or none if there are too many strays. The
// first and the last `checked` items are known to be in order.
fn move_strays_to_end<T: Any, E>(
  edit items: [T],
  checked: Size,
  edit allowance: Allowance,
  before: fn(T, T) -> Bool fails E,
) -> Size? fails E {
  require 2 * checked <= items.size
  claim is_permutation(items, old items)
  spec is_ready = has_sorted_ends(old items, checked, before)
  claim if succeeds and is_ready and result is some(size) { never_falls(items, 0, size, before) }
  claim if succeeds and result is some(size) { size <= items.size <= size + old allowance.limit }
  claim never panics
  claim terminates

  // The run is items[..kept], and the strays so far are items[kept..next].
  var kept = checked, next = checked
  while next < items.size {
    invariant is_permutation(items, old items)
    invariant 0 <= kept <= next <= items.size, next - kept <= allowance.limit
    invariant every k in next..items.size { identical(items[k], (old items)[k]) }

    // Taking out a stray shortens the run, and what joins it is in order.
    invariant if is_ready { never_falls(items, 0, kept, before) }
    decreases items.size - next

    if kept > 0 and before(items[next], items[kept - 1]) {
      // We can't tell which of the two is out of place, so both count as strays.
      (kept, next) = (kept - 1, next + 1)
      if not allowance.covers(items, count: next - kept, seen: next, before) { return none }
      continue
    }

    // What follows in order joins the run, up to the checked items or else all of those.
    unchecked_end = items.size - checked
    var end = items.size
    if next < unchecked_end { end = next + run_size(items[next..unchecked_end], before) }
    spec unmoved = items
    if kept < next {
      for i in 0..end - next {
        invariant every k in 0..kept + i {
          identical(items[k], unmoved[if k < kept { k } else { k - kept + next }])
        }

        invariant every k in next + i..items.size { identical(items[k], unmoved[k]) }

        items.swap(kept + i, next + i)
      }
    }

    (kept, next) = (kept + end - next, end)
  }

  kept
}

// Returns how many items at the front are in order.
fn run_size<T: Any, E>(items: [T], before: fn(T, T) -> Bool fails E) -> Size fails E {
  claim if succeeds { never_falls(items, 0, result, before) }
  claim if succeeds { min(1, items.size) <= result <= items.size }
  claim never panics
  claim terminates

  // A window that isn't in order is checked twice, so only a run that's long already uses them.
  var size = short_run_size(items.first_items(long_run), before)
  if size < long_run { return size }

  while size + window <= items.size and is_in_order(items[size - 1..size + window], before) {
    size += window
  }

  size - 1 + short_run_size(items[size - 1..], before)
}

fn short_run_size<T: Any, E>(items: [T], before: fn(T, T) -> Bool fails E) -> Size fails E {
  claim if succeeds { never_falls(items, 0, result, before) }
  claim if succeeds { min(1, items.size) <= result <= items.size }

  for next in 1..items.size {
    items.prefetch(next + lookahead)
    if before(items[next], items[next - 1]) { return next }
  }

  items.size
}

// Goes through several stretches side by side, which fetches more from memory at once. Unlike a
// prefetch, that also speeds up whatever the comparison looks up.
fn is_in_order<T: Any, E>(items: [T], before: fn(T, T) -> Bool fails E) -> Bool fails E {
  require items.size == window + 1
  claim if succeeds and result { never_falls(items, 0, items.size, before) }

  for at in 0..stream_size {
    invariant is_checked_to(items, at, 0, before)

    for stream in 0..streams {
      next = stream * stream_size + at + 1
      if before(items[next], items[next - 1]) { return false }
    }
  }

  true
}
