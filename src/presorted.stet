// Finishes a range in linear time if it's in order, or in reverse order, apart from a few strays.
//
// Splitting doesn't get rid of strays, since each one that crosses the pivot changes places with an
// item that was in order. So we take them out, sort them, and merge them back in.

import ./heapsort

const sample_size = 8

// How many strays a range may have. It's about the square root of the size, because merging k of
// them in place takes order k^2 moves.
pub fn max_strays(size: Size) -> Int { 1 << (size.bit_width() / 2) }

// Sorts the items and returns true, or else returns false after at most one pass, which may have
// moved some.
pub fn try_finish<T: Any, E>(edit items: [T], before: fn(T, T) -> Bool fails E) -> Bool fails E {
  require items.size >= 2 * sample_size

  if not sample_is_in_order(items, before) {
    if not sample_is_in_order(items, (a, b) => before(b, a)) { return false }
    items.reverse()
  }

  kept = move_strays_to_end(edit items, before) else return false
  heapsort.sort(edit items[kept..], before)
  merge_strays(edit items, kept, before)
  true
}

// The sample is evenly spread, but avoids the ends, where strays are most likely.
fn sample_is_in_order<T: Any, E>(items: [T], before: fn(T, T) -> Bool fails E) -> Bool fails E {
  step = items.size / sample_size
  for i in 1..sample_size {
    at = i * step + step / 2
    if before(items[at], items[at - step]) { return false }
  }

  true
}

// Leaves a sorted run at the front and returns its size, or none if there are too many strays.
fn move_strays_to_end<T: Any, E>(edit items: [T], before: fn(T, T) -> Bool fails E) -> Size?
    fails E {
  limit = max_strays(items.size)

  // The run is items[..kept], and the strays so far are items[kept..next].
  var kept = 0
  for next in 0..items.size {
    if kept > 0 and before(items[next], items[kept - 1]) {
      // We can't tell which of the two is out of place, so both count as strays.
      kept -= 1
      if next + 1 - kept > limit { return none }
    } else {
      if kept < next { items.swap(kept, next) }
      kept += 1
    }
  }

  kept
}

// Merges the sorted strays in items[kept..] into the sorted run before them. They travel down it
// as a group, and leave their last one behind at each stop.
fn merge_strays<T: Any, E>(edit items: [T], kept: Size, before: fn(T, T) -> Bool fails E) fails E {
  var start = kept
  for count in reverse 1..=items.size - kept {
    end = start + count
    start = items[..start].partition_point(item => not before(items[end - 1], item))
    items[start..end].rotate_right(count)
  }
}
