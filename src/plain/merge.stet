// Merges a short sorted run, the strays, into the long one before it, in place.
//
// The strays travel down the long run together, and leave their last one behind at each stop. That
// takes order k^2 swaps for k of them. So if they're many, they leave a whole group at each stop,
// which is then merged into its own stretch of the run.

part proofs/merge

import ../proofs/order { is_sound }

// How many items ahead a pass prefetches. A prefetch that's out of range does no harm.
const lookahead = 64

// Merges the sorted strays in items[kept..] into the sorted run before them.
pub fn merge<T: Any, E>(edit items: [T], kept: Size, before: fn(T, T) -> Bool fails E) fails E {
  require kept <= items.size
  decreases (items.size - kept).bit_width()
  claim is_permutation(items, old items)
  spec is_ready =
    is_sound(before) and (old items)[..kept].sorted(before) and (old items)[kept..].sorted(before)
  claim if succeeds and is_ready { items.sorted(before) }
  claim never panics except ["deep recursion"]
  claim terminates

  // What's left to merge is items[..start], and the `count` strays after it.
  var start = kept, count = items.size - kept
  while start > 0 and count > 0 {
    invariant is_permutation(items, old items), 0 <= start, 0 <= count, start + count <= items.size
    invariant if is_ready { are_two_runs(items, start, start + count, before) }

    end = start + count
    staying = group_size(count, end)
    moving = if staying == 1 { count } else { count - staying }
    last = start + moving - 1
    stop = items[..start].partition_point(item => not before(items[last], item))
    spec unrolled = items
    roll_to_front(edit items[stop..last + 1], moving)
    spec rolled = items
    proof if is_ready {
      rolling_splits(unrolled, rolled, stop, start, moving, end, before)
    }

    if staying > 1 { merge(edit items[stop + moving..end], start - stop, before) }
    proof if is_ready and staying > 1 {
      group_is_done(rolled, items, stop, stop + moving, end, before)
    }

    (start, count) = (stop, count - staying)
  }
}

// How many of `count` strays to leave at the next stop, if there are `size` items in all. Each stop
// costs a swap for every stray, so there can be about size / count stops for the price of a pass.
fn group_size(count: Size, size: Size) -> Size {
  require 0 < count <= size
  claim result == 1 or 1 < result <= count / 2

  affordable_stops = 2 * (size / count)
  if count <= affordable_stops { 1 } else { count / max(2, min(affordable_stops, count.isqrt())) }
}

// Moves the last `count` items to the front, in one pass over the others.
fn roll_to_front<T: Any>(edit items: [T], count: Size) {
  require 0 < count <= items.size
  claim is_permutation(items, old items)
  claim is_rolled(old items, items, 0, items.size - count, count)

  distance = items.size - count
  for at in reverse 0..distance {
    invariant every k in 0..items.size {
      identical(
        items[k],
        (old items)[
          if k < at {
            k
          } else if k < at + count {
            distance + wrapped(k - at - (distance - at) % count, count)
          } else {
            k - count
          }
        ],
      )
    }

    items.prefetch(at - lookahead)
    items.swap(at, at + count)
  }

  // Each swap moved the group's last item to its front.
  items[..count].rotate_left(distance % count)
}
