// An in-place sort for any slice, with a caller's comparison.

pub module

import ./src/heapsort
import ./src/insertion

// A range of up to this many items goes to insertion sort.
const max_short_size = 16

// Sorts the items in place. `before(a, b)` returns true if `a` has to come before `b`, so compare
// with `<` or `>`. Items that tie may change places.
//
// If `before` is inconsistent, or fails, the items are left in some order, and all are still there.
pub fn sort<T: Any, E>(edit items: [T], before: fn(T, T) -> Bool fails E) fails E {
  tested claim is_permutation(items, old items)

  if items.size <= max_short_size { return insertion.sort(edit items, before) }
  heapsort.sort(edit items, before)
}
