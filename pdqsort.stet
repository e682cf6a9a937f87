// An in-place sort for any slice, with a caller's comparison.

pub module

import ./src/quicksort

// Sorts the items in place. `before(a, b)` returns true if `a` has to come before `b`, so compare
// with `<` or `>`. Items that tie may change places.
//
// If `before` is inconsistent, or fails, the items are left in some order, and all are still there.
pub fn sort<T: Any, E>(edit items: [T], before: fn(T, T) -> Bool fails E) fails E {
  tested claim is_permutation(items, old items)

  quicksort.sort(edit items, before)
}
