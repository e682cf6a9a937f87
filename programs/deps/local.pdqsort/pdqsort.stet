// A pattern-defeating quicksort, after Orson Peters's, for any slice and a caller's comparison.
//
//     pdqsort.sort(edit flights, (a, b) => a.minutes < b.minutes)

pub module

import ./src/order { is_sound }
import ./src/quicksort

// Sorts the items in place. `before(a, b)` returns true if `a` has to come before `b`, so compare
// with `<` or `>`. Items that tie may change places.
//
// It allocates nothing, and takes order n log n steps at worst, whatever `before` answers. Items
// that are already in order, either way, or that have only a few different keys, take close to
// linear time.
//
// If `before` is inconsistent, or fails, the items are left in some order, and all are still there.
pub fn sort<T: Any, E>(edit items: [T], before: fn(T, T) -> Bool fails E) fails E uses nothing {
  claim is_permutation(items, old items)
  claim if succeeds and is_sound(before) { items.sorted(before) }
  claim never panics except ["deep recursion"]
  claim terminates
  claim never allocates

  quicksort.sort(edit items, before)
}
