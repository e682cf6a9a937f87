// A pattern-defeating quicksort, after Orson Peters's, for any slice and a caller's comparison.
//
//     pdqsort.sort(edit flights, (a, b) => a.minutes < b.minutes)

pub module

import ./src/proofs/order { is_sound }
import ./src/plain/quicksort
import ./src/stable/stable { report }

// Sorts the items in place. `before(a, b)` returns true if `a` has to come before `b`, so compare
// with `<` or `>`. Items that tie may change places.
//
// It allocates nothing, and takes order n log n steps at worst, whatever `before` answers. Items
// that are already in order, either way, or that have only a few different keys, take close to
// linear time.
//
// If `before` is inconsistent, or fails, the items are left in some order, and all are still there.
pub fn sort<T: Any, E>(edit items: [T], before: fn(T, T) -> Bool fails E) fails E uses nothing {
  claim is_permutation(items, old items)
  claim if succeeds and is_sound(before) { items.sorted(before) }
  claim never panics except ["deep recursion"]
  claim terminates
  claim never allocates

  quicksort.sort(edit items, before)
}

// How many Ints of room `sort_stable` needs for this many items, whatever their type. That's 16
// bytes for each.
pub fn room_needed(count: Size) -> Int uses nothing {
  claim 0 <= 8 * result <= 16 * count

  2 * count
}

// The room that `sort_stable` was lent had fewer Ints than it `needed`.
pub data NotEnoughRoom { needed: Int }

NotEnoughRoom is Shown {
  fn text(self) -> LogLine { "a stable sort needs room for {@needed} Ints" }
}

// Sorts the items as `sort` does, except that items which tie stay in the order they were in. So
// for the largest first, compare with `>`, and don't reverse the result.
//
// It allocates nothing, and works in `room`, which needs at least `room_needed(items.size)` Ints.
// What those hold makes no difference, so one room can serve every sort. With too few, it fails
// before it compares anything.
//
// It takes order n log n steps at worst, whatever `before` answers. If `before` is inconsistent,
// the items are left in some order, and all are still there. If it fails, no item has moved.
//
// After the last comparison, `on_move(from, to)` is told the old and new row of each item whose row
// changes, in rising order of the new rows. If it fails, it's told no more, and no item has moved,
// not even those that it was told of. So only act on its reports once the sort has succeeded.
pub fn sort_stable<T: Any, E>(
  edit items: [T],
  edit room: [Int],
  before: fn(T, T) -> Bool fails E,
  on_move: fn(Int, Int) fails E = ignore_move,
) fails NotEnoughRoom | E uses nothing {
  claim is_permutation(items, old items)
  claim if succeeds and is_sound(before) {
    items.sorted(before) and keeps_ties(items, old items, before)
  }

  claim if fails { identical(items, old items) }
  claim (fails NotEnoughRoom) == (room.size < room_needed(items.size))
  claim if fails NotEnoughRoom { needed } { needed == room_needed(items.size) }
  claim never panics except ["deep recursion"]
  claim terminates
  claim never allocates

  // Each call of `report` is one of `on_move`. It's of a change of row, and of an item that hasn't
  // been reported yet, and the new rows rise.
  claim before report(from, to, _) {
    0 <= from < (old items).size and 0 <= to < (old items).size and from != to
  } except [before, on_move]

  claim before report(from, to, _) {
    report(from) never called and every report(_, earlier, _) returned _ { earlier < to }
  } except [before, on_move]

  // Each report is true, and a row that no report leads to still has its item, which wasn't
  // reported elsewhere either.
  claim if succeeds {
    every report(from, to, _) returned _ { identical(items[to], (old items)[from]) }
  } except [before, on_move]

  claim if succeeds {
    every row in 0..items.size {
      (report(to: row) called or identical(items[row], (old items)[row]))
        and (report(to: row) called) == (report(from: row) called)
    }
  } except [before, on_move]

  // The listener's failure is its last call, and fails the sort. With any other, it has no call.
  claim before report(_, _, _) { report never failed } except [before, on_move]
  claim if succeeds { report never failed } except [before, on_move]
  claim if fails { report failed or report never called } except [before, on_move]

  needed = room_needed(items.size)
  if room.size < needed { fail NotEnoughRoom { needed } }

  size = items.size
  stable.sort(edit items, edit room[..size], edit room[size..needed], before, on_move)
}

// The listener of a `sort_stable` that was given none.
pub fn ignore_move(_from: Int, _to: Int) uses nothing {}
