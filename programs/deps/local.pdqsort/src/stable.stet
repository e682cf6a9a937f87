// The stable sort. It sorts a list of the items' positions, and only moves the items once the last
// comparison has been made, so a failure leaves them where they were.
//
// It's a quicksort whose splits keep each side's order, so that a key's ties stay together and are
// finished in one pass. Merging takes over where that's quicker, or where the splits go badly.

import ./arrange { arrange }
import ./pivot
import ./runs

// A range of up to this many positions goes to insertion sort.
const max_short = 16

// How many more splits a range may have.
type Chances = Int where 0 <= it < 64

// What `order` and `spare` hold makes no difference, as each Int is written before it's read.
pub fn sort<T: Any, E>(
  edit items: [T],
  edit order: [Int],
  edit spare: [Int],
  before: fn(T, T) -> Bool fails E,
) fails E {
  require order.size == items.size, spare.size == items.size

  for at in 0..order.size { order[at] = at }
  sort_positions(items, edit order, edit spare, order.size.bit_width(), before)
  arrange(edit items, order, edit spare)
}

// Sorts rising positions by their items, and keeps those that tie rising. Each split costs a
// chance, and a range that has too few is sorted by merging.
fn sort_positions<T: Any, E>(
  items: [T],
  edit order: [Int],
  edit spare: [Int],
  chances: Chances,
  before: fn(T, T) -> Bool fails E,
) fails E {
  require order.size <= spare.size

  size = order.size
  if size <= max_short { return insert_each(items, edit order, before) }

  run = runs.find_long(items, edit order, edit spare, before)
  if run == size { return }

  if run is none and chances >= 2 {
    (low, high) = split(items, edit order, edit spare, before)

    // A lopsided split costs two, so that hostile keys waste less time. It still takes a key off
    // the long side, so a column of a few values is finished before its chances are.
    is_lopsided = max(low, size - high) > size - size / 8
    fewer = chances - 1 - Int(is_lopsided)
    sort_positions(items, edit order[..low], edit spare, fewer, before)
    sort_positions(items, edit order[high..], edit spare, fewer, before)
    return
  }

  middle = run else size / 2
  if run is none {
    sort_positions(items, edit order[..middle], edit spare, chances, before)
  }

  sort_positions(items, edit order[middle..], edit spare, chances, before)
  runs.merge(items, edit order, middle, edit spare, before)
}

// Splits the positions around a pivot, and returns (low, high). What's left is to sort order[..low]
// and order[high..], as any positions between those tie with the pivot.
fn split<T: Any, E>(
  items: [T],
  edit order: [Int],
  edit spare: [Int],
  before: fn(T, T) -> Bool fails E,
) -> (Size, Size) fails E {
  require max_short < order.size <= spare.size

  chosen = items[order[pivot.choose(order, (a, b) => before(items[a], items[b]))]]
  low = partition(items, edit order, edit spare, item => before(item, chosen))
  if low >= order.size / 8 { return (low, low) }

  // So few come before the pivot that its key is probably a common one.
  ties = partition(items, edit order[low..], edit spare, item => not before(chosen, item))
  (low, low + ties)
}

// Moves the positions whose items go left to the front, and returns how many they are. Each side
// keeps its order.
fn partition<T: Any, E>(
  items: [T],
  edit order: [Int],
  edit spare: [Int],
  goes_left: fn(T) -> Bool fails E,
) -> Size fails E {
  require order.size <= spare.size

  var lefts = 0
  for at in 0..order.size {
    runs.prefetch_ahead(items, order, at)
    position = order[at]
    is_left = goes_left(items[position])

    // Writing it on both sides saves a branch. On the wrong one, it's later overwritten.
    order[lefts] = position
    spare[at - lefts] = position
    lefts += Int(is_left)
  }

  order[lefts..].copy_from(spare[..order.size - lefts])
  lefts
}

fn insert_each<T: Any, E>(items: [T], edit order: [Int], before: fn(T, T) -> Bool fails E) fails E {
  for next in 1..order.size {
    var at = next
    while at > 0 and before(items[order[at]], items[order[at - 1]]) {
      order.swap(at - 1, at)
      at -= 1
    }
  }
}
