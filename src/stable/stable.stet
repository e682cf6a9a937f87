// The stable sort. It sorts a list of the items' positions, and only moves the items once the last
// comparison and report have been made, so a failure leaves them where they were.
//
// It's a quicksort whose splits keep each side's order, so that a key's ties stay together and are
// finished in one pass. Merging takes over where that's quicker, or where the splits go badly.

// These are parts so that each function with a `proved require` is private. If another module could
// call one, every user's release would have to repeat the proofs behind it.
part arrange, reports, runs
part proofs/arrange, proofs/stable

import random
import ../proofs/arrangements { is_arrangement, misplaced, sending_places_one }
import ../proofs/order { is_sound }
import ./proofs/positions { are_ahead, are_below, are_earlier, is_ahead, is_rising, is_run }

// A range of up to this many positions goes to insertion sort.
const max_short = 16

// How many more splits a range may have.
type Chances = Int where 0 <= it < 64

// What `order` and `spare` hold makes no difference, as each Int is written before it's read.
pub fn sort<T: Any, E>(
  edit items: [T],
  edit order: [Int],
  edit spare: [Int],
  before: fn(T, T) -> Bool fails E,
  on_move: fn(Int, Int) fails E,
) fails E {
  require order.size == items.size, spare.size == items.size
  claim is_permutation(items, old items)
  claim if fails { identical(items, old items) }
  claim if succeeds and is_sound(before) {
    items.sorted(before) and keeps_ties(items, old items, before)
  }

  claim never panics except ["deep recursion"]
  claim terminates

  for at in 0..order.size { order[at] = at }
  prove order == range_list(0, items.size)
  sort_positions(items, edit order, edit spare, order.size.bit_width(), before)

  // The listener can't see the items, so it's told first, and its failure has nothing to undo.
  report_moves(order, on_move)
  arrange(edit items, order, edit spare)
  proof if is_sound(before) { keeps_ties_by_indexes(items, old items, order, before) }
}

// Sorts rising positions by their items, and keeps those that tie rising. Each split costs a
// chance, and a range that has too few is sorted by merging.
fn sort_positions<T: Any, E>(
  items: [T],
  edit order: [Int],
  edit spare: [Int],
  chances: Chances,
  before: fn(T, T) -> Bool fails E,
) fails E {
  require order.size <= spare.size
  proved require are_below(order, items.size)
  decreases chances + max(order.size - 1, 0).bit_width()
  spec is_ready = is_sound(before) and is_rising(old order)
  claim if succeeds { is_permutation(order, old order) }
  claim if succeeds and is_ready { is_run(items, order, before) }
  claim never panics except ["deep recursion"]
  claim terminates

  size = order.size
  if size <= max_short { return insert_each(items, edit order, before) }

  run = find_long_run(items, edit order, edit spare, before)
  if run == size { return }

  if run is none and chances >= 2 {
    (low, high) = split(items, edit order, edit spare, before)

    // A lopsided split costs two, so that hostile keys waste less time. It still takes a key off
    // the long side, so a column of a few values is finished before its chances are.
    is_lopsided = max(low, size - high) > size - size / 8
    fewer = chances - 1 - Int(is_lopsided)
    sort_positions(items, edit order[..low], edit spare, fewer, before)
    sort_positions(items, edit order[high..], edit spare, fewer, before)
    return
  }

  middle = run else size / 2
  if run is none {
    sort_positions(items, edit order[..middle], edit spare, chances, before)
  }

  sort_positions(items, edit order[middle..], edit spare, chances, before)
  merge_runs(items, edit order, middle, edit spare, before)
}

// Splits the positions around a pivot, and returns (low, high). What's left is to sort order[..low]
// and order[high..], as any positions between those tie with the pivot.
fn split<T: Any, E>(
  items: [T],
  edit order: [Int],
  edit spare: [Int],
  before: fn(T, T) -> Bool fails E,
) -> (Size, Size) fails E {
  require max_short < order.size <= spare.size
  proved require are_below(order, items.size)
  claim if succeeds {
    result.0 <= result.1 <= order.size and is_permutation(order, old order)
  }

  claim if succeeds and is_sound(before) and is_rising(old order) {
    is_rising(order[..result.0])
      and is_rising(order[result.1..])
      and is_split(items, order, result.0, result.1, before)
  }

  claim never panics
  claim terminates

  chosen = items[choose_pivot(items, order, edit spare, before)]
  low = partition(items, edit order, edit spare, item => before(item, chosen))
  if low >= order.size / 8 { return (low, low) }

  // So few come before the pivot that its key is probably a common one.
  ties = partition(items, edit order[low..], edit spare, item => not before(chosen, item))
  (low, low + ties)
}

// Returns the position of the median of an evenly spread sample, of about log2 n items.
fn choose_pivot<T: Any, E>(
  items: [T],
  order: [Int],
  edit spare: [Int],
  before: fn(T, T) -> Bool fails E,
) -> Int fails E {
  require max_short < order.size <= spare.size
  proved require are_below(order, items.size)
  claim if succeeds { 0 <= result < items.size }
  claim never panics
  claim terminates

  count = order.size.bit_width() | 1
  step = sample_step(order.size / count)
  first = (order.size - (count - 1) * step) / 2
  for k in 0..count { spare[k] = order[first + k * step] }

  insert_each(items, edit spare[..count], before)
  spare[count / 2]
}

// Returns a drawn prime that's close to `widest`, and no greater.
//
// If keys come in rotation, so do those on each side of a split, and a step that kept time with
// them would give bad pivots at every level. A prime step meets each key of a shorter rotation
// before it meets any twice. A drawn one seldom keeps time with a longer rotation for two levels.
fn sample_step(widest: Size) -> Size {
  require widest >= 2
  claim 2 <= result <= widest

  // A fixed seed makes a sort repeatable.
  var rng = random.new(widest), step = widest - rng.below(widest / 8 + 1)
  while step > 2 and not is_prime(step) { step -= 1 }
  step
}

fn is_prime(number: Size) -> Bool {
  number >= 2 and every factor in 2..=number.isqrt() { number % factor != 0 }
}

// Moves the positions whose items go left to the front, and returns how many they are. Each side
// keeps its order.
fn partition<T: Any, E>(
  items: [T],
  edit order: [Int],
  edit spare: [Int],
  goes_left: fn(T) -> Bool fails E,
) -> Size fails E {
  require order.size <= spare.size
  proved require are_below(order, items.size)
  claim if succeeds { result <= order.size and is_permutation(order, old order) }
  claim if succeeds { are_below(order, items.size) }
  claim if succeeds {
    every k in 0..order.size { goes_left(items[order[k]]) == (k < result) }
  }

  claim if succeeds and is_rising(old order) {
    is_rising(order[..result]) and is_rising(order[result..])
  }

  claim never panics
  claim terminates

  var lefts = 0
  for at in 0..order.size {
    invariant 0 <= lefts <= at, order[at..] == (old order)[at..]
    invariant is_permutation(order[..lefts] + spare[..at - lefts], (old order)[..at])
    invariant are_below(order, items.size), are_below(spare[..at - lefts], items.size)

    // Those that go left gather at the front of `order`, and the others in `spare`.
    invariant every k in 0..lefts { goes_left(items[order[k]]) }
    invariant every k in 0..at - lefts { not goes_left(items[spare[k]]) }

    // Each side keeps rising, as all of it came before the positions that are still to be read.
    invariant if is_rising(old order) {
      is_rising(order[..lefts])
        and are_earlier(order[..lefts], (old order)[at..])
        and is_rising(spare[..at - lefts])
        and are_earlier(spare[..at - lefts], (old order)[at..])
    }

    prefetch_ahead(items, order, at)
    position = order[at]
    is_left = goes_left(items[position])

    spec kept = order[..lefts]
    spec spared = spare[..at - lefts]

    // Writing it on both sides saves a branch. On the wrong one, it's later overwritten.
    order[lefts] = position
    spare[at - lefts] = position
    lefts += Int(is_left)
    prove order[..lefts] == if is_left { kept + [position] } else { kept }
    prove spare[..at + 1 - lefts] == if is_left { spared } else { spared + [position] }
    prove (old order)[..at + 1] == (old order)[..at] + [position]
  }

  order[lefts..].copy_from(spare[..order.size - lefts])
  lefts
}

fn insert_each<T: Any, E>(items: [T], edit order: [Int], before: fn(T, T) -> Bool fails E) fails E {
  proved require are_below(order, items.size)
  spec is_ready = is_sound(before) and is_rising(old order)
  claim is_permutation(order, old order)
  claim if succeeds and is_ready { is_run(items, order, before) }
  claim never panics
  claim terminates

  for next in 1..order.size {
    invariant is_permutation(order, old order), are_below(order, items.size)
    invariant if is_ready { is_inserting(items, order, next, next, before) }

    var at = next
    while at > 0 and before(items[order[at]], items[order[at - 1]]) {
      invariant if is_ready { is_inserting(items, order, next, at, before) }

      order.swap(at - 1, at)
      at -= 1
    }
  }
}
