// Chooses the pivots that split a long range into buckets, and finds each item's bucket.

import random
import ./quicksort

const max_levels = 10
pub const max_buckets = 1 << max_levels
const samples_per_bucket = 8

// A range gets at most one bucket for this many items.
pub const items_per_bucket = 512

// How many items are searched for side by side.
pub const batch_size = 64

// Prefetches stall if they come in a burst, so there's one for this many comparisons.
const prefetch_interval = 8

// Describes the pivots that `choose` has left at the end of a range, in order.
pub data Splitters {
  // Each level of a binary search among them doubles the number of buckets.
  levels: Int where 1 <= it <= max_levels,

  // Whether most of the range seems to tie with one or another of them.
  are_common: Bool,
}

pub fn Splitters.buckets(self) -> Size { 1 << @levels }

pub fn Splitters.count(self) -> Size { @buckets() - 1 }

// Moves the pivots to the end of the items. They're the common keys of a random sample if it has
// such, and otherwise evenly spaced among its keys.
pub fn choose<T: Any, E>(edit items: [T], before: fn(T, T) -> Bool fails E) -> Splitters fails E {
  require items.size >= 2 * items_per_bucket
  claim is_permutation(items, old items)

  most = Splitters {
    levels: min(max_levels, (items.size / items_per_bucket).bit_width() - 1),
    are_common: false,
  }

  // A fixed seed makes a sort repeatable. Data that's built to defeat it only gets heapsort.
  var rng = random.new(items.size)
  size = most.buckets() * samples_per_bucket
  for i in 0..size { items.swap(i, i + rng.below(items.size - i)) }
  quicksort.sort_without_buckets(edit items[..size], before)

  var places = [u16(0); max_buckets]
  pivots = find_common(items[..size], most.count(), edit places, before) else most
  if not pivots.are_common {
    for i in 0..pivots.count() { places[i] = u16((i + 1) * size / pivots.buckets()) }
  }

  first = items.size - pivots.count()
  for i in 0..pivots.count() { items.swap(places[i], first + i) }
  pivots
}

// Looks for up to `limit` repeated keys that make up most of a sorted sample. If there are such, it
// writes the places of pivots that include them all.
fn find_common<T: Any, E>(
  sample: [T],
  limit: Size,
  edit places: [u16; max_buckets],
  before: fn(T, T) -> Bool fails E,
) -> Splitters? fails E {
  require limit < max_buckets

  // The latest key's ties start at `run`.
  var keys = 0, covered = 0, run = 0
  for at in 1..=sample.size {
    if at < sample.size and not before(sample[run], sample[at]) { continue }
    if at - run >= 2 and keys < limit {
      places[keys] = u16(run)
      keys += 1
      covered += at - run
    }

    run = at
  }

  if 4 * covered < 3 * sample.size { return none }

  // A search needs one less than a power of two, so the first few keys are each used twice.
  pivots = Splitters { levels: keys.bit_width(), are_common: true }
  doubled = pivots.count() - keys
  for i in reverse 0..pivots.count() {
    places[i] = if i < 2 * doubled { places[i / 2] + u16(i % 2) } else { places[i - doubled] }
  }

  pivots
}

// Notes each item's bucket, which is the number of pivots that it doesn't come before. With
// `ties_only`, it's 0 for an item that doesn't tie with the last of those.
//
// The searches go a level at a time, with no branch on a comparison, so that none waits for
// another. Meanwhile the next batch is prefetched, a little at a time.
pub fn note_buckets<T: Any, E>(
  batch: [T],
  pivots: [T],
  ties_only: Bool,
  edit buckets: [Int; batch_size],
  before: fn(T, T) -> Bool fails E,
) fails E {
  require batch.size == batch_size, pivots.size >= 1

  var step = (pivots.size + 1) / 2
  middle = pivots[step - 1]
  for i in 0..batch_size { buckets[i] = unless(before(batch[i], middle), step) }

  var ahead = batch_size
  while step > 1 {
    step /= 2
    probes = pivots[step - 1..]
    for at in 0..batch_size by prefetch_interval {
      if ahead < 2 * batch_size { batch.prefetch(ahead) }
      ahead += 1
      for offset in 0..prefetch_interval {
        i = at + offset
        buckets[i] |= unless(before(batch[i], probes[buckets[i]]), step)
      }
    }
  }

  for i in ahead..2 * batch_size { batch.prefetch(i) }

  if ties_only {
    for i in 0..batch_size {
      if buckets[i] > 0 and before(pivots[buckets[i] - 1], batch[i]) { buckets[i] = 0 }
    }
  }
}

// An `if` here could become a branch.
inline fn unless(condition: Bool, amount: Int) -> Int { amount & (Int(condition) - 1) }
