// Chooses the pivots that split a long range into buckets, and finds each item's bucket.

part of buckets

import random

pub const max_levels = 10
pub const max_buckets = 1 << max_levels
const samples_per_bucket = 8

// A range gets at most one bucket for this many items.
pub const items_per_bucket = 512

// How many items are searched for side by side.
const batch_size = 64

// Prefetches stall if they come in a burst, so there's one for this many comparisons.
const prefetch_interval = 8

// How a range is to be split. `choose_pivots` leaves the pivots themselves at its end, in order.
pub data BucketPlan {
  // Each level of a binary search among the pivots doubles the number of buckets.
  levels: Int where 1 <= it <= max_levels,

  // Whether most of the range seems to tie with one pivot or another.
  has_common_pivots: Bool,
}

pub fn BucketPlan.buckets(self) -> Size { 1 << @levels }

pub fn BucketPlan.pivot_count(self) -> Size { @buckets() - 1 }

// Moves the pivots to the end of the items. They're the common keys of a random sample if it has
// such, and otherwise evenly spaced among its keys.
fn choose_pivots<T: Any, E>(edit items: [T], before: fn(T, T) -> Bool fails E) -> BucketPlan
    fails E {
  require items.size >= 2 * items_per_bucket
  decreases quicksort.depth(items.size) + 2
  claim is_permutation(items, old items)
  claim if succeeds { result.buckets() * items_per_bucket <= items.size }
  claim if succeeds and is_sound(before) {
    items[items.size - result.pivot_count()..].sorted(before)
  }

  claim never panics except ["deep recursion"]
  claim terminates

  most = BucketPlan {
    levels: min(max_levels, (items.size / items_per_bucket).bit_width() - 1),
    has_common_pivots: false,
  }

  // A fixed seed makes a sort repeatable. Data that's built to defeat it only gets heapsort.
  var rng = random.new(items.size)
  size = most.buckets() * samples_per_bucket
  prove most.buckets() * items_per_bucket <= items.size
  for i in 0..size { items.swap(i, i + rng.below(items.size - i)) }
  quicksort.sort_without_buckets(edit items[..size], before)

  var places = [u16(0); max_buckets]
  plan = find_common(items[..size], most.pivot_count(), edit places, before) else most
  if not plan.has_common_pivots {
    for i in 0..plan.pivot_count() {
      invariant every k in 0..i { places[k] == (k + 1) * samples_per_bucket }

      places[i] = u16((i + 1) * size / plan.buckets())
    }
  }

  prove every k in 0..plan.pivot_count() { places[k] < size }
  first = items.size - plan.pivot_count()
  spec sample = items[..size]
  for i in 0..plan.pivot_count() {
    invariant every k in 0..i { identical(items[first + k], sample[places[k]]) }
    invariant every k in i..plan.pivot_count() { identical(items[places[k]], sample[places[k]]) }

    items.swap(places[i], first + i)
  }

  plan
}

// Looks for up to `limit` repeated keys that make up most of a sorted sample. If there are such, it
// writes the places of pivots that include them all.
fn find_common<T: Any, E>(
  sample: [T],
  limit: Size,
  edit places: [u16; max_buckets],
  before: fn(T, T) -> Bool fails E,
) -> BucketPlan? fails E {
  require limit < max_buckets, 0 < sample.size <= max_buckets * samples_per_bucket
  claim if succeeds and result is some(plan) {
    plan.has_common_pivots
      and plan.levels <= limit.bit_width()
      and are_spaced(places, plan.pivot_count(), 1)
      and every k in 0..plan.pivot_count() { places[k] < sample.size }
  }

  claim never panics

  // The latest key's ties start at `run`.
  var keys = 0, covered = 0, run = 0
  for at in 1..=sample.size {
    invariant 0 <= keys <= limit, 0 <= covered <= run < at, keys > 0 or covered == 0
    invariant every k in 0..keys { places[k] + 2 <= run }
    invariant are_spaced(places, keys, 2)

    if at < sample.size and not before(sample[run], sample[at]) { continue }
    if at - run >= 2 and keys < limit {
      places[keys] = u16(run)
      keys += 1
      covered += at - run
    }

    run = at
  }

  if 4 * covered < 3 * sample.size { return none }

  // A search needs one less than a power of two, so the first few keys are each used twice.
  plan = BucketPlan { levels: keys.bit_width(), has_common_pivots: true }
  doubled = plan.pivot_count() - keys
  prove 0 <= doubled < keys
  spec runs = places
  for i in reverse 0..plan.pivot_count() {
    invariant every k in i..plan.pivot_count() {
      places[k] == if k < 2 * doubled { runs[k / 2] + k % 2 } else { runs[k - doubled] }
    }

    places[i] = if i < 2 * doubled { places[i / 2] + u16(i % 2) } else { places[i - doubled] }
  }

  plan
}

// Notes each item's bucket, which is the number of pivots that it doesn't come before. With
// `ties_only`, it's 0 for an item that doesn't tie with the last of those.
//
// The searches go a level at a time, with no branch on a comparison, so that none waits for
// another. Meanwhile the next batch is prefetched, a little at a time.
fn note_buckets<T: Any, E>(
  batch: [T],
  pivots: [T],
  ties_only: Bool,
  edit buckets: [Int; batch_size],
  before: fn(T, T) -> Bool fails E,
) fails E {
  require batch.size == batch_size, 0 < pivots.size < max_buckets
  proved require (pivots.size + 1).is_power_of_two()
  claim if succeeds {
    every i in 0..batch_size { 0 <= buckets[i] <= pivots.size }
  }

  claim if succeeds {
    every i in 0..batch_size {
      (ties_only and buckets[i] == 0) or belongs(batch[i], buckets[i], pivots, ties_only, before)
    }
  }

  claim never panics
  claim terminates

  var step = (pivots.size + 1) / 2
  middle = pivots[step - 1]
  for i in 0..batch_size {
    invariant every k in 0..i { is_first_of(buckets[k], step, pivots.size) }
    invariant every k in 0..i { is_among(batch[k], buckets[k], step, pivots, before) }

    buckets[i] = unless(before(batch[i], middle), step)
  }

  var ahead = batch_size
  while step > 1 {
    invariant step.is_power_of_two(),
      step < max_buckets,
      ahead + batch_size * step <= batch_size * max_buckets
    invariant every k in 0..batch_size { is_first_of(buckets[k], step, pivots.size) }
    invariant every k in 0..batch_size { is_among(batch[k], buckets[k], step, pivots, before) }
    decreases step

    step /= 2
    spec outer = buckets
    spec first_ahead = ahead
    probes = pivots[step - 1..]
    for at in 0..batch_size by prefetch_interval {
      invariant ahead <= first_ahead + at
      invariant every k in 0..at { is_first_of(buckets[k], step, pivots.size) }
      invariant every k in 0..at { is_among(batch[k], buckets[k], step, pivots, before) }
      invariant every k in at..batch_size { buckets[k] == outer[k] }

      if ahead < 2 * batch_size { batch.prefetch(ahead) }
      ahead += 1
      for offset in 0..prefetch_interval {
        invariant every k in 0..at + offset { is_first_of(buckets[k], step, pivots.size) }
        invariant every k in 0..at + offset { is_among(batch[k], buckets[k], step, pivots, before) }
        invariant every k in at + offset..batch_size { buckets[k] == outer[k] }

        i = at + offset
        proof halves(buckets[i], step, pivots.size)
        buckets[i] |= unless(before(batch[i], probes[buckets[i]]), step)
      }
    }
  }

  for i in ahead..2 * batch_size { batch.prefetch(i) }

  if ties_only {
    for i in 0..batch_size {
      invariant every k in 0..batch_size { 0 <= buckets[k] <= pivots.size }
      invariant every k in 0..i {
        buckets[k] == 0 or belongs(batch[k], buckets[k], pivots, true, before)
      }

      invariant every k in i..batch_size { is_among(batch[k], buckets[k], 1, pivots, before) }

      if buckets[i] > 0 and before(pivots[buckets[i] - 1], batch[i]) { buckets[i] = 0 }
    }
  }
}

// An `if` here could become a branch.
inline fn unless(condition: Bool, amount: Int) -> Int {
  claim result == if condition { 0 } else { amount }

  amount & (Int(condition) - 1)
}
