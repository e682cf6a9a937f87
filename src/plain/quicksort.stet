// The quicksort's main loop, which decides what to do with each range.

part proofs/quicksort

import ./buckets { are_starts, max_buckets, max_levels }
import ./heapsort
import ./insertion
import ../proofs/order { is_same_except, is_sound }
import ./partition { Split, partition }
import ./pivot
import ./presorted
import ./strays

// A shorter range has too few items for even two buckets.
const min_bucket_threshold = 2 * buckets.items_per_bucket

pub fn sort<T: Any, E>(edit items: [T], before: fn(T, T) -> Bool fails E) fails E {
  claim is_permutation(items, old items)
  claim if succeeds and is_sound(before) { items.sorted(before) }
  claim never panics except ["deep recursion"]
  claim terminates

  whole = Range { start: 0, end: items.size, chances: items.size.bit_width() }
  sort_range(edit items, whole, before)
}

// For the sorts that a sort makes on its way, of a sample, of loose items or of strays. With these,
// there's never more than one table of blocks on the stack.
pub fn sort_without_buckets<T: Any, E>(edit items: [T], before: fn(T, T) -> Bool fails E) fails E {
  decreases depth(items.size) + 1
  claim is_permutation(items, old items)
  claim if succeeds and is_sound(before) { items.sorted(before) }
  claim never panics except ["deep recursion"]
  claim terminates

  whole = Range {
    start: 0,
    end: items.size,
    chances: items.size.bit_width(),
    bucket_threshold: max(min_bucket_threshold, items.size + 1),
  }

  sort_range(edit items, whole, before)
}

// A part of the slice that's still to be sorted, and what earlier splits have shown about it.
data Range {
  start: Size,
  end: Size,

  // How many more lopsided splits it may have before heapsort takes over. Any other split takes an
  // eighth off the range, so an item goes through only order log n splits in all.
  chances: Int where 0 <= it < 64,

  // Whether the item just before start is an earlier pivot, which no item of the range comes
  // before.
  follows_pivot: Bool = false,

  // Whether it's worth looking for items that are already in order.
  may_be_sorted: Bool = true,

  // From this size up, it's split into many buckets at once. Shorter ranges fit in the cache.
  bucket_threshold: Size = 1 << 16,
} where start <= end, start > 0 or not follows_pivot, bucket_threshold >= min_bucket_threshold

fn Range.size(self) -> Int { @end - @start }

// A limit on how deep the calls go that sort this many items without buckets. Each range or sample
// that's sorted on the way is at most half as long, and takes under three calls to reach.
pub fn depth(size: Size) -> Int { 3 * size.bit_width() + 1 }

// A split into buckets takes two calls, and at least one of the range's chances.
fn Range.depth(self) -> Int {
  depth(@size()) + if @size() < @bucket_threshold { 0 } else { 2 * @chances + 4 }
}

fn sort_range<T: Any, E>(edit items: [T], whole: Range, before: fn(T, T) -> Bool fails E) fails E {
  require whole.end <= items.size
  decreases whole.depth()
  claim is_permutation(items, old items)
  claim is_same_except(old items, items, whole.start, whole.end)
  spec is_ready = is_sound(before) and whole.keeps_floor(old items, before)
  claim if succeeds and is_ready { whole.is_sorted_in(items, before) }
  claim never panics except ["deep recursion"]
  claim terminates

  var range = whole
  while range.size() > insertion.max_size {
    invariant is_permutation(items, old items)
    invariant whole.start <= range.start, range.end <= whole.end
    invariant is_same_except(old items, items, whole.start, whole.end)
    invariant if is_ready { range.is_rest_of(whole, items, before) }
    decreases range.size()

    Range { start, end, .. } = range
    spec unsplit = items
    if range.chances == 0 { return heapsort.sort(edit items[start..end], before) }
    if range.may_be_sorted and presorted.try_finish(edit items[start..end], before) { return }

    if range.size() >= range.bucket_threshold and range.chances >= max_levels {
      sort_by_buckets(edit items, range, before)
      proof if is_ready { stays_rest(unsplit, items, range, whole, before) }
      return
    }

    items.swap(start, start + pivot.choose(items[start..end], before))
    proof if is_ready { stays_rest(unsplit, items, range, whole, before) }
    spec pivoted = items

    // If this pivot ties with the earlier one, it has the range's least key, and every item with
    // that key is finished as soon as it's at the front.
    if range.follows_pivot and not before(items[start - 1], items[start]) {
      // Clearing follows_pivot makes the next pass a split. Otherwise an inconsistent comparison
      // could have every pass set aside one item, which would take quadratic time.
      ties = gather_ties_with_first(edit items[start..end], before)
      proof if is_ready { ties_are_done(pivoted, items, range, whole, ties, before) }
      range = Range { ..range, start: start + ties, follows_pivot: false, may_be_sorted: true }
      continue
    }

    split = split_around_first(edit items[start..end], before)
    middle = start + split.boundary
    is_lopsided = min(middle - start, end - middle - 1) < range.size() / 8
    chances = range.chances - Int(is_lopsided)
    may_be_sorted = strays.are_few_after_split(range.size(), split.crossings) and not is_lopsided
    left = Range { ..range, end: middle, chances, may_be_sorted }
    right = Range { ..range, start: middle + 1, chances, follows_pivot: true, may_be_sorted }

    proof if is_ready {
      split_makes_sides(pivoted, items, range, whole, middle, before)
    }

    if is_lopsided {
      for side in [left, right] {
        invariant is_permutation(items, old items),
          is_same_except(old items, items, whole.start, whole.end)

        // Shuffling keeps each item on its side of the pivot.
        invariant if is_ready { range.has_sides(whole, items, middle, before) }

        if side.size() > insertion.max_size {
          spec unshuffled = items
          pivot.shuffle_sample(edit items[side.start..side.end])
          proof if is_ready {
            keeps_sides(unshuffled, items, side, range, whole, middle, before)
          }
        }
      }
    }

    // Recursing only into the shorter side keeps the stack to log2 n levels.
    (shorter, longer) = if left.size() < right.size() { (left, right) } else { (right, left) }
    spec sides = items
    sort_range(edit items, shorter, before)
    proof if is_ready {
      keeps_sides(sides, items, shorter, range, whole, middle, before)
    }

    range = longer
  }

  insertion.sort(edit items[range.start..range.end], before)
}

// Does the work of several levels of splits at once, and then sorts each bucket. It's a function of
// its own, so that short ranges don't have its table in their frames.
fn sort_by_buckets<T: Any, E>(edit items: [T], range: Range, before: fn(T, T) -> Bool fails E)
    fails E {
  require range.end <= items.size, range.size() >= range.bucket_threshold
  require range.chances >= max_levels
  decreases range.depth() - 1
  claim is_permutation(items, old items)
  claim is_same_except(old items, items, range.start, range.end)
  claim if succeeds and is_sound(before) { range.is_sorted_in(items, before) }
  claim never panics except ["deep recursion"]
  claim terminates

  var starts: [Size; max_buckets] = [0; max_buckets]

  // allow(deep-input): each `decreases` on the way is a logarithm, which `stet prove` checks.
  plan = buckets.partition(edit items[range.start..range.end], edit starts, before)
  if plan.has_common_pivots { return }

  // Each level costs a chance, as if it were lopsided. If it wasn't, it halved the range, which
  // then needs one fewer.
  chances = range.chances - plan.levels
  spec places = starts[..plan.buckets()]
  for bucket in 0..plan.buckets() {
    invariant if is_sound(before) {
      has_buckets(items[range.start..range.end], places, bucket, before)
    }

    start = range.start + starts[bucket]
    end = if bucket < plan.pivot_count() { range.start + starts[bucket + 1] - 1 } else { range.end }

    part = Range { ..range, start, end, chances, follows_pivot: bucket > 0, may_be_sorted: true }
    spec unsorted = items
    sort_range(edit items, part, before)
    proof if is_sound(before) {
      bucket_is_done(unsorted, items, range, part, places, bucket, before)
    }
  }
}

// Moves the first item to its final position, which is the split's boundary. The items that have to
// come before it end up on its left, and the rest on its right.
fn split_around_first<T: Any, E>(edit items: [T], before: fn(T, T) -> Bool fails E) -> Split
    fails E {
  require items.size > 0
  claim is_permutation(items, old items)
  claim if succeeds { is_split_at(items, result.boundary, before) }
  claim if succeeds { result.boundary < items.size }
  claim never panics
  claim terminates

  split = items.edit_item(0, (_, first, edit rest) => {
    partition(edit rest, item => before(item, first))
  })

  items.swap(0, split.boundary)
  split
}

// Given that the first item has the least key, moves all those with that key to the front, and
// returns how many they are.
fn gather_ties_with_first<T: Any, E>(edit items: [T], before: fn(T, T) -> Bool fails E) -> Size
    fails E {
  require items.size > 0
  claim is_permutation(items, old items)
  claim if succeeds {
    identical(items[0], (old items)[0]) and are_ties_gathered(items, result, before)
  }

  claim if succeeds { 0 < result <= items.size }
  claim never panics
  claim terminates

  split = items.edit_item(0, (_, first, edit rest) => {
    partition(edit rest, item => not before(first, item))
  })

  1 + split.boundary
}
