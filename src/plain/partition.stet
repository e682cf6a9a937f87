// Partitions a slice in blocks, as in Edelkamp and Weiß's BlockQuicksort.
//
// A branch on a comparison with the pivot is mispredicted half of the time. So we first go through
// a block at each end, and only note which items are on the wrong side, which takes no branch. Then
// we swap those in pairs. A block's notes are the bits of one word, so they stay in a register, and
// counting them says where the last block's boundary will be.

part proofs/partition

import masks { clear_first_set_bit, first_set_bit }

const block_size = 64

type Count = Int where 0 <= it <= block_size

pub data Split {
  // How many items belong on the left.
  boundary: Size,

  // How many pairs were swapped, which is none if the items were already partitioned.
  crossings: Size,
}

// It's opaque so that a user's build doesn't try it on a guard. That means counting bits, which
// costs seconds for each comparison.
pub spec fn Split.is_inside(self, size: Int) -> Bool {
  opaque
  @boundary <= size
}

// Moves the items that belong on the left to the front.
//
// It asks about each item exactly once, so answers that contradict each other can't confuse it.
pub fn partition<T: Any, E>(edit items: [T], goes_left: fn(T) -> Bool fails E) -> Split fails E {
  claim is_permutation(items, old items)
  claim if succeeds {
    is_split_around(items, result.boundary, result.boundary, goes_left)
  }

  claim if succeeds { result.is_inside(items.size) }
  claim never panics
  claim terminates

  // The items outside low..high are where they belong. The bits of `left` and `right` mark the
  // misplaced ones in the blocks at its two ends. A block without any hasn't been looked at yet.
  var low = 0, high = items.size, left: u64 = 0, right: u64 = 0
  var crossings = 0

  while high - low >= 2 * block_size {
    invariant is_permutation(items, old items)
    invariant 0 <= low <= high <= items.size
    invariant (left == 0 and right == 0) or ((left == 0 or right == 0) and high - low >= block_size)
    invariant is_split_around(items, low, high, goes_left)
    invariant left == 0 or marks(~left, items, low, block_size, goes_left)
    invariant right == 0 or marks(right, items, high - block_size, block_size, goes_left)
    decreases high - low

    if left == 0 { left = ~note(items[low..low + block_size], goes_left) }
    if right == 0 { right = note(items[high - block_size..high], goes_left) }
    spec (noted, noted_left, noted_right) = (items, left, right)
    crossings += swap_pairs(edit items, low, edit left, high - block_size, edit right)
    proof marks_follow(
      noted,
      items,
      low,
      low + block_size,
      noted_left,
      left,
      high - block_size,
      high,
      noted_right,
      right,
      goes_left,
    )
    low += block_size * Int(left == 0)
    high -= block_size * Int(right == 0)
  }

  // What's left is at most two blocks, of which one may be short.
  if high - low > block_size {
    middle = if right == 0 { low + block_size } else { high - block_size }
    if left == 0 {
      left = note(items[low..middle], goes_left) ^ first_bits(middle - low)
    }

    if right == 0 { right = note(items[middle..high], goes_left) }
    spec (noted, noted_left, noted_right) = (items, left, right)
    crossings += swap_pairs(edit items, low, edit left, middle, edit right)
    proof marks_follow(
      noted, items, low, middle, noted_left, left, middle, high, noted_right, right, goes_left,
    )
    if left == 0 { low = middle } else { high = middle }
  } else if left == 0 and right == 0 {
    right = note(items[low..high], goes_left)
  }

  prove 0 <= high - low <= block_size, fits(left, high - low), fits(right, high - low)
  lefts = if left == 0 { right } else { left ^ first_bits(high - low) }
  prove is_split_around(items, low, high, goes_left),
    marks(lefts, items, low, high - low, goes_left)
  last = split_block(edit items, low, high - low, lefts)
  Split { boundary: last.boundary, crossings: crossings + last.crossings }
}

// In the one block that remains, the misplaced items change places with each other. `lefts` marks
// those that belong on the left.
inline fn split_block<T: Any>(edit items: [T], start: Size, size: Count, lefts: u64) -> Split {
  proved require start + size <= items.size, fits(lefts, size)
  claim is_permutation(items, old items)
  claim is_gathered(old items, items, start, size, lefts)
  claim result.boundary == start + lefts.count_ones()

  claim start <= result.boundary <= start + size, result.crossings <= block_size
  claim never panics

  count = lefts.count_ones()
  var left = first_bits(count) & ~lefts, right = lefts & ~first_bits(count)
  proof misplaced_ones_pair_up(lefts, size)
  crossings = swap_pairs(edit items, start, edit left, start, edit right)
  prove left == 0 and right == 0
  proof gathers(old items, items, start, size, lefts)
  Split { boundary: start + count, crossings }
}

// Returns a bit for each item, which is set if it belongs on the left.
inline fn note<T: Any, E>(block: [T], goes_left: fn(T) -> Bool fails E) -> u64 fails E {
  require block.size <= block_size
  claim if succeeds { fits(result, block.size) }
  claim if succeeds { marks(result, block, 0, block.size, goes_left) }

  var bits: u64 = 0
  for i in 0..block.size {
    invariant fits(bits, i)

    bits |= u64(Int(goes_left(block[i]))) << i
  }

  bits
}

// Swaps marked items of the blocks at low and high until one has none, and returns how many pairs.
inline fn swap_pairs<T: Any>(
  edit items: [T],
  low: Size,
  edit left: u64,
  high: Size,
  edit right: u64,
) -> Count {
  proved require fits(left, items.size - low), fits(right, items.size - high)
  claim is_permutation(items, old items)
  claim left == 0 or right == 0
  claim is_subset(left, old left), is_subset(right, old right)
  claim (old left).count_ones() - left.count_ones() == (old right).count_ones() - right.count_ones()
  claim if are_disjoint(low, old left, high, old right) {
    are_exchanged(old items, items, low, old left & ~left, high, old right & ~right)
  }

  claim never panics

  pairs = min(left.count_ones(), right.count_ones())
  for _done in 0..pairs {
    invariant left.count_ones() == (old left).count_ones() - _done
    invariant right.count_ones() == (old right).count_ones() - _done
    invariant is_subset(left, old left), is_subset(right, old right)
    invariant if are_disjoint(low, old left, high, old right) {
      are_exchanged(old items, items, low, old left & ~left, high, old right & ~right)
    }

    proof {
      clearing_removes_one(left)
      clearing_removes_one(right)
    }

    items.swap(low + first_set_bit(left), high + first_set_bit(right))
    left = clear_first_set_bit(left)
    right = clear_first_set_bit(right)
  }

  pairs
}

fn first_bits(count: Count) -> u64 {
  claim result.count_ones() == count
  claim every k in 0..block_size { has_bit(result, k) == (k < count) }

  if count == 0 { 0 } else { u64.max_value() >> (64 - count) }
}
