// Partitions a slice in blocks, as in Edelkamp and Weiß's BlockQuicksort.
//
// A branch on a comparison with the pivot is mispredicted half of the time. So we first go through
// a block at each end, and only note which items are on the wrong side, which takes no branch. Then
// we swap those in pairs. A block's notes are the bits of one word, so they stay in a register, and
// counting them says where the last block's boundary will be.

import masks { clear_first_set_bit, first_set_bit }

const block_size = 64

type Count = Int where 0 <= it <= block_size

pub data Split {
  // How many items belong on the left.
  boundary: Size,

  // How many pairs were swapped, which is none if the items were already partitioned.
  crossings: Size,
}

// Moves the items that belong on the left to the front.
//
// It asks about each item exactly once, so answers that contradict each other can't confuse it.
pub fn partition<T: Any, E>(edit items: [T], goes_left: fn(T) -> Bool fails E) -> Split fails E {
  claim is_permutation(items, old items)

  // The items outside low..high are where they belong. The bits of `left` and `right` mark the
  // misplaced ones in the blocks at its two ends. A block without any hasn't been looked at yet.
  var low = 0, high = items.size, left: u64 = 0, right: u64 = 0
  var crossings = 0

  while high - low >= 2 * block_size {
    if left == 0 { left = ~note(items[low..low + block_size], goes_left) }
    if right == 0 { right = note(items[high - block_size..high], goes_left) }
    crossings += swap_pairs(edit items, low, edit left, high - block_size, edit right)
    low += block_size * Int(left == 0)
    high -= block_size * Int(right == 0)
  }

  // What's left is at most two blocks, of which one may be short.
  if high - low > block_size {
    middle = if right == 0 { low + block_size } else { high - block_size }
    if left == 0 {
      left = note(items[low..middle], goes_left) ^ first_bits(middle - low)
    }

    if right == 0 { right = note(items[middle..high], goes_left) }
    crossings += swap_pairs(edit items, low, edit left, middle, edit right)
    if left == 0 { low = middle } else { high = middle }
  } else if left == 0 and right == 0 {
    right = note(items[low..high], goes_left)
  }

  // One block remains, and its own misplaced items change places.
  lefts = if left == 0 { right } else { left ^ first_bits(high - low) }
  count = lefts.count_ones()
  (left, right) = (first_bits(count) & ~lefts, lefts & ~first_bits(count))
  crossings += swap_pairs(edit items, low, edit left, low, edit right)
  Split { boundary: low + count, crossings }
}

// Returns a bit for each item, which is set if it belongs on the left.
inline fn note<T: Any, E>(block: [T], goes_left: fn(T) -> Bool fails E) -> u64 fails E {
  require block.size <= block_size

  var bits: u64 = 0
  for i in 0..block.size { bits |= u64(Int(goes_left(block[i]))) << i }
  bits
}

// Swaps marked items of the blocks at low and high until one has none, and returns how many pairs.
inline fn swap_pairs<T: Any>(
  edit items: [T],
  low: Size,
  edit left: u64,
  high: Size,
  edit right: u64,
) -> Count {
  pairs = min(left.count_ones(), right.count_ones())
  for _ in 0..pairs {
    items.swap(low + first_set_bit(left), high + first_set_bit(right))
    left = clear_first_set_bit(left)
    right = clear_first_set_bit(right)
  }

  pairs
}

fn first_bits(count: Count) -> u64 {
  if count == 0 { 0 } else { u64.max_value() >> (64 - count) }
}
