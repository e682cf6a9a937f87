// Partitions a slice in blocks, as in Edelkamp and Weiß's BlockQuicksort.
//
// A branch on a comparison with the pivot is mispredicted half of the time. So we first go through
// a block at each end, and only note which items are on the wrong side, which takes no branch. Then
// we swap those in pairs.
//
// With records of some size, most of the time goes on waiting for memory. So while we look at one
// block, we prefetch the next. A prefetch that's out of range does no harm.

const block_size = 128

type Count = Int where 0 <= it <= block_size

pub data Split {
  // How many items belong on the left.
  boundary: Size,

  // How many pairs were swapped between blocks, which is none if the items were already
  // partitioned.
  crossings: Size,
}

// Moves the items that belong on the left to the front.
//
// It asks about each item exactly once, so answers that contradict each other can't confuse it.
pub fn partition<T: Any, E>(edit items: [T], goes_left: fn(T) -> Bool fails E) -> Split fails E {
  // The items in low..high haven't been looked at yet.
  var low = 0, high = items.size
  var crossings = 0

  // Each side's latest block has its misplaced items at offsets[done..count]. On the left those
  // count up from left_base, and on the right they count down from right_base.
  var left_offsets = [u8(0); block_size], left_base = 0, left_done = 0, left_count = 0
  var right_offsets = [u8(0); block_size], right_base = 0, right_done = 0, right_count = 0

  while low < high {
    if left_done == left_count {
      // If the right needs a block too, it gets half of what remains.
      size = min(block_size, if right_done == right_count { (high - low) / 2 } else { high - low })
      block = items[low..low + size]
      left_count = note_offsets(edit left_offsets, size, i => {
        block.prefetch(i + block_size)
        not goes_left(block[i])
      })

      (left_base, left_done) = (low, 0)
      low += size
    }

    if right_done == right_count {
      size = min(block_size, high - low)
      block = items[high - size..high]
      right_count = note_offsets(edit right_offsets, size, i => {
        block.prefetch(size - 1 - i - block_size)
        goes_left(block[size - 1 - i])
      })

      (right_base, right_done) = (high - 1, 0)
      high -= size
    }

    pairs = min(left_count - left_done, right_count - right_done)
    lefts = left_offsets[left_done..left_done + pairs]
    rights = right_offsets[right_done..right_done + pairs]
    for i in 0..pairs { items.swap(left_base + lefts[i], right_base - rights[i]) }
    left_done += pairs
    right_done += pairs
    crossings += pairs
  }

  // At most one side still has misplaced items. They go to its inner end, which moves the boundary.
  var boundary = low
  for offset in reverse left_offsets[left_done..left_count] {
    boundary -= 1
    items.swap(left_base + offset, boundary)
  }

  for offset in reverse right_offsets[right_done..right_count] {
    items.swap(right_base - offset, boundary)
    boundary += 1
  }

  Split { boundary, crossings }
}

// Writes the offsets in 0..size that are misplaced, in order, and returns how many they are.
inline fn note_offsets<E>(
  edit offsets: [u8; block_size],
  size: Count,
  is_misplaced: fn(Int) -> Bool fails E,
) -> Count fails E {
  var count = 0
  for offset in 0..size {
    // Every offset is written, and the next one overwrites it unless it was counted.
    offsets[count] = u8(offset)
    count += Int(is_misplaced(offset))
  }

  count
}
