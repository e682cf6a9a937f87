// Collects each bucket's items in blocks of one size, and then moves the blocks to their places.

import ./splitters { batch_size, max_buckets }

const min_size = 32
const max_blocks = 1 << 15
const no_bucket: u16 = 0xffff

// The blocks that a range is cut into.
pub data Blocks {
  // A power of two.
  size: Size,

  // How many blocks at the front have been filled. The items after them are loose.
  full: Size = 0,

  // Each full block's bucket, until `insert` replaces it with where the block has to go.
  labels: [u16; max_blocks] = [no_bucket; max_blocks],
}

// The size of block for a range of this many items.
pub fn size_for(count: Size) -> Size { max(min_size, 1 << (count / max_blocks).bit_width()) }

// Fills blocks with one bucket's items each, and leaves them at the front. With `ties_only`, an
// item that ties with no pivot stays loose.
//
// There's no spare memory for the buckets' open blocks, so the first items make room: they're never
// dealt, and each item that is dealt changes places with one of them. That leaves a stretch of
// loose items behind the reader, which new blocks are cut from.
pub fn Blocks.deal<T: Any, E>(
  edit self,
  edit items: [T],
  pivots: [T],
  ties_only: Bool,
  before: fn(T, T) -> Bool fails E,
) fails E {
  claim is_permutation(items, old items)

  size = @size
  count = pivots.size + 1

  // The next place in each bucket's open block. The blocks so far end at `opened`.
  var heads: [Size; max_buckets] = [0; max_buckets], opened = count * size
  for bucket in 0..count { heads[bucket] = bucket * size }

  skipped = if ties_only { 0 } else { -1 }
  var buckets = [0; batch_size]
  for start in count * size..=items.size - batch_size by batch_size {
    splitters.note_buckets(
      items[start..start + batch_size],
      pivots,
      ties_only,
      edit buckets,
      before,
    )

    // With a fixed count this loop would be unrolled, to tens of KB of code for each comparison.
    for i in start..min(start + batch_size, items.size) {
      bucket = buckets[i - start]
      if bucket == skipped { continue }

      at = heads[bucket]
      items.prefetch(at + 1)
      items.swap(i, at)
      heads[bucket] = at + 1
      if (at + 1) & (size - 1) == 0 {
        @labels[at >> size.trailing_zeros()] = u16(bucket)
        heads[bucket] = opened
        items.prefetch(opened)
        opened += size
      }
    }
  }

  @full = opened / size - count
  @close_gaps(edit items[..opened])
}

// Swaps the open blocks that are among the full ones with the last of those.
fn Blocks.close_gaps<T: Any>(edit self, edit items: [T]) {
  claim is_permutation(items, old items)

  var last = items.size / @size
  for block in 0..@full {
    if @labels[block] != no_bucket { continue }

    last -= 1
    while @labels[last] == no_bucket { last -= 1 }
    swap_ranges(edit items, block * @size, last * @size, @size, next: (last - 1) * @size)
    @labels.swap(block, last)
  }
}

// Moves each bucket's full blocks in among the loose items, which stay in order. `starts` says how
// many of those go before each bucket's blocks, and is changed to where the blocks then start.
pub fn Blocks.insert<T: Any>(edit self, edit items: [T], edit starts: [Size]) {
  claim is_permutation(items, old items)

  size = @size
  var counts = [u16(0); max_buckets], next = [u16(0); max_buckets]
  for bucket in @labels[..@full] { counts[bucket] += 1 }

  // The loose items move in blocks too, so for now each start is rounded down to a whole block.
  var full = 0, loose = 0
  for bucket, start in starts {
    while loose < start / size {
      @labels[@full + loose] = u16(full + loose)
      loose += 1
    }

    next[bucket] = u16(full + loose)
    full += counts[bucket]
  }

  for edit label in @labels[..@full] {
    bucket = label
    label = next[bucket]
    next[bucket] += 1
  }

  @move_to_labels(edit items[..(full + loose) * size])

  // The rounding left a few loose items just after the blocks that they have to go before.
  for bucket in reverse 0..starts.size {
    end = next[bucket] * size
    start = end - counts[bucket] * size
    overhang = starts[bucket] % size
    swap_ranges(edit items, start, end, overhang, next: start)
    starts[bucket] = start + overhang
  }
}

fn Blocks.move_to_labels<T: Any>(edit self, edit items: [T]) {
  claim is_permutation(items, old items)

  size = @size
  for block in 0..items.size / size {
    while @labels[block] != block {
      to = Int(@labels[block])
      swap_ranges(edit items, block * size, to * size, size, next: @labels[to] * size)
      @labels.swap(block, to)
    }
  }
}

// Swaps `size` items at a with those at b, while it prefetches as many at `next`.
inline fn swap_ranges<T: Any>(edit items: [T], a: Size, b: Size, size: Size, next: Int) {
  for i in 0..size {
    items.prefetch(next + i)
    items.swap(a + i, b + i)
  }
}
