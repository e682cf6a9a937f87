// Collects each bucket's items in blocks of one size, and then moves the blocks to their places.

part of buckets

const min_block_size = 32
const max_blocks = 1 << 15
const no_bucket: u16 = 0xffff

type BlockSize = Size where it.is_power_of_two()

// The blocks that a range is cut into.
data Blocks {
  size: BlockSize,

  // How many blocks at the front have been filled. The items after them are loose.
  full: Size = 0,

  // Each full block's bucket, until `insert` replaces it with where the block has to go.
  labels: [u16; max_blocks] = [no_bucket; max_blocks],
}

// The size of block for a range of this many items.
fn block_size_for(count: Size) -> BlockSize {
  claim count / result < max_blocks
  claim result == min_block_size or result * max_blocks <= 2 * count

  max(min_block_size, 1 << (count / max_blocks).bit_width())
}

// Fills blocks with one bucket's items each, and leaves them at the front. With `ties_only`, an
// item that ties with no pivot stays loose.
//
// There's no spare memory for the buckets' open blocks, so the first items make room: they're never
// dealt, and each item that is dealt changes places with one of them. That leaves a stretch of
// loose items behind the reader, which new blocks are cut from.
fn Blocks.deal<T: Any, E>(
  edit self,
  edit items: [T],
  pivots: [T],
  ties_only: Bool,
  before: fn(T, T) -> Bool fails E,
) fails E {
  require 0 < pivots.size < max_buckets
  proved require (pivots.size + 1).is_power_of_two(), (pivots.size + 1) * @size <= items.size
  proved require items.size / @size < max_blocks, every label in @labels { label == no_bucket }
  claim is_permutation(items, old items)
  claim @size == old @size
  claim if succeeds {
    @has_labels_below(pivots.size + 1) and @full * @size <= items.size
  }

  claim if succeeds {
    are_dealt(items[..@full * @size], @labels, @size, pivots, ties_only, before)
  }

  claim never panics
  claim terminates

  size = @size
  count = pivots.size + 1

  // The next place in each bucket's open block. The blocks so far end at `opened`.
  var heads: [Size; max_buckets] = [0; max_buckets], opened = count * size
  for bucket in 0..count {
    // The buckets start with a block each, in their own order.
    invariant every b in 0..max_buckets {
      heads[b] == if b < bucket { b * size } else { 0 }
    }

    heads[bucket] = bucket * size
  }

  proof dealing_starts(@labels, heads, count, size)
  skipped = if ties_only { 0 } else { -1 }
  var buckets = [0; batch_size]
  for start in count * size..=items.size - batch_size by batch_size {
    // No batch loses an item, even if its comparisons fail.
    invariant is_permutation(items, old items)

    note_buckets(items[start..start + batch_size], pivots, ties_only, edit buckets, before)

    spec noted = items

    // With a fixed count this loop would be unrolled, to tens of KB of code for each comparison.
    for i in start..min(start + batch_size, items.size) {
      // Dealing only swaps.
      invariant is_permutation(items, old items)

      // Each bucket has one open block.
      invariant is_dealing(@labels, heads, opened, count, size)

      // Every item that's been dealt is in one of its own bucket's blocks.
      invariant is_filled(items, @labels, heads, size, pivots, ties_only, before)
      invariant opened + in_open_blocks(heads, size) <= i
      invariant every k in i..items.size { identical(items[k], noted[k]) }

      bucket = buckets[i - start]
      if bucket == skipped { continue }

      proof dealing_goes_on(@labels, heads, opened, count, size, bucket, items.size)
      proof filling_goes_on(
        items, @labels, heads, opened, size, i, bucket, pivots, ties_only, before,
      )
      at = heads[bucket]
      items.prefetch(at + 1)
      items.swap(i, at)
      heads[bucket] = at + 1
      if (at + 1) & (size - 1) == 0 {
        @labels[at >> size.trailing_zeros()] = u16(bucket)
        heads[bucket] = opened
        items.prefetch(opened)
        opened += size
      }
    }
  }

  proof dealing_ends(@labels, heads, opened, count, size, items.size)
  @full = opened / size - count
  spec (filled, gapped) = (items, @labels)
  @close_gaps(edit items[..opened])

  // The blocks took their labels with them, so each still holds its own bucket's items.
  proof filling_ends(
    filled, gapped, heads, items, @labels, opened, @full, size, pivots, ties_only, before,
  )
}

// Swaps the open blocks that are among the full ones with the last of those.
fn Blocks.close_gaps<T: Any>(edit self, edit items: [T]) {
  proved require items.size / @size < max_blocks
  proved require full_among(@labels[..items.size / @size]) == @full
  claim is_permutation(items, old items)
  claim follow_labels(old items, old @labels, items, @labels, @size)
  claim @size == old @size, @full == old @full
  claim is_permutation(@labels, old @labels), every k in 0..@full { @labels[k] != no_bucket }
  claim never panics
  claim terminates

  proof labels_stay(items, @labels, @size)
  var last = items.size / @size
  for block in 0..@full {
    invariant is_permutation(items, old items), is_permutation(@labels, old @labels)
    invariant block <= last <= items.size / @size, full_among(@labels[block..last]) == @full - block
    invariant every k in 0..block { @labels[k] != no_bucket }
    invariant follow_labels(old items, old @labels, items, @labels, @size)

    if @labels[block] != no_bucket { continue }

    last -= 1
    while @labels[last] == no_bucket {
      invariant block < last < items.size / @size
      invariant full_among(@labels[block + 1..last + 1]) == @full - block
      decreases last

      last -= 1
    }

    spec (unmoved, unswapped) = (items, @labels)
    @swap(edit items, block, last, next: last - 1)
    proof labels_go_on(old items, old @labels, unmoved, unswapped, items, @labels, @size)
    prove @labels[block + 1..last] == unswapped[block + 1..last]
  }
}

// Moves each bucket's full blocks in among the loose items, which stay in order. `starts` says how
// many of those go before each bucket's blocks, and is changed to where the blocks then start.
fn Blocks.insert<T: Any>(edit self, edit items: [T], edit starts: [Size]) {
  require 0 < starts.size <= max_buckets
  proved require items.size / @size < max_blocks, @has_labels_below(starts.size)
  proved require are_starts(starts, items.size - @full * @size)
  claim is_permutation(items, old items)
  claim (old self).are_inserted(old items, old starts, items, starts)
  claim are_starts(starts, items.size)
  claim never panics
  claim terminates

  size = @size
  spec owners = @labels[..@full]
  proof blocks_fit(@full, starts[starts.size - 1], size, items.size)

  var counts = [u16(0); max_buckets], ends = [u16(0); max_buckets]
  moving = @label_with_places(starts, edit counts, edit ends)
  spec places = @labels
  @move_to_labels(edit items[..moving * size])
  proof moving_lays_out(old items, places, items, @labels, moving, owners, starts, size)

  // The rounding left a few loose items just after the blocks that they have to go before.
  for bucket in reverse 0..starts.size {
    invariant every b in 0..bucket { starts[b] == (old starts)[b] }
    invariant is_laid_out(old items, items, owners, old starts, bucket, size)
    invariant every b in bucket..starts.size {
      starts[b] == (old starts)[b] + items_before(owners, b, size)
    }

    proof places_of_bucket(owners, bucket, starts[bucket], size)
    end = ends[bucket] * size
    start = end - counts[bucket] * size
    overhang = starts[bucket] % size
    spec overhung = items
    swap_ranges(edit items, start, end, overhang, next: start)
    proof overhang_moves(old items, overhung, items, owners, old starts, bucket, size)
    starts[bucket] = start + overhang
  }

  proof items_before_rise(owners, starts.size, size)
  proof layout_is_done(old self, old items, old starts, items, starts)
}

// Labels each block that has to move with its place, and returns how many those are. It writes how
// many blocks each bucket has, and the place after its last.
//
// The loose items move in blocks too, so for now each start is rounded down to a whole block.
fn Blocks.label_with_places(
  edit self,
  starts: [Size],
  edit counts: [u16; max_buckets],
  edit ends: [u16; max_buckets],
) -> Size {
  require 0 < starts.size <= max_buckets
  proved require @has_labels_below(starts.size), every count in counts { count == 0 }
  proved require are_starts(starts, starts[starts.size - 1])
  proved require @full + starts[starts.size - 1] / @size < max_blocks
  spec owners = (old @labels)[..old @full]
  spec cuts = in_blocks(starts, old @size)
  claim @size == old @size, @full == old @full, result == @full + starts[starts.size - 1] / @size
  claim every b in 0..starts.size {
    counts[b] == blocks_before(owners, b + 1) - blocks_before(owners, b)
      and ends[b] == cuts[b] + blocks_before(owners, b + 1)
  }

  claim is_arrangement(@labels[..result])
  claim are_places(@labels, result, owners, cuts)
  claim never panics
  claim terminates

  size = @size
  proof blocks_before_rise(owners, starts.size)
  proof cuts_rise(starts, size)
  for block in 0..@full {
    invariant every b in 0..starts.size { counts[b] == blocks_of(owners[..block], b) }

    proof one_more_block(owners, block, starts.size)
    counts[@labels[block]] += 1
  }

  var full = 0, loose = 0
  for bucket, start in starts {
    invariant full == blocks_before(owners, bucket), loose == cuts[max(0, bucket - 1)]
    invariant every b in 0..bucket { ends[b] == cuts[b] + blocks_before(owners, b) }
    invariant every k in 0..@full { @labels[k] == owners[k] }
    invariant are_loose_places(@labels, @full, loose, full + loose, owners, cuts)

    while loose < start / size {
      invariant cuts[max(0, bucket - 1)] <= loose <= cuts[bucket]
      invariant every k in 0..@full { @labels[k] == owners[k] }
      invariant are_loose_places(@labels, @full, loose, full + loose, owners, cuts)

      @labels[@full + loose] = u16(full + loose)
      loose += 1
    }

    ends[bucket] = u16(full + loose)
    full += counts[bucket]
  }

  for block in 0..@full {
    invariant every b in 0..starts.size {
      ends[b] == cuts[b] + blocks_before(owners, b) + blocks_of(owners[..block], b)
    }

    invariant every k in block..@full { @labels[k] == owners[k] }
    invariant every k in 0..block {
      cuts[owners[k]] + blocks_before(owners, owners[k]) <= @labels[k] < ends[owners[k]]
    }

    invariant are_distinct(@labels, block)
    invariant are_loose_places(@labels, @full, loose, full + loose, owners, cuts)

    proof one_more_block(owners, block, starts.size)
    bucket = @labels[block]
    @labels[block] = ends[bucket]
    ends[bucket] += 1
  }

  full + loose
}

fn Blocks.move_to_labels<T: Any>(edit self, edit items: [T]) {
  spec blocks = items.size / old @size
  proved require items.size / @size < max_blocks, is_arrangement(@labels[..items.size / @size])
  claim is_permutation(items, old items)
  claim follow_labels(old items, old @labels, items, @labels, old @size)
  claim every k in 0..blocks { @labels[k] == k }
  claim never panics
  claim terminates

  for block in 0..items.size / @size {
    while @labels[block] != block {
      invariant is_permutation(items, old items), is_arrangement(@labels[..blocks])
      invariant every k in 0..block { @labels[k] == k }
      decreases misplaced(@labels[..blocks])

      to = Int(@labels[block])
      spec places = @labels[..blocks]
      proof sending_places_one(places, block)
      @swap(edit items, block, to, next: @labels[to])
    }
  }
}

// Swaps two blocks and their labels, while it prefetches the block `next`.
inline fn Blocks.swap<T: Any>(edit self, edit items: [T], a: Size, b: Size, next: Int) {
  proved require items.size / @size < max_blocks, max(a, b) < items.size / @size
  proved require -1 <= next <= items.size / @size
  claim is_permutation(items, old items)
  claim follow_labels(old items, old @labels, items, @labels, @size)
  claim @size == old @size, @full == old @full, @labels == (old @labels).swapped(a, b)
  claim never panics

  swap_ranges(edit items, a * @size, b * @size, @size, next: next * @size)
  @labels.swap(a, b)
}

// Swaps `size` items at a with those at b, while it prefetches as many at `next`.
inline fn swap_ranges<T: Any>(edit items: [T], a: Size, b: Size, size: Size, next: Int) {
  proved require a + size <= items.size, b + size <= items.size, next <= items.size
  claim is_permutation(items, old items)
  claim if a == b or a + size <= b or b + size <= a { are_swapped(old items, items, a, b, size) }
  claim never panics

  for i in 0..size {
    items.prefetch(next + i)
    items.swap(a + i, b + i)
  }
}
