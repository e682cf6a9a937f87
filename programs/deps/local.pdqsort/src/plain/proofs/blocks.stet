// Why every block that's named exists, and why each gets a place of its own.

part of buckets

// Whether each full block belongs to one of this many buckets.
spec fn Blocks.has_labels_below(self, buckets: Int) -> Bool {
  @full < max_blocks and every k in 0..@full { @labels[k] < buckets }
}

// Whether buckets could start at these places, with a pivot between each two, in `size` items.
pub spec fn are_starts(starts: [Size], size: Int) -> Bool {
  starts.size > 0
    and starts[0] == 0
    and (every b in 0..starts.size { starts[b] <= size })
    and every c in 0..starts.size {
      every b in 0..c { starts[b] < starts[c] }
    }
}

// Dealing

spec fn full_among(labels: [u16]) -> Int { labels.count(label => label != no_bucket) }

// How many items have been dealt to blocks that aren't full yet.
spec fn in_open_blocks(heads: [Size], size: BlockSize) -> Int {
  opaque

  claim result >= 0

  heads.sum(head => head % size)
}

// Each of `count` buckets has one open block before `opened`, and all the others there are full.
spec fn is_dealing(labels: [u16], heads: [Size], opened: Int, count: Int, size: BlockSize) -> Bool {
  opaque
  labels.size == max_blocks
    and heads.size == max_buckets
    and 0 < count <= max_buckets
    and opened >= 0
    and opened % size == 0
    and opened / size <= max_blocks
    and full_among(labels) == opened / size - count
    and (every k in 0..max_blocks {
      labels[k] == no_bucket or (k < opened / size and labels[k] < count)
    })
    and (every b in 0..count {
      0 <= heads[b] / size < opened / size and labels[heads[b] / size] == no_bucket
    })
    and every c in 0..count {
      every b in 0..c { heads[b] / size != heads[c] / size }
    }
}

proof fn dealing_starts(labels: [u16], heads: [Size], count: Int, size: BlockSize) {
  require labels.size == max_blocks, heads.size == max_buckets, 0 < count <= max_buckets
  require every label in labels { label == no_bucket }
  require every b in 0..max_buckets {
    heads[b] == if b < count { b * size } else { 0 }
  }

  claim is_dealing(labels, heads, count * size, count, size)
  claim in_open_blocks(heads, size) == 0
}

proof fn next_place(at: Size, size: BlockSize) {
  claim (at + 1) & (size - 1) == (at + 1) % size
  claim size.trailing_zeros() < 64 and at >> size.trailing_zeros() == at / size
  claim if (at + 1) % size == 0 {
    at % size == size - 1
  } else {
    (at + 1) / size == at / size and (at + 1) % size == at % size + 1
  }
}

proof fn next_block(start: Int, size: Int) {
  require size > 0, start >= 0, start % size == 0
  claim (start + size) % size == 0, (start + size) / size == start / size + 1
}

// Dealing an item to this bucket fills one more place, and may close its block and open another.
proof fn dealing_goes_on(
  labels: [u16],
  heads: [Size],
  opened: Int,
  count: Int,
  size: BlockSize,
  bucket: Int,
  items: Size,
) {
  require is_dealing(labels, heads, opened, count, size), 0 <= bucket < count <= heads.size
  require opened <= items, items / size < max_blocks

  spec at = heads[bucket]
  claim at < opened, at / size < labels.size, count <= max_buckets
  claim size.trailing_zeros() < 64 and at >> size.trailing_zeros() == at / size
  claim if (at + 1) & (size - 1) == 0 {
    is_dealing(
      labels.with_item_at(at / size, u16(bucket)),
      heads.with_item_at(bucket, opened),
      opened + size,
      count,
      size,
    )
      and in_open_blocks(heads.with_item_at(bucket, opened), size)
        == in_open_blocks(heads, size) + 1 - size
  } else {
    is_dealing(labels, heads.with_item_at(bucket, at + 1), opened, count, size)
      and in_open_blocks(heads.with_item_at(bucket, at + 1), size)
        == in_open_blocks(heads, size) + 1
  }

  next_place(at, size)
  if (at + 1) % size == 0 { next_block(opened, size) }
}

proof fn dealing_ends(
  labels: [u16],
  heads: [Size],
  opened: Int,
  count: Int,
  size: BlockSize,
  items: Size,
) {
  require is_dealing(labels, heads, opened, count, size), opened <= items, items / size < max_blocks
  claim 0 <= opened, count <= opened / size < max_blocks, labels.size == max_blocks
  claim full_among(labels[..opened / size]) == opened / size - count
  claim (opened / size - count) * size <= opened
  claim every label in labels { label == no_bucket or label < count }
}

// Finding each block's place. `owners` has each full block's bucket.

spec fn blocks_of(owners: [u16], bucket: Int) -> Int { owners.count(owner => owner == bucket) }

// How many blocks the earlier buckets have, and how many items are in those.
spec fn blocks_before(owners: [u16], bucket: Int) -> Int {
  opaque

  claim 0 <= result <= owners.size

  owners.count(owner => owner < bucket)
}

spec fn items_before(owners: [u16], bucket: Int, size: Int) -> Int {
  opaque
  blocks_before(owners, bucket) * size
}

proof fn blocks_before_rise(owners: [u16], buckets: Int) {
  require every owner in owners { owner < buckets }
  claim blocks_before(owners, 0) == 0, blocks_before(owners, buckets) == owners.size
  claim every b in 0..buckets {
    blocks_before(owners, b + 1) == blocks_before(owners, b) + blocks_of(owners, b)
  }

  claim every c in 0..=buckets {
    every b in 0..=c { blocks_before(owners, b) <= blocks_before(owners, c) }
  }
}

proof fn items_before_rise(owners: [u16], buckets: Int, size: BlockSize) {
  claim items_before(owners, 0, size) == 0
  claim every c in 0..=buckets { 0 <= items_before(owners, c, size) <= owners.size * size }

  claim every c in 0..=buckets {
    every b in 0..=c {
      items_before(owners, b, size) <= items_before(owners, c, size)
    }
  }
}

proof fn one_more_block(owners: [u16], block: Int, buckets: Int) {
  require 0 <= block < owners.size
  claim every b in 0..buckets {
    blocks_of(owners[..block + 1], b) == blocks_of(owners[..block], b) + Int(owners[block] == b)
  }

  claim every b in 0..buckets { blocks_of(owners[..block + 1], b) <= blocks_of(owners, b) }
}

// Each start, rounded down to a number of whole blocks.
spec fn in_blocks(starts: [Size], size: BlockSize) -> [Int] {
  opaque

  claim result.size == starts.size
  claim every b in 0..starts.size { result[b] == starts[b] / size }

  starts.map(start => start / size)
}

proof fn cuts_rise(starts: [Size], size: BlockSize) {
  require starts.size > 0, are_starts(starts, starts[starts.size - 1])

  spec cuts = in_blocks(starts, size)
  claim cuts[0] == 0
  claim every c in 0..cuts.size {
    every b in 0..=c { 0 <= cuts[b] <= cuts[c] }
  }
}

// The `loose` blocks after the `full` ones have places below `end` that keep them in order, and on
// the right side of each bucket's blocks.
spec fn are_loose_places(
  labels: [u16],
  full: Int,
  loose: Int,
  end: Int,
  owners: [u16],
  cuts: [Int],
) -> Bool {
  0 <= full
    and 0 <= loose
    and full + loose <= labels.size
    and (every k in full..full + loose { labels[k] < end })
    and (every k in full..full + loose {
      every j in full..k { labels[j] < labels[k] }
    })
    and every k in full..full + loose {
      every b in 0..cuts.size {
        if k - full < cuts[b] {
          labels[k] <= k - full + blocks_before(owners, b)
        } else {
          labels[k] >= k - full + blocks_before(owners, b + 1)
        }
      }
    }
}

spec fn are_distinct(places: [u16], count: Int) -> Bool {
  count <= places.size and every k in 0..count {
    every j in 0..k { places[j] != places[k] }
  }
}

proof fn blocks_fit(full: Size, start: Size, size: BlockSize, items: Size) {
  require start <= items - full * size
  claim (full + start / size) * size <= items, full + start / size <= items / size
  claim (full + start / size) * size / size == full + start / size
}

// Where a bucket's blocks start and end, before its overhang is moved.
proof fn places_of_bucket(owners: [u16], bucket: Int, start: Size, size: BlockSize) {
  spec blocks = blocks_before(owners, bucket + 1) - blocks_before(owners, bucket)
  spec end = (start / size + blocks_before(owners, bucket + 1)) * size
  claim end == start - start % size + items_before(owners, bucket + 1, size)
  claim blocks * size == items_before(owners, bucket + 1, size) - items_before(owners, bucket, size)
  claim blocks * size == 0 or blocks * size >= size
  claim 0 <= start % size <= start, start % size < size
  claim 0 <= items_before(owners, bucket, size),
    items_before(owners, bucket + 1, size) <= owners.size * size
}
