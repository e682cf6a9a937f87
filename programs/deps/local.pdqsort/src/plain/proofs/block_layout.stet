// Why each bucket's blocks end up at the right place among the loose items.

part of buckets

// Whether each bucket now has items from its own blocks, and then its loose items in their order.
spec fn Blocks.are_inserted<T: Any>(
  self,
  was: [T],
  was_starts: [Size],
  now: [T],
  starts: [Size],
) -> Bool {
  opaque
  every b in 0..starts.size {
    every at in 0..now.size { @is_inserted(now[at], at, b, was, was_starts, starts) }
  }
}

spec fn Blocks.is_inserted<T: Any>(
  self,
  item: T,
  at: Int,
  bucket: Size,
  was: [T],
  was_starts: [Size],
  starts: [Size],
) -> Bool {
  if starts.size != was_starts.size { return false }
  if not is_in_bucket(at, bucket, starts) { return true }

  dealt = @full * @size
  loose = loose_place(at, bucket, was_starts, starts, dealt)
  if loose < was_starts[bucket] { return was_dealt(item, bucket, was, @labels, dealt, @size) }
  dealt + loose < was.size and identical(item, was[dealt + loose])
}

// A bucket's places include that of the next one's pivot.
spec fn is_in_bucket(at: Int, bucket: Int, starts: [Size]) -> Bool {
  0 <= bucket < starts.size
    and starts[bucket] <= at
    and (bucket + 1 == starts.size or at < starts[bucket + 1])
}

// Where a loose item of this bucket was among the loose ones, before `dealt` items were inserted.
spec fn loose_place(at: Int, bucket: Size, was_starts: [Size], starts: [Size], dealt: Int) -> Int {
  at
    - if bucket + 1 < min(starts.size, was_starts.size) {
      starts[bucket + 1] - was_starts[bucket + 1]
    } else {
      dealt
    }
}

// Whether an item is one of the first `dealt`, in a block of this bucket.
spec fn was_dealt<T: Any>(
  item: T,
  bucket: Int,
  items: [T],
  labels: [u16],
  dealt: Int,
  size: BlockSize,
) -> Bool {
  any from in 0..items.size {
    from < dealt and identical(item, items[from]) and label_at(labels, from, size) == bucket
  }
}

// Whether each of the first `count` blocks is labeled with a place that suits it.
spec fn are_places(labels: [u16], count: Int, owners: [u16], cuts: [Int]) -> Bool {
  are_loose_places(labels, owners.size, count - owners.size, count, owners, cuts)
    and every k in 0..owners.size {
      owners[k] < cuts.size
        and cuts[owners[k]] + blocks_before(owners, owners[k]) <= labels[k]
        and labels[k] < cuts[owners[k]] + blocks_before(owners, owners[k] + 1)
    }
}

// How many loose items are before a bucket's blocks, while the first few buckets are `rounded`.
spec fn loose_before(starts: [Size], bucket: Int, rounded: Int, size: BlockSize) -> Int {
  start = starts.get(bucket) else 0
  if bucket < rounded { start - start % size } else { start }
}

// Whether the item at `at` is right, if that's among this bucket's blocks or the loose items after.
spec fn is_placed<T: Any>(
  was: [T],
  item: T,
  at: Int,
  bucket: Int,
  owners: [u16],
  starts: [Size],
  rounded: Int,
  size: BlockSize,
) -> Bool {
  opaque

  first = loose_before(starts, bucket, rounded, size)
  loose = at - items_before(owners, bucket + 1, size)
  dealt = owners.size * size
  if loose < first {
    at < first + items_before(owners, bucket, size)
      or was_dealt(item, bucket, was, owners, dealt, size)
  } else if bucket + 1 == starts.size or loose < loose_before(starts, bucket + 1, rounded, size) {
    0 <= dealt + loose < was.size and identical(item, was[dealt + loose])
  } else {
    true
  }
}

spec fn is_laid_out<T: Any>(
  was: [T],
  now: [T],
  owners: [u16],
  starts: [Size],
  rounded: Int,
  size: BlockSize,
) -> Bool {
  opaque
  every b in 0..starts.size {
    every at in 0..now.size {
      is_placed(was, now[at], at, b, owners, starts, rounded, size)
    }
  }
}

// Which block it is that goes to a place, if that's among this bucket's blocks or the loose ones
// after them.
proof fn block_for_place(
  labels: [u16],
  count: Int,
  owners: [u16],
  cuts: [Int],
  block: Size,
  bucket: Size,
) {
  require are_places(labels, count, owners, cuts), block < count, bucket < cuts.size
  require count == owners.size + cuts[cuts.size - 1]
  require every c in 0..cuts.size {
    every b in 0..=c { cuts[b] <= cuts[c] }
  }

  spec loose = labels[block] - blocks_before(owners, bucket + 1)
  claim if loose < cuts[bucket] {
    labels[block] < cuts[bucket] + blocks_before(owners, bucket)
      or (block < owners.size and owners[block] == bucket)
  } else if bucket + 1 == cuts.size or loose < cuts[bucket + 1] {
    block == owners.size + loose
  } else {
    true
  }
}

proof fn moving_lays_out<T: Any>(
  was: [T],
  places: [u16],
  now: [T],
  labels: [u16],
  moving: Size,
  owners: [u16],
  starts: [Size],
  size: BlockSize,
) {
  require 0 < starts.size <= max_buckets,
    are_starts(starts, starts[starts.size - 1]),
    every owner in owners { owner < starts.size }
  require moving == owners.size + starts[starts.size - 1] / size,
    moving * size <= was.size,
    now.size == was.size <= Size.largest()
  require are_places(places, moving, owners, in_blocks(starts, size))
  require moving <= labels.size, every k in 0..moving { labels[k] == k }
  require follow_labels(was[..moving * size], places, now[..moving * size], labels, size)
  require identical(now[moving * size..], was[moving * size..])
  claim is_laid_out(was, now, owners, starts, starts.size, size)

  spec end = moving * size
  prove every b in 0..starts.size {
    every at in 0..now.size {
      is_placed(was, now[at], at, b, owners, starts, starts.size, size)
    }
  } by {
    if at < end {
      prove came_from(now[at], at / size, at % size, was[..end], places, size)
      prove every from in 0..end {
        if identical(now[at], was[from])
            and label_at(places, from, size) == at / size
            and from % size == at % size {
          is_placed(was, now[at], at, b, owners, starts, starts.size, size)
        }
      } by {
        moved_item_is_placed(was, places, moving, owners, starts, size, now[at], from, at, b)
      }
    }
  }
}

// Compares an item's place with a bucket's, both in blocks and in items.
proof fn place_in_bucket(at: Size, start: Size, owners: [u16], bucket: Int, size: BlockSize) {
  claim (at < start - start % size + items_before(owners, bucket, size))
    == (at / size < start / size + blocks_before(owners, bucket))
}

proof fn moved_item_is_placed<T: Any>(
  was: [T],
  places: [u16],
  moving: Size,
  owners: [u16],
  starts: [Size],
  size: BlockSize,
  item: T,
  from: Size,
  at: Size,
  bucket: Size,
) {
  require bucket < starts.size, are_starts(starts, starts[starts.size - 1])
  require moving == owners.size + starts[starts.size - 1] / size, from < moving * size <= was.size
  require are_places(places, moving, owners, in_blocks(starts, size))
  require identical(item, was[from]),
    label_at(places, from, size) == at / size,
    from % size == at % size
  claim is_placed(was, item, at, bucket, owners, starts, starts.size, size)

  block_for_place(places, moving, owners, in_blocks(starts, size), from / size, bucket)
  place_in_bucket(at, starts[bucket], owners, bucket, size)
  place_in_bucket(at, starts[bucket], owners, bucket + 1, size)
  if bucket + 1 < starts.size {
    place_in_bucket(at, starts[bucket + 1], owners, bucket + 1, size)
  }
}

proof fn rounding_keeps_order(a: Size, b: Size, size: BlockSize) {
  require a <= b
  claim 0 <= a - a % size <= b - b % size <= b
}

proof fn overhang_moves<T: Any>(
  first: [T],
  was: [T],
  now: [T],
  owners: [u16],
  starts: [Size],
  bucket: Size,
  size: BlockSize,
) {
  require bucket < starts.size, are_starts(starts, starts[starts.size - 1])
  require is_laid_out(first, was, owners, starts, bucket + 1, size)

  spec overhang = starts[bucket] % size
  spec start = starts[bucket] - overhang + items_before(owners, bucket, size)
  spec end = starts[bucket] - overhang + items_before(owners, bucket + 1, size)

  require 0 <= start <= end <= was.size, are_swapped(was, now, start, end, overhang)

  claim is_laid_out(first, now, owners, starts, bucket, size)

  items_before_rise(owners, starts.size, size)
  places_of_bucket(owners, bucket, starts[bucket], size)
  prove every b in 0..starts.size {
    every at in 0..now.size {
      is_placed(first, now[at], at, b, owners, starts, bucket, size)
    }
  } by {
    spec from = if start <= at < start + overhang {
      at - start + end
    } else if end <= at < end + overhang {
      at - end + start
    } else {
      at
    }

    prove is_placed(first, was[from], from, b, owners, starts, bucket + 1, size)
    prove is_placed(first, was[from], from, bucket, owners, starts, bucket + 1, size)
    if b < bucket { rounding_keeps_order(starts[b], starts[b + 1], size) }
  }
}

proof fn layout_is_done<T: Any>(
  blocks: Blocks,
  was: [T],
  was_starts: [Size],
  now: [T],
  starts: [Size],
) {
  require blocks.has_labels_below(starts.size), starts.size == was_starts.size

  spec (owners, size) = (blocks.labels[..blocks.full], blocks.size)

  require is_laid_out(was, now, owners, was_starts, 0, size)
  require every b in 0..starts.size { starts[b] == was_starts[b] + items_before(owners, b, size) }

  claim blocks.are_inserted(was, was_starts, now, starts)

  prove every b in 0..starts.size {
    every at in 0..now.size { blocks.is_inserted(now[at], at, b, was, was_starts, starts) }
  } by {
    unfold is_placed(was, now[at], at, b, owners, was_starts, 0, size)
  }
}
