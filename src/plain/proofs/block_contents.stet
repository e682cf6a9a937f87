// Why each block holds its own bucket's items, wherever it's moved to.

part of buckets

// Whether each item belongs in the bucket that its block is labeled with.
spec fn are_dealt<T: Any>(
  items: [T],
  labels: [u16],
  size: BlockSize,
  pivots: [T],
  ties_only: Bool,
  before: fn(T, T) -> Bool,
) -> Bool {
  every at in 0..items.size {
    belongs(items[at], label_at(labels, at, size), pivots, ties_only, before)
  }
}

// The label of the block that an item is in.
spec fn label_at(labels: [u16], at: Int, size: BlockSize) -> Int {
  Int(labels.get(at / size) else no_bucket)
}

// Whether the full blocks, and the filled parts of the open ones, have only their buckets' items.
spec fn is_filled<T: Any>(
  items: [T],
  labels: [u16],
  heads: [Size],
  size: BlockSize,
  pivots: [T],
  ties_only: Bool,
  before: fn(T, T) -> Bool,
) -> Bool {
  opaque
  pivots.size < heads.size
    and (every at in 0..items.size {
      label_at(labels, at, size) == no_bucket
        or belongs(items[at], label_at(labels, at, size), pivots, ties_only, before)
    })
    and every b in 0..=pivots.size {
      every at in 0..items.size {
        if at < heads[b] and at / size == heads[b] / size {
          belongs(items[at], b, pivots, ties_only, before)
        }
      }
    }
}

// The item at `from` is dealt to its bucket, which may close that bucket's block.
proof fn filling_goes_on<T: Any>(
  items: [T],
  labels: [u16],
  heads: [Size],
  opened: Int,
  size: BlockSize,
  from: Size,
  bucket: Int,
  pivots: [T],
  ties_only: Bool,
  before: fn(T, T) -> Bool,
) {
  require is_dealing(labels, heads, opened, pivots.size + 1, size),
    0 <= bucket <= pivots.size < heads.size
  require heads[bucket] < opened <= from < items.size, heads[bucket] / size < labels.size
  require is_filled(items, labels, heads, size, pivots, ties_only, before)
  require belongs(items[from], bucket, pivots, ties_only, before)

  spec head = heads[bucket]
  spec dealt = items.swapped(from, head)
  spec closes = (head + 1) & (size - 1) == 0
  spec next_labels = if closes { labels.with_item_at(head / size, u16(bucket)) } else { labels }
  spec next_heads = heads.with_item_at(bucket, if closes { opened } else { head + 1 })
  claim is_filled(dealt, next_labels, next_heads, size, pivots, ties_only, before)
}

proof fn filling_ends<T: Any>(
  was: [T],
  was_labels: [u16],
  heads: [Size],
  now: [T],
  labels: [u16],
  opened: Size,
  full: Size,
  size: BlockSize,
  pivots: [T],
  ties_only: Bool,
  before: fn(T, T) -> Bool,
) {
  require full * size <= opened <= was.size, now.size == was.size
  require full <= labels.size, every k in 0..full { labels[k] != no_bucket }
  require is_filled(was, was_labels, heads, size, pivots, ties_only, before)
  require follow_labels(was[..opened], was_labels, now[..opened], labels, size)
  claim are_dealt(now[..full * size], labels, size, pivots, ties_only, before)
}

// Moving whole blocks

// Whether an item was at this offset in a block with this label.
spec fn came_from<T: Any>(
  item: T,
  label: Int,
  offset: Int,
  was: [T],
  labels: [u16],
  size: BlockSize,
) -> Bool {
  any from in 0..was.size {
    identical(item, was[from]) and label_at(labels, from, size) == label and from % size == offset
  }
}

// Whether the items have only moved in whole blocks, which took their labels along.
spec fn follow_labels<T: Any>(
  was: [T],
  was_labels: [u16],
  now: [T],
  labels: [u16],
  size: BlockSize,
) -> Bool {
  opaque
  every at in 0..now.size {
    came_from(now[at], label_at(labels, at, size), at % size, was, was_labels, size)
  }
}

proof fn labels_stay<T: Any>(items: [T], labels: [u16], size: BlockSize) {
  claim follow_labels(items, labels, items, labels, size)
}

proof fn labels_go_on<T: Any>(
  first: [T],
  first_labels: [u16],
  was: [T],
  was_labels: [u16],
  now: [T],
  labels: [u16],
  size: BlockSize,
) {
  require follow_labels(first, first_labels, was, was_labels, size),
    follow_labels(was, was_labels, now, labels, size)
  claim follow_labels(first, first_labels, now, labels, size)
}

// Whether the `size` items at a have changed places with those at b, and no others have moved.
spec fn are_swapped<T: Any>(was: [T], now: [T], a: Size, b: Size, size: Size) -> Bool {
  now.size == was.size and max(a, b) + size <= was.size and every at in 0..now.size {
    identical(
      now[at],
      was[
        if a <= at < a + size { at - a + b } else if b <= at < b + size { at - b + a } else { at }
      ],
    )
  }
}
