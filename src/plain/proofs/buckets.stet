// Why a range can be split into buckets, and why those are in order.

part of buckets

import ../../proofs/order { one_way }

// Each bucket's first block takes up only a small part of a range.
proof fn blocks_have_room(items: Size, buckets: Int, size: BlockSize) {
  require 2 <= buckets <= max_buckets, buckets * items_per_bucket <= items
  require size == block_size_for(items)
  claim buckets * size <= items - buckets
  claim (items - (buckets - 1)) / size < max_blocks
}

// Sorting the loose items

spec fn ties<T: Any>(a: T, b: T, before: fn(T, T) -> Bool) -> Bool {
  not before(a, b) and not before(b, a)
}

// Whether each bucket but the first starts just after its pivot, or an item that ties with that.
spec fn follow_pivots<T: Any>(
  starts: [Size],
  loose: [T],
  pivots: [T],
  before: fn(T, T) -> Bool,
) -> Bool {
  starts.size == pivots.size + 1 and every b in 1..starts.size {
    0 < starts[b] <= loose.size and ties(loose[starts[b] - 1], pivots[b - 1], before)
  }
}

// Whether a search for this pivot could stop at `cut`.
spec fn is_cut_for<T: Any>(pivot: T, items: [T], cut: Int, before: fn(T, T) -> Bool) -> Bool {
  0 <= cut <= items.size
    and (cut == 0 or before(items[cut - 1], pivot))
    and (cut == items.size or not before(items[cut], pivot))
}

// At most `cut + nth` items come before the pivot, and over that many don't come after it. So the
// item that the merge leaves at that place ties with it.
proof fn pivot_lands<T: Any>(
  was: [T],
  now: [T],
  first_pivot: Size,
  nth: Size,
  cut: Size,
  before: fn(T, T) -> Bool,
) {
  require is_sound(before),
    first_pivot + nth < was.size,
    is_permutation(now, was),
    now.sorted(before)
  require was[..first_pivot].sorted(before), was[first_pivot..].sorted(before)

  spec (others, pivots, pivot) = (was[..first_pivot], was[first_pivot..], was[first_pivot + nth])

  require is_cut_for(pivot, others, cut, before)

  claim cut + nth < now.size and ties(now[cut + nth], pivot, before)

  one_way(pivot, pivot, before)
  if cut > 0 { one_way(others[cut - 1], pivot, before) }
  count_below(others, pivot, cut, before)
  count_below(pivots, pivot, nth, before)
  count_below(now, pivot, cut + nth, before)
  count_above(others, pivot, cut - 1, before)
  count_above(pivots, pivot, nth, before)
  count_above(now, pivot, cut + nth, before)
  prove now.count(item => before(item, pivot))
    == others.count(item => before(item, pivot)) + pivots.count(item => before(item, pivot))
  prove now.count(item => before(pivot, item))
    == others.count(item => before(pivot, item)) + pivots.count(item => before(pivot, item))
}

proof fn count_below<T: Any>(items: [T], pivot: T, at: Int, before: fn(T, T) -> Bool) {
  require is_sound(before), items.sorted(before), 0 <= at <= items.size
  claim (items.count(item => before(item, pivot)) > at)
    == (at < items.size and before(items[at], pivot))

  if at == items.size { return }
}

proof fn count_above<T: Any>(items: [T], pivot: T, at: Int, before: fn(T, T) -> Bool) {
  require is_sound(before), items.sorted(before), -1 <= at < items.size
  claim (items.count(item => before(pivot, item)) >= items.size - at)
    == (at >= 0 and before(pivot, items[at]))

  if at < 0 { return }
}

// Inserting the blocks. `cuts` has where each bucket started among the loose items.

spec fn bucket_at(at: Size, starts: [Size]) -> Int {
  opaque

  claim if starts.size > 0 and starts[0] == 0 { is_in_bucket(at, result, starts) }

  (starts.find_where(start => start > at) else starts.size) - 1
}

// Whether the blocks have been dealt, the loose items sorted, and the blocks then inserted.
spec fn is_assembled<T: Any>(
  blocks: Blocks,
  was: [T],
  cuts: [Size],
  now: [T],
  starts: [Size],
  pivots: [T],
  ties_only: Bool,
  before: fn(T, T) -> Bool,
) -> Bool {
  dealt = blocks.full * blocks.size
  is_sound(before)
    and dealt <= was.size
    and now.size == was.size
    and starts.size == cuts.size
    and are_starts(cuts, was.size - dealt)
    and are_starts(starts, now.size)
    and are_dealt(was[..dealt], blocks.labels, blocks.size, pivots, ties_only, before)
    and was[dealt..].sorted(before)
    and follow_pivots(cuts, was[dealt..], pivots, before)
    and blocks.are_inserted(was, cuts, now, starts)
}

// Whether an item is no earlier than the sorted list's items up to `low`, and no later than those
// from `high` on.
spec fn is_between<T: Any>(
  item: T,
  sorted: [T],
  low: Int,
  high: Int,
  before: fn(T, T) -> Bool,
) -> Bool {
  every k in 0..sorted.size {
    (k > low or not before(item, sorted[k])) and (k < high or not before(sorted[k], item))
  }
}

proof fn dealt_item_is_between<T: Any>(
  item: T,
  bucket: Size,
  loose: [T],
  cuts: [Size],
  pivots: [T],
  ties_only: Bool,
  before: fn(T, T) -> Bool,
) {
  require is_sound(before),
    loose.sorted(before),
    follow_pivots(cuts, loose, pivots, before),
    cuts[0] == 0
  require bucket < cuts.size, belongs(item, bucket, pivots, ties_only, before)

  spec low = cuts[bucket] - 1
  spec high = if ties_only { low } else { (cuts.get(bucket + 1) else loose.size + 1) - 1 }
  claim is_between(item, loose, low, high, before)
}

// Where an item ranks among the loose ones: as one of them, or else as its bucket's pivot.
spec fn rank_of(at: Size, cuts: [Size], starts: [Size], dealt: Int) -> Int {
  bucket = max(0, bucket_at(at, starts))
  max(loose_place(at, bucket, cuts, starts, dealt), (cuts.get(bucket) else 0) - 1)
}

proof fn item_is_between<T: Any>(
  blocks: Blocks,
  was: [T],
  cuts: [Size],
  now: [T],
  starts: [Size],
  pivots: [T],
  ties_only: Bool,
  at: Size,
  before: fn(T, T) -> Bool,
) {
  require is_assembled(blocks, was, cuts, now, starts, pivots, ties_only, before), at < now.size

  spec dealt = blocks.full * blocks.size
  spec (loose, bucket, rank) =
    (was[dealt..], bucket_at(at, starts), rank_of(at, cuts, starts, dealt))
  spec is_loose = rank >= cuts[bucket]
  spec next = (cuts.get(bucket + 1) else loose.size + 1) - 1
  claim cuts[bucket] - 1 <= rank <= next, rank < loose.size, rank >= 0 or not ties_only
  claim not is_loose or identical(now[at], loose[rank])
  claim is_between(now[at], loose, rank, if is_loose or ties_only { rank } else { next }, before)

  if is_loose {} else {
    dealt_item_is_between(now[at], bucket, loose, cuts, pivots, ties_only, before)
  }
}

proof fn pair_is_in_order<T: Any>(
  blocks: Blocks,
  was: [T],
  cuts: [Size],
  now: [T],
  starts: [Size],
  pivots: [T],
  j: Size,
  i: Size,
  before: fn(T, T) -> Bool,
) {
  require is_assembled(blocks, was, cuts, now, starts, pivots, true, before), j < i < now.size
  claim not before(now[i], now[j])

  item_is_between(blocks, was, cuts, now, starts, pivots, true, i, before)
  item_is_between(blocks, was, cuts, now, starts, pivots, true, j, before)
}

proof fn item_is_on_its_side<T: Any>(
  blocks: Blocks,
  was: [T],
  cuts: [Size],
  now: [T],
  starts: [Size],
  pivots: [T],
  bucket: Size,
  at: Size,
  before: fn(T, T) -> Bool,
) {
  require is_assembled(blocks, was, cuts, now, starts, pivots, false, before),
    0 < bucket < starts.size,
    at < now.size

  spec middle = starts[bucket] - 1
  claim at >= middle or not before(now[middle], now[at]),
    at <= middle or not before(now[at], now[middle])

  item_is_between(blocks, was, cuts, now, starts, pivots, false, middle, before)
  item_is_between(blocks, was, cuts, now, starts, pivots, false, at, before)
}

proof fn buckets_are_in_order<T: Any>(
  blocks: Blocks,
  was: [T],
  cuts: [Size],
  now: [T],
  starts: [Size],
  pivots: [T],
  ties_only: Bool,
  before: fn(T, T) -> Bool,
) {
  require is_assembled(blocks, was, cuts, now, starts, pivots, ties_only, before)
  require now.size <= Size.largest()
  claim if ties_only {
    now.sorted(before)
  } else {
    every b in 1..starts.size { is_pivot(now, starts[b] - 1, before) }
  }

  if ties_only {
    prove every i in 0..now.size {
      every j in 0..i { not before(now[i], now[j]) }
    } by {
      pair_is_in_order(blocks, was, cuts, now, starts, pivots, j, i, before)
    }
  } else {
    prove every b in 1..starts.size { is_pivot(now, starts[b] - 1, before) } by {
      spec middle = starts[b] - 1
      prove every at in 0..now.size {
        (at >= middle or not before(now[middle], now[at]))
          and (at <= middle or not before(now[at], now[middle]))
      } by {
        item_is_on_its_side(blocks, was, cuts, now, starts, pivots, b, at, before)
      }
    }
  }
}
