// What it means for items to be split, and what the bits of a block's notes stand for.

part of partition

// Whether all the items before `low` belong on the left, and none of those from `high` on.
pub spec fn is_split_around<T: Any>(
  items: [T],
  low: Int,
  high: Int,
  goes_left: fn(T) -> Bool,
) -> Bool {
  every at in 0..items.size {
    if goes_left(items[at]) { at < high } else { at >= low }
  }
}

// Whether only the first `size` bits may be set.
spec fn fits(bits: u64, size: Int) -> Bool {
  every k in 0..block_size {
    if has_bit(bits, k) { k < size }
  }
}

spec fn is_subset(part: u64, whole: u64) -> Bool {
  every k in 0..block_size {
    if has_bit(part, k) { has_bit(whole, k) }
  }
}

proof fn clearing_removes_one(bits: u64) {
  require bits.count_ones() > 0
  claim bits != 0
  claim clear_first_set_bit(bits).count_ones() == bits.count_ones() - 1
}

// As many items are misplaced on one side of a block's boundary as on the other.
proof fn misplaced_ones_pair_up(lefts: u64, size: Count) {
  require fits(lefts, size)

  spec front = first_bits(lefts.count_ones())
  claim lefts.count_ones() <= size
  claim (front & ~lefts).count_ones() == (lefts & ~front).count_ones()
}

// Whether the bits say which of the `size` items at `start` belong on the left.
spec fn marks<T: Any>(
  bits: u64,
  items: [T],
  start: Int,
  size: Int,
  goes_left: fn(T) -> Bool,
) -> Bool {
  every at in 0..items.size {
    if start <= at < start + size { is_marked(at, start, bits) == goes_left(items[at]) }
  }
}

spec fn is_marked(at: Int, start: Int, bits: u64) -> Bool {
  0 <= at - start < block_size and has_bit(bits, at - start)
}

// Whether no item is marked in both blocks.
spec fn are_disjoint(low: Int, left: u64, high: Int, right: u64) -> Bool {
  every at in low..low + block_size {
    not (is_marked(at, low, left) and is_marked(at, high, right))
  }
}

// Whether each block's marked places now have items that were marked in the other, and nothing else
// has moved.
spec fn are_exchanged<T: Any>(
  was: [T],
  now: [T],
  low: Int,
  left: u64,
  high: Int,
  right: u64,
) -> Bool {
  now.size == was.size and every at in 0..now.size {
    if is_marked(at, low, left) {
      any from in 0..was.size {
        is_marked(from, high, right) and identical(now[at], was[from])
      }
    } else if is_marked(at, high, right) {
      any from in 0..was.size { is_marked(from, low, left) and identical(now[at], was[from]) }
    } else {
      identical(now[at], was[at])
    }
  }
}

// Once some pairs are swapped, the marks that remain are still right.
proof fn marks_follow<T: Any>(
  was: [T],
  now: [T],
  low: Int,
  low_end: Int,
  was_left: u64,
  left: u64,
  high: Int,
  high_end: Int,
  was_right: u64,
  right: u64,
  goes_left: fn(T) -> Bool,
) {
  require low <= low_end <= high <= high_end,
    low_end - low <= block_size,
    high_end - high <= block_size
  require fits(was_left, low_end - low), fits(was_right, high_end - high)
  require is_subset(left, was_left), is_subset(right, was_right)
  require are_exchanged(was, now, low, was_left & ~left, high, was_right & ~right)
  require marks(~was_left, was, low, low_end - low, goes_left),
    marks(was_right, was, high, high_end - high, goes_left)
  claim marks(~left, now, low, low_end - low, goes_left),
    marks(right, now, high, high_end - high, goes_left)
  claim every at in 0..now.size {
    low <= at < low_end or high <= at < high_end or identical(now[at], was[at])
  }
}

// Whether the marked items of a block are now at its front, and nothing outside it has moved.
spec fn is_gathered<T: Any>(was: [T], now: [T], start: Int, size: Int, lefts: u64) -> Bool {
  now.size == was.size and every at in 0..now.size {
    if start <= at < start + size {
      any from in 0..was.size {
        start <= from < start + size
          and identical(now[at], was[from])
          and is_marked(from, start, lefts) == (at < start + lefts.count_ones())
      }
    } else {
      identical(now[at], was[at])
    }
  }
}

proof fn gathers<T: Any>(was: [T], now: [T], start: Size, size: Count, lefts: u64) {
  spec front = first_bits(lefts.count_ones())

  require fits(lefts, size), lefts.count_ones() <= size
  require are_exchanged(was, now, start, front & ~lefts, start, lefts & ~front)

  claim is_gathered(was, now, start, size, lefts)

  prove every at in 0..now.size {
    is_marked(at, start, front & ~lefts)
        == (start <= at < start + lefts.count_ones() and not is_marked(at, start, lefts))
      and is_marked(at, start, lefts & ~front)
        == (at >= start + lefts.count_ones() and is_marked(at, start, lefts))
  }
}
