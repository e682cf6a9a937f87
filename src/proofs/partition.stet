// What the bits of a block's notes stand for.

part of partition

// Whether only the first `size` bits may be set.
spec fn fits(bits: u64, size: Int) -> Bool {
  every k in 0..block_size {
    if has_bit(bits, k) { k < size }
  }
}

spec fn is_subset(part: u64, whole: u64) -> Bool {
  every k in 0..block_size {
    if has_bit(part, k) { has_bit(whole, k) }
  }
}

proof fn clearing_removes_one(bits: u64) {
  require bits.count_ones() > 0
  claim bits != 0
  claim clear_first_set_bit(bits).count_ones() == bits.count_ones() - 1
}

// As many items are misplaced on one side of a block's boundary as on the other.
proof fn misplaced_ones_pair_up(lefts: u64, size: Count) {
  require fits(lefts, size)

  spec front = first_bits(lefts.count_ones())
  claim lefts.count_ones() <= size
  claim (front & ~lefts).count_ones() == (lefts & ~front).count_ones()

  prove lefts & ~first_bits(size) == 0 by bits
  ones_add_up(first_bits(size), lefts)
  ones_add_up(lefts, first_bits(size))
  ones_add_up(front, lefts)
  ones_add_up(lefts, front)
}

proof fn ones_add_up(a: u64, b: u64) {
  claim a.count_ones() == (a & b).count_ones() + (a & ~b).count_ones()
}
