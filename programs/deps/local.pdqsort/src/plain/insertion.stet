// Insertion sort for short ranges, with no branch on a comparison.
//
// The usual loop mispredicts once for each item, and swaps it past every larger one. This one
// inserts positions into a list that fits in a register, and only moves the items at the end.

part proofs/insertion

import ../proofs/order { is_sound }

// An Order has room for this many positions.
pub const max_size = 16

// A list of positions, at four bits each, with the first in the lowest bits.
type Order { bits: u64 = 0 }

type Position = Int where 0 <= it < max_size

spec fn Order.at(self, rank: Position) -> Int { Int((@bits >> (4 * rank)) & 15) }

fn Order.insert(edit self, rank: Position, position: Position) {
  claim every k in 0..max_size {
    @at(k)
      == if k < rank {
        (old self).at(k)
      } else if k == rank {
        position
      } else {
        (old self).at(k - 1)
      }
  }

  later = @bits & (u64.max_value() <<% (4 * rank))
  @bits = (@bits ^ later) | (u64(position) << (4 * rank)) | (later <<% 4)
}

// Has a 1 in each of an Order's places.
const ones: u64 = 0x1111_1111_1111_1111

// Takes out the first position and returns it. Its item is about to change places with the one at
// `rank`, so the order's entry for that one is changed to match.
fn Order.pop_for_swap(edit self, rank: Position) -> Position {
  claim result == (old self).at(0)
  claim every k in 0..max_size {
    @at(k)
      == if (old self).is_next_after_first(k, rank) { result } else { (old self).after_first(k) }
  }

  first = Int(@bits & 15)
  @bits >>= 4

  // Subtracting 1 from every place sets the top bit of the first one that's 0.
  differences = @bits ^ (ones * u64(rank))
  zeros = (differences -% ones) & ~differences & (8 * ones)
  first_zero = (zeros & (0 -% zeros)) >> 3
  @bits ^= first_zero * u64(first ^ rank)
  first
}

pub fn sort<T: Any, E>(edit items: [T], before: fn(T, T) -> Bool fails E) fails E {
  require items.size <= max_size
  claim is_permutation(items, old items)
  claim if succeeds and is_sound(before) { items.sorted(before) }
  claim never panics
  claim terminates

  // However inconsistent the answers are, each position is inserted once, so no item can be lost.
  var order = Order {}
  spec var ranked = items[..min(1, items.size)]
  for next in 1..items.size {
    invariant every k in 0..max_size { order.at(k) < next }
    invariant ranked.size == min(next, items.size), is_permutation(ranked, items[..ranked.size])
    invariant order.finds(ranked, items, 0)
    invariant if is_sound(before) { ranked.sorted(before) }

    var rank = next
    for earlier in 0..next { rank -= Int(before(items[next], items[earlier])) }

    proof if is_sound(before) {
      fits_at_rank(ranked, items[..next], items[next], rank, before)
    }

    order.insert(rank, next)
    spec ranked = ranked[..rank] + [items[next]] + ranked[rank..]
  }

  for rank in 0..items.size - 1 {
    invariant every k in 0..max_size { order.at(k) < max(1, items.size) }
    invariant identical(items[..rank], ranked[..rank]), order.finds(ranked[rank..], items, rank)

    items.swap(rank, order.pop_for_swap(rank))
  }
}
