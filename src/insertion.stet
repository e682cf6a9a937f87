// Insertion sort for short ranges, with no branch on a comparison.
//
// The usual loop mispredicts once for each item, and swaps it past every larger one. This one
// inserts positions into a list that fits in a register, and only moves the items at the end.

// An Order has room for this many positions.
pub const max_size = 16

// A list of positions, at four bits each, with the first in the lowest bits.
type Order { bits: u64 = 0 }

type Position = Int where 0 <= it < max_size

fn Order.get(self, rank: Position) -> Position { Int((@bits >> (4 * rank)) & 15) }

fn Order.insert(edit self, rank: Position, position: Position) {
  later = @bits & (u64.max_value() <<% (4 * rank))
  @bits = (@bits ^ later) | (u64(position) << (4 * rank)) | (later <<% 4)
}

pub fn sort<T: Any, E>(edit items: [T], before: fn(T, T) -> Bool fails E) fails E {
  require items.size <= max_size

  // However inconsistent the answers are, each position is inserted once, so no item can be lost.
  var order = Order {}
  for next in 1..items.size {
    var rank = next
    for earlier in 0..next { rank -= Int(before(items[next], items[earlier])) }
    order.insert(rank, next)
  }

  arrange(edit items, order)
}

const unmoved: [Position; max_size] = [0, 1, 2, 3, 4, 5, 6, 7, 8, 9, 10, 11, 12, 13, 14, 15]

// Puts the items in this order, with one swap for each.
inline fn arrange<T: Any>(edit items: [T], order: Order) {
  // For the items that aren't placed yet: where each is now, by its first position, and the
  // reverse.
  var now_at = unmoved, came_from = unmoved
  for rank in 0..items.size - 1 {
    at = now_at[order.get(rank)]
    items.swap(rank, at)
    displaced = came_from[rank]
    now_at[displaced] = at
    came_from[at] = displaced
  }
}
