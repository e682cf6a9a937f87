// What it means for a list of positions to be in a stable sort's order. It's only for proofs.

pub spec fn are_below(order: [Int], size: Int) -> Bool {
  every k in 0..order.size { 0 <= order[k] < size }
}

pub spec fn is_rising(order: [Int]) -> Bool {
  every j in 0..order.size {
    every i in 0..j { order[i] < order[j] }
  }
}

// Whether the item at a comes before the one at b, or ties with it and was there first.
pub spec fn is_ahead<T: Any>(items: [T], a: Int, b: Int, before: fn(T, T) -> Bool) -> Bool {
  0 <= a < items.size
    and 0 <= b < items.size
    and not before(items[b], items[a])
    and (a < b or before(items[a], items[b]))
}

// Whether each position is ahead of all those after it.
pub spec fn is_run<T: Any>(items: [T], order: [Int], before: fn(T, T) -> Bool) -> Bool {
  every j in 0..order.size {
    every i in 0..j { is_ahead(items, order[i], order[j], before) }
  }
}

// Whether each of the first positions is less than each of the second.
pub spec fn are_earlier(first: [Int], second: [Int]) -> Bool {
  every i in 0..first.size {
    every j in 0..second.size { first[i] < second[j] }
  }
}

// Whether each of the first positions is ahead of each of the second.
pub spec fn are_ahead<T: Any>(
  items: [T],
  first: [Int],
  second: [Int],
  before: fn(T, T) -> Bool,
) -> Bool {
  every i in 0..first.size {
    every j in 0..second.size { is_ahead(items, first[i], second[j], before) }
  }
}
