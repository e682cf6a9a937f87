// Why the positions end up in a stable sort's order.

part of stable

// Whether any two positions that are out of order are both in order[..low] or both in
// order[high..].
spec fn is_split<T: Any>(
  items: [T],
  order: [Int],
  low: Int,
  high: Int,
  before: fn(T, T) -> Bool,
) -> Bool {
  every j in 0..order.size {
    every i in 0..j {
      j < low or high <= i or is_ahead(items, order[i], order[j], before)
    }
  }
}

// Whether the position that was at `next` has sunk as far as `at`, through a run.
spec fn is_inserting<T: Any>(
  items: [T],
  order: [Int],
  next: Int,
  at: Int,
  before: fn(T, T) -> Bool,
) -> Bool {
  every j in 0..order.size {
    every i in 0..j {
      if j > next or j == at {
        order[i] < order[j]
      } else {
        is_ahead(items, order[i], order[j], before)
      }
    }
  }
}
