// The stable sort's runs, which are lists of positions whose items are in order.

// How many positions ahead a pass prefetches.
const lookahead = 32

// Fetches the item that a pass over `order` will soon need, as it's now at `at`.
pub inline fn prefetch_ahead<T: Any>(items: [T], order: [Int], at: Size) {
  if order.get(at + lookahead) is some(position) { items.prefetch(position) }
}

// Merges the runs order[..middle] and order[middle..]. The first one wins a tie.
pub fn merge<T: Any, E>(
  items: [T],
  edit order: [Int],
  middle: Size,
  edit spare: [Int],
  before: fn(T, T) -> Bool fails E,
) fails E {
  require middle <= order.size, middle <= spare.size

  spare[..middle].copy_from(order[..middle])
  var left = 0, right = middle
  while left < middle and right < order.size {
    prefetch_ahead(items, spare[..middle], left)
    prefetch_ahead(items, order, right)
    (first, second) = (spare[left], order[right])
    overtakes = before(items[second], items[first])
    order[left + right - middle] = if overtakes { second } else { first }
    left += 1 - Int(overtakes)
    right += Int(overtakes)
  }

  // What's left of the second run is already in its place.
  order[left + right - middle..right].copy_from(spare[left..middle])
}
