// The stable sort's runs, which are lists of positions whose items are in order.

// How many positions ahead a pass prefetches.
const lookahead = 32

// Fetches the item that a pass over `order` will soon need, as it's now at `at`.
pub inline fn prefetch_ahead<T: Any>(items: [T], order: [Int], at: Size) {
  if order.get(at + lookahead) is some(position) { items.prefetch(position) }
}

// If at least half of the range, from the front, is in order either way, makes that part a run and
// returns its size. Otherwise it returns none, and leaves the range as it was.
//
// Falling items are seen as stretches that don't fall, such as a day's flights, each wholly below
// the one before. Only the order of the stretches is turned around, so ties keep theirs.
pub fn find_long<T: Any, E>(
  items: [T],
  edit order: [Int],
  edit spare: [Int],
  before: fn(T, T) -> Bool fails E,
) -> Size? fails E {
  require 0 < order.size <= spare.size

  size = order.size
  var start = 0, end = rising_size(items, order, before)
  if end == size { return size }

  loop {
    spare[size - end..size - start].copy_from(order[start..end])
    if end == size { break }

    next_end = end + rising_size(items, order[end..], before)
    if not before(items[order[next_end - 1]], items[order[start]]) { break }
    (start, end) = (end, next_end)
  }

  if 2 * end < size { return none }
  order[..end].copy_from(spare[size - end..size])
  end
}

// How many positions come before the first whose item falls.
inline fn rising_size<T: Any, E>(items: [T], order: [Int], before: fn(T, T) -> Bool fails E) -> Size
    fails E {
  for at in 1..order.size {
    prefetch_ahead(items, order, at)
    if before(items[order[at]], items[order[at - 1]]) { return at }
  }

  order.size
}

// Merges the runs order[..middle] and order[middle..]. The first one wins a tie.
pub fn merge<T: Any, E>(
  items: [T],
  edit order: [Int],
  middle: Size,
  edit spare: [Int],
  before: fn(T, T) -> Bool fails E,
) fails E {
  require middle <= order.size, middle <= spare.size

  spare[..middle].copy_from(order[..middle])
  var left = 0, right = middle
  while left < middle and right < order.size {
    prefetch_ahead(items, spare[..middle], left)
    prefetch_ahead(items, order, right)
    (first, second) = (spare[left], order[right])
    overtakes = before(items[second], items[first])
    order[left + right - middle] = if overtakes { second } else { first }
    left += 1 - Int(overtakes)
    right += Int(overtakes)
  }

  // What's left of the second run is already in its place.
  order[left + right - middle..right].copy_from(spare[left..middle])
}
