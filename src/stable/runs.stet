// The stable sort's runs, which are lists of positions whose items are in order.

part of stable

// How many positions ahead a pass prefetches.
const lookahead = 32

// Fetches the item that a pass over `order` will soon need, as it's now at `at`.
inline fn prefetch_ahead<T: Any>(items: [T], order: [Int], at: Size) {
  if order.get(at + lookahead) is some(position) { items.prefetch(position) }
}

// If at least half of the range, from the front, is in order either way, makes that part a run and
// returns its size. Otherwise it returns none, and leaves the range as it was.
//
// Falling items are seen as stretches that don't fall, such as a day's flights, each wholly below
// the one before. Only the order of the stretches is turned around, so ties keep theirs.
fn find_long_run<T: Any, E>(
  items: [T],
  edit order: [Int],
  edit spare: [Int],
  before: fn(T, T) -> Bool fails E,
) -> Size? fails E {
  require 0 < order.size <= spare.size
  proved require are_below(order, items.size)
  claim if succeeds { is_permutation(order, old order) }
  claim if succeeds and result is none { order == old order }
  claim if succeeds and result is some(run) {
    run <= order.size <= 2 * run
      and order[run..] == (old order)[run..]
      and is_permutation(order[..run], (old order)[..run])
  }

  claim if succeeds and is_sound(before) and is_rising(old order) and result is some(run) {
    is_run(items, order[..run], before)
  }

  claim never panics
  claim terminates

  size = order.size
  var start = 0, end = rising_size(items, order, before)
  if end == size { return size }

  loop {
    invariant 0 <= start < end <= size, is_permutation(spare[size - start..size], order[..start])
    invariant if is_sound(before) and is_rising(order) {
      is_run(items, order[start..end], before)
        and is_run(items, spare[size - start..size], before)
        and every k in size - start..size { before(items[order[end - 1]], items[spare[k]]) }
    }

    decreases size - end

    spec turned = spare[size - start..size]
    spare[size - end..size - start].copy_from(order[start..end])
    prove spare[size - end..size] == order[start..end] + turned
    prove is_permutation(spare[size - end..size], order[..end])
    prove if is_sound(before) and is_rising(order) {
      is_run(items, spare[size - end..size], before)
    }

    if end == size { break }

    next_end = end + rising_size(items, order[end..], before)
    if not before(items[order[next_end - 1]], items[order[start]]) { break }
    (start, end) = (end, next_end)
  }

  if 2 * end < size { return none }
  order[..end].copy_from(spare[size - end..size])
  end
}

// How many positions come before the first whose item falls.
inline fn rising_size<T: Any, E>(items: [T], order: [Int], before: fn(T, T) -> Bool fails E) -> Size
    fails E {
  require order.size > 0
  proved require are_below(order, items.size)
  claim if succeeds { 0 < result <= order.size }
  claim if succeeds and is_sound(before) and is_rising(order) {
    is_run(items, order[..result], before)
  }

  for at in 1..order.size {
    prefetch_ahead(items, order, at)
    if before(items[order[at]], items[order[at - 1]]) { return at }
  }

  order.size
}

// Merges the runs order[..middle] and order[middle..]. The first one wins a tie.
fn merge_runs<T: Any, E>(
  items: [T],
  edit order: [Int],
  middle: Size,
  edit spare: [Int],
  before: fn(T, T) -> Bool fails E,
) fails E {
  require middle <= order.size, middle <= spare.size
  proved require are_below(order, items.size)
  spec firsts = (old order)[..middle]
  spec seconds = (old order)[middle..]
  spec is_ready = is_sound(before)
    and is_run(items, firsts, before)
    and is_run(items, seconds, before)
    and are_earlier(firsts, seconds)
  claim if succeeds { is_permutation(order, old order) }
  claim if succeeds and is_ready { is_run(items, order, before) }
  claim never panics
  claim terminates

  spare[..middle].copy_from(order[..middle])
  var left = 0, right = middle
  while left < middle and right < order.size {
    invariant order[right..] == (old order)[right..]
    invariant is_permutation(
      order[..left + right - middle],
      firsts[..left] + seconds[..right - middle],
    )
    invariant if is_ready {
      is_run(items, order[..left + right - middle], before)
        and are_ahead(items, order[..left + right - middle], firsts[left..], before)
        and are_ahead(items, order[..left + right - middle], seconds[right - middle..], before)
    }

    decreases middle + order.size - left - right

    prefetch_ahead(items, spare[..middle], left)
    prefetch_ahead(items, order, right)
    (first, second) = (spare[left], order[right])
    overtakes = before(items[second], items[first])
    spec merged = order[..left + right - middle]
    order[left + right - middle] = if overtakes { second } else { first }
    prove order[..left + right - middle + 1] == merged + [if overtakes { second } else { first }]
    prove firsts[..left + 1] == firsts[..left] + [first]
    prove seconds[..right - middle + 1] == seconds[..right - middle] + [second]
    left += 1 - Int(overtakes)
    right += Int(overtakes)
  }

  // What's left of the second run is already in its place.
  order[left + right - middle..right].copy_from(spare[left..middle])
}
