// Moves items into an order that has been worked out beforehand, with at most one swap for each.

part of stable

// How many items ahead a sweep prefetches.
const sweep_lookahead = 32

// A sweep's swaps don't wait for each other's memory, as those that follow a cycle do. Each sweep
// places at least half of the items that are left, so after this many, few have to wait.
const sweeps = 3

// Moves the item at `order[k]` to k, for each k. `order` has to have each position once, and
// `places` is overwritten.
fn arrange<T: Any>(edit items: [T], order: [Int], edit places: [Int]) {
  require order.size == items.size, places.size == items.size
  proved require is_arrangement(order)
  claim is_permutation(items, old items)
  claim every k in 0..items.size { identical(items[k], (old items)[order[k]]) }
  claim never panics
  claim terminates

  if every at in 0..order.size { order[at] == at } { return }

  for place, from in order {
    invariant every k in 0..place { places[order[k]] == k }

    places[from] = place
  }

  proof inverse_leads_to_order(items, order, places)

  for _ in 0..sweeps {
    invariant is_permutation(items, old items), lead_to_order(items, places, old items, order)

    for at in 0..items.size {
      prefetch_swap(items, places, at + sweep_lookahead)
      if places[at] != at { send_to_place(edit items, edit places, at) }
    }
  }

  for at in 0..items.size {
    invariant every k in 0..at { places[k] == k }

    while places[at] != at {
      invariant is_permutation(items, old items), lead_to_order(items, places, old items, order)
      decreases misplaced(places)

      proof sending_places_one(places, at)
      send_to_place(edit items, edit places, at)
    }
  }
}

// Swaps the item at `at` with whichever is in its place.
inline fn send_to_place<T: Any>(edit items: [T], edit places: [Int], at: Size) {
  require at < items.size, places.size == items.size

  place = places[at]
  items.swap(at, place)
  places.swap(at, place)
}

inline fn prefetch_swap<T: Any>(items: [T], places: [Int], at: Int) {
  if places.get(at) is some(place) and place != at {
    items.prefetch(at)
    items.prefetch(place)
    places.prefetch(place)
  }
}
