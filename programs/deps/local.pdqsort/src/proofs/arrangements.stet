// Why swapping things to their places ends. Both sorts do that: the plain one with its blocks, and
// the stable one with its items.

// Whether it has each place below its size once.
pub spec fn is_arrangement(places: [Int]) -> Bool {
  (every k in 0..places.size { 0 <= places[k] < places.size })
    and places.all_distinct(place => place)
}

pub spec fn misplaced(places: [Int]) -> Int {
  opaque

  claim result >= 0

  range_list(0, places.size).count(k => places[k] != k)
}

// Sending one to its place leaves fewer to move.
pub proof fn sending_places_one(places: [Int], at: Int) {
  require 0 <= at < places.size, is_arrangement(places), places[at] != at

  spec after = places.swapped(at, places[at])
  claim is_arrangement(after), misplaced(after) < misplaced(places)

  spec to = places[at]
  spec all = range_list(0, places.size)
  count_differs_at(all, to, k => places[k] != k and k != to, k => places[k] != k)
}
