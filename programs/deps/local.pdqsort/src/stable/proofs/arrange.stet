// Why sending items to their places ends, and leaves them in the order that was asked for.

part of stable

// Whether each item has a place of its own, which is where `order` wants it.
spec fn lead_to_order<T: Any>(items: [T], places: [Int], was: [T], order: [Int]) -> Bool {
  items.size == was.size
    and places.size == was.size
    and order.size == was.size
    and is_arrangement(order)
    and is_arrangement(places)
    and every k in 0..items.size { identical(items[k], was[order[places[k]]]) }
}

proof fn inverse_leads_to_order<T: Any>(items: [T], order: [Int], places: [Int]) {
  require order.size == items.size, places.size == items.size, is_arrangement(order)
  require every k in 0..order.size { places[order[k]] == k }
  claim lead_to_order(items, places, items, order)

  pigeonhole_in_range(order, position => position, 0, order.size)
}
