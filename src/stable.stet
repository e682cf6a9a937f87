// The stable sort. It sorts a list of the items' positions, and only moves the items once the last
// comparison has been made, so a failure leaves them where they were.

import ./arrange { arrange }
import ./runs

// A range of up to this many positions goes to insertion sort.
const max_short = 16

// What `order` and `spare` hold makes no difference, as each Int is written before it's read.
pub fn sort<T: Any, E>(
  edit items: [T],
  edit order: [Int],
  edit spare: [Int],
  before: fn(T, T) -> Bool fails E,
) fails E {
  require order.size == items.size, spare.size == items.size

  for at in 0..order.size { order[at] = at }
  sort_positions(items, edit order, edit spare, before)
  arrange(edit items, order, edit spare)
}

// Sorts rising positions by their items, and keeps those that tie rising.
fn sort_positions<T: Any, E>(
  items: [T],
  edit order: [Int],
  edit spare: [Int],
  before: fn(T, T) -> Bool fails E,
) fails E {
  require order.size <= spare.size

  if order.size <= max_short { return insert_each(items, edit order, before) }

  run = runs.find_long(items, edit order, edit spare, before)
  if run == order.size { return }

  middle = run else order.size / 2
  if run is none {
    sort_positions(items, edit order[..middle], edit spare, before)
  }

  sort_positions(items, edit order[middle..], edit spare, before)
  runs.merge(items, edit order, middle, edit spare, before)
}

fn insert_each<T: Any, E>(items: [T], edit order: [Int], before: fn(T, T) -> Bool fails E) fails E {
  for next in 1..order.size {
    var at = next
    while at > 0 and before(items[order[at]], items[order[at - 1]]) {
      order.swap(at - 1, at)
      at -= 1
    }
  }
}
