// What the spec asks of a sort's result, written without any of the package's code.

// The id is the item's first position, so that items which tie can be told apart.
pub data Item { key: Int, id: Int }

pub fn numbered(keys: [Int]) -> List<Item> {
  List.filled_by(keys.size, id => Item { key: keys[id], id })
}

pub fn by_key(a: Item, b: Item) -> Bool { a.key < b.key }

// The simple, slow sort. It takes out the least key until none is left.
pub fn slow_sorted(keys: [Int]) -> List<Int> {
  var left = keys.list(), sorted = List<Int>()
  while left.find_min_by(key => key) is some(least) { sorted.push(left.remove(least)) }
  sorted
}

// The simple, slow sort that never reorders ties. It puts each item after all that it doesn't have
// to come before.
pub fn slow_stable_sorted(items: [Item], before: fn(Item, Item) -> Bool) -> List<Item> {
  var sorted = List<Item>()
  for item in items {
    sorted.insert(sorted.count(earlier => not before(item, earlier)), item)
  }

  sorted
}

// Whether these are exactly the items of `numbered(keys)`, in any order.
pub fn has_same_items(items: [Item], keys: [Int]) -> Bool {
  items.sorted_by(item => item.id) == numbered(keys)
}

// Whether these are the items of `numbered(keys)`, with their keys in the slow sort's order.
pub fn is_sorted_from(items: [Item], keys: [Int]) -> Bool {
  has_same_items(items, keys) and items.map(item => item.key) == slow_sorted(keys)
}

// What a listener should have heard, once numbered items are in this order. Each is (from, to).
pub fn moves_of(items: [Item]) -> List<(Int, Int)> {
  List.filled_by(items.size, row => (items[row].id, row)).filter(((from, to)) => from != to)
}

// A copy of the old items that's rearranged by the reports alone.
pub fn replayed(items: [Item], reports: [(Int, Int)]) -> List<Item> {
  var moved = items.list()
  for (from, to) in reports { moved[to] = items[from] }
  moved
}

expect slow_sorted([3, -1, 3, 0]) == [-1, 0, 3, 3]
expect slow_stable_sorted(numbered([3, -1, 3, -1]), by_key).map(item => item.id) == [1, 3, 0, 2]
expect is_sorted_from([Item { key: 4, id: 1 }, Item { key: 5, id: 0 }], [5, 4])
expect not is_sorted_from(numbered([5, 4]), [5, 4])
expect not is_sorted_from([Item { key: 7, id: 0 }, Item { key: 7, id: 0 }], [7, 7])
