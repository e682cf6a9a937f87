// The stable sort's cost, counted in comparisons so that it's the same on every machine.
import pdqsort
import ./model { Item, numbered }
import ./rooms { room_for }
import ./shapes { Shape }

const log2_size = 13
const size = 1 << log2_size

// Sorts the items, checks the result, and returns the number of comparisons for each.
fn cost_to_sort(edit items: List<Item>) -> F64 {
  expected = items.sorted_by(item => (item.key, item.id))
  var comparisons = 0, room = room_for(items.size)
  pdqsort.sort_stable(edit items, edit room, (a, b) => {
    comparisons += 1
    a.key < b.key
  })

  expect items == expected
  F64(comparisons) / F64(items.size)
}

fn cost_per_key(keys: [Int]) -> F64 {
  var items = numbered(keys)
  cost_to_sort(edit items)
}

test "keys in order take one pass" (shape: Shape, count: u8) {
  expect cost_per_key(shape.keys(Int(count) + 1).sorted()) <= 1.0
  expect cost_per_key(shape.keys(size).sorted()) <= 1.0
}

test "keys in the opposite order take two passes, wherever their ties are" (
  shape: Shape,
  seed: u32,
) {
  expect cost_per_key(shape.keys(size, seed).sorted().reversed()) <= 2.0
}

test "a million falling dates, 137 to a day, take little over one pass, and then one" {
  var items = numbered(List.filled_by(1_000_000, i => -(i / 137)))
  expect cost_to_sort(edit items) <= 1.01
  expect cost_to_sort(edit items) <= 1.0
}

test "a few late entries after keys in order, either way, take one more pass" {
  count = each(size / 4, size * 4)
  (direction, passes) = each((1, 2.0), (-1, 3.0))
  ties = each(1, 137)
  late = Shape.shuffled.keys(each(1, 10)).map(key => key % count)
  keys = List.filled_by(count, i => i) + late
  expect cost_per_key(keys.map(key => direction * key / ties)) <= passes + 0.05
}

test "no shape takes much over n log2 n comparisons" {
  expect cost_per_key(each(Shape.all).keys(size)) <= 1.4 * F64(log2_size)
}
