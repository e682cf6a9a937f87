import random
import /tests/model { by_key, has_same_items, is_sorted_from, numbered }

test "an item can be inserted at every rank of a full order" {
  last = each(0..max_size)
  keys = List.filled_by(max_size - 1, i => 2 * i + 1) + [2 * last]
  var items = numbered(keys)
  sort(edit items, by_key)
  expect is_sorted_from(items, keys)
}

test "random answers lose no item" (seed: u32) {
  var rng = random.new(seed)
  for size in 0..=max_size {
    keys = List.filled(size, 0)
    var items = numbered(keys)
    sort(edit items, (_, _) => rng.chance(0.5))
    expect has_same_items(items, keys)
  }
}
