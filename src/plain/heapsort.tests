import random
import /tests/model { by_key, has_same_items, is_sorted_from, numbered }

test "any keys are sorted" (keys: List<Int>) {
  var items = numbered(keys)
  sort(edit items, by_key)
  expect is_sorted_from(items, keys)
}

test "a heap of every size up to 130 is sorted" {
  var rng = random.new(1)
  for size in 0..=130 {
    keys = List.filled_by(size, _ => rng.below(size))
    var items = numbered(keys)
    sort(edit items, by_key)
    expect is_sorted_from(items, keys)
  }
}

test "no answers lose an item, or take over 2 n log2 n comparisons" {
  chance_of_true = each(0.0, 0.5, 1.0)
  keys = List.filled(1024, 0)
  var items = numbered(keys), rng = random.new(1), comparisons = 0
  sort(edit items, (_, _) => {
    comparisons += 1
    rng.chance(chance_of_true)
  })

  expect has_same_items(items, keys)
  expect comparisons <= 2 * 1024 * 10
}
