import random
import /tests/model { by_key, has_same_items, is_sorted_from, numbered }

fn merges_correctly(run: [Int], strays: [Int]) -> Bool {
  keys = run.sorted() + strays.sorted()
  var items = numbered(keys)
  merge(edit items, run.size, by_key)
  is_sorted_from(items, keys)
}

test "any two runs are merged" (run: List<Int>, strays: List<Int>) {
  expect merges_correctly(run, strays)
}

test "strays are merged singly and in groups, however they're spread" {
  count = each(1, 2, 20, 40, 150, 400)
  (least, most) = each((0, 999), (-9, -1), (500, 510), (990, 2000))
  var rng = random.new(count)
  run = List.filled_by(400, _ => rng.below(1000))
  expect merges_correctly(run, List.filled_by(count, _ => rng.between(least, most)))
}

test "random answers lose no item" (kept: u8, count: u8, seed: u32) {
  keys = List.filled(Int(kept) + Int(count), 0)
  var items = numbered(keys), rng = random.new(seed)
  merge(edit items, kept, (_, _) => rng.chance(0.5))
  expect has_same_items(items, keys)
}
