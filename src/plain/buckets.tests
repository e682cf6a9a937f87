import random
import /tests/model { by_key, has_same_items, numbered }
import /tests/shapes { Shape }

// Whether the items are then sorted, or would be if each bucket were sorted by itself.
fn partitions_correctly(keys: [Int]) -> Bool {
  var items = numbered(keys), starts: [Size; max_buckets] = [0; max_buckets]
  plan = partition(edit items, edit starts, by_key)

  var found = items.map(item => item.key)
  if not plan.has_common_pivots {
    for bucket in 0..plan.buckets() {
      end = if bucket < plan.pivot_count() { starts[bucket + 1] - 1 } else { keys.size }
      found[starts[bucket]..end].sort()
    }
  }

  has_same_items(items, keys) and found == keys.sorted()
}

test "every shape is partitioned, whether or not it's a whole number of blocks" {
  expect partitions_correctly(each(Shape.all).keys(each(1024, 4127, 9000)))
}

type LongSize = Int where 1024 <= it <= 5000

test "any mix of common and rare keys is partitioned" (
  size: LongSize,
  common: u8,
  rare: u8,
  seed: u32,
) {
  var rng = random.new(seed)
  expect partitions_correctly(List.filled_by(size, _ => {
    if rng.below(512) < rare { rng.between(-100, 1300) } else { 100 * rng.below(1 + common % 12) }
  }))
}

test "a few common keys are sorted outright, with rare ones below, between and above them" {
  common = each(1..=8)
  var rng = random.new(common)
  keys =
    List.filled_by(9000, i => if i % 20 == 0 { rng.between(-99, 999) } else { i % common * 99 })
  var items = numbered(keys), starts: [Size; max_buckets] = [0; max_buckets]
  expect partition(edit items, edit starts, by_key).has_common_pivots
  expect items.map(item => item.key) == keys.sorted() and has_same_items(items, keys)
}

test "shuffled keys fill the buckets about evenly" {
  var keys = Shape.shuffled.keys(8192), starts: [Size; max_buckets] = [0; max_buckets]
  expect partition(edit keys, edit starts, (a, b) => a < b)
    == BucketPlan { levels: 4, has_common_pivots: false }
  for bucket in 1..16 { expect 128 <= starts[bucket] - starts[bucket - 1] <= 1280 }
}
