import random
import /tests/model { has_same_items, numbered }

// Partitions items whose key is 0 if they belong on the left, and 1 if they don't.
fn partitions_correctly(keys: [Int]) -> Bool {
  var items = numbered(keys), times_asked = List.filled(keys.size, 0)
  Split { boundary, crossings } = partition(edit items, item => {
    times_asked[item.id] += 1
    item.key == 0
  })

  has_same_items(items, keys)
    and items[..boundary].all(item => item.key == 0)
    and items[boundary..].all(item => item.key == 1)
    and times_asked.all(times => times == 1)
    and (crossings == 0 or not keys.is_sorted())
}

test "every arrangement of up to ten items is partitioned" {
  for size in 0..=10 {
    for bits in 0..1 << size {
      expect partitions_correctly(List.filled_by(size, place => (bits >> place) & 1))
    }
  }
}

test "sizes around a whole number of blocks are partitioned, however lopsided" {
  size = each(1..=5) * block_size + each(-1, 0, 1)
  chance_of_right = each(0.0, 0.02, 0.5, 0.98, 1.0)
  var rng = random.new(size)
  expect partitions_correctly(List.filled_by(size, _ => Int(rng.chance(chance_of_right))))
}

test "every size up to three blocks is partitioned" {
  chance_of_right = each(0.0, 0.1, 0.5, 0.9, 1.0)
  var rng = random.new(1)
  for size in 0..=3 * block_size {
    expect partitions_correctly(List.filled_by(size, _ => Int(rng.chance(chance_of_right))))
  }
}

test "long stretches that belong on one side are partitioned" (stretches: List<u8>) {
  var keys = List<Int>()
  for index, size in stretches { keys.grow_by(size, (index + 1) % 2) }
  expect partitions_correctly(keys)
}
