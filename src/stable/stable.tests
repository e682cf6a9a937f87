import /tests/model { by_key, numbered, slow_stable_sorted }
import /tests/shapes { Shape }

test "a range is sorted stably however soon its chances run out" {
  items = numbered(each(Shape.all).keys(each(17, 300)).map(key => key % 200 / 3))
  var order = List.filled_by(items.size, at => at), spare = List.filled(items.size, -1)
  sort_positions(items, edit order, edit spare, each(0, 2, 4), by_key)
  expect order.map(at => items[at]) == slow_stable_sorted(items, by_key)
}

test "a pivot that has the least key has its ties set aside" {
  items = numbered(List.filled_by(100, i => Int(i % 10 == 3)))
  var order = List.filled_by(100, at => at), spare = List.filled(100, -1)
  expect split(items, edit order, edit spare, by_key) == (0, 90)
  expect order.map(at => items[at]) == slow_stable_sorted(items, by_key)
}

expect [0, 1, 2, 3, 4, 9, 19, 49, 47_599].filter(is_prime) == [2, 3, 19, 47_599]

test "a sample's step is a prime, and spans at least half of the range" (extra: u16) {
  widest = 2 + Int(extra)
  step = sample_step(widest)
  expect is_prime(step) and widest / 2 <= step <= widest
}
