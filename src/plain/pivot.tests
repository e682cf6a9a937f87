import random

test "a short range's pivot is the median of three items" {
  (a, b, c) = (each(1..=3), each(1..=3), each(1..=3))
  keys = [0, a, 0, 0, b, 0, 0, c]
  expect keys[choose(keys, (x, y) => x < y)] == [a, b, c].sorted()[1]
}

test "a long range's pivot is near its median" {
  var keys = List.filled_by(10_000, i => i), rng = random.new(1)
  expect choose(keys, (a, b) => a < b) == 5000
  expect choose(keys, (a, b) => a > b) == 5000

  rng.shuffle(edit keys)
  expect 3500 <= keys[choose(keys, (a, b) => a < b)] <= 6500
}

test "a little shuffling breaks up a sample that holds all the least keys" {
  var keys = List.filled_by(10_000, i => i), sampled = Set<Int>()
  _ = choose(keys, (a, b) => {
    sampled.extend([a, b])
    a < b
  })

  for at in sampled { keys[at] -= 10_000 }
  expect keys[choose(keys, (a, b) => a < b)] < 0

  unshuffled = copy keys
  shuffle_sample(edit keys)
  expect 3500 <= keys[choose(keys, (a, b) => a < b)] <= 6500
  expect List.filled_by(10_000, i => Int(keys[i] != unshuffled[i])).sum() <= 2 * sampled.size
}
