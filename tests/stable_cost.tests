// The stable sort's cost, counted in comparisons so that it's the same on every machine.
import ./adversary
import ./counting { stable_passes, stable_passes_over }
import ./model { numbered }
import ./shapes { Shape }

const log2_size = 13
const size = 1 << log2_size

test "keys in order take one pass" (shape: Shape, count: u8) {
  expect stable_passes(shape.keys(Int(count) + 1).sorted()) <= 1.0
  expect stable_passes(shape.keys(size).sorted()) <= 1.0
}

test "keys in the opposite order take two passes, wherever their ties are" (
  shape: Shape,
  seed: u32,
) {
  expect stable_passes(shape.keys(size, seed).sorted().reversed()) <= 2.0
}

test "a million falling dates, 137 to a day, take little over one pass, and then one" {
  var items = numbered(List.filled_by(1_000_000, i => -(i / 137)))
  expect stable_passes_over(edit items) <= 1.01
  expect stable_passes_over(edit items) <= 1.0
}

test "a few late entries after keys in order, either way, take one more pass" {
  count = each(size / 4, size * 4)
  (direction, passes) = each((1, 2.0), (-1, 3.0))
  ties = each(1, 137)
  late = Shape.shuffled.keys(each(1, 10)).map(key => key % count)
  keys = List.filled_by(count, i => i) + late
  expect stable_passes(keys.map(key => direction * key / ties)) <= passes + 0.05
}

test "a million entries of six types take a few passes" {
  expect stable_passes(Shape.shuffled.keys(1_000_000).map(key => key % 6)) <= 5.0
}

test "a few different values take a few passes, however many items there are" (seed: u32) {
  for count in [size / 4, size * 4] {
    expect stable_passes(Shape.two_values.keys(count, seed)) <= 3.2
    expect stable_passes(Shape.eight_values.keys(count, seed)) <= 6.0
  }
}

test "a few values take a few passes, however they're spread" {
  cycling = List.filled_by(size, i => i % 6)
  in_blocks = List.filled_by(size, i => i / 100 % 6)
  ever_rarer = Shape.shuffled.keys(size).map(key => (key % 4096).bit_width() / 2)
  direction = each(1, -1)
  expect stable_passes(each(cycling, in_blocks, ever_rarer).map(key => direction * key)) <= 6.0
}

test "twenty routes in rotation take a few passes" {
  var items = numbered(List.filled_by(999_600, row => row % 20))
  expect stable_passes_over(edit items) <= 10.0
  expect [0, 1, 2, 49_980, 999_599].map(row => items[row].id) == [0, 20, 40, 1, 999_599]
  expect stable_passes(List.filled_by(31_807, row => row % 20)) <= 10.0
}

// Six rare values are wherever the first pivots come from, and the rest are two common ones.
test "eight values take a few passes even if the pivots are as bad as can be" {
  count = 1 << 18
  (hostile, common) =
    (adversary.hostile_to_stable(count, ties: each(16, 21, 22, 23)), Shape.two_values.keys(count))
  keys = List.filled_by(count, i => if hostile[i] < 6 { hostile[i] } else { 6 + common[i] })
  expect stable_passes(keys) <= 16.0
}

test "keys that are built to defeat the stable sort take under 2 n log2 n comparisons" {
  keys = adversary.hostile_to_stable(size, ties: each(1, 16))

  // The lower limit shows that the attack worked, and so that this test reaches the merging.
  expect 1.5 * F64(log2_size) <= stable_passes(keys) <= 2.0 * F64(log2_size)
}

test "no shape takes much over n log2 n comparisons" {
  expect stable_passes(each(Shape.all).keys(size)) <= 1.4 * F64(log2_size)
}
