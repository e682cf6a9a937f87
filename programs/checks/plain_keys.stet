// Gives `sort` a million keys of every shape, hostile ones and lies, and limits its comparisons.
import random
import /tests/adversary
import /tests/counting { Wrong, check_passes, plain_comparisons, plain_passes }
import /tests/shapes { Shape }

const size = 1_000_000
const log2_size = 20

table max_passes(shape: Shape) -> F64 {
  :ascending or :descending or :ascending_with_ties or :descending_with_ties => 1.01
  :one_appended or :all_equal                       => 1.01
  :two_values or :eight_values or :mostly_one_value => 5.2
  :shuffled or :one_percent_astray or :organ_pipe or :sawtooth or :interleaved => 1.3 * F64(log2_size)
}

fn main() {
  for shape in Shape.all { check("{shape}", shape.keys(size), max_passes(shape)) }

  // The lower limit shows that the attack worked, and so that the sort reached heapsort.
  check("hostile", adversary.hostile_keys(size), 3.0 * F64(log2_size), least: 2.0 * F64(log2_size))

  // How many chances the splits into buckets leave over depends on the size.
  for log2 in 16..=21 {
    check("2^{log2} hostile", adversary.hostile_keys(1 << log2), 3.0 * F64(log2))
  }

  // Ties in the sample pass for common keys, and the rest are then sorted with fresh chances.
  tied = adversary.hostile_keys(size, ties: 16)
  check("tied hostile", tied, 4.0 * F64(log2_size), least: 2.0 * F64(log2_size))

  // These are on both sides of the most keys that one split into buckets can set aside.
  for count in [100, 1023, 1200, 3000] {
    check("{count} values", Shape.shuffled.keys(size).map(key => key % count), 16.0)
  }

  // Blocks grow with the range, and these sizes are on both sides of a step.
  for count in [1_048_575, 1_048_576, 3_000_000] {
    check("{count} shuffled", Shape.shuffled.keys(count), 1.3 * F64(log2_size + 2))
  }

  for chance in [0.001, 0.5, 1.0] { check_lies(chance) }
}

fn check(name: Str, keys: [Int], most: F64, least: F64 = 0.0) {
  check_passes(name, plain_passes, keys, most, least)
}

// The comparison says "before" with this chance, whatever the keys are.
fn check_lies(chance: F64) {
  var keys = Shape.shuffled.keys(size), rng = random.new(1)
  expected = keys.sorted()
  comparisons = plain_comparisons(edit keys, (a, b) => rng.chance(chance) or a < b)
  if keys.sorted() != expected { fail Wrong { what: "lies lost a key" } }
  if comparisons > 4 * size * log2_size { fail Wrong { what: "lies took too many comparisons" } }
}
