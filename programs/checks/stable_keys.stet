// Gives `sort_stable` a million keys of every shape, and hostile ones, and limits its comparisons.
import /tests/adversary
import /tests/counting { check_passes, stable_passes }
import /tests/shapes { Shape }

const size = 1_000_000
const log2_size = 20

table max_passes(shape: Shape) -> F64 {
  :ascending or :ascending_with_ties or :all_equal                             => 1.0
  :descending or :descending_with_ties or :one_appended                        => 2.0
  :two_values or :eight_values or :mostly_one_value                            => 6.0
  :shuffled or :one_percent_astray or :organ_pipe or :sawtooth or :interleaved => 1.4 * F64(log2_size)
}

fn main() {
  for shape in Shape.all {
    check_passes("{shape}", stable_passes, shape.keys(size), max_passes(shape))
  }

  shuffled = Shape.shuffled.keys(3 * size)
  check_passes("3000000 shuffled", stable_passes, shuffled, 1.3 * F64(log2_size + 2))

  // The lower limit shows that the attack worked, and so that the sort reached its merging.
  for ties in [1, 4] {
    keys = adversary.hostile_to_stable(size, ties)
    check_passes("hostile", stable_passes, keys, 2.0 * F64(log2_size), least: 1.5 * F64(log2_size))
  }
}
