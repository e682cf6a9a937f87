// Patterns of keys that are common in practice, or that trouble a plain quicksort.
import random

pub type Shape =
  | shuffled
  | ascending
  | descending
  | ascending_with_ties
  | descending_with_ties
  | one_appended
  | one_percent_astray
  | all_equal
  | two_values
  | eight_values
  | mostly_one_value
  | organ_pipe
  | sawtooth
  | interleaved

pub fn Shape.keys(self, size: Size, seed: Int = 1) -> List<Int> {
  var rng = random.new(seed)
  List.filled_by(size, i => match self {
    :shuffled => rng.below(1 << 40)
    :ascending => i
    :descending => -i
    :ascending_with_ties => i / 5
    :descending_with_ties => -i / 5
    :one_appended => if i == size - 1 { rng.below(size) } else { i }
    :one_percent_astray => if rng.chance(0.01) { rng.below(size) } else { i }
    :all_equal => 0
    :two_values => rng.below(2)
    :eight_values => rng.below(8)
    :mostly_one_value => if rng.chance(0.05) { rng.below(size) } else { size / 2 }
    :organ_pipe => min(i, size - i)
    :sawtooth => i % (size / 8 + 1)
    :interleaved => if i % 2 == 0 { i } else { -i }
  })
}
