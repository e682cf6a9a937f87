// Sorts a million keys that are in order, either way, but for up to 6% of late entries at the end.
import random
import /tests/adversary
import /tests/counting { check_passes, plain_passes }

const size = 1_000_000
const max_passes = 5.0

// The keys that are in order. The last four mostly tie, so little shows which way they go.
type Rest = all_different | days | six_values | mostly_high | mostly_middle | just_ends | all_equal

fn Rest.rising_keys(self, count: Size) -> List<Int> {
  List.filled_by(count, i => match self {
    :all_different => i
    :days => i / 137 * 137
    :six_values => i * 6 / count * (size / 6)
    :mostly_high => size / 2 + min(0, i - 60_000)
    :mostly_middle => size / 2 + (min(0, i - 30_000) + max(0, i - count + 30_000)) / 137
    :just_ends => size / 2 + (min(0, i - 3000) + max(0, i - count + 3000)) / 137
    :all_equal => size / 2
  })
}

type Late =
  | drawn
  | drawn_with_ties
  | rising
  | falling
  | rising_above
  | falling_above
  | rising_below
  | falling_below
  | hostile

fn Late.keys(self, rest: [Int]) -> List<Int> {
  count = size - rest.size
  var rng = random.new(count)
  match self {
    :drawn => List.filled_by(count, _ => rng.below(size))
    :drawn_with_ties => List.filled_by(count, _ => rng.below(1000) * 1000)
    :rising => List.filled_by(count, i => i * size / count)
    :falling => List.filled_by(count, i => size - i * size / count)
    :rising_above => List.filled_by(count, i => size + i)
    :falling_above => List.filled_by(count, i => 2 * size - i)
    :rising_below => List.filled_by(count, i => i - size)
    :falling_below => List.filled_by(count, i => -i)
    :hostile => adversary.hostile_late_keys(rest, count)
  }
}

fn main() {
  for count in [100, 20_000, 60_000] {
    for rest in Rest.all {
      rising = rest.rising_keys(size - count)
      falling = rising.reversed()
      for late in Late.all {
        check("{count} {late} keys after {rest} that rise", rising, late)
        check("{count} {late} keys after {rest} that fall", falling, late)
      }
    }
  }
}

fn check(name: Str, rest: [Int], late: Late) {
  check_passes(name, plain_passes, rest.list() + late.keys(rest), max_passes)
}
