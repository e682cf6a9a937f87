// Sorts up to twenty values that come in rotation, at thousands of sizes, with each sort.
//
// A pivot's sample can fall in step with a rotation at just a few sizes, so no one size shows much.
import random
import /tests/adversary
import /tests/counting { check_passes, plain_passes, stable_passes }

const most_values = 20
const max_passes = 10.0

fn main() {
  var rng = random.new(1)
  for size in 1000..2500 {
    for values in 1..=most_values {
      check("{values} hostile values", adversary.hostile_rotation(size, values))
      check("{values} values", rotation(size, values, stint: 1, edit rng))
    }
  }

  for _ in 0..40 {
    size = rng.between(2500, 1_000_000)
    check("hostile values", adversary.hostile_rotation(size, most_values))
  }

  // These sizes are whole numbers of rotations, which are the likeliest to be in step.
  for stint in [1, 2, 10, 100] {
    for rotations in 50..250 {
      size = rotations * most_values * stint
      check("stints of {stint}", rotation(size, most_values, stint, edit rng))
    }
  }
}

// The values take turns in a drawn order, and each turn lasts for `stint` keys.
fn rotation(size: Size, values: Size, stint: Size, edit rng: random.Rng) -> List<Int> {
  var turns = List.filled_by(values, i => i)
  rng.shuffle(edit turns)
  List.filled_by(size, i => turns[i / stint % values])
}

fn check(name: Str, keys: [Int]) {
  check_passes("a stable sort of {name} in {keys.size} keys", stable_passes, keys, max_passes)
  check_passes("a plain sort of {name} in {keys.size} keys", plain_passes, keys, max_passes)
}
