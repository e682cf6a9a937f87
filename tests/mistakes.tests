// Comparisons that are inconsistent, for the tests to give to either sort.
import random

pub type Mistake = always_true | coin_toss | rare_lie | or_equal | circular

// What a comparison with this mistake says about whether a comes before b.
pub fn Mistake.answer(self, a: Int, b: Int, edit rng: random.Rng) -> Bool {
  match self {
    :always_true => true
    :coin_toss => rng.chance(0.5)
    :rare_lie => (a < b) != rng.chance(0.01)
    :or_equal => a <= b
    :circular => (b - a).floor_mod(3) == 1
  }
}

// The sizes that a mistake is tried at.
pub type SmallSize = Int where 0 <= it <= 1200
