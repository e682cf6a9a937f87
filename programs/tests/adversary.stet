// Builds hostile input, after McIlroy's "A Killer Adversary for Quicksort".
//
// It watches a sort, and leaves each key undecided for as long as it can. When two undecided keys
// meet, one of them becomes the least key that's left, so a pivot soon has a low key. The answers
// are all consistent, so sorting the finished keys takes the same path again.
import local/pdqsort
import random

// Each key is given to `ties` items.
pub fn hostile_keys(size: Size, ties: Size = 1) -> List<Int> {
  undecided = size
  var keys = List.filled(size, undecided), next_key = 0, rng = random.new(1)
  var positions = List.filled_by(size, i => i)
  pdqsort.sort(edit positions, (a, b) => {
    if keys[a] == undecided and keys[b] == undecided {
      // Any fixed choice would make the keys look sorted, one way or the other.
      keys[if rng.chance(0.5) { a } else { b }] = next_key / ties
      next_key += 1
    }

    keys[a] < keys[b]
  })

  keys
}
