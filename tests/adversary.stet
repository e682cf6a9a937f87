// Builds hostile input, as in McIlroy's "A Killer Adversary for Quicksort".
//
// It watches a sort, and leaves each key undecided for as long as it can. When two undecided keys
// meet, the one that looks like a pivot becomes the least key that's left. The answers are all
// consistent, so sorting the finished keys takes the same path again.
import pdqsort

pub fn hostile_keys(size: Size) -> List<Int> {
  undecided = size
  var keys = List.filled(size, undecided), next_key = 0, likely_pivot = 0

  // The sort's look for items that are already in order would decide every key, and be told that
  // they are. So the list starts with enough strays to make it give up.
  for at in reverse 0..min(size, 16 + size / 32) {
    keys[at] = next_key
    next_key += 1
  }

  var positions = List.filled_by(size, i => i)
  pdqsort.sort(edit positions, (a, b) => {
    if keys[a] == undecided and keys[b] == undecided {
      keys[if a == likely_pivot { a } else { b }] = next_key
      next_key += 1
    }

    if keys[a] == undecided { likely_pivot = a } else if keys[b] == undecided { likely_pivot = b }
    keys[a] < keys[b]
  })

  keys
}
