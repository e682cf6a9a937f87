// Builds hostile input, after McIlroy's "A Killer Adversary for Quicksort".
//
// It watches a sort, and leaves each key undecided for as long as it can. When two undecided keys
// meet, one of them becomes the least key that's left, so a pivot soon has a low key. The answers
// are all consistent, so sorting the finished keys takes the same path again.
import pdqsort
import random

// Each key is given to `ties` items.
pub fn hostile_keys(size: Size, ties: Size = 1) -> List<Int> {
  var adversary = Adversary.new(size, ties), positions = List.filled_by(size, i => i)
  pdqsort.sort(edit positions, (a, b) => adversary.answer(a, b))
  adversary.keys
}

// Returns keys to follow `rest`, which are all less than those and are built to defeat the sort.
pub fn hostile_late_keys(rest: [Int], count: Size) -> List<Int> {
  offset = (rest.min() else 0) - count - 1
  var adversary = Adversary.new(count, ties: 1)
  var positions = List.filled_by(rest.size + count, i => i)
  pdqsort.sort(edit positions, (a, b) => {
    if min(a, b) >= rest.size { return adversary.answer(a - rest.size, b - rest.size) }
    if max(a, b) >= rest.size { a > b } else { rest[a] < rest[b] }
  })

  adversary.keys.map(key => offset + key)
}

// As `hostile_keys`, but built to defeat the stable sort.
pub fn hostile_to_stable(size: Size, ties: Size = 1) -> List<Int> {
  watch_stable(List.filled_by(size, i => i), Adversary.new(size, ties))
}

// A few values in strict rotation, whose order within it is chosen to defeat the stable sort.
pub fn hostile_rotation(size: Size, values: Size) -> List<Int> {
  turns = List.filled_by(size, i => i % values)
  keys = watch_stable(turns, Adversary.new(values, ties: 1))
  turns.map(turn => keys[turn])
}

// Sorts positions in the adversary's keys, and returns the keys that it settled on.
fn watch_stable(take positions: List<Int>, take adversary: Adversary) -> List<Int> {
  var room = List.filled(pdqsort.room_needed(positions.size), 0)
  pdqsort.sort_stable(edit positions, edit room, (a, b) => adversary.answer(a, b)) catch _ {
    panic("the room is as large as was asked for")
  }

  adversary.keys
}

type Adversary { keys: List<Int>, ties: Size, next_key: Int = 0, rng: random.Rng }

fn Adversary.new(size: Size, ties: Size) -> Adversary {
  Adversary { keys: List.filled(size, size), ties, rng: random.new(1) }
}

// Whether the item that began at a comes before the one that began at b.
fn Adversary.answer(edit self, a: Int, b: Int) -> Bool {
  undecided = @keys.size
  if @keys[a] == undecided and @keys[b] == undecided {
    // Any fixed choice would make the keys look sorted, one way or the other.
    @keys[if @rng.chance(0.5) { a } else { b }] = @next_key / @ties
    @next_key += 1
  }

  @keys[a] < @keys[b]
}
