// The sorts whose whole work, swaps and all, is measured by test/work.sh.
import pdqsort
import random
import ./adversary
import ./rooms { room_for }
import ./shapes { Shape }

// Sorted keys, and then one late one for every `rarity` of them. Those are spread over the first
// `1 / reach` of the keys, so with a high reach each has to travel almost all the way.
fn late(size: Size, rarity: Size, reach: Size) -> List<Int> {
  strays = Shape.shuffled.keys(size / rarity).map(key => key % (size / reach))
  Shape.ascending.keys(size - strays.size) + strays
}

// Sorted keys, of which one in `rarity` has been changed.
fn astray(size: Size, rarity: Size) -> List<Int> {
  var rng = random.new(1)
  List.filled_by(size, i => if rng.below(rarity) == 0 { rng.below(size) } else { i })
}

fn values(size: Size, count: Size) -> List<Int> {
  Shape.shuffled.keys(size).map(key => key % count)
}

fn hostile(size: Size) -> List<Int> { adversary.hostile_keys(size) }

fn hostile_to_stable(size: Size) -> List<Int> { adversary.hostile_to_stable(size) }

// Every `lie_every`th answer is "before", whatever the keys are. With 0, none is a lie.
fn sort(take keys: List<Int>, lie_every: Size) -> Size {
  var calls = 0
  pdqsort.sort(edit keys, (a, b) => {
    calls += 1
    (lie_every > 0 and calls % lie_every == 0) or a < b
  })

  keys.size
}

fn sort_stable(take keys: List<Int>, lie_every: Size) -> Size {
  var calls = 0, room = room_for(keys.size)
  pdqsort.sort_stable(edit keys, edit room, (a, b) => {
    calls += 1
    (lie_every > 0 and calls % lie_every == 0) or a < b
  })

  keys.size
}
