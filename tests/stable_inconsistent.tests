// An inconsistent comparison can't make `sort_stable` lose an item, panic or crawl.
import pdqsort
import random
import ./counting { stable_comparisons }
import ./mistakes { Mistake, SmallSize }
import ./model { Item, has_same_items, numbered }
import ./rooms { room_for }
import ./shapes { Shape }

// Returns what a stable sort with this mistake leaves, and how many comparisons it made.
fn stably_mistaken(
  keys: [Int],
  mistake: Mistake,
  seed: Int,
  take room: List<Int>,
) -> (List<Item>, Int) {
  var items = numbered(keys), rng = random.new(seed)
  calls =
    stable_comparisons(edit items, edit room, (a, b) => mistake.answer(a.key, b.key, edit rng))
  (items, calls)
}

test "no mistake makes the stable sort lose an item, or depend on its room" (
  mistake: Mistake,
  shape: Shape,
  size: SmallSize,
  seed: u32,
) {
  keys = shape.keys(size, seed)
  (items, calls) = stably_mistaken(keys, mistake, seed, room_for(size))
  expect has_same_items(items, keys)

  drawn = Shape.shuffled.keys(2 * pdqsort.room_needed(size), seed).map(key => key % (size + 1))
  expect stably_mistaken(keys, mistake, seed, drawn) == (items, calls)
}

test "no mistake makes the stable sort take over 5 n log2 n comparisons" {
  keys = Shape.shuffled.keys(100_000).map(key => key % 6)
  (items, calls) = stably_mistaken(keys, each(Mistake.all), seed: 1, room: room_for(keys.size))
  expect has_same_items(items, keys)
  expect calls <= 5 * keys.size * 16
}
