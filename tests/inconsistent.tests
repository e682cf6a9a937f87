// An inconsistent comparison can't make `sort` lose an item, panic or crawl.
import pdqsort
import random
import ./counting { plain_comparisons }
import ./mistakes { Mistake, SmallSize }
import ./model { has_same_items, numbered }
import ./shapes { Shape }

fn keeps_every_item(keys: [Int], mistake: Mistake, seed: Int) -> Bool {
  var items = numbered(keys), rng = random.new(seed)
  pdqsort.sort(edit items, (a, b) => mistake.answer(a.key, b.key, edit rng))
  has_same_items(items, keys)
}

test "no mistake loses an item, in any shape" {
  expect keeps_every_item(each(Shape.all).keys(each(16, 17, 700)), each(Mistake.all), seed: 1)
}

test "no mistake loses an item, at any size" (
  mistake: Mistake,
  shape: Shape,
  size: SmallSize,
  seed: u32,
) {
  expect keeps_every_item(shape.keys(size, seed), mistake, seed)
}

test "no mistake takes over 4 n log2 n comparisons" {
  mistake = each(Mistake.all)
  var keys = each(Shape.shuffled, :all_equal, :ascending).keys(4096), rng = random.new(1)
  calls = plain_comparisons(edit keys, (a, b) => mistake.answer(a, b, edit rng))
  expect calls <= 4 * 4096 * 12
}

// Every pivot seems to tie with the one before it, and yet to come before each item that's left.
test "a comparison that only pretends to find ties doesn't take quadratic time" {
  var keys = List.filled_by(4096, i => i), last_asked = -1
  calls = plain_comparisons(edit keys, (a, b) => {
    is_gathering = a == last_asked
    last_asked = a
    is_gathering and b != a
  })

  expect calls <= 4 * 4096 * 12
}

test "NaNs don't lose the numbers among them" {
  var speeds = List.filled_by(500, i => if i % 5 == 0 { 0.0 / 0.0 } else { F64(i * 37 % 500) })
  bits = speeds.map(speed => speed.bits()).sorted()
  pdqsort.sort(edit speeds, (a, b) => a < b)
  expect speeds.map(speed => speed.bits()).sorted() == bits
}
