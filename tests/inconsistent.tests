// A comparison that's inconsistent, or that fails, can't lose an item, or make the sort panic or
// crawl.
import pdqsort
import random
import ./adversary
import ./model { Item, has_same_items, moves_of, numbered, replayed }
import ./rooms { drawn_room_for, room_for }
import ./shapes { Shape }

type Mistake = always_true | coin_toss | rare_lie | or_equal | circular

// What a comparison with this mistake says about whether a comes before b.
fn Mistake.answer(self, a: Int, b: Int, edit rng: random.Rng) -> Bool {
  match self {
    :always_true => true
    :coin_toss => rng.chance(0.5)
    :rare_lie => (a < b) != rng.chance(0.01)
    :or_equal => a <= b
    :circular => (b - a).floor_mod(3) == 1
  }
}

fn keeps_every_item(keys: [Int], mistake: Mistake, seed: Int) -> Bool {
  var items = numbered(keys), rng = random.new(seed)
  pdqsort.sort(edit items, (a, b) => mistake.answer(a.key, b.key, edit rng))
  has_same_items(items, keys)
}

test "no mistake loses an item, in any shape" {
  expect keeps_every_item(each(Shape.all).keys(each(16, 17, 700)), each(Mistake.all), seed: 1)
}

type SmallSize = Int where 0 <= it <= 1200

test "no mistake loses an item, at any size" (
  mistake: Mistake,
  shape: Shape,
  size: SmallSize,
  seed: u32,
) {
  expect keeps_every_item(shape.keys(size, seed), mistake, seed)
}

test "no mistake takes over 4 n log2 n comparisons" {
  mistake = each(Mistake.all)
  var keys = each(Shape.shuffled, :all_equal, :ascending).keys(4096), rng = random.new(1), calls = 0
  pdqsort.sort(edit keys, (a, b) => {
    calls += 1
    mistake.answer(a, b, edit rng)
  })

  expect calls <= 4 * 4096 * 12
}

// Every pivot seems to tie with the one before it, and yet to come before each item that's left.
test "a comparison that only pretends to find ties doesn't take quadratic time" {
  var keys = List.filled_by(4096, i => i), calls = 0, last_asked = -1
  pdqsort.sort(edit keys, (a, b) => {
    calls += 1
    is_gathering = a == last_asked
    last_asked = a
    is_gathering and b != a
  })

  expect calls <= 4 * 4096 * 12
}

test "NaNs don't lose the numbers among them" {
  var speeds = List.filled_by(500, i => if i % 5 == 0 { 0.0 / 0.0 } else { F64(i * 37 % 500) })
  bits = speeds.map(speed => speed.bits()).sorted()
  pdqsort.sort(edit speeds, (a, b) => a < b)
  expect speeds.map(speed => speed.bits()).sorted() == bits
}

data Canceled { after: Int }

// Has the comparison fail at this many points, spread over a sort of the keys.
fn expect_failures_to_stop(keys: [Int], points: Size) {
  var needed = 0, finished = numbered(keys)
  pdqsort.sort(edit finished, (a, b) => {
    needed += 1
    a.key < b.key
  })

  for limit in 0..needed by needed / points + 1 {
    var items = numbered(keys), calls = 0
    expect pdqsort.sort(edit items, (a, b) => {
      calls += 1
      if calls == limit + 1 { fail Canceled { after: limit } }
      a.key < b.key
    }) fails Canceled { after: limit }

    expect calls == limit + 1 and has_same_items(items, keys)
  }
}

test "a comparison's failure stops the sort, and loses no item" {
  expect_failures_to_stop(each(Shape.all).keys(300), points: 20)
}

test "a failure also stops the check of a long run, and a split into buckets" {
  expect_failures_to_stop(each(Shape.ascending, :eight_values, :shuffled).keys(66_000), points: 5)
}

test "a failure also stops heapsort" {
  expect_failures_to_stop(adversary.hostile_keys(300), points: 20)
}

// Returns what a stable sort with this mistake leaves, and how many comparisons it made.
fn stably_mistaken(
  keys: [Int],
  mistake: Mistake,
  seed: Int,
  take room: List<Int>,
) -> (List<Item>, Int) {
  var items = numbered(keys), rng = random.new(seed), calls = 0
  pdqsort.sort_stable(edit items, edit room, (a, b) => {
    calls += 1
    mistake.answer(a.key, b.key, edit rng)
  })

  (items, calls)
}

test "no mistake makes the stable sort lose an item, or depend on its room" (
  mistake: Mistake,
  shape: Shape,
  size: SmallSize,
  seed: u32,
) {
  keys = shape.keys(size, seed)
  (items, calls) = stably_mistaken(keys, mistake, seed, room_for(size))
  expect has_same_items(items, keys)

  drawn = Shape.shuffled.keys(2 * pdqsort.room_needed(size), seed).map(key => key % (size + 1))
  expect stably_mistaken(keys, mistake, seed, drawn) == (items, calls)
}

test "no mistake makes the stable sort take over 5 n log2 n comparisons" {
  keys = Shape.shuffled.keys(100_000).map(key => key % 6)
  (items, calls) = stably_mistaken(keys, each(Mistake.all), seed: 1, room: room_for(keys.size))
  expect has_same_items(items, keys)
  expect calls <= 5 * keys.size * 16
}

// A sort with a listener has to report each move, and otherwise match one that has none.
fn expect_exact_reports(keys: [Int], seed: Int, answer: fn(Int, Int, edit random.Rng) -> Bool) {
  var unheard = numbered(keys), room = room_for(keys.size)
  var rng = random.new(seed), asked_unheard = List<(Int, Int)>()
  pdqsort.sort_stable(edit unheard, edit room, (a, b) => {
    asked_unheard.push((a.id, b.id))
    answer(a.key, b.key, edit rng)
  })

  var items = numbered(keys), asked = List<(Int, Int)>(), reports = List<(Int, Int)>()
  (room, rng) = (drawn_room_for(keys.size, seed), random.new(seed))
  pdqsort.sort_stable(
    edit items,
    edit room,
    (a, b) => {
      asked.push((a.id, b.id))
      answer(a.key, b.key, edit rng)
    },
    (from, to) => reports.push((from, to)),
  )

  expect reports == moves_of(items)
  expect replayed(numbered(keys), reports) == items
  expect items == unheard and asked == asked_unheard
}

test "no mistake makes a report wrong, or lets a listener change the sort" (
  mistake: Mistake,
  shape: Shape,
  size: SmallSize,
  seed: u32,
) {
  expect_exact_reports(shape.keys(size, seed), seed, (a, b, edit rng) => {
    mistake.answer(a, b, edit rng)
  })
}

test "the reports alone rebuild a long logbook, with a sound comparison or a mistaken one" {
  keys = Shape.shuffled.keys(100_000).map(key => key % 6)
  expect_exact_reports(keys, 1, (a, b, edit _) => a < b)
  for mistake in Mistake.all {
    expect_exact_reports(keys, 1, (a, b, edit rng) => mistake.answer(a, b, edit rng))
  }
}

// Has the comparison fail at the first call, at the last, and at this many between.
fn expect_failures_to_move_nothing(keys: [Int], between: Size) {
  var needed = 0, finished = numbered(keys), room = room_for(keys.size)
  pdqsort.sort_stable(edit finished, edit room, (a, b) => {
    needed += 1
    a.key < b.key
  })

  for point in 0..=between + 1 {
    limit = (needed - 1) * point / (between + 1)
    var items = numbered(keys), calls = 0
    expect pdqsort.sort_stable(edit items, edit room, (a, b) => {
      calls += 1
      if calls == limit + 1 { fail Canceled { after: limit } }
      a.key < b.key
    }) fails Canceled { after: limit }

    expect calls == limit + 1 and items == numbered(keys)
  }
}

test "a comparison's failure stops the stable sort, with every item where it was" {
  expect_failures_to_move_nothing(each(Shape.all).keys(100), between: 700)
}

test "a failure also stops the merging of hostile keys" {
  expect_failures_to_move_nothing(adversary.hostile_to_stable(300), between: 200)
}

test "a failure also leaves a long list as it was" {
  expect_failures_to_move_nothing(Shape.shuffled.keys(100_000), between: 20)
}
