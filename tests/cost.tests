// The sort's cost, counted in comparisons so that it's the same on every machine.
import pdqsort
import sim
import ./adversary
import ./counting { plain_passes }
import ./shapes { Shape }

const log2_size = 13
const size = 1 << log2_size

test "keys that are in order, either way, take one pass" {
  shape =
    each(Shape.ascending, :descending, :ascending_with_ties, :descending_with_ties, :all_equal)
  expect plain_passes(shape.keys(size)) <= 1.01
}

// Rising keys, with `below` different ones, then one value repeated, and then `above` more.
fn with_ties(count: Size, below: Size, above: Size) -> List<Int> {
  List.filled_by(count, i => min(0, i - below) + max(0, i + 1 - (count - above)))
}

test "keys that are in order, either way, take one pass wherever their ties are" {
  edges = [0, 1, 2, 3, 10, size / 40, size / 17, size / 9, size / 2]
  var keys = with_ties(size, below: each(edges), above: each(edges))
  if each(false, true) { keys.reverse() }
  expect plain_passes(keys) <= 1.01
}

test "any shape takes one pass once it's sorted, either way" (shape: Shape, seed: u32) {
  keys = shape.keys(size, seed).sorted()
  expect plain_passes(keys) <= 1.01
  expect plain_passes(keys.reversed()) <= 1.01
}

test "a falling column that's mostly zeros takes one pass" {
  expect plain_passes(List.filled_by(size, i => max(0, size / 20 - i))) <= 1.01
}

// The list is short so that every place can be tried, and so the few extra comparisons show more.
test "one stray key, in any place at all, takes little over one pass" {
  count = 512
  rising = each(Shape.ascending.keys(count), with_ties(count, below: 12, above: 12))
  (is_reversed, stray) = (each(false, true), each(-count, count))
  for at in 0..count {
    var keys = copy rising
    keys[at] = stray
    if is_reversed { keys.reverse() }
    expect plain_passes(keys) <= 1.12
  }
}

test "one stray key in a long list costs almost nothing more" {
  var keys = each(Shape.ascending, :descending).keys(size)
  keys[each(0, size / 3, size - 1)] = each(-size, size)
  expect plain_passes(keys) <= 1.02
}

test "a stray key a sixteenth of the way in costs almost nothing more" {
  var keys = each(Shape.descending, :ascending).keys(size)
  keys[size / 16] = keys[size - 1]
  expect plain_passes(keys) <= 1.02
}

test "a few late entries after sorted keys take little over one pass" {
  count = each(size / 4, size * 4)
  late = Shape.shuffled.keys(10).map(key => key % count)
  expect plain_passes(Shape.ascending.keys(count) + late) <= 1.2
}

// That makes one stray in 100, and each takes about 21 comparisons to sort and to merge.
test "one late entry in 200 takes little over one pass" {
  count = size * 8
  late = Shape.shuffled.keys(count / 200).map(key => key % count)
  expect plain_passes(Shape.ascending.keys(count) + late) <= 1.25
}

test "60,000 late entries in a million take a few passes, whether the rest rise or fall" {
  rest = List.filled_by(940_000, i => i)
  late = List.filled_by(60_000, i => 7919 * i % 940_000)
  expect plain_passes(each(rest, rest.reversed()) + late) <= 5.0
}

test "20,000 new highest keys after a million that fall take a few passes" {
  keys = List.filled_by(1_000_000, i => if i < 980_000 { 979_999 - i } else { i })
  expect plain_passes(keys) <= 5.0
}

test "a few different values take a few passes, however many items there are" {
  count = each(size / 4, size * 4)
  expect plain_passes(Shape.two_values.keys(count)) <= 3.2
  expect plain_passes(Shape.eight_values.keys(count)) <= 5.2
}

test "no shape takes much over n log2 n comparisons" {
  expect plain_passes(each(Shape.all).keys(size)) <= 1.3 * F64(log2_size)
}

test "keys that are built to defeat this very sort take under 3 n log2 n comparisons" {
  keys = adversary.hostile_keys(size)

  // The lower limit shows that the attack worked, and so that this test reaches heapsort.
  expect 2.0 * F64(log2_size) <= plain_passes(keys) <= 3.0 * F64(log2_size)
}

test "a sort allocates nothing" {
  for keys in Shape.all.map(shape => shape.keys(1000)) + [adversary.hostile_keys(1000)] {
    var names = keys.map(key => (key, "flight {key}"))
    expect sim.bytes_allocated(() => pdqsort.sort(edit names, (a, b) => a.0 < b.0)) == 0
  }
}

test "a sort that's long enough for buckets allocates nothing" {
  var keys = each(Shape.shuffled, :eight_values).keys(70_000)
  expect sim.bytes_allocated(() => pdqsort.sort(edit keys, (a, b) => a < b)) == 0
}
