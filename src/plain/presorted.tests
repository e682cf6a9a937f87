import /tests/model { by_key, has_same_items, is_sorted_from, numbered }

type Position = Int where 0 <= it < 200
type Stray { at: Position, key: Position }

test "it only reports success if the items are sorted" (strays: List<Stray>, is_reversed: Bool) {
  var keys = List.filled_by(200, i => i / 2)
  for stray in strays { keys[stray.at] = stray.key - 50 }
  if is_reversed { keys.reverse() }

  var items = numbered(keys)
  is_finished = try_finish(edit items, by_key)
  expect if is_finished { is_sorted_from(items, keys) } else { has_same_items(items, keys) }
}

test "it finishes with as many strays as it allows, and gives up on more" {
  // Each of these takes one item of the run with it.
  late = each(21, 22)
  keys = List.filled_by(256, i => i) + List.filled_by(late, i => i * 77 % 200)
  var items = numbered(keys)
  expect Allowance.new(keys.size, is_direction_guessed: false).limit == 42
  expect try_finish(edit items, by_key) == (late == 21)
  expect is_sorted_from(items, keys) == (late == 21)
}

test "it finishes with strays that are all at the front, short of its samples" {
  keys = List.filled_by(1600, i => if i < 100 { 1600 + i } else { i })
  var items = numbered(keys)
  expect try_finish(edit items, by_key)
  expect is_sorted_from(items, keys)
}

test "it gives up early on a range whose samples are in order by chance" {
  stint = each(1, 50)
  var keys = List.filled_by(80_000, i => i / stint % 5), comparisons = 0
  expect not try_finish(edit keys, (a, b) => {
    comparisons += 1
    a < b
  })

  expect comparisons <= keys.size / 20
}

test "a reversed range is finished wherever two neighbors have changed places" {
  size = each(40, 41)
  for at in 0..size - 1 {
    var keys = List.filled_by(size, i => -i)
    keys.swap(at, at + 1)
    var items = numbered(keys)
    expect try_finish(edit items, by_key)
    expect is_sorted_from(items, keys)
  }
}

test "a long run's end is found at the edges of its windows and their streams" {
  var keys = List.filled_by(long_run + 2 * window + 50, i => i)
  expect run_size(keys, (a, b) => a < b) == keys.size

  for edge in [0, stream_size, window - stream_size, window, 2 * window] {
    for end in long_run + edge - 1..=long_run + edge + 1 {
      keys[end] = -1
      expect run_size(keys, (a, b) => a < b) == end
      keys[end] = end
    }
  }
}
