import /tests/model { by_key, numbered }

// Equal keys give one lopsided split, and nothing but its pivot and the shuffle moves any of them.
test "a lopsided split is followed by a little shuffling" {
  var items = numbered(List.filled(1000, 0))
  sort_range(edit items, Range { start: 0, end: 1000, chances: 2, may_be_sorted: false }, by_key)
  moved = List.filled_by(1000, at => Int(items[at].id != at)).sum()
  expect 20 <= moved <= 60
}
