// Every cell is a number or a text that sorts as it's shown, so padding the numbers is enough.
fn shown_keys(entries: [Entry], column: Column) -> List<Text> {
  entries.map(entry => {
    cell = column.cell(entry)
    if cell.to_int() is some(number) { number.zero_pad(9) } else { cell }
  })
}

test "each heading puts its own cells in order, and keeps every entry" {
  (column, direction) = (each(Column.all), each(Direction.all))
  flown = logbook.made_up(600)
  var entries = copy flown, room = List.filled(pdqsort.room_needed(600), 0)
  sort(edit entries, edit room, :landing, :down)
  sort(edit entries, edit room, column, direction)

  var expected = shown_keys(flown, column).sorted()
  if direction is :down { expected.reverse() }
  expect shown_keys(entries, column) == expected
  expect entries.sorted_by(entry => entry.number) == flown
}

test "entries that tie keep the order of the click before, in both directions" {
  (column, direction) = (each(Column.all), each(Direction.all))
  var entries = logbook.made_up(10_000), room = List.filled(pdqsort.room_needed(10_000), 0)
  sort(edit entries, edit room, :number, :down)
  sort(edit entries, edit room, column, direction)

  keys = shown_keys(entries, column)
  for at in 1..entries.size {
    expect keys[at] != keys[at - 1] or entries[at].number < entries[at - 1].number
  }
}
