// Every cell is a number or a text that sorts as it's shown, so padding the numbers is enough.
fn shown_keys(entries: [Entry], column: Column) -> List<Text> {
  entries.map(entry => {
    cell = column.cell(entry)
    if cell.to_int() is some(number) { number.zero_pad(9) } else { cell }
  })
}

test "each heading puts its own cells in order, and keeps every entry" {
  (column, direction) = (each(Column.all), each(Direction.all))
  flown = logbook.made_up(600)
  var entries = copy flown
  sort(edit entries, :landing, :down)
  sort(edit entries, column, direction)

  var expected = shown_keys(flown, column).sorted()
  if direction is :down { expected.reverse() }
  expect shown_keys(entries, column) == expected
  expect entries.sorted_by(entry => entry.number) == flown
}
