// Makes up a logbook of a million flights, and clicks the headings that its arguments name. A
// second click in a row on a heading puts the largest first, and ties always keep their order. With
// no arguments, it clicks each heading once.
import unicode
import local/pdqsort
import ./columns { Column, Direction }
import ./logbook { Entry }

const flights = 1_000_000
const rows_shown = 5

fn main() -> u8 {
  var clicks = List<Column>()
  for name in Env.args() {
    column = Column.from_name(name.utf8_lossy()) else {
      Log.line("the headings are number, date, aircraft, route, minutes, miles and landing")
      return 2
    }

    clicks.push(column)
  }

  var entries = logbook.made_up(flights)
  click_through(edit entries, if clicks.is_empty() { Column.all.list() } else { clicks })
  0
}

fn click_through(edit entries: [Entry], clicks: [Column]) {
  var room = List.filled(pdqsort.room_needed(entries.size), 0)
  var sorted_up_by: Column? = none
  for column in clicks {
    direction: Direction = if sorted_up_by == column { :down } else { :up }
    sorted_up_by = if direction is :up { column } else { none }

    start = Clock.monotonic()
    columns.sort(edit entries, edit room, column, direction)
    elapsed = Clock.monotonic() - start

    Console.print(
      "{entries.size.with_commas()} flights by {column}, {direction}, in {elapsed.ms()} ms"
    )
    Console.print(top_of(entries))
  }
}

fn top_of(entries: [Entry]) -> Text {
  var rows: List<List<Text>> = [Column.all.map(column => "{column}")]
  for entry in entries.first_items(rows_shown) {
    rows.push(Column.all.map(column => column.cell(entry)))
  }

  unicode.format_table(rows, [:right, :left, :left, :left, :right, :right, :right])
}
