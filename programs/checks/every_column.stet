// Sorts the demo's million entries by every column, with each sort.
import local/pdqsort
import /demo/columns { Column }
import /demo/logbook { Entry }
import /tests/counting { Wrong }
import /tests/rooms { room_for }

const size = 1_000_000

fn main() {
  check_plain()
  check_stable()
}

fn check_plain() {
  flown = logbook.made_up(size)
  var entries = copy flown
  for column in reverse Column.all {
    sort_by(edit entries, column)
    if not entries.is_sorted_by(entry => shown_key(column.cell(entry))) {
      fail Wrong { what: "the logbook isn't in order by {column}" }
    }
  }

  // The last column was the flight's number, which restores the order that the logbook began in.
  if entries != flown { fail Wrong { what: "the logbook's entries changed" } }
}

// Each click starts from what the one before left, as Stet's own stable sort does beside it.
fn check_stable() {
  var entries = logbook.made_up(size), room = room_for(size)
  for column in reverse Column.all {
    keys = entries.map(entry => shown_key(column.cell(entry)))
    expected = keys.sorted_indexes((a, b) => a < b).map(at => entries[at])
    columns.sort(edit entries, edit room, column, :up)
    if entries != expected {
      fail Wrong { what: "the logbook isn't stably in order by {column}" }
    }
  }
}

// The demo's own clicks use the stable sort.
fn sort_by(edit entries: [Entry], column: Column) {
  match column {
    :number => pdqsort.sort(edit entries, (a, b) => a.number < b.number)
    :date => pdqsort.sort(edit entries, (a, b) => a.date.is_before(b.date))
    :aircraft => pdqsort.sort(edit entries, (a, b) => Int(a.aircraft) < Int(b.aircraft))
    :route => pdqsort.sort(edit entries, (a, b) => a.route < b.route)
    :minutes => pdqsort.sort(edit entries, (a, b) => a.minutes < b.minutes)
    :miles => pdqsort.sort(edit entries, (a, b) => a.miles < b.miles)
    :landing => pdqsort.sort(edit entries, (a, b) => a.landing < b.landing)
  }
}

// A cell sorts by its number if it has one, and otherwise by its text.
fn shown_key(take cell: Text) -> (Int, Text) { (cell.to_int() else 0, cell) }
