// What a click on each of the logbook's headings does.
import local/pdqsort
import ./logbook { Entry }

pub type Column = number | date | aircraft | route | minutes | miles | landing
pub type Direction = up | down

// The column is matched once, and not in the comparison, so that each gets a sort of its own with
// the comparison compiled into it.
pub fn sort(edit entries: [Entry], column: Column, direction: Direction) {
  match column {
    :number => pdqsort.sort(edit entries, (a, b) => a.number < b.number)
    :date => pdqsort.sort(edit entries, (a, b) => a.date.is_before(b.date))
    :aircraft => pdqsort.sort(edit entries, (a, b) => Int(a.aircraft) < Int(b.aircraft))
    :route => pdqsort.sort(edit entries, (a, b) => a.route < b.route)
    :minutes => pdqsort.sort(edit entries, (a, b) => a.minutes < b.minutes)
    :miles => pdqsort.sort(edit entries, (a, b) => a.miles < b.miles)
    :landing => pdqsort.sort(edit entries, (a, b) => a.landing < b.landing)
  }

  if direction is :down { entries.reverse() }
}

pub fn Column.cell(self, entry: Entry) -> Text {
  match self {
    :number => "{entry.number}"
    :date => "{entry.date}"
    :aircraft => entry.aircraft.title
    :route => entry.route
    :minutes => "{entry.minutes}"
    :miles => "{entry.miles}"
    :landing => "{entry.landing}"
  }
}
