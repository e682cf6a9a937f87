// What a click on each of the logbook's headings does.
import local/pdqsort
import ./logbook { Entry }

pub type Column = number | date | aircraft | route | minutes | miles | landing
pub type Direction = up | down

// The column is matched once, and not in the comparison, so that each gets a sort of its own with
// the comparison compiled into it. Entries that tie keep the order that earlier clicks gave them.
pub fn sort(edit entries: [Entry], edit room: [Int], column: Column, direction: Direction) {
  match column {
    :number => sort_by(edit entries, edit room, direction, (a, b) => a.number < b.number)
    :date => sort_by(edit entries, edit room, direction, (a, b) => a.date.is_before(b.date))
    :aircraft =>
      sort_by(edit entries, edit room, direction, (a, b) => Int(a.aircraft) < Int(b.aircraft))
    :route => sort_by(edit entries, edit room, direction, (a, b) => a.route < b.route)
    :minutes => sort_by(edit entries, edit room, direction, (a, b) => a.minutes < b.minutes)
    :miles => sort_by(edit entries, edit room, direction, (a, b) => a.miles < b.miles)
    :landing => sort_by(edit entries, edit room, direction, (a, b) => a.landing < b.landing)
  }
}

// Reversing the entries afterward would turn their ties around too.
fn sort_by(
  edit entries: [Entry],
  edit room: [Int],
  direction: Direction,
  is_less: fn(Entry, Entry) -> Bool,
) {
  match direction {
    :up => pdqsort.sort_stable(edit entries, edit room, is_less)
    :down => pdqsort.sort_stable(edit entries, edit room, (a, b) => is_less(b, a))
  }
}

pub fn Column.cell(self, entry: Entry) -> Text {
  match self {
    :number => "{entry.number}"
    :date => "{entry.date}"
    :aircraft => entry.aircraft.title
    :route => entry.route
    :minutes => "{entry.minutes}"
    :miles => "{entry.miles}"
    :landing => "{entry.landing}"
  }
}
