// Follows the first of the demo's million flights through four clicks, by their reports alone.
import local/pdqsort
import /demo/logbook { Entry }
import /tests/counting { Wrong }
import /tests/rooms { room_for }

const size = 1_000_000

fn main() {
  var entries = logbook.made_up(size), room = room_for(size)
  aircraft = follow(edit entries, edit room, 0, (a, b) => Int(a.aircraft) < Int(b.aircraft))
  miles = follow(edit entries, edit room, aircraft.row, (a, b) => a.miles < b.miles)
  most_miles = follow(edit entries, edit room, miles.row, (a, b) => a.miles > b.miles)
  number = follow(edit entries, edit room, most_miles.row, (a, b) => a.number < b.number)

  clicks = [aircraft, miles, most_miles, number]
  Console.print("followed: {clicks}")
  if clicks.map(click => click.reports) != [999_999, 999_999, 1_000_000, 1_000_000] {
    fail Wrong { what: "a click made the wrong number of reports" }
  }

  if clicks.map(click => click.row) != [501_121, 419_837, 580_193, 0] {
    fail Wrong { what: "the highlight went to the wrong row" }
  }
}

data Followed { row: Int, reports: Int }

fn follow(
  edit entries: [Entry],
  edit room: [Int],
  highlighted: Int,
  before: fn(Entry, Entry) -> Bool,
) -> Followed {
  var followed = Followed { row: highlighted, reports: 0 }
  pdqsort.sort_stable(edit entries, edit room, before, (from, to) => {
    followed.reports += 1
    if from == highlighted { followed.row = to }
  })

  if entries[followed.row].number != 1 { fail Wrong { what: "the highlight left its flight" } }
  followed
}
