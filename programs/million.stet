// Sorts a million keys of every shape, and a million logbook entries by every column, with each
// sort.
//
// The limits are on comparisons and not on time, so that a busy machine can't fail them.
import random
import local/pdqsort
import /demo/columns { Column }
import /demo/logbook { Entry }
import /tests/adversary
import /tests/counting { check_passes, plain_comparisons, plain_passes, stable_passes }
import /tests/shapes { Shape }

const size = 1_000_000
const log2_size = 20

data Wrong { what: Text }

table max_passes(shape: Shape) -> F64 {
  :ascending or :descending or :ascending_with_ties or :descending_with_ties => 1.01
  :one_appended or :all_equal                       => 1.01
  :two_values or :eight_values or :mostly_one_value => 5.2
  :shuffled or :one_percent_astray or :organ_pipe or :sawtooth or :interleaved => 1.3 * F64(log2_size)
}

table max_stable_passes(shape: Shape) -> F64 {
  :ascending or :ascending_with_ties or :all_equal                             => 1.0
  :descending or :descending_with_ties or :one_appended                        => 2.0
  :two_values or :eight_values or :mostly_one_value                            => 6.0
  :shuffled or :one_percent_astray or :organ_pipe or :sawtooth or :interleaved => 1.4 * F64(log2_size)
}

fn main() {
  for shape in Shape.all {
    check_passes("{shape}", plain_passes(shape.keys(size)), max_passes(shape))
  }

  // The lower limit shows that the attack worked, and so that the sort reached heapsort.
  hostile = adversary.hostile_keys(size)
  check_passes("hostile", plain_passes(hostile), 3.0 * F64(log2_size), least: 2.0 * F64(log2_size))

  // How many chances the splits into buckets leave over depends on the size.
  for log2 in 16..=21 {
    check_passes(
      "2^{log2} hostile",
      plain_passes(adversary.hostile_keys(1 << log2)),
      3.0 * F64(log2),
    )
  }

  // Ties in the sample pass for common keys, and the rest are then sorted with fresh chances.
  tied = adversary.hostile_keys(size, ties: 16)
  check_passes(
    "tied hostile",
    plain_passes(tied),
    4.0 * F64(log2_size),
    least: 2.0 * F64(log2_size),
  )

  // These are on both sides of the most keys that one split into buckets can set aside.
  for count in [100, 1023, 1200, 3000] {
    check_passes(
      "{count} values",
      plain_passes(Shape.shuffled.keys(size).map(key => key % count)),
      16.0,
    )
  }

  // Blocks grow with the range, and these sizes are on both sides of a step.
  for count in [1_048_575, 1_048_576, 3_000_000] {
    check_passes(
      "{count} shuffled",
      plain_passes(Shape.shuffled.keys(count)),
      1.3 * F64(log2_size + 2),
    )
  }

  for chance in [0.001, 0.5, 1.0] { check_lies(chance) }
  check_logbook()
  check_stable_sort()
}

fn check_stable_sort() {
  for shape in Shape.all {
    check_passes("stable, {shape}", stable_passes(shape.keys(size)), max_stable_passes(shape))
  }

  check_passes(
    "stable, 3000000 shuffled",
    stable_passes(Shape.shuffled.keys(3 * size)),
    1.3 * F64(log2_size + 2),
  )

  // The lower limit shows that the attack worked, and so that the sort reached its merging.
  for ties in [1, 4] {
    hostile = adversary.hostile_to_stable(size, ties)
    check_passes(
      "stable, hostile",
      stable_passes(hostile),
      2.0 * F64(log2_size),
      least: 1.5 * F64(log2_size),
    )
  }

  check_stable_logbook()
  check_reports()
}

// The comparison says "before" with this chance, whatever the keys are.
fn check_lies(chance: F64) {
  var keys = Shape.shuffled.keys(size), rng = random.new(1)
  expected = keys.sorted()
  comparisons = plain_comparisons(edit keys, (a, b) => rng.chance(chance) or a < b)
  if keys.sorted() != expected { fail Wrong { what: "lies lost a key" } }
  if comparisons > 4 * size * log2_size { fail Wrong { what: "lies took too many comparisons" } }
}

fn check_logbook() {
  flown = logbook.made_up(size)
  var entries = copy flown
  for column in reverse Column.all {
    sort_by(edit entries, column)
    if not entries.is_sorted_by(entry => shown_key(column.cell(entry))) {
      fail Wrong { what: "the logbook isn't in order by {column}" }
    }
  }

  // The last column was the flight's number, which restores the order that the logbook began in.
  if entries != flown { fail Wrong { what: "the logbook's entries changed" } }
}

// Each click starts from what the one before left, as Stet's own stable sort does beside it.
fn check_stable_logbook() {
  var entries = logbook.made_up(size), room = List.filled(pdqsort.room_needed(size), -1)
  for column in reverse Column.all {
    keys = entries.map(entry => shown_key(column.cell(entry)))
    expected = keys.sorted_indexes((a, b) => a < b).map(at => entries[at])
    columns.sort(edit entries, edit room, column, :up)
    if entries != expected {
      fail Wrong { what: "the logbook isn't stably in order by {column}" }
    }
  }
}

// Follows the flight that began in row 0 through four clicks, by their reports alone.
fn check_reports() {
  var entries = logbook.made_up(size), room = List.filled(pdqsort.room_needed(size), -1)
  aircraft = follow(edit entries, edit room, 0, (a, b) => Int(a.aircraft) < Int(b.aircraft))
  miles = follow(edit entries, edit room, aircraft.row, (a, b) => a.miles < b.miles)
  most_miles = follow(edit entries, edit room, miles.row, (a, b) => a.miles > b.miles)
  number = follow(edit entries, edit room, most_miles.row, (a, b) => a.number < b.number)

  clicks = [aircraft, miles, most_miles, number]
  Console.print("followed: {clicks}")
  if clicks.map(click => click.reports) != [999_999, 999_999, 1_000_000, 1_000_000] {
    fail Wrong { what: "a click made the wrong number of reports" }
  }

  if clicks.map(click => click.row) != [501_121, 419_837, 580_193, 0] {
    fail Wrong { what: "the highlight went to the wrong row" }
  }
}

data Followed { row: Int, reports: Int }

fn follow(
  edit entries: [Entry],
  edit room: [Int],
  highlighted: Int,
  before: fn(Entry, Entry) -> Bool,
) -> Followed {
  var followed = Followed { row: highlighted, reports: 0 }
  pdqsort.sort_stable(edit entries, edit room, before, (from, to) => {
    followed.reports += 1
    if from == highlighted { followed.row = to }
  })

  if entries[followed.row].number != 1 { fail Wrong { what: "the highlight left its flight" } }
  followed
}

// The demo's own clicks use the stable sort.
fn sort_by(edit entries: [Entry], column: Column) {
  match column {
    :number => pdqsort.sort(edit entries, (a, b) => a.number < b.number)
    :date => pdqsort.sort(edit entries, (a, b) => a.date.is_before(b.date))
    :aircraft => pdqsort.sort(edit entries, (a, b) => Int(a.aircraft) < Int(b.aircraft))
    :route => pdqsort.sort(edit entries, (a, b) => a.route < b.route)
    :minutes => pdqsort.sort(edit entries, (a, b) => a.minutes < b.minutes)
    :miles => pdqsort.sort(edit entries, (a, b) => a.miles < b.miles)
    :landing => pdqsort.sort(edit entries, (a, b) => a.landing < b.landing)
  }
}

// A cell sorts by its number if it has one, and otherwise by its text.
fn shown_key(take cell: Text) -> (Int, Text) { (cell.to_int() else 0, cell) }
