// Sorts a million keys of every shape, and a million logbook entries by every column.
//
// The limits are on comparisons and not on time, so that a busy machine can't fail them.
import pdqsort
import /demo/columns { Column }
import /demo/logbook
import /tests/adversary
import /tests/shapes { Shape }

const size = 1_000_000
const log2_size = 20

data Wrong { what: Text }

table max_passes(shape: Shape) -> F64 {
  :ascending or :descending or :ascending_with_ties or :descending_with_ties => 1.01
  :one_appended or :all_equal                       => 1.01
  :two_values or :eight_values or :mostly_one_value => 5.2
  :shuffled or :one_percent_astray or :organ_pipe or :sawtooth or :interleaved => 1.3 * F64(log2_size)
}

fn main() {
  for shape in Shape.all { check_keys("{shape}", shape.keys(size), max_passes(shape)) }
  check_keys("hostile", adversary.hostile_keys(size), 3.0 * F64(log2_size))
  check_logbook()
}

fn check_keys(name: Str, take keys: List<Int>, limit: F64) {
  expected = keys.sorted()
  var comparisons = 0
  pdqsort.sort(edit keys, (a, b) => {
    comparisons += 1
    a < b
  })

  passes = F64(comparisons) / F64(size)
  Console.print("{name}: {passes.to_fixed(2)} comparisons for each key")
  if keys != expected { fail Wrong { what: "{name} keys came out wrong" } }
  if passes > limit { fail Wrong { what: "{name} keys took too many comparisons" } }
}

fn check_logbook() {
  flown = logbook.made_up(size)
  var entries = copy flown
  for column in reverse Column.all {
    columns.sort(edit entries, column, :up)
    if not entries.is_sorted_by(entry => shown_key(column.cell(entry))) {
      fail Wrong { what: "the logbook isn't in order by {column}" }
    }
  }

  // The last column was the flight's number, which restores the order that the logbook began in.
  if entries != flown { fail Wrong { what: "the logbook's entries changed" } }
}

// A cell sorts by its number if it has one, and otherwise by its text.
fn shown_key(take cell: Text) -> (Int, Text) { (cell.to_int() else 0, cell) }
