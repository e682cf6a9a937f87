// Times a million items of each shape, and the demo's logbook, beside Stet's own two sorts.
import sorted
import unicode
import local/pdqsort
import /demo/logbook
import /tests/adversary
import /tests/shapes { Shape }
import ./timer { in_ms, rounds, time_on_copy }

const size = 1_000_000

fn main() {
  var rows: List<List<Text>> = [
    ["best of {rounds}, in ms", "pdqsort", "sort_unstable", "sort_with"],
  ]
  for shape in Shape.all {
    rows.push(race("Ints, {shape}", shape.keys(size), (a, b) => a < b))
  }

  rows.push(race("Ints, hostile to pdqsort", adversary.hostile_keys(size), (a, b) => a < b))

  var entries = logbook.made_up(size)
  rows.push(race("dates, in order", entries, (a, b) => a.date.is_before(b.date)))
  rows.push(race("aircraft", entries, (a, b) => Int(a.aircraft) < Int(b.aircraft)))
  rows.push(race("routes", entries, (a, b) => a.route < b.route))
  rows.push(race("miles", entries, (a, b) => a.miles < b.miles))

  pdqsort.sort(edit entries, (a, b) => a.miles < b.miles)
  rows.push(race("dates, after miles", entries, (a, b) => a.date.is_before(b.date)))
  rows.push(race("numbers, after miles", entries, (a, b) => a.number < b.number))

  Console.print(unicode.format_table(rows, [:left, :right, :right, :right]))
}

// The sorts take turns, so that a busy moment on the machine affects them alike.
fn race<T: Copy + Owned>(name: Str, items: [T], before: fn(T, T) -> Bool) -> List<Text> {
  var best = [1h; 3]
  for _ in 0..rounds {
    best[0] = min(best[0], time_on_copy(items, (edit xs) => pdqsort.sort(edit xs, before)))
    best[1] = min(best[1], time_on_copy(items, (edit xs) => sorted.sort_unstable(edit xs, before)))
    best[2] = min(best[2], time_on_copy(items, (edit xs) => xs.sort_with(before)))
  }

  [name] + best.map(in_ms)
}
