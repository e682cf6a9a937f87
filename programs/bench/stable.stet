// Times the stable sort beside `sort` with a tie-break that gives the same order, and then times
// both on keys that are built to defeat them.
import random
import unicode
import local/pdqsort
import /demo/logbook { Entry }
import /tests/adversary
import ./timer { in_ms, rounds, time_on_copy }

const size = 1_000_000

type Table { rows: List<List<Text>>, room: List<Int> }

fn main() {
  var table = Table { rows: [], room: List.filled(pdqsort.room_needed(size), 0) }
  table.rows.push(["best of {rounds}, in ms", "sort_stable", "sort, with a tie-break"])
  time_clicks(edit table)
  table.rows.push(["", "sort_stable", "sort"])
  time_hostile_keys(edit table)
  Console.print(unicode.format_table(table.rows, [:left, :right, :right]))
}

fn time_clicks(edit table: Table) {
  var entries = logbook.made_up(size), rng = random.new(1)
  table.click("date, in order", entries, entry => entry.date)
  table.click("date, in the opposite order", entries.reversed(), entry => entry.date)
  table.click("aircraft", entries, entry => Int(entry.aircraft))
  table.click("route", entries, entry => entry.route[..])
  table.click("miles", entries, entry => entry.miles)
  table.click("date, after miles", entries.sorted_by(entry => entry.miles), entry => entry.date)

  for at in size - 10..size { entries[at].date = entries[rng.below(size)].date }
  table.click("date, 10 late", entries, entry => entry.date)
}

// The flights are numbered afresh, so that breaking ties by number keeps them as they were.
fn Table.click<K: Ordered>(edit self, name: Str, flown: [Entry], key: fn(Entry) -> K) {
  entries = List.filled_by(size, at => Entry { ..flown[at], number: at })
  stable = best_time(entries, (edit xs) => {
    pdqsort.sort_stable(edit xs, edit @room, (a, b) => key(a) < key(b))
  })

  tie_broken = best_time(entries, (edit xs) => {
    pdqsort.sort(edit xs, (a, b) => (key(a), a.number) < (key(b), b.number))
  })

  @rows.push([name, stable, tie_broken])
}

fn time_hostile_keys(edit table: Table) {
  rows = List.filled_by(size, row => row)

  // The stable sort's pivots come from a smaller sample, so an attack on it can use fewer ties.
  for (stable_ties, ties) in [(1, 1), (4, 16)] {
    first = keyed(adversary.hostile_to_stable(size, stable_ties), stable_ties)
    second = keyed(adversary.hostile_keys(size, ties), ties)
    name = if ties == 1 { "hostile" } else { "hostile, tied" }
    table.attack("{name} numbers", first, second, (_, a, b) => a.miles < b.miles)
    table.attack("{name} text", first, second, (_, a, b) => a.route < b.route)
    table.attack("{name} numbers, by row", rows, rows, (is_first, a, b) => {
      if is_first { first[a].miles < first[b].miles } else { second[a].miles < second[b].miles }
    })

    table.attack("{name} text, by row", rows, rows, (is_first, a, b) => {
      if is_first { first[a].route < first[b].route } else { second[a].route < second[b].route }
    })
  }
}

// A logbook that has the keys as its miles, and as its routes. The lowest tenth are enough to spoil
// the pivots, and the rest are drawn again, as the adversary's own choices are kind to the cache.
fn keyed(keys: [Int], ties: Size) -> List<Entry> {
  var entries = logbook.made_up(size), rng = random.new(1)
  for at, key in keys {
    miles = if key * ties < size / 10 { key } else { size + rng.below(size) }
    (entries[at].miles, entries[at].route) = (miles, miles.zero_pad(9))
  }

  entries
}

// Each sort gets the items that were built against it. `before` is told if they're the first ones.
fn Table.attack<T: Copy + Owned>(
  edit self,
  name: Str,
  first: [T],
  second: [T],
  before: fn(Bool, T, T) -> Bool,
) {
  stable = best_time(first, (edit xs) => {
    pdqsort.sort_stable(edit xs, edit @room, (a, b) => before(true, a, b))
  })

  unstable = best_time(second, (edit xs) => pdqsort.sort(edit xs, (a, b) => before(false, a, b)))
  @rows.push([name, stable, unstable])
}

// Each round sorts a fresh copy. The result is in milliseconds.
fn best_time<T: Copy + Owned, E>(items: [T], sort: fn(edit [T]) fails E) -> Text fails E {
  var best = 1h
  for _ in 0..rounds { best = min(best, time_on_copy(items, sort)) }
  in_ms(best)
}
