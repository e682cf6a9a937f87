// Times a long sitting of clicks on the logbook's headings. Each click sorts what the one before
// left, first as whole entries and then as row numbers. A million shuffled Ints come last.
import random
import unicode
import local/pdqsort
import /demo/logbook { Entry }
import ./timer { in_ms, rounds, time_to }

const size = 1_000_000

// The least time that each click has taken.
type Times { best: Map<Text, Duration> = Map() }

fn main() {
  var times = Times {}
  for round in 0..rounds {
    click_entries(edit times)
    click_rows(edit times)

    var rng = random.new(round)
    var numbers = List.filled_by(size, i => i)
    rng.shuffle(edit numbers)
    times.click("Ints, shuffled", edit numbers, (a, b) => a < b)
  }

  var rows: List<List<Text>> = [["best of {rounds}", "ms"]], total = 0ms
  for name, best in times.best {
    rows.push([name, in_ms(best)])
    total += best
  }

  rows.push(["all", in_ms(total)])
  Console.print(unicode.format_table(rows, [:left, :right]))
}

// Flight numbers follow the dates, so they're clicked once other columns have mixed them up.
fn click_entries(edit times: Times) {
  var entries = logbook.made_up(size)
  times.click("entries by date, in order", edit entries, by_date)
  times.click("entries by aircraft, up", edit entries, (a, b) => Int(a.aircraft) < Int(b.aircraft))
  times.click(
    "entries by aircraft, down",
    edit entries,
    (a, b) => Int(a.aircraft) > Int(b.aircraft),
  )
  times.click("entries by route, up", edit entries, (a, b) => a.route < b.route)
  times.click("entries by route, down", edit entries, (a, b) => a.route > b.route)
  times.click("entries by minutes, up", edit entries, (a, b) => a.minutes < b.minutes)
  times.click("entries by minutes, down", edit entries, (a, b) => a.minutes > b.minutes)
  times.click("entries by number, up", edit entries, (a, b) => a.number < b.number)
  times.click("entries by number, down", edit entries, (a, b) => a.number > b.number)
  times.click("entries by miles, up", edit entries, (a, b) => a.miles < b.miles)
  times.click("entries by miles, down", edit entries, (a, b) => a.miles > b.miles)
  times.click("entries by landing, up", edit entries, (a, b) => a.landing < b.landing)
  times.click("entries by landing, down", edit entries, (a, b) => a.landing > b.landing)
  times.click("entries by aircraft and date", edit entries, by_aircraft_and_date)
  times.click("entries back to date", edit entries, by_date)

  for late in [10, 5000] {
    add_late(edit entries, late)
    times.click("entries by date, {late} late", edit entries, by_date)
  }
}

fn click_rows(edit times: Times) {
  var log = logbook.made_up(size), rows = List.filled_by(size, i => i)
  times.click("rows by date, in order", edit rows, (a, b) => by_date(log[a], log[b]))
  times.click(
    "rows by aircraft, up",
    edit rows,
    (a, b) => Int(log[a].aircraft) < Int(log[b].aircraft),
  )
  times.click(
    "rows by aircraft, down",
    edit rows,
    (a, b) => Int(log[a].aircraft) > Int(log[b].aircraft),
  )
  times.click("rows by route, up", edit rows, (a, b) => log[a].route < log[b].route)
  times.click("rows by route, down", edit rows, (a, b) => log[a].route > log[b].route)
  times.click("rows by minutes, up", edit rows, (a, b) => log[a].minutes < log[b].minutes)
  times.click("rows by minutes, down", edit rows, (a, b) => log[a].minutes > log[b].minutes)
  times.click("rows by number, up", edit rows, (a, b) => log[a].number < log[b].number)
  times.click("rows by number, down", edit rows, (a, b) => log[a].number > log[b].number)
  times.click("rows by miles, up", edit rows, (a, b) => log[a].miles < log[b].miles)
  times.click("rows by miles, down", edit rows, (a, b) => log[a].miles > log[b].miles)
  times.click("rows by landing, up", edit rows, (a, b) => log[a].landing < log[b].landing)
  times.click("rows by landing, down", edit rows, (a, b) => log[a].landing > log[b].landing)
  times.click(
    "rows by aircraft and date",
    edit rows,
    (a, b) => by_aircraft_and_date(log[a], log[b]),
  )
  times.click("rows back to date", edit rows, (a, b) => by_date(log[a], log[b]))

  for late in [10, 5000] {
    add_late(edit log, late)
    for row in rows.size..log.size { rows.push(row) }
    times.click("rows by date, {late} late", edit rows, (a, b) => by_date(log[a], log[b]))
  }
}

fn by_date(a: Entry, b: Entry) -> Bool { a.date < b.date }

fn by_aircraft_and_date(a: Entry, b: Entry) -> Bool {
  (Int(a.aircraft), a.date) < (Int(b.aircraft), b.date)
}

// Puts more flights at the end, each on the day of an earlier one.
fn add_late(edit entries: List<Entry>, count: Size) {
  var rng = random.new(count)
  for _ in 0..count {
    entries.push(Entry { ..entries[rng.below(size)], number: entries.size + 1 })
  }
}

fn Times.click<T>(edit self, name: Str, edit items: [T], before: fn(T, T) -> Bool) {
  elapsed = time_to(() => pdqsort.sort(edit items, before))

  for i in 1..items.size {
    if before(items[i], items[i - 1]) { panic("a click left the items out of order") }
  }

  edit best = @best.get_or_insert(name, elapsed)
  best = min(best, elapsed)
}
