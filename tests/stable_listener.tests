// What the stable sort tells its listener.
import pdqsort { NotEnoughRoom }
import random
import sim
import ./canceling { Canceled, expect_canceled }
import ./counting { stable_comparisons }
import ./flights { Flight, by_aircraft, six_flights }
import ./mistakes { Mistake, SmallSize }
import ./model { by_key, moves_of, numbered, replayed, slow_stable_sorted }
import ./rooms { drawn_room_for, room_for }
import ./shapes { Shape }

// Sorts the items, and returns each report as (from, to).
fn reports_of<T: Any>(edit items: [T], before: fn(T, T) -> Bool) -> List<(Int, Int)> {
  var room = drawn_room_for(items.size), reports = List<(Int, Int)>()
  pdqsort.sort_stable(edit items, edit room, before, (from, to) => reports.push((from, to)))
  reports
}

test "each flight that changes row is reported, in the order of the new rows" {
  var flights = six_flights()
  expect reports_of(edit flights, by_aircraft) == [(1, 0), (4, 1), (3, 2), (0, 3), (2, 4)]
  expect reports_of(edit flights, (a, b) => a.aircraft > b.aircraft)
    == [(3, 0), (4, 1), (5, 2), (2, 3), (0, 4), (1, 5)]
}

// Sorts the flights, and returns the row that the highlighted one is now in.
fn click(edit flights: [Flight], highlighted: Int, before: fn(Flight, Flight) -> Bool) -> Int {
  var room = room_for(flights.size), row = highlighted
  pdqsort.sort_stable(edit flights, edit room, before, on_move: (from, to) => {
    if from == highlighted { row = to }
  })

  row
}

test "a highlight follows its flight through two clicks" {
  var flights = six_flights()
  expect click(edit flights, 0, by_aircraft) == 3
  expect click(edit flights, 3, (a, b) => a.minutes < b.minutes) == 5
  expect flights[5] == six_flights()[0]
}

test "entries that look alike are told apart" {
  var keys = [7, 7, 7, 1]
  expect reports_of(edit keys, (a, b) => a < b) == [(3, 0), (0, 1), (1, 2), (2, 3)]
}

test "the reports count from the start of the slice that's sorted" {
  var keys = [9, 30, 10, 20, 0]
  expect reports_of(edit keys[1..4], (a, b) => a < b) == [(1, 0), (2, 1), (0, 2)]
  expect keys == [9, 10, 20, 30, 0]
}

test "ticks follow their flights into a copy" {
  ticks = [true, true, false, false, false, true]
  var flights = six_flights(), room = room_for(6), moved = copy ticks
  pdqsort.sort_stable(edit flights, edit room, by_aircraft, (from, to) => {
    moved[to] = ticks[from]
  })

  expect moved == [true, false, false, true, false, true]
}

test "zeros tie whatever their signs, and keep them" {
  var readings = [0.0, -0.0, -1.0, 0.0, -0.0]
  expect reports_of(edit readings, (a, b) => a < b) == [(2, 0), (0, 1), (1, 2)]

  // `==` ignores the sign of a zero, so this compares the bits.
  expect readings.map(x => x.bits()) == [-1.0, 0.0, -0.0, 0.0, -0.0].map(x => x.bits())
  expect (-0.0).bits() != (0.0).bits()
}

fn reports_the_slow_sorts_moves(keys: [Int]) -> Bool {
  var items = numbered(keys)
  expected = slow_stable_sorted(items, by_key)
  reports_of(edit items, by_key) == moves_of(expected) and items == expected
}

test "any keys' reports are the slow sort's moves" (keys: List<Int>) {
  expect reports_the_slow_sorts_moves(keys)
}

test "every shape's reports are the slow sort's moves" {
  expect reports_the_slow_sorts_moves(each(Shape.all).keys(each(2, 16, 17, 600)))
}

test "nothing is reported if nothing moves" {
  (shape, size) = each((Shape.shuffled, 0), (:shuffled, 1), (:all_equal, 1000))
  var items = numbered(shape.keys(size))
  expect reports_of(edit items, by_key).is_empty()
}

test "nothing is reported for a million entries that are in order" {
  var items = numbered(Shape.ascending.keys(1_000_000))
  expect reports_of(edit items, by_key).is_empty()
}

test "a late entry among a million is reported with just those that it passes" {
  var keys = List.filled_by(999_999, row => 2 * row) + [1_999_979]
  expect reports_of(edit keys, (a, b) => a < b)
    == [(999_999, 999_990)] + List.filled_by(9, i => (999_990 + i, 999_991 + i))
}

// A sort with a listener has to report each move, and otherwise match one that has none.
fn expect_exact_reports(keys: [Int], seed: Int, answer: fn(Int, Int, edit random.Rng) -> Bool) {
  var unheard = numbered(keys), room = room_for(keys.size)
  var rng = random.new(seed), asked_unheard = List<(Int, Int)>()
  pdqsort.sort_stable(edit unheard, edit room, (a, b) => {
    asked_unheard.push((a.id, b.id))
    answer(a.key, b.key, edit rng)
  })

  var items = numbered(keys), asked = List<(Int, Int)>(), reports = List<(Int, Int)>()
  (room, rng) = (drawn_room_for(keys.size, seed), random.new(seed))
  pdqsort.sort_stable(
    edit items,
    edit room,
    (a, b) => {
      asked.push((a.id, b.id))
      answer(a.key, b.key, edit rng)
    },
    (from, to) => reports.push((from, to)),
  )

  expect reports == moves_of(items)
  expect replayed(numbered(keys), reports) == items
  expect items == unheard and asked == asked_unheard
}

test "no mistake makes a report wrong, or lets a listener change the sort" (
  mistake: Mistake,
  shape: Shape,
  size: SmallSize,
  seed: u32,
) {
  expect_exact_reports(shape.keys(size, seed), seed, (a, b, edit rng) => {
    mistake.answer(a, b, edit rng)
  })
}

test "the reports alone rebuild a long logbook, with a sound comparison or a mistaken one" {
  keys = Shape.shuffled.keys(100_000).map(key => key % 6)
  expect_exact_reports(keys, 1, (a, b, edit _) => a < b)
  for mistake in Mistake.all {
    expect_exact_reports(keys, 1, (a, b, edit rng) => mistake.answer(a, b, edit rng))
  }
}

test "nothing is reported if the comparison fails, even at its last call" {
  var sorted = six_flights(), room = room_for(6)
  for after in 0..stable_comparisons(edit sorted, edit room, by_aircraft) {
    var flights = six_flights(), reports = 0
    expect_canceled(after, (edit canceler) => {
      pdqsort.sort_stable(
        edit flights,
        edit room,
        (a, b) => canceler.pass_on(by_aircraft(a, b)),
        (_, _) => { reports += 1 },
      )
    })

    expect reports == 0 and flights == six_flights()
  }
}

test "nothing is reported if the room is too small" {
  needed = pdqsort.room_needed(6)
  var flights = six_flights(), room = List.filled(needed - 1, 0), reports = 0
  expect pdqsort.sort_stable(edit flights, edit room, by_aircraft, (_, _) => {
    reports += 1
  }) fails NotEnoughRoom { needed }

  expect reports == 0 and flights == six_flights()
}

data NotSaved { row: Int }

test "a listener's failure ends the reports, and leaves every entry where it was" {
  keys = each(Shape.all).keys(100)
  moves = moves_of(slow_stable_sorted(numbered(keys), by_key))
  for nth, (_, failing) in moves {
    var items = numbered(keys), room = room_for(100), reports = List<(Int, Int)>()
    expect pdqsort.sort_stable(edit items, edit room, by_key, (from, to) => {
      reports.push((from, to))
      if to == failing { fail NotSaved { row: to } }
    }) fails NotSaved { row: failing }

    expect reports == moves[..nth + 1] and items == numbered(keys)
  }
}

// The proof of the order leaves out this kind of listener.
test "a listener that could fail leaves the order alone if it doesn't" {
  keys = each(Shape.all).keys(600).map(key => key % 500 / 3)
  var items = numbered(keys), room = room_for(keys.size)
  pdqsort.sort_stable(edit items, edit room, by_key, (from, to) => {
    if from == to { fail NotSaved { row: to } }
  })

  expect items == slow_stable_sorted(numbered(keys), by_key)
}

fn outcome(room_size: Size, is_canceled: Bool) -> Text {
  var keys = [2, 1], room = List.filled(room_size, 0)
  pdqsort.sort_stable(
    edit keys,
    edit room,
    (a, b) => if is_canceled { fail Canceled {} } else { a < b },
    (_, row) => fail NotSaved { row },
  ) catch problem {
    return match problem {
      NotEnoughRoom(_) => "refused"
      Canceled(_) => "canceled"
      NotSaved(_) => "not saved"
    }
  }

  "sorted"
}

test "a caller can tell its listener's failure from the other two" {
  expect outcome(3, is_canceled: true) == "refused"
  expect outcome(4, is_canceled: true) == "canceled"
  expect outcome(4, is_canceled: false) == "not saved"
}

port Bookmarks {
  move(from: Int, to: Int)
}

test "a listener may use its caller's ports" {
  var keys = [1, 3, 2], room = room_for(3)
  pdqsort.sort_stable(edit keys, edit room, (a, b) => a < b, Bookmarks.move)
  expect Bookmarks.move.calls.map(call => (call.args.from, call.args.to)) == [(2, 1), (1, 2)]
}

test "a stable sort with a listener allocates nothing" {
  var names = each(Shape.all).keys(1000).map(key => (key, "flight {key}")), room = room_for(1000)
  var new_rows = List.filled_by(1000, row => row)
  allocated = sim.bytes_allocated(() => {
    pdqsort.sort_stable(
      edit names,
      edit room,
      (a, b) => a.0 < b.0,
      (from, to) => { new_rows[from] = to },
    )
  })

  expect allocated == 0
}
