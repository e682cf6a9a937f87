// A comparison's failure stops `sort_stable` at once, with every item where it was.
import pdqsort
import ./adversary
import ./canceling { expect_canceled }
import ./counting { stable_comparisons }
import ./flights { by_aircraft, six_flights }
import ./model { by_key, numbered }
import ./rooms { room_for }
import ./shapes { Shape }

// Has the comparison fail at the first call, at the last, and at this many between.
fn expect_failures_to_move_nothing(keys: [Int], between: Size) {
  var finished = numbered(keys), room = room_for(keys.size)
  needed = stable_comparisons(edit finished, edit room, by_key)

  for point in 0..=between + 1 {
    var items = numbered(keys)
    expect_canceled(after: (needed - 1) * point / (between + 1), (edit canceler) => {
      pdqsort.sort_stable(edit items, edit room, (a, b) => canceler.pass_on(by_key(a, b)))
    })

    expect items == numbered(keys)
  }
}

test "a comparison's failure stops the stable sort, with every item where it was" {
  expect_failures_to_move_nothing(each(Shape.all).keys(100), between: 700)
}

test "a failure also stops the merging of hostile keys" {
  expect_failures_to_move_nothing(adversary.hostile_to_stable(300), between: 200)
}

test "a failure also leaves a long list as it was" {
  expect_failures_to_move_nothing(Shape.shuffled.keys(100_000), between: 20)
}

test "a click that's cancelled at any call leaves the flights as they were" {
  var sorted = six_flights(), room = room_for(6)
  for after in 0..stable_comparisons(edit sorted, edit room, by_aircraft) {
    var flights = six_flights()
    expect_canceled(after, (edit canceler) => {
      pdqsort.sort_stable(edit flights, edit room, (a, b) => canceler.pass_on(by_aircraft(a, b)))
    })

    expect flights == six_flights()
  }
}
