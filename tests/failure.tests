// A comparison's failure stops `sort` at once, and loses no item.
import pdqsort
import ./adversary
import ./canceling { expect_canceled }
import ./counting { plain_comparisons }
import ./model { by_key, has_same_items, numbered }
import ./shapes { Shape }

// Has the comparison fail at this many points, spread over a sort of the keys.
fn expect_failures_to_stop(keys: [Int], points: Size) {
  var finished = numbered(keys)
  needed = plain_comparisons(edit finished, by_key)

  for after in 0..needed by needed / points + 1 {
    var items = numbered(keys)
    expect_canceled(after, (edit canceler) => {
      pdqsort.sort(edit items, (a, b) => canceler.pass_on(by_key(a, b)))
    })

    expect has_same_items(items, keys)
  }
}

test "a comparison's failure stops the sort, and loses no item" {
  expect_failures_to_stop(each(Shape.all).keys(300), points: 20)
}

test "a failure also stops the check of a long run, and a split into buckets" {
  expect_failures_to_stop(each(Shape.ascending, :eight_values, :shuffled).keys(66_000), points: 5)
}

test "a failure also stops heapsort" {
  expect_failures_to_stop(adversary.hostile_keys(300), points: 20)
}
