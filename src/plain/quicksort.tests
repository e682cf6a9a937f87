import random
import /tests/canceling { expect_canceled }
import /tests/model { by_key, has_same_items, numbered }
import /tests/shapes { Shape }

// Equal keys give one lopsided split, and nothing but its pivot and the shuffle moves any of them.
test "a lopsided split is followed by a little shuffling" {
  var items = numbered(List.filled(1000, 0))
  sort_range(edit items, Range { start: 0, end: 1000, chances: 2, may_be_sorted: false }, by_key)
  moved = List.filled_by(1000, at => Int(items[at].id != at)).sum()
  expect 20 <= moved <= 60
}

// So low a threshold sends even a short list through buckets.
fn split_into_buckets(size: Size) -> Range {
  Range { start: 0, end: size, chances: size.bit_width(), bucket_threshold: 1024 }
}

test "every shape is sorted by way of buckets" {
  keys = each(Shape.all).keys(each(1024, 6000))
  var items = numbered(keys)
  sort_range(edit items, split_into_buckets(keys.size), by_key)
  expect has_same_items(items, keys) and items.map(item => item.key) == keys.sorted()
}

test "lies lose no item in the buckets, and take under 4 n log2 n comparisons" {
  keys = each(Shape.shuffled, :two_values, :mostly_one_value).keys(4096)
  chance_of_lie = each(0.001, 0.05, 0.5)
  lie = each(true, false)
  var items = numbered(keys), rng = random.new(1), calls = 0
  sort_range(edit items, split_into_buckets(keys.size), (a, b) => {
    calls += 1
    if rng.chance(chance_of_lie) { lie } else { a.key < b.key }
  })

  expect has_same_items(items, keys) and calls <= 4 * 4096 * 12
}

test "a failure at any stage of a split into buckets loses no item" {
  keys = each(Shape.shuffled, :two_values).keys(2048)
  for after in 0..5000 by 97 {
    var items = numbered(keys)
    expect_canceled(after, (edit canceler) => {
      sort_range(
        edit items,
        split_into_buckets(keys.size),
        (a, b) => canceler.pass_on(by_key(a, b)),
      )
    })

    expect has_same_items(items, keys)
  }
}
