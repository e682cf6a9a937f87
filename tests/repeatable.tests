// The same input always gives the same result, even in how it orders ties.
import pdqsort
import ./adversary
import ./model { Item, numbered }
import ./shapes { Shape }

// Returns the sorted items, and a digest of every question that was asked on the way. So a sort
// that takes another path shows, even if it happens to end the same.
fn sorted(items: [Item]) -> (List<Item>, u64) {
  var copies = items.list(), digest: u64 = 0
  pdqsort.sort(edit copies, (a, b) => {
    digest = (digest *% 1_000_003 +% u64(a.id)) *% 1_000_003 +% u64(b.id)
    a.key < b.key
  })

  (copies, digest)
}

// The longer size draws a random sample for its buckets.
test "a second sort of the same items gives the same result" {
  items = numbered(each(Shape.all).keys(each(500, 66_000)).map(key => key % 10_000 / 3))
  expect sorted(items) == sorted(items)
}

// These keys get lopsided splits, which are followed by random shuffles.
test "a second sort of hostile keys gives the same result" {
  items = numbered(adversary.hostile_keys(2000))
  expect sorted(items) == sorted(items)
}

test "the result doesn't depend on where the slice is, or on what's around it" {
  items = numbered(each(Shape.shuffled, :eight_values).keys(3000).map(key => key % 100))
  margin = numbered(Shape.shuffled.keys(each(1, 63)))
  var padded = margin + items + margin
  pdqsort.sort(edit padded[margin.size..margin.size + items.size], (a, b) => a.key < b.key)
  expect padded == margin + sorted(items).0 + margin
}
