// Counts a sort's comparisons, which unlike its time are the same on every machine. A pass is one
// comparison for each item.
//
// programs/checks/ uses a copy of this, so it fails where a test would `expect`.
import pdqsort
import ./model { Item, by_key, numbered }
import ./rooms { room_for }

pub data Wrong { what: Text }

// Sorts the items, and returns how many comparisons that took.
pub fn plain_comparisons<T: Any>(edit items: [T], before: fn(T, T) -> Bool) -> Int {
  var calls = 0
  pdqsort.sort(edit items, (a, b) => {
    calls += 1
    before(a, b)
  })

  calls
}

pub fn stable_comparisons<T: Any>(
  edit items: [T],
  edit room: [Int],
  before: fn(T, T) -> Bool,
) -> Int {
  var calls = 0
  pdqsort.sort_stable(edit items, edit room, (a, b) => {
    calls += 1
    before(a, b)
  }) catch _ {
    panic("a test that counts comparisons lends enough room")
  }

  calls
}

// Sorts the keys, checks the result against Stet's own sort, and returns how many passes it took.
pub fn plain_passes(keys: [Int]) -> F64 {
  var sorted = keys.list()
  comparisons = plain_comparisons(edit sorted, (a, b) => a < b)
  if sorted != keys.sorted() { fail Wrong { what: "`sort` gave the wrong keys" } }
  F64(comparisons) / F64(keys.size)
}

pub fn stable_passes(keys: [Int]) -> F64 {
  var items = numbered(keys)
  stable_passes_over(edit items)
}

// The same, for a test that goes on to look at the items.
pub fn stable_passes_over(edit items: List<Item>) -> F64 {
  expected = items.sorted_by(item => (item.key, item.id))
  var room = room_for(items.size)
  comparisons = stable_comparisons(edit items, edit room, by_key)
  if items != expected { fail Wrong { what: "`sort_stable` gave the wrong items" } }
  F64(comparisons) / F64(items.size)
}

// Sorts the keys by `plain_passes` or `stable_passes`, and limits the passes. A failure names the
// case, which a panic in an optimized build wouldn't.
pub fn check_passes(
  name: Str,
  passes_for: fn([Int]) -> F64 fails Wrong,
  keys: [Int],
  most: F64,
  least: F64 = 0.0,
) {
  passes = passes_for(keys) catch wrong { fail Wrong { what: "{name}: {wrong.what}" } }
  if not least <= passes <= most {
    fail Wrong { what: "{name}: {passes} comparisons a key is outside {least} to {most}" }
  }
}
