// The sorts whose stack measure.c measures and threads.c limits, as a C library. ways.h calls them.
import local/pdqsort
import /tests/adversary
import /tests/shapes { Shape }
import ./entry_size

pub data Entry { key: Int, rest: [Int; entry_size.bytes / 8 - 1] }

// Writes the nth kind of keys, and returns false if there's no such kind. The last two are
// hostile, one to each sort.
export fn fill(edit keys: [Int], nth: Int) -> Bool {
  if not 0 <= nth <= Shape.all.size + 1 { return false }

  made = if Shape.all.get(nth) is some(shape) {
    shape.keys(keys.size)
  } else if nth == Shape.all.size {
    adversary.hostile_keys(keys.size)
  } else {
    adversary.hostile_to_stable(keys.size)
  }

  for at, key in made { keys[at] = key }
  true
}

export fn plain_keys(edit keys: [Int]) { pdqsort.sort(edit keys, (a, b) => a < b) }

export fn plain_entries(edit entries: [Entry]) {
  pdqsort.sort(edit entries, (a, b) => a.key < b.key)
}

// Every nth answer is "before", whatever the keys are.
export fn plain_lying(edit keys: [Int], nth: Int) {
  var calls = 0
  pdqsort.sort(edit keys, (a, b) => {
    calls += 1
    calls % nth == 0 or a < b
  })
}

export fn stable_keys(edit keys: [Int], edit room: [Int]) {
  sort_stable(edit keys, edit room, (a, b) => a < b)
}

export fn stable_entries(edit entries: [Entry], edit room: [Int]) {
  sort_stable(edit entries, edit room, (a, b) => a.key < b.key)
}

export fn stable_lying(edit entries: [Entry], edit room: [Int], nth: Int) {
  var calls = 0
  sort_stable(edit entries, edit room, (a, b) => {
    calls += 1
    calls % nth == 0 or a.key < b.key
  })
}

// It returns how many reports there were, so that the listener isn't optimized away.
export fn stable_listening(edit entries: [Entry], edit room: [Int]) -> Int {
  var reports = 0
  sort_stable(edit entries, edit room, (a, b) => a.key < b.key, (_, _) => { reports += 1 })
  reports
}

// A short room would leave nothing to measure, so it aborts the check.
inline fn sort_stable<T>(
  edit items: [T],
  edit room: [Int],
  before: fn(T, T) -> Bool,
  on_move: fn(Int, Int) = pdqsort.ignore_move,
) {
  pdqsort.sort_stable(edit items, edit room, before, on_move) catch _ {
    panic("ways.h lends enough room")
  }
}
