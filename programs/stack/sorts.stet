// The sorts whose stack host.c measures, as a C library.
import local/pdqsort
import /tests/adversary
import /tests/shapes { Shape }

// It's as large as a logbook's entry.
pub data Entry { key: Int, rest: [Int; 10] }

// Writes the nth kind of keys, and returns false if there's no such kind. The last is hostile.
export fn fill(edit keys: [Int], nth: Int) -> Bool {
  if not 0 <= nth <= Shape.all.size { return false }

  made = if Shape.all.get(nth) is some(shape) {
    shape.keys(keys.size)
  } else {
    adversary.hostile_keys(keys.size)
  }

  for at, key in made { keys[at] = key }
  true
}

export fn sort_keys(edit keys: [Int]) { pdqsort.sort(edit keys, (a, b) => a < b) }

export fn sort_entries(edit entries: [Entry]) {
  pdqsort.sort(edit entries, (a, b) => a.key < b.key)
}

// Every nth answer is "before", whatever the keys are.
export fn sort_with_lies(edit keys: [Int], nth: Int) {
  var calls = 0
  pdqsort.sort(edit keys, (a, b) => {
    calls += 1
    calls % nth == 0 or a < b
  })
}
