// The sorts whose stack host.c measures and threads.c limits, as a C library.
import local/pdqsort
import /tests/adversary
import /tests/shapes { Shape }

// It's as large as a logbook's entry.
pub data Entry { key: Int, rest: [Int; 10] }

// Writes the nth kind of keys, and returns false if there's no such kind. The last two are
// hostile, one to each sort.
export fn fill(edit keys: [Int], nth: Int) -> Bool {
  if not 0 <= nth <= Shape.all.size + 1 { return false }

  made = if Shape.all.get(nth) is some(shape) {
    shape.keys(keys.size)
  } else if nth == Shape.all.size {
    adversary.hostile_keys(keys.size)
  } else {
    adversary.hostile_to_stable(keys.size)
  }

  for at, key in made { keys[at] = key }
  true
}

export fn sort_keys(edit keys: [Int]) { pdqsort.sort(edit keys, (a, b) => a < b) }

export fn sort_keys_stably(edit keys: [Int], edit room: [Int]) {
  pdqsort.sort_stable(edit keys, edit room, (a, b) => a < b) catch _ {
    panic("the host lends enough room")
  }
}

export fn sort_entries(edit entries: [Entry]) {
  pdqsort.sort(edit entries, (a, b) => a.key < b.key)
}

// Every nth answer is "before", whatever the keys are.
export fn sort_with_lies(edit keys: [Int], nth: Int) {
  var calls = 0
  pdqsort.sort(edit keys, (a, b) => {
    calls += 1
    calls % nth == 0 or a < b
  })
}

// Every nth answer is a lie, as above, or none with 0. It returns false if the room is too small.
export fn sort_stable(edit entries: [Entry], edit room: [Int], nth: Int) -> Bool {
  var calls = 0
  pdqsort.sort_stable(edit entries, edit room, (a, b) => {
    calls += 1
    (nth > 0 and calls % nth == 0) or a.key < b.key
  }) catch _ {
    return false
  }

  true
}

// Returns how many entries its listener was told of, or -1 if the room is too small.
export fn sort_listening(edit entries: [Entry], edit room: [Int]) -> Int {
  var reports = 0
  pdqsort.sort_stable(
    edit entries,
    edit room,
    (a, b) => a.key < b.key,
    (_, _) => { reports += 1 },
  ) catch _ {
    return -1
  }

  reports
}
