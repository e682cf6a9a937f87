// With a sound comparison, the keys come out as the slow sort gives them.
import pdqsort
import ./canceling { Canceled }
import ./model { by_key, is_sorted_from, numbered }
import ./rooms { room_for }
import ./shapes { Shape }

fn sorts_correctly(keys: [Int]) -> Bool {
  var items = numbered(keys)
  pdqsort.sort(edit items, by_key)
  is_sorted_from(items, keys)
}

test "any keys are sorted" (keys: List<Int>) { expect sorts_correctly(keys) }

test "every list of up to five keys is sorted, with and without ties" {
  for size in 0..=5 {
    for digits in 0..size.pow(size) {
      expect sorts_correctly(List.filled_by(size, place => digits / size.pow(place) % size))
    }
  }
}

test "every shape is sorted at every size up to 70" {
  shape = each(Shape.all)
  for size in 0..=70 { expect sorts_correctly(shape.keys(size, seed: size)) }
}

type LongerSize = Int where 70 <= it <= 1200

test "longer lists are sorted" (shape: Shape, size: LongerSize, seed: u32) {
  expect sorts_correctly(shape.keys(size, seed))
}

test "the comparison chooses the order" {
  var types: List<Text> = ["DC-3", "A320", "Spitfire", "C172"]
  pdqsort.sort(edit types, (a, b) => a > b)
  expect types == ["Spitfire", "DC-3", "C172", "A320"]
}

test "sorting part of a list leaves the rest alone" {
  var minutes = [90, 70, 50, 30, 10]
  pdqsort.sort(edit minutes[1..4], (a, b) => a < b)
  expect minutes == [90, 30, 50, 70, 10]
}

unique type Ticket { seat: Int }

test "items needn't be copyable, and may borrow" {
  var tickets = List.filled_by(100, i => Ticket { seat: i * 37 % 100 })
  pdqsort.sort(edit tickets, (a, b) => a.seat < b.seat)
  expect tickets.map(ticket => ticket.seat) == List.filled_by(100, i => i)

  var airports = "LOWI EGLL KSEA".words().list()
  pdqsort.sort(edit airports, (a, b) => a < b)
  expect airports == ["EGLL", "KSEA", "LOWI"]
}

// The proof of the order leaves out these three kinds of comparison.
test "floats are sorted if none is a NaN" {
  keys = each(Shape.all).keys(each(700, 66_000))
  var speeds = keys.map(key => F64(key) / 4.0)
  pdqsort.sort(edit speeds, (a, b) => a < b)
  expect speeds == keys.sorted().map(key => F64(key) / 4.0)
}

test "row numbers are sorted by what they look up" {
  keys = each(Shape.all).keys(each(700, 66_000))
  var rows = List.filled_by(keys.size, row => row)
  pdqsort.sort(edit rows, (a, b) => keys[a] < keys[b])
  expect rows.map(row => keys[row]) == keys.sorted()
}

test "a comparison that could fail sorts the keys if it doesn't" {
  var keys = each(Shape.all).keys(each(700, 66_000))
  expected = keys.sorted()
  pdqsort.sort(edit keys, (a, b) => if a == 1 << 50 { fail Canceled {} } else { a < b })
  expect keys == expected
}

// This is README.md's comparison for missing readings, with its `<` changed to `>`.
fn largest_first(a: F64, b: F64) -> Bool { a > b or (b.is_nan() and not a.is_nan()) }

test "missing readings stay last when the largest come first, in both sorts" {
  (missing, infinity) = (0.0 / 0.0, F64.infinity())
  var plain = [2.0, missing, -infinity, missing, infinity, 0.5], stable = copy plain
  var room = room_for(stable.size)
  pdqsort.sort(edit plain, largest_first)
  pdqsort.sort_stable(edit stable, edit room, largest_first)
  for readings in [plain, stable] {
    expect readings[..4] == [infinity, 2.0, 0.5, -infinity]
    expect readings[4].is_nan() and readings[5].is_nan()
  }
}
