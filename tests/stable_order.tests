// With a sound comparison, the stable sort gives exactly what the slow one does.
import pdqsort
import random
import ./canceling { Canceled }
import ./flights { Flight, six_flights }
import ./model { by_key, numbered, slow_stable_sorted }
import ./rooms { room_for }
import ./shapes { Shape }

fn sorts_stably(keys: [Int]) -> Bool {
  var up = numbered(keys), down = numbered(keys), room = room_for(keys.size)
  pdqsort.sort_stable(edit up, edit room, by_key)
  pdqsort.sort_stable(edit down, edit room, (a, b) => a.key > b.key)
  up == slow_stable_sorted(numbered(keys), by_key)
    and down == slow_stable_sorted(numbered(keys), (a, b) => a.key > b.key)
}

test "any keys are sorted stably" (keys: List<Int>) { expect sorts_stably(keys) }

test "every list of up to five keys is sorted stably" {
  for size in 0..=5 {
    for digits in 0..size.pow(size) {
      expect sorts_stably(List.filled_by(size, place => digits / size.pow(place) % size))
    }
  }
}

test "every shape is sorted stably at every size up to 70" {
  (shape, ties) = (each(Shape.all), each(1, 3))
  for size in 0..=70 {
    expect sorts_stably(shape.keys(size, seed: size).map(key => key / ties))
  }
}

type LongerSize = Int where 70 <= it <= 600

test "longer lists are sorted stably" (shape: Shape, size: LongerSize, values: u8, seed: u32) {
  keys = shape.keys(size, seed)
  expect sorts_stably(if values == 0 { keys } else { keys.map(key => key % Int(values)) })
}

type Key = Int where -2 <= it <= 12

// The stretches overlap, tie and rise at their ends, so a run stops in every possible way.
test "falling stretches and late keys are sorted stably" (stretches: List<List<Key>>, step: Key) {
  var keys = List<Int>()
  for nth, stretch in stretches {
    keys.append(stretch.sorted().map(key => key / 4 - nth * step))
  }

  expect sorts_stably(keys)
}

test "a run either way is sorted stably with one key changed, in any place" {
  (ties, direction, stray) = (each(1, 4), each(1, -1), each(-99, -4, 0, 4, 99))
  for at in 0..40 {
    var keys = List.filled_by(40, i => direction * i / ties)
    keys[at] = stray
    expect sorts_stably(keys)
  }
}

test "tied keys that fall are turned around, and their ties aren't" {
  var items = numbered([3, 3, 2, 2, 1, 1]), room = room_for(6)
  pdqsort.sort_stable(edit items, edit room, by_key)
  expect items.map(item => item.id + 1) == [5, 6, 3, 4, 1, 2]
}

test "two joined logbooks are interleaved, with the first one's entry ahead in each tie" {
  var items = numbered(List.filled_by(1_000_000, row => row % 500_000)), room = room_for(1_000_000)
  pdqsort.sort_stable(edit items, edit room, by_key)
  expect items.first_items(4).map(item => item.id) == [0, 500_000, 1, 500_001]
  expect items.last_items(2).map(item => item.id) == [499_999, 999_999]
}

fn numbers(flights: [Flight]) -> List<Int> { flights.map(flight => flight.number) }

test "tied flights keep their order, also when the largest come first" {
  var flights = six_flights(), room = room_for(6)
  pdqsort.sort_stable(edit flights, edit room, (a, b) => a.aircraft < b.aircraft)
  expect numbers(flights) == [2, 5, 4, 1, 3, 6]
  pdqsort.sort_stable(edit flights, edit room, (a, b) => a.aircraft > b.aircraft)
  expect numbers(flights) == [1, 3, 6, 4, 2, 5]
  pdqsort.sort_stable(edit flights, edit room, (a, b) => a.aircraft < b.aircraft)
  expect numbers(flights) == [2, 5, 4, 1, 3, 6]
}

test "a click keeps the order of the one before among its ties, whatever the room holds" {
  var rng = random.new(1)
  drawn = List.filled_by(2 * pdqsort.room_needed(6), _ => rng.between(-1 << 60, 1 << 60))
  var flights = six_flights(), room = each(room_for(6), drawn)
  pdqsort.sort_stable(edit flights, edit room, (a, b) => a.minutes < b.minutes)
  expect numbers(flights) == [3, 6, 5, 2, 4, 1]
  pdqsort.sort_stable(edit flights, edit room, (a, b) => a.aircraft < b.aircraft)
  expect numbers(flights) == [5, 2, 4, 3, 6, 1]
}

unique type Ticket { seat: Int }

test "a stable sort's items needn't be copyable, and may borrow" {
  var tickets = List.filled_by(100, i => Ticket { seat: i * 37 % 100 }), room = room_for(100)
  pdqsort.sort_stable(edit tickets, edit room, (a, b) => a.seat < b.seat)
  expect tickets.map(ticket => ticket.seat) == List.filled_by(100, i => i)

  var airports = "LOWI KSFO EGLL KSEA EDDF".words().list()
  pdqsort.sort_stable(edit airports[1..], edit room, (a, b) => a[0] < b[0])
  expect airports == ["LOWI", "EGLL", "EDDF", "KSFO", "KSEA"]
}

// The proof of the order leaves out these two kinds of comparison.
test "a comparison that could fail sorts stably if it doesn't" {
  keys = each(Shape.all).keys(700).map(key => key % 500 / 3)
  var items = numbered(keys), room = room_for(keys.size)
  pdqsort.sort_stable(edit items, edit room, (a, b) => {
    if a.key == 1 << 50 { fail Canceled {} }
    a.key < b.key
  })

  expect items == slow_stable_sorted(numbered(keys), by_key)
}

test "row numbers are sorted stably by floats that they look up" {
  speeds = each(Shape.all).keys(20_000).map(key => F64(key % 5000 / 3) / 4.0)
  var rows = List.filled_by(speeds.size, row => row), room = room_for(speeds.size)
  expected = rows.sorted_by(row => (speeds[row], row))
  pdqsort.sort_stable(edit rows, edit room, (a, b) => speeds[a] < speeds[b])
  expect rows == expected
}
