// The room that the stable sort is lent.
import pdqsort { NotEnoughRoom }
import sim
import ./canceling { Canceled }
import ./model { by_key, numbered, slow_stable_sorted }
import ./rooms { room_for }
import ./shapes { Shape }

test "the room is at most 16 bytes for each item" (count: Size) {
  expect 0 <= 8 * pdqsort.room_needed(count) <= 16 * count
}

test "an empty logbook needs no room" {
  var items = numbered([]), room = List<Int>()
  pdqsort.sort_stable(edit items, edit room, by_key)
  expect items.is_empty()
}

test "too little room is refused before anything is compared or moved" {
  keys = each(Shape.shuffled, :ascending).keys(each(1, 2, 1000))
  needed = pdqsort.room_needed(keys.size)
  var items = numbered(keys), small = List.filled(each(0, needed - 1), 0), calls = 0
  expect pdqsort.sort_stable(edit items, edit small, (a, b) => {
    calls += 1
    a.key < b.key
  }) fails NotEnoughRoom { needed }

  expect calls == 0 and items == numbered(keys)

  var exact = List.filled(needed, 0)
  pdqsort.sort_stable(edit items, edit exact, by_key)
  expect items == slow_stable_sorted(numbered(keys), by_key)
}

fn outcome(room_size: Size) -> Text {
  var keys = [2, 1], room = List.filled(room_size, 0)
  pdqsort.sort_stable(edit keys, edit room, (_, _) => fail Canceled {}) catch problem {
    return match problem {
      NotEnoughRoom(short) => "{short}"
      Canceled(_) => "canceled"
    }
  }

  "sorted"
}

test "a caller can tell too little room from its comparison's failure" {
  expect outcome(3) == "a stable sort needs room for 4 Ints"
  expect outcome(4) == "canceled"
}

test "a stable sort allocates nothing" {
  var names = each(Shape.all).keys(1000).map(key => (key, "flight {key}")), room = room_for(1000)
  allocated = sim.bytes_allocated(() => {
    pdqsort.sort_stable(edit names, edit room, (a, b) => a.0 < b.0)
  })

  expect allocated == 0
}
