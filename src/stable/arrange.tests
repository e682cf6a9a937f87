import random

fn follows(order: [Int]) -> Bool {
  var items = List.filled_by(order.size, at => "flight {at}"), places = List.filled(order.size, -1)
  arrange(edit items, order, edit places)
  items == order.map(from => "flight {from}")
}

test "the items follow any order" (size: u8, seed: u32) {
  var order = List.filled_by(size, at => at), rng = random.new(seed)
  rng.shuffle(edit order)
  expect follows(order)
}

// One long cycle is still unfinished after the sweeps.
test "the items follow an order that only turns them round" {
  size = each(1, 2, 1000)
  turn = each(0, 1, 7, size - 1)
  expect follows(List.filled_by(size, at => (at + turn) % size))
}

expect follows([])
