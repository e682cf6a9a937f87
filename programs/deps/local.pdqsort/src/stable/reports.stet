// Tells the stable sort's listener which items change row.

part of stable

// Reports each item that `order` moves, in rising order of the new rows.
fn report_moves<E>(order: [Int], on_move: fn(Int, Int) fails E) fails E {
  proved require is_arrangement(order)
  claim every report(from, to, _) returned _ {
    0 <= to < order.size and from == order[to] and from != to
  } except [on_move]

  claim if succeeds {
    every row in 0..order.size { (report(to: row) called) == (order[row] != row) }
  } except [on_move]

  claim if succeeds {
    every row in 0..order.size { (report(from: row) called) == (order[row] != row) }
  } except [on_move]

  proof pigeonhole_in_range(order, position => position, 0, order.size)
  for to, from in order {
    if from != to { report(from, to, on_move) }
  }
}

// The listener is only called here, as a claim can ask about this function's calls but not about a
// closure's.
pub fn report<E>(from: Int, to: Int, on_move: fn(Int, Int) fails E) fails E { on_move(from, to) }
