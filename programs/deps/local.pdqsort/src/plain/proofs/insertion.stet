// Why the positions end up in order, and the items follow them.

part of insertion

// What's at rank k once the first position is taken out.
spec fn Order.after_first(self, k: Position) -> Int {
  if k + 1 < max_size { @at(k + 1) } else { 0 }
}

// Whether that's then the first rank to have this position.
spec fn Order.is_next_after_first(self, k: Position, position: Int) -> Bool {
  @after_first(k) == position and every j in 0..k { @after_first(j) != position }
}

// Whether the order starts with different positions, from `first` on, that hold the `wanted` items.
spec fn Order.finds<T: Any>(self, wanted: [T], items: [T], first: Int) -> Bool {
  wanted.size <= max_size
    and (every k in 0..wanted.size {
      first <= @at(k) < items.size and identical(items[@at(k)], wanted[k])
    })
    and every k in 0..wanted.size {
      every j in 0..k { @at(j) != @at(k) }
    }
}

// In a sorted list, the items that a new one comes before are the last ones.
proof fn fits_at_rank<T: Any>(
  ranked: [T],
  seen: [T],
  new: T,
  rank: Size,
  before: fn(T, T) -> Bool,
) {
  require is_sound(before), ranked.sorted(before), is_permutation(ranked, seen)
  require rank == seen.size - seen.count(item => before(new, item))
  claim rank <= ranked.size and (ranked[..rank] + [new] + ranked[rank..]).sorted(before)

  spec first = ranked.find_where(item => before(new, item)) else ranked.size

  prove ranked[..first].count(item => before(new, item)) == 0
  prove ranked[first..].count(item => before(new, item)) == ranked.size - first
}
