// Insertion sort, which is the quickest way to sort a short range.

pub fn sort<T: Any, E>(edit items: [T], before: fn(T, T) -> Bool fails E) fails E {
  for next in 1..items.size {
    var at = next
    while at > 0 and before(items[at], items[at - 1]) {
      items.swap(at, at - 1)
      at -= 1
    }
  }
}
