// Why heapsort leaves the items in order.

part of heapsort

// Whether no item from `first` on comes before one of its children.
spec fn is_heap<T: Any>(items: [T], first: Int, before: fn(T, T) -> Bool) -> Bool {
  every k in 1..items.size {
    if (k - 1) / 2 >= first { not before(items[(k - 1) / 2], items[k]) }
  }
}

// The same, except that the item at `loose` may come before its children. Its parent may not.
spec fn is_heap_but_for<T: Any>(
  items: [T],
  first: Int,
  loose: Size,
  before: fn(T, T) -> Bool,
) -> Bool {
  every k in 1..items.size {
    if (k - 1) / 2 != loose {
      (k - 1) / 2 < first or not before(items[(k - 1) / 2], items[k])
    } else {
      loose == first or loose == 0 or not before(items[(loose - 1) / 2], items[k])
    }
  }
}

// Whether the items from `end` on are in their final places.
spec fn is_done_from<T: Any>(items: [T], end: Size, before: fn(T, T) -> Bool) -> Bool {
  every i in end..items.size {
    every j in 0..i { not before(items[i], items[j]) }
  }
}

proof fn top_is_last<T: Any>(heap: [T], k: Size, before: fn(T, T) -> Bool) {
  require is_sound(before), is_heap(heap, 0, before), k < heap.size
  claim not before(heap[0], heap[k])

  if k > 0 { top_is_last(heap, (k - 1) / 2, before) }
}

proof fn takes_the_top<T: Any>(was: [T], now: [T], end: Size, before: fn(T, T) -> Bool) {
  require is_sound(before), end < was.size, now.size == was.size
  require is_heap(was[..end + 1], 0, before), is_done_from(was, end + 1, before)

  spec swapped = was.swapped(0, end)

  require is_permutation(now[..end], swapped[..end]), identical(now[end..], swapped[end..])

  claim is_done_from(now, end, before)

  prove every k in 0..=end { not before(was[0], was[k]) } by {
    top_is_last(was[..end + 1], k, before)
  }
}
