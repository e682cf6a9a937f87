// Why the items that are kept are in order.

part of presorted

// Whether no item in start..end comes before its neighbor on the left.
spec fn never_falls<T: Any>(items: [T], start: Int, end: Int, before: fn(T, T) -> Bool) -> Bool {
  every k in 1..items.size {
    if start < k < end { not before(items[k], items[k - 1]) }
  }
}

spec fn has_sorted_ends<T: Any>(items: [T], count: Int, before: fn(T, T) -> Bool) -> Bool {
  never_falls(items, 0, count, before)
    and never_falls(items, items.size - count, items.size, before)
}

spec fn has_falling_ends<T: Any>(items: [T], count: Int, before: fn(T, T) -> Bool) -> Bool {
  every k in 1..items.size {
    count < k < items.size - count or not before(items[k - 1], items[k])
  }
}

// Whether a window is in order before `at` in every stream, and at it in those before `stream`.
spec fn is_checked_to<T: Any>(items: [T], at: Int, stream: Int, before: fn(T, T) -> Bool) -> Bool {
  every k in 1..items.size {
    if (k - 1) % stream_size < at + Int((k - 1) / stream_size < stream) {
      not before(items[k], items[k - 1])
    }
  }
}
