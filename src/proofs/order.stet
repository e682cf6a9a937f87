// What it means for a comparison to be sound, and for items to be in order. It's only for proofs.

// Whether `before` is a strict weak order, as `<` on a key is. No two items each come before the
// other, and if one comes before another, any third is after the first or before the second.
pub spec fn is_sound<T: Any>(before: fn(T, T) -> Bool) -> Bool {
  opaque
  every a: T {
    every b: T {
      if before(a, b) {
        not before(b, a) and every c: T { before(a, c) or before(c, b) }
      }
    }
  }
}

// So `is_sound` doesn't ask too much, and a claim that depends on it says something.
pub proof fn keys_are_sound<T: Any>(key: fn(T) -> (Int, Int)) {
  claim is_sound<T>((a, b) => key(a) < key(b)), is_sound<T>((a, b) => key(a) > key(b))
}

pub proof fn one_way<T: Any>(a: T, b: T, before: fn(T, T) -> Bool) {
  require is_sound(before)
  claim not before(a, b) or not before(b, a)
}

pub spec fn is_same_except<T: Any>(was: [T], now: [T], start: Int, end: Int) -> Bool {
  now.size == was.size
    and every at in 0..now.size { start <= at < end or identical(now[at], was[at]) }
}

// Whether each item in start..end came from there, and the others haven't moved.
pub spec fn is_moved_within<T: Any>(was: [T], now: [T], start: Int, end: Int) -> Bool {
  0 <= start
    and end <= was.size
    and is_same_except(was, now, start, end)
    and every at in start..end {
      any from in start..end { identical(now[at], was[from]) }
    }
}

pub proof fn moves_within<T: Any>(was: [T], now: [T], start: Size, end: Size) {
  require start <= end <= was.size, is_permutation(now, was), is_same_except(was, now, start, end)
  claim is_moved_within(was, now, start, end)

  prove identical(now[..start], was[..start]), identical(now[end..], was[end..])
  prove every item in now[start..end] { was[start..end].count_of(item) > 0 } by {
    prove now.count_of(item)
      == now[..start].count_of(item) + now[start..end].count_of(item) + now[end..].count_of(item)
  }
}

// Whether the item at `at` is in its final place, with each other item on the right side of it.
pub spec fn is_pivot<T: Any>(items: [T], at: Int, before: fn(T, T) -> Bool) -> Bool {
  0 <= at < items.size and every k in 0..items.size {
    (k >= at or not before(items[at], items[k])) and (k <= at or not before(items[k], items[at]))
  }
}
