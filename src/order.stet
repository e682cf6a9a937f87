// What it means for a comparison to be sound, and for items to be in order. It's only for proofs.

// Whether `before` is a strict weak order, as `<` on a key is. No two items each come before the
// other, and if one comes before another, any third is after the first or before the second.
pub spec fn is_sound<T: Any>(before: fn(T, T) -> Bool) -> Bool {
  opaque
  every a: T {
    every b: T {
      if before(a, b) {
        not before(b, a) and every c: T { before(a, c) or before(c, b) }
      }
    }
  }
}

pub proof fn one_way<T: Any>(a: T, b: T, before: fn(T, T) -> Bool) {
  require is_sound(before)
  claim not before(a, b) or not before(b, a)

  unfold is_sound(before)
}

// If a may go ahead of b, and b of c, then a may go ahead of c.
pub proof fn chain<T: Any>(a: T, b: T, c: T, before: fn(T, T) -> Bool) {
  require is_sound(before)
  claim before(b, a) or before(c, b) or not before(c, a)

  unfold is_sound(before)
}
