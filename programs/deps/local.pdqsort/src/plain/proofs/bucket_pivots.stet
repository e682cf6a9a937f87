// Why the pivots are in order, and the searches among them stay in range.

part of buckets

// Whether an item can go in this bucket: between the pivots on each side of it, or with
// `ties_only`, among the ties of the pivot that it follows.
spec fn belongs<T: Any>(
  item: T,
  bucket: Int,
  pivots: [T],
  ties_only: Bool,
  before: fn(T, T) -> Bool,
) -> Bool {
  if ties_only {
    0 < bucket <= pivots.size
      and not before(item, pivots[bucket - 1])
      and not before(pivots[bucket - 1], item)
  } else {
    is_among(item, bucket, 1, pivots, before)
  }
}

// Whether an item is between the pivots on each side of `width` buckets.
spec fn is_among<T: Any>(
  item: T,
  first: Int,
  width: Int,
  pivots: [T],
  before: fn(T, T) -> Bool,
) -> Bool {
  0 <= first < first + width <= pivots.size + 1
    and (first == 0 or not before(item, pivots[first - 1]))
    and (first + width > pivots.size or before(item, pivots[first + width - 1]))
}

// Whether each of the first `count` places is at least `gap` after those before it.
spec fn are_spaced(places: [u16], count: Int, gap: Int) -> Bool {
  count <= places.size and every k in 0..count {
    every j in 0..k { places[j] + gap <= places[k] }
  }
}

// Whether a search that has `width` buckets left to choose from could be at this one.
spec fn is_first_of(bucket: Int, width: Int, pivots: Int) -> Bool {
  0 <= bucket and bucket + width <= pivots + 1 and bucket & (width - 1) == 0
}

proof fn halves(bucket: Int, step: Size, pivots: Int) {
  require pivots < max_buckets, step.is_power_of_two(), is_first_of(bucket, 2 * step, pivots)
  claim bucket | step == bucket + step
  claim is_first_of(bucket, step, pivots), is_first_of(bucket + step, step, pivots)
}
