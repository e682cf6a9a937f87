// Why the pivots are in order, and the searches among them stay in range.

part of buckets

// Whether each of the first `count` places is at least `gap` after those before it.
spec fn are_spaced(places: [u16], count: Int, gap: Int) -> Bool {
  count <= places.size and every k in 0..count {
    every j in 0..k { places[j] + gap <= places[k] }
  }
}

// Whether a search that has `width` buckets left to choose from could be at this one.
spec fn is_first_of(bucket: Int, width: Int, pivots: Int) -> Bool {
  0 <= bucket and bucket + width <= pivots + 1 and bucket & (width - 1) == 0
}

proof fn halves(bucket: Int, step: Size, pivots: Int) {
  require pivots < max_buckets, step.is_power_of_two(), is_first_of(bucket, 2 * step, pivots)
  claim bucket | step == bucket + step
  claim is_first_of(bucket, step, pivots), is_first_of(bucket + step, step, pivots)
}
