// How the benchmarks time a sort.

// Each figure is the best of this many, since a busy machine only ever adds time.
pub const rounds = 5

pub fn time_to<E>(work: fn() fails E) -> Duration fails E {
  start = Clock.monotonic()
  work()
  Clock.monotonic() - start
}

// Sorts a fresh copy of the items. Making the copy isn't timed.
pub fn time_on_copy<T: Copy + Owned, E>(items: [T], sort: fn(edit [T]) fails E) -> Duration
    fails E {
  var fresh = items.list()
  time_to(() => sort(edit fresh))
}

pub fn in_ms(elapsed: Duration) -> Text { (1000.0 * elapsed.float_seconds()).to_fixed(1) }
