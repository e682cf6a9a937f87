# What each test checks

[README.md](../README.md#whats-proved-and-whats-only-tested) says what's proved. This page has the
detail of what's tested. No test depends on the clock.

## `sort`

- **The keys come out as a slow sort gives them,** for every list of up to five keys, generated
  lists, and 14 patterns of up to 1,200 keys. Longer lists, which are split into buckets, are
  compared with Stet's own sort, up to three million keys. So are floats, row numbers, and
  comparisons that count their calls or could fail.
- **No item is lost,** with five kinds of inconsistent comparison, and ones that fail partway.
- **A comparison's failure stops the sort at once,** and reaches the caller.
- **The comparisons are few.** Sorted keys take one pass, either way, with any ties and with one
  stray anywhere. Eight different values take about five at most. Keys from an adversary that
  watches the sort stay under 3 n log2 n, or 4 if it uses ties, and inconsistent comparisons under
  4 n log2 n. Those limits are for the attacks that are tried, and another might cost more.
- **Up to 6% of late entries in a million keys take at most five comparisons a key**
  (programs/checks/late_entries.stet), whether the rest rise or fall. That's tried with nine kinds
  of late entries, one of them hostile, after seven kinds of sorted keys.
- **All of the work is limited, swaps included** (test/work.sh). At 32,768 keys and at a million,
  it's held to a multiple of n for sorted keys, few values and strays, and of n log2 n for other
  patterns, hostile keys and lies.
- **The same input gives the same result,** by way of the same comparisons.
- **A sort allocates nothing.**

## `sort_stable`

- **It gives exactly what a slow stable sort does,** in both directions, for every list of up to
  five keys, generated lists, and 14 patterns of up to 600 keys. So does a comparison that could
  fail. Row numbers that look up floats, and lists of up to three million keys, are compared with
  Stet's own sort.
- **With too little room, the comparison is never called.**
- **A comparison's failure reaches the caller, and no call follows it.**
- **An inconsistent comparison gives the same order in any room,** and loses no item.
- **A listener hears just the moves that the slow sort makes,** so items that look alike are told
  apart. A flight is followed through four clicks on the demo's million, and ticks into a copy.
- **Listening changes neither the order nor the comparisons,** with a sound comparison and five
  inconsistent ones, for up to 100,000 items. The reports alone rebuild the result.
- **A listener's failure reaches the caller,** who can tell it from the other two.
- **The comparisons are few.** Keys in order take one pass, and in the opposite order at most two,
  with any ties. A few late entries add one more. Eight different values take at most six, or 16 if
  they're placed to spoil the pivots. Keys from the adversary stay under 2 n log2 n, and
  inconsistent comparisons under 5 n log2 n. Again, another attack might cost more.
- **All of the work is limited** (test/work.sh), in the same way as for `sort`. That's measured
  without a listener.
- **It allocates nothing,** with a listener or without.

## Both sorts

- **A program with no claims is released without any of the package's proofs** (test/release.sh).
  That's tried with texts, floats, row numbers, and awkward items and comparisons.
- **Up to twenty values in rotation take at most ten comparisons an item**
  (programs/checks/few_values.stet). That's tried at every size from 1,000 to 2,499 and at others up
  to a million, with an adversary choosing the rotation's order.
- **A thread with just the stack that README.md gives is enough** (test/threads.sh), for every
  pattern, hostile keys and lies. That's tried from C on x86-64, with up to a million items of 8 and
  88 bytes, and 70,000 of 512 bytes and of 4 KB. test/stack.sh also limits the part of it that a
  sort writes.
- **README.md's examples print what it says** (test/readme.sh), in a project that's made by its
  commands.
- **A user's claim can rest on the package's** (slow/claims.sh), apart from those about reports.
