# pdqsort

An in-place pattern-defeating quicksort, as a Stet package. It sorts any slice by your comparison,
and stays quick on sorted, repetitive and hostile data. A second call, a stable sort, also keeps
ties in the order they were in. It was written for a flight simulator's logbook, where a click on a
heading has to reorder a million entries.

## Using it

Add this folder to your project with `stet add PATH/TO/pdqsort local/pdqsort`.

Choose `sort_stable` if ties should keep the order that earlier clicks gave them, or if a cancelled
sort mustn't disturb the items, or if you need to know where they went. Choose `sort` if the order
of ties doesn't matter, or you have no memory to lend. Without a tie-break, it's about twice as fast
on a column in no order.

| | `sort` | `sort_stable` |
|-|-|-|
| Items that tie | May change places | Stay in the order they were in |
| If the comparison fails | The items are all there, in some order | No item has moved |
| Tells a listener where items went | No | If you give it one |
| Room that you lend it | None | 16 bytes for each item |
| Stack to give its thread | 384 KB | 224 KB |
| More stack, for items over a KB | 40 times an item's size | 12 times an item's size |

Those stacks are enough for up to a million items, with any keys, in a native release that has
either sort or both. A short list needs much of that too, since Stet stops a recursion unless about
150 KB is still free. With too little, a sort panics, which aborts a C host. These add to the need:

- **More items.** Add 8 KB for each doubling past a million.
- **Large items,** as in the table. Go by the largest that your library sorts anywhere. What an item
  points to, such as a text's bytes, doesn't count.
- **A comparison or a listener that takes over a KB of stack.** Count it as an item of that size.
- **Large frames anywhere else in your library,** since Stet keeps room for those as well. If its
  header's `NAME_stet_own_stack` is over 96 KB, add the difference. The header's `NAME_stet_stack`
  leaves out recursion, so it's too little for a sort.
- **Whatever the thread has already used** when it calls.

### `sort`

```stet
import local/pdqsort

data Flight { route: Text, minutes: Int }

fn main() {
  var flights = [
    Flight { route: "EGLL-KJFK", minutes: 470 },
    Flight { route: "TNCM-TFFJ", minutes: 15 },
    Flight { route: "LOWI-EDDF", minutes: 65 },
  ]

  pdqsort.sort(edit flights, (a, b) => a.minutes < b.minutes)
  for flight in flights { Console.print("{flight.route} {flight.minutes}") }
}
```

In `sort(edit items, before)`, `before(a, b)` says whether `a` has to come before `b`, so compare
with `<`, or with `>` for the largest first.

- Items that tie may change places, but the same input always gives the same result. To break ties,
  compare tuples, as in `(a.minutes, a.number) < (b.minutes, b.number)`.
- Items are only swapped, so they needn't be copyable, and nothing is allocated.
- If `before` is inconsistent (as `<` is on floats with a NaN among them), the order means nothing,
  but every item is still there, and the cost is still order n log n. For such floats, see
  [Putting missing readings last](#putting-missing-readings-last).
- If `before` fails, say to cancel a sort, `sort` fails with it. Every item is still there, in some
  order. Stet's own `sort_with` differs here, as it leaves the items as they were.

### `sort_stable`

```stet
import local/pdqsort

data Flight { aircraft: Text, year: Int }

fn main() {
  var flights = [
    Flight { aircraft: "DC-3", year: 2007 },
    Flight { aircraft: "A320", year: 2010 },
    Flight { aircraft: "DC-3", year: 2019 },
    Flight { aircraft: "A320", year: 2026 },
  ]

  // One room serves every click.
  var room = List.filled(pdqsort.room_needed(flights.size), 0)

  // Each type's flights stay in date order, so the years are 2010, 2026, 2007 and 2019.
  pdqsort.sort_stable(edit flights, edit room, (a, b) => a.aircraft < b.aircraft)
  for flight in flights { Console.print("{flight.aircraft} {flight.year}") }
}
```

`sort_stable(edit items, edit room, before)` takes any slice and comparison that `sort` does. For
the largest first, compare with `>`, since reversing the result would turn its ties around.

- The room is a slice of at least `room_needed(items.size)` Ints, which is 16 bytes for each item,
  however large the items are. More is fine, and what it holds makes no difference.
- With too little room, it fails with `NotEnoughRoom { needed }` before it compares or moves
  anything. `needed` counts Ints too. `catch pdqsort.NotEnoughRoom(short) { … }` catches just that
  failure, and not your comparison's.
- If `before` fails, `sort_stable` stops at once and fails with it, and every item is where it was.
- If `before` is inconsistent, the order means nothing, but the same answers give the same order,
  every item is still there, and the cost is still order n log n.
- Nothing is allocated.

### Putting missing readings last

If any float is a NaN, `<` is inconsistent, and even the other floats may come out in the wrong
order. This comparison is sound, and puts each NaN last.

```stet
import local/pdqsort

fn missing_last(a: F64, b: F64) -> Bool { a < b or (b.is_nan() and not a.is_nan()) }

fn main() {
  missing = 0.0 / 0.0
  var readings = [2.0, missing, 1.0, missing, 0.5], others = copy readings

  pdqsort.sort(edit readings, missing_last)
  Console.print("{readings}")  // [0.5, 1, 2, NaN, NaN]

  var room = List.filled(pdqsort.room_needed(others.size), 0)
  pdqsort.sort_stable(edit others, edit room, missing_last)
  Console.print("{others}")  // The same
}
```

For the largest first, with the missing ones still last, change only the `<` to `>`.

### Following a highlighted row

Give `sort_stable` a listener, and it's told where each item went.

```stet
import local/pdqsort

data Flight { aircraft: Text, minutes: Int }

// Sorts the flights, and returns the row that the highlighted one is now in.
fn click(
  edit flights: [Flight],
  edit room: [Int],
  highlighted: Int,
  before: fn(Flight, Flight) -> Bool,
) -> Int {
  // `from` is always a row from before the sort, so compare it with `highlighted`, and not `row`.
  var row = highlighted
  pdqsort.sort_stable(edit flights, edit room, before, on_move: (from, to) => {
    if from == highlighted { row = to }
  })

  row
}

fn main() {
  var flights = [
    Flight { aircraft: "DC-3", minutes: 90 },
    Flight { aircraft: "A320", minutes: 60 },
    Flight { aircraft: "DC-3", minutes: 30 },
    Flight { aircraft: "C172", minutes: 60 },
    Flight { aircraft: "A320", minutes: 45 },
    Flight { aircraft: "DC-3", minutes: 30 },
  ]

  var room = List.filled(pdqsort.room_needed(flights.size), 0), highlighted = 0

  highlighted = click(edit flights, edit room, highlighted, (a, b) => a.aircraft < b.aircraft)
  Console.print("row {highlighted}")  // row 3

  highlighted = click(edit flights, edit room, highlighted, (a, b) => a.minutes < b.minutes)
  Console.print("row {highlighted}")  // row 5
}
```

`on_move(from, to)` is called once for each item whose row changes, with its old row and its new
one, in rising order of the new rows. Rows count from 0, at the start of the slice that you pass.

- An item that ends where it began isn't reported. Nothing is, if `before` fails or the room is too
  small.
- The reports are exact even if `before` is inconsistent, or some items look alike.
- The listener may keep notes, as the comparison may. For ticks or bookmarks, read the old rows'
  marks and write the new rows' to a copy, since a later report may be from a row that an earlier
  one led to.
- **If the listener fails, no item has moved, not even those that it was told of.** `sort_stable`
  reports no more, and fails with that failure. So keep your old rows until the sort has succeeded,
  as `click` does, or undo what you've saved.
- The order, the comparisons and the room are the same as without a listener, and the sort still
  allocates nothing. Noting the new row of each of a million entries adds under 10 ms. If you give
  no listener, an optimized build has no code for one.

### What your release has to prove

Nothing of this package's, if your program has no claims, whatever its items and comparison are. A
small program is released in 10 to 15 seconds. The release makes a brief search for guards that it
can remove, and keeps the rest. `must only panic explicitly` is fine too.

That changes if you ask for a proof that needs this package's claims:

- **A claim of your own can rest on them,** as in programs/claims.stet. Your release then repeats
  the package's proofs for your item's type, which takes a minute or more. That's been seen to pass
  for Ints and for a record of a text and an Int, and to fail in `sort` for bare texts and for a
  record with a float. Where it fails, make yours a `tested claim`.
- **`must not panic` can't be used with this package, nor `must terminate` with `sort`,** as Stet
  doesn't accept these proofs for its guards, loops and recursion there. A release refuses such a
  program.

## The demo

It makes up a million flights, and clicks the headings that you name, or else each in turn. It uses
`sort_stable`, so ties keep their order, even when a second click in a row puts the largest first.
programs/demo/columns.stet is the part to copy.

    programs/stet.sh build demo/main.stet -o "$PWD/tmp/demo"
    tmp/demo aircraft miles miles date

The programs are a project of their own, so that `stet prove` doesn't repeat the package's proofs
for each of their comparisons. They have a copy of the package in programs/deps/, as a user would,
so plain `stet` works in programs/ and `stet review` can read them. After you edit the package, run
programs/update.sh and commit what it writes, or test/programs.sh fails. programs/stet.sh always
uses the package as it is now.

## How it works

| When | `sort` | In src/ |
|-|-|-|
| A range has up to 16 items | Uses an insertion sort that doesn't branch on comparisons | plain/insertion.stet |
| A range looks sorted, either way | Finishes it in one pass, and takes out any strays: up to about 7% of it, or 6% if they're all at the front | plain/presorted.stet |
| There were strays | Sorts them, and merges them back in groups | plain/merge.stet |
| A range has 65,536 items or more | Splits it around up to 1,023 pivots at once, so that it's fetched from memory less often | plain/buckets.stet, plain/bucket_pivots.stet, plain/blocks.stet |
| Most items tie with those pivots | Sets all their ties aside in that one split | plain/buckets.stet |
| A shorter range needs a pivot | Takes a median of medians of about √n items | plain/pivot.stet |
| It splits a range in two | Notes misplaced items in blocks of 64 without branching, then swaps them | plain/partition.stet |
| A pivot ties with the one before | Sets aside all the items with that key | plain/quicksort.stet |
| A side gets under an eighth | Shuffles the items that the next pivots come from | plain/pivot.stet |
| That has happened log2 n times, counting a split into 2^k buckets as k | Falls back on heapsort | plain/heapsort.stet |

`sort_stable` sorts a list of the items' positions, in its room. It only moves the items after its
last comparison and report, which is why a failure has nothing to undo.

| When | `sort_stable` | In src/ |
|-|-|-|
| A range has up to 16 items | Uses an insertion sort | stable/stable.stet |
| At least its first half is in order, either way | Keeps that part or turns it around, but not its ties, then sorts the rest and merges it in | stable/runs.stet |
| It isn't | Splits it around a pivot, keeping each side's order | stable/stable.stet |
| It needs that pivot | Takes the median of about log2 n items, a prime number of rows apart, so that they don't keep time with a rotation | stable/stable.stet |
| Under an eighth comes before the pivot | Sets aside all the items with the pivot's key | stable/stable.stet |
| A range has been split about log2 n times, counting a lopsided split as two | Falls back on merging halves | stable/stable.stet, stable/runs.stet |
| The positions are in order | Tells the listener of each one that has changed | stable/reports.stet |
| It has been told | Moves the items, with at most one swap for each | stable/arrange.stet |

## Speed

These are milliseconds for a million items, on one core of a 2 GHz Xeon. A logbook entry is 88 bytes.

The times, and the promise of a fraction of a second, are for native builds only. In a JavaScript
build, a click on a million entries can take seconds.

### `sort`

In a sitting, each click sorts what the one before left. Row numbers are sorted by a comparison that
looks each one up in the logbook.

| A click on | Entries | Row numbers |
|-|-:|-:|
| Date, already in order | 4 | 4 |
| Aircraft, of six types | 13 | 11 |
| Route, which is text | 81 | 102 |
| Minutes | 21 | 21 |
| Flight number | 46 | 45 |
| Miles | 28 | 28 |
| Miles again, downward | 4 | 7 |
| Aircraft and then date | 63 | 75 |
| Date, after that | 39 | 44 |
| Date, with 10 late entries at the end | 8 | 9 |
| Date, with 5,000 | 15 | 15 |

Here each sort gets a fresh copy of its items, which makes the logbook's times longer.

| | pdqsort | Stet's `sort_unstable` | Stet's `sort_with`, which allocates |
|-|-:|-:|-:|
| Logbook by date, already in order | 10 | 13 | 12 |
| Logbook by date, after another column | 61 | 97 | 158 |
| Logbook by aircraft | 23 | 40 | 51 |
| Logbook by miles | 47 | 87 | 114 |
| Logbook by route | 93 | 120 | 252 |
| Ints, shuffled | 23 | 23 | 17 |
| Ints, of two values | 4 | 2 | 5 |
| Ints, descending with ties | 0.4 | 20 | 10 |
| Ints, built to defeat pdqsort | 64 | 22 | 10 |

For bare numbers in no order, Stet's own sorts are as fast or faster. Each comparison that a program
gives `sort` adds about 60 KB of code.

### `sort_stable`

Here too each sort gets a fresh copy. `sort` breaks ties by each entry's earlier position, which is
stored in the entry, so both give the same order.

| Logbook by | `sort_stable` | `sort`, with a tie-break |
|-|-:|-:|
| Date, already in order | 18 | 15 |
| Date, in the opposite order | 35 | 100 |
| Date, with 10 late entries at the end | 44 | 21 |
| Date, after another column | 120 | 110 |
| Aircraft, of six types | 69 | 56 |
| Miles | 130 | 93 |
| Route, which is text | 220 | 300 |

### Hostile keys

Each sort gets a logbook whose keys were built to defeat it. These are the slower of two attacks,
one of which uses ties.

| The keys are | `sort_stable` | `sort` |
|-|-:|-:|
| Numbers in the entries | 350 | 550 |
| Text in the entries | 800 | 1,500 |
| Numbers that row numbers look up | 1,000 | 930 |
| Text that row numbers look up | 1,600 | 2,500 |

So hostile numbers in the entries still take a fraction of a second. The others are only promised to
cost order n log n.

To get the full tables on your machine:

    programs/stet.sh build bench/sitting.stet -o "$PWD/tmp/sitting" && tmp/sitting
    programs/stet.sh build bench/main.stet -o "$PWD/tmp/bench" && tmp/bench
    programs/stet.sh build bench/stable.stet -o "$PWD/tmp/stable" && tmp/stable

## What's checked

`stet prove` proves these for a slice of any length, and a room that holds anything. The first three
are for both sorts. The claims are in pdqsort.stet, and their terms and lemmas are in
the proofs/ folders of src/.

- **No item is lost, repeated or changed,** whatever the comparison answers, and even if it fails.
- **With a sound comparison, no item ends up after one that it has to come before.** Sound means a
  strict weak order on all the values of the item's type, as `<` or `>` on a key is.
- **A sort ends, and doesn't panic,** whatever the comparison answers. Its recursion is only order
  log n calls deep.
- **With a sound comparison, `sort_stable` keeps items that tie in the order they were in.** With
  the first two, that leaves only one possible result.
- **A `sort_stable` that fails leaves every item where it was,** whether it was cancelled or
  refused, or its listener failed.
- **It's refused exactly when its room is smaller than `room_needed` says,** and the failure gives
  that amount, which is at most 16 bytes for each item.
- **When it succeeds, its reports say exactly where every item went,** whatever the comparison
  answers. Each reported item is in its new row, and every other row has the item that it had. A row
  is reported as an old row exactly when it's also reported as a new one.
- **No item is reported twice, or as moving to the row that it was in, and the new rows rise.**
- **A listener's failure ends the reports, and fails the sort.** A sort that fails in any other way
  has reported nothing.

Where the proofs stop:

- The order, of keys or of ties, isn't proved if the comparison or the listener can fail, or if the
  comparison edits something or uses a port. Nor is it for a comparison that's only sound on your
  items, such as `<` on floats that have no NaN among them, or a lookup of row numbers.
- The three rules about reports are proved for calls of `report`, a one-line helper in
  src/stable/reports.stet. It's only tested that your listener gets just those calls, and that its failure
  comes back through them.
- A comparison or a listener can still panic or hang by itself.
- A sort panics if too little stack is left. How much is enough is only tested.
- They say nothing of how long a sort takes.
- They're done once, with Int standing for the item's type, and take the claims of std and `random`
  as given. `stet add` makes only a brief search, so it tells of 61 unproved guards and 2 loops that
  may not end. Those guards stay in your program, but the proof that a sort ends and doesn't panic
  covers them all, and the loops.
- A claim of your own can't rest on the three about reports. So you can test that your highlight
  follows its item, but can't prove it from them. slow/claims.sh checks that a claim can rest on the
  others. [What your release has to prove](#what-your-release-has-to-prove) has the limits of that.

The compiler checks that both sorts allocate nothing, and that they use no clock, outside randomness
or other port.

These are tested for `sort`:

- **The keys come out as a slow sort gives them,** for every list of up to five keys, generated
  lists, and 14 patterns of up to 1,200 keys. Longer lists, which are split into buckets, are
  compared with Stet's own sort, up to three million keys. So are floats, row numbers, and
  comparisons that count their calls or could fail.
- **No item is lost,** with five kinds of inconsistent comparison, and ones that fail partway.
- **A comparison's failure stops the sort at once,** and reaches the caller.
- **The comparisons are few.** Sorted keys take one pass, either way, with any ties and with one
  stray anywhere. Eight different values take about five at most. Keys from an adversary that
  watches the sort stay under 3 n log2 n, or 4 if it uses ties, and inconsistent comparisons under
  4 n log2 n. Those limits are for the attacks that are tried, and another might cost more.
- **Up to 6% of late entries in a million keys take at most five comparisons a key**
  (test/checks.sh), whether the rest rise or fall. That's tried with nine kinds of late
  entries, one of them hostile, after seven kinds of sorted keys.
- **All of the work is limited, swaps included** (test/work.sh). At 32,768 keys and at a million,
  it's held to a multiple of n for sorted keys, few values and strays, and of n log2 n for other
  patterns, hostile keys and lies.
- **The same input gives the same result,** by way of the same comparisons.
- **A sort allocates nothing.**

And these for `sort_stable`:

- **It gives exactly what a slow stable sort does,** in both directions, for every list of up to
  five keys, generated lists, and 14 patterns of up to 600 keys. So does a comparison that could
  fail. Row numbers that look up floats, and lists of up to three million keys, are compared with
  Stet's own sort.
- **With too little room, the comparison is never called.**
- **A comparison's failure reaches the caller, and no call follows it.**
- **An inconsistent comparison gives the same order in any room,** and loses no item.
- **A listener hears just the moves that the slow sort makes,** so items that look alike are told
  apart. A flight is followed through four clicks on the demo's million, and test/readme.sh runs the
  example above.
- **Listening changes neither the order nor the comparisons,** with a sound comparison and five
  inconsistent ones, for up to 100,000 items. The reports alone rebuild the result.
- **A listener's failure reaches the caller,** who can tell it from the other two.
- **The comparisons are few.** Keys in order take one pass, and in the opposite order at most two,
  with any ties. A few late entries add one more. Eight different values take at most six, or 16 if
  they're placed to spoil the pivots. Keys from the adversary stay under 2 n log2 n, and
  inconsistent comparisons under 5 n log2 n. Again, another attack might cost more.
- **All of the work is limited** (test/work.sh), in the same way as for `sort`. That's measured
  without a listener.
- **It allocates nothing,** with a listener or without.

And these for both:

- **A program with no claims is released without any of the package's proofs** (test/release.sh).
  That's tried with texts, floats, row numbers, and awkward items and comparisons.
- **Up to twenty values in rotation take at most ten comparisons an item** (test/checks.sh).
  That's tried at every size from 1,000 to 2,499 and at others up to a million, with an adversary
  choosing the rotation's order.
- **A thread with just the stack in the first table is enough** (test/threads.sh), for every
  pattern, hostile keys and lies. That's tried from C on x86-64, with up to a million items of 8 and
  88 bytes, and 70,000 of 512 bytes and of 4 KB. test/stack.sh also limits the part of it that a
  sort writes.

The times above are measured by hand, and no test depends on the clock.
