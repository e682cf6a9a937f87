# pdqsort

This Stet package sorts any slice in place, by a comparison that you give it. It was written for a
flight simulator's logbook, where a click on a heading has to reorder a million entries in a
fraction of a second. It stays quick on sorted, repetitive and hostile data, and it allocates
nothing.

It has two sorts. `sort` is a pattern-defeating quicksort. `sort_stable` also keeps entries that tie
in the order they were in, and can tell you where each one went.

## Sorting a logbook

Make a project and add this package to it. Write this folder's path in place of `PATH/TO/pdqsort`.

```sh
stet new logbook tool empty
cd logbook
stet add PATH/TO/pdqsort local/pdqsort
```

Put this in src/main.stet. It sorts four flights by their minutes, and then by their aircraft.

```stet
import local/pdqsort

data Flight { route: Text, aircraft: Text, minutes: Int }

fn main() {
  var flights = [
    Flight { route: "EGLL-KJFK", aircraft: "A320", minutes: 470 },
    Flight { route: "TNCM-TFFJ", aircraft: "DC-3", minutes: 15 },
    Flight { route: "KSEA-CYVR", aircraft: "DC-3", minutes: 70 },
    Flight { route: "LOWI-EDDF", aircraft: "A320", minutes: 65 },
  ]

  // The comparison says whether flight a has to come before flight b.
  pdqsort.sort(edit flights, (a, b) => a.minutes < b.minutes)
  show("By minutes:", flights)

  // The stable sort works in a room that you lend it. One room serves every click.
  var room = List.filled(pdqsort.room_needed(flights.size), 0)
  pdqsort.sort_stable(edit flights, edit room, (a, b) => a.aircraft < b.aircraft)
  show("By aircraft, with ties still by minutes:", flights)
}

fn show(heading: Str, flights: [Flight]) {
  Console.print(heading)
  for flight in flights { Console.print("  {flight.route} {flight.aircraft} {flight.minutes}") }
}
```

Then `stet run` prints this:

```text
By minutes:
  TNCM-TFFJ DC-3 15
  LOWI-EDDF A320 65
  KSEA-CYVR DC-3 70
  EGLL-KJFK A320 470
By aircraft, with ties still by minutes:
  LOWI-EDDF A320 65
  EGLL-KJFK A320 470
  TNCM-TFFJ DC-3 15
  KSEA-CYVR DC-3 70
```

## What's proved, and what's only tested

`stet prove` proves the claims in pdqsort.stet, for a slice of any length.

- **No item is lost, repeated or changed,** whatever the comparison answers, and even if it fails.
- **With a sound comparison, the items end up in order,** and `sort_stable` keeps those that tie in
  the order they were in. Sound means a strict weak order on all the values of the item's type, as
  `<` or `>` on a key is.
- **A sort ends, and doesn't panic,** whatever the comparison answers, so long as it has enough
  stack. Its recursion is only order log n calls deep. Your comparison or listener can still panic
  or hang by itself.
- **A `sort_stable` that fails leaves every item where it was.** It's refused exactly when its room
  is smaller than `room_needed` says, which is at most 16 bytes for each item.
- **When `sort_stable` succeeds, its reports say exactly where every item went.** Each item that
  changed row is reported once, in rising order of the new rows. A listener's failure ends the
  reports and fails the sort, and a sort that fails in any other way has reported nothing.

The proofs are done with Int standing for the item's type, and take the claims of std and `random`
as given. The compiler also checks that neither sort allocates, or uses a clock or any other port.

The rest is only tested, as [docs/TESTS.md](docs/TESTS.md) describes.

- **The cost is tested.** Sorted or repetitive keys take close to linear work, and the hostile keys
  that were tried take order n log n. How much stack is enough is tested too.
- **The order is only tested for some comparisons.** Those are the ones that can fail, edit
  something or use a port, and the ones that are only sound on your items, such as `<` on floats
  with no NaN among them, or a lookup of row numbers. The same goes for a listener that can fail.
- **The reports' last step is tested.** They're proved as calls of a one-line helper. It's only
  tested that your listener gets just those calls, and that its failure comes back through them.
- **Tests show that a sort is repeatable,** and that it stops at once if its comparison fails.

## Choosing a sort

Choose `sort_stable` if ties should keep the order that earlier clicks gave them, or if a cancelled
sort mustn't disturb the items, or if you need to know where they went. Choose `sort` if the order
of ties doesn't matter, or you have no memory to lend. Without a tie-break, it's about twice as fast
on a column in no order.

| | `sort` | `sort_stable` |
|-|-|-|
| Items that tie | May change places | Stay in the order they were in |
| If the comparison fails | The items are all there, in some order | No item has moved |
| Tells a listener where items went | No | If you give it one |
| Room that you lend it | None | 16 bytes for each item |

In both, `before(a, b)` says whether `a` has to come before `b`. So compare with `<`, or with `>`
for the largest first. Don't reverse a stable sort's result, since that turns its ties around.

- Items are only swapped, so they needn't be copyable.
- The same input always gives the same result. To break ties, compare tuples, as in
  `(a.minutes, a.number) < (b.minutes, b.number)`.
- If `before` is inconsistent, the order means nothing, but every item is still there, and the cost
  is still order n log n.
- If `before` fails, say to cancel a sort, the sort stops at once and fails with it. Unlike Stet's
  own `sort_with`, `sort` may have moved some items by then.
- The room for `sort_stable` is a slice of at least `room_needed(items.size)` Ints, however large
  the items are. More is fine, and what it holds makes no difference.
- With too little room, `sort_stable` fails with `NotEnoughRoom { needed }` before it compares or
  moves anything. `needed` counts Ints too. `catch pdqsort.NotEnoughRoom(short) { … }` catches just
  that failure, and not your comparison's.

## Putting missing readings last

If any float is a NaN, `<` is inconsistent, and even the other floats may come out in the wrong
order. This comparison is sound, and puts each NaN last.

```stet
import local/pdqsort

fn missing_last(a: F64, b: F64) -> Bool { a < b or (b.is_nan() and not a.is_nan()) }

fn main() {
  missing = 0.0 / 0.0
  var readings = [2.0, missing, 1.0, missing, 0.5], others = copy readings

  pdqsort.sort(edit readings, missing_last)
  Console.print("{readings}")  // [0.5, 1, 2, NaN, NaN]

  var room = List.filled(pdqsort.room_needed(others.size), 0)
  pdqsort.sort_stable(edit others, edit room, missing_last)
  Console.print("{others}")  // The same
}
```

For the largest first, with the missing ones still last, change only the `<` to `>`.

## Following a highlighted row

Give `sort_stable` a listener, and it's told where each item went.

```stet
import local/pdqsort

data Flight { aircraft: Text, minutes: Int }

// Sorts the flights, and returns the row that the highlighted one is now in.
fn click(
  edit flights: [Flight],
  edit room: [Int],
  highlighted: Int,
  before: fn(Flight, Flight) -> Bool,
) -> Int {
  // `from` is always a row from before the sort, so compare it with `highlighted`, and not `row`.
  var row = highlighted
  pdqsort.sort_stable(edit flights, edit room, before, on_move: (from, to) => {
    if from == highlighted { row = to }
  })

  row
}

fn main() {
  var flights = [
    Flight { aircraft: "DC-3", minutes: 90 },
    Flight { aircraft: "A320", minutes: 60 },
    Flight { aircraft: "DC-3", minutes: 30 },
    Flight { aircraft: "C172", minutes: 60 },
    Flight { aircraft: "A320", minutes: 45 },
    Flight { aircraft: "DC-3", minutes: 30 },
  ]

  var room = List.filled(pdqsort.room_needed(flights.size), 0), highlighted = 0

  highlighted = click(edit flights, edit room, highlighted, (a, b) => a.aircraft < b.aircraft)
  Console.print("row {highlighted}")  // row 3

  highlighted = click(edit flights, edit room, highlighted, (a, b) => a.minutes < b.minutes)
  Console.print("row {highlighted}")  // row 5
}
```

`on_move(from, to)` is called once for each item whose row changes, with its old row and its new
one, in rising order of the new rows. Rows count from 0, at the start of the slice that you pass.

- An item that ends where it began isn't reported. Nothing is, if `before` fails or the room is too
  small.
- The reports are exact even if `before` is inconsistent, or some items look alike.
- The listener may keep notes, as the comparison may. For ticks or bookmarks, read the old rows'
  marks and write the new rows' to a copy, since a later report may be from a row that an earlier
  one led to.
- **If the listener fails, no item has moved, not even those that it was told of.** `sort_stable`
  reports no more, and fails with that failure. So keep your old rows until the sort has succeeded,
  as `click` does, or undo what you've saved.
- The order, the comparisons and the room are the same as without a listener, and the sort still
  allocates nothing. Noting the new row of each of a million entries adds under 10 ms. If you give
  no listener, an optimized build has no code for one.

## How much stack to give a thread

If you sort on a thread that you make yourself, as a C host may, give it at least this much.

| | `sort` | `sort_stable` |
|-|-|-|
| Stack to give its thread | 384 KB | 224 KB |
| More stack, for items over a KB | 40 times an item's size | 12 times an item's size |

Those stacks are enough for up to a million items, with any keys, in a native release that has
either sort or both. A short list needs much of that too, since Stet stops a recursion unless about
150 KB is still free. With too little, a sort panics, which aborts a C host. These add to the need:

- **More items.** Add 8 KB for each doubling past a million.
- **Large items,** as in the table. Go by the largest that your library sorts anywhere. What an item
  points to, such as a text's bytes, doesn't count.
- **A comparison or a listener that takes over a KB of stack.** Count it as an item of that size.
- **Large frames anywhere else in your library,** since Stet keeps room for those as well. If its
  header's `NAME_stet_own_stack` is over 96 KB, add the difference. The header's `NAME_stet_stack`
  leaves out recursion, so it's too little for a sort.
- **Whatever the thread has already used** when it calls.

## What your release has to prove

If your program has no claims, its release repeats none of this package's proofs, whatever its items
and comparison are. A small program is released in 10 to 15 seconds. The release makes a brief
search for guards that it can remove, and keeps the rest. `must only panic explicitly` is fine too.

`stet add` also searches only briefly, so it tells of 61 unproved guards and 2 loops that may not
end. Those guards stay in your program, but the proof that a sort ends and doesn't panic covers them
all, and the loops.

Your release has more to do if you ask for a proof that needs this package's claims:

- **A claim of your own can rest on them,** as in programs/claims.stet. Your release then repeats
  the package's proofs for your item's type, which takes a minute or more. That's been seen to pass
  for Ints and for a record of a text and an Int, and to fail in `sort` for bare texts and for a
  record with a float. Where it fails, make yours a `tested claim`.
- **Yours can't rest on the claims about reports.** So you can test that your highlight follows its
  item, but can't prove it from them.
- **`must not panic` can't be used with this package, nor `must terminate` with `sort`,** as Stet
  doesn't accept these proofs for its guards, loops and recursion there. A release refuses such a
  program.

## The demo

The demo makes up a million flights, and clicks the headings that you name, or else each in turn. It
uses `sort_stable`, so ties keep their order, even when a second click in a row puts the largest
first. programs/demo/columns.stet is the part to copy. Run these at the top of this package:

    programs/stet.sh build demo/main.stet -o "$PWD/tmp/demo"
    tmp/demo aircraft miles miles date

## Speed

On one core of a 2 GHz Xeon, a million logbook entries are sorted by one column in 4 to 93 ms with
`sort`, and in 18 to 220 ms with `sort_stable`. Numbers that are built to defeat a sort still take a
fraction of a second. Hostile keys that are text, or that the comparison looks up elsewhere, are
only promised to cost order n log n. [docs/SPEED.md](docs/SPEED.md) has the tables.

The times, and the promise of a fraction of a second, are for native builds only. In a JavaScript
build, a click on a million entries can take seconds.

## Working on the package

[docs/DESIGN.md](docs/DESIGN.md) explains how the sorts work, and [AGENTS.md](AGENTS.md) says where
things are and what to run after an edit.
