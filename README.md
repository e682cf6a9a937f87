# pdqsort

An in-place pattern-defeating quicksort, as a Stet package. It sorts any slice by your comparison,
and stays quick on sorted, repetitive and hostile data. It was written for a flight simulator's
logbook, where a click on a heading has to reorder a million entries.

## Using it

Add this folder to your project with `stet add PATH/TO/pdqsort local/pdqsort`.

```stet
import local/pdqsort

data Flight { route: Text, minutes: Int }

fn main() {
  var flights = [
    Flight { route: "EGLL-KJFK", minutes: 470 },
    Flight { route: "TNCM-TFFJ", minutes: 15 },
    Flight { route: "LOWI-EDDF", minutes: 65 },
  ]

  pdqsort.sort(edit flights, (a, b) => a.minutes < b.minutes)
  for flight in flights { Console.print("{flight.route} {flight.minutes}") }
}
```

`sort(edit items, before)` is the whole interface. `before(a, b)` says whether `a` has to come
before `b`, so compare with `<`, or with `>` for the largest first.

- Items that tie may change places, but the same input always gives the same result. To break ties,
  compare tuples, as in `(a.minutes, a.number) < (b.minutes, b.number)`.
- Items are only swapped, so they needn't be copyable, and nothing is allocated.
- If `before` is inconsistent (as `<` is on floats with a NaN among them), the order means nothing,
  but every item is still there, and the cost is still order n log n.
- If `before` fails, say to cancel a sort, `sort` fails with it. Every item is still there, in some
  order. Stet's own `sort_with` differs here, as it leaves the items as they were.

## The demo

It makes up a million flights, and clicks the headings that you name, or else each in turn.
demo/columns.stet is the part to copy.

    stet build demo/main.stet -o tmp/demo
    tmp/demo aircraft miles miles date

## How it works

| When | It | In src/ |
|-|-|-|
| A range has up to 16 items | Uses an insertion sort that doesn't branch on comparisons | insertion.stet |
| A range looks sorted, either way | Finishes it in one pass, merging in up to about √n strays | presorted.stet |
| It needs a pivot | Takes a median of medians of about √n items | pivot.stet |
| It splits a range | Notes misplaced items in blocks of 128 without branching, then swaps them | partition.stet |
| A pivot ties with the one before | Sets aside all the items with that key | quicksort.stet |
| A side gets under an eighth | Shuffles the items that the next pivots come from | pivot.stet |
| That has happened log2 n times | Falls back on heapsort | heapsort.stet |

## Speed

These are milliseconds for a million items, on one core of a 2 GHz Xeon. A logbook entry is 88 bytes.

| | pdqsort | Stet's `sort_unstable` | Stet's `sort_with`, which allocates |
|-|-:|-:|-:|
| Logbook by date, already in order | 18 | 18 | 18 |
| Logbook by date, after another column | 140 | 175 | 286 |
| Logbook by aircraft, of six types | 43 | 65 | 87 |
| Logbook by miles | 126 | 164 | 218 |
| Logbook by route, which is text | 216 | 251 | 397 |
| Ints, shuffled | 40 | 32 | 27 |
| Ints, descending with ties | 2 | 31 | 16 |
| Ints, built to defeat pdqsort | 80 | 29 | 16 |

For bare numbers in no order, Stet's own sorts are faster. To get the full table on your machine:

    stet build bench/main.stet -o tmp/bench
    tmp/bench

## What's checked

Nothing about the result or the cost is proved yet. These are tested:

- **No item is lost, repeated or changed,** with sound comparisons, five kinds of inconsistent one,
  and ones that fail partway. It's also a `tested claim` on `sort`, which is tried on short lists.
- **The keys come out as a slow sort gives them,** for every list of up to five keys, generated
  lists, and 14 patterns of up to 1,200 keys. A million keys are compared with Stet's own sort.
- **The cost,** counted in comparisons. Sorted keys take one pass, and eight different values take
  about five at most. Keys from an adversary that watches the sort stay under 3 n log2 n, and
  inconsistent comparisons under 4 n log2 n.
- **A sort allocates nothing.**

Indexes and sums that the compiler doesn't prove safe are checked at run time. The times above are
measured by hand, and no test depends on the clock.
