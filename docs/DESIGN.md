# How the sorts work

## `sort`

It sorts the items in place, a range at a time, and only ever swaps them.

| When | `sort` | In src/plain/ |
|-|-|-|
| A range has up to 16 items | Uses an insertion sort that doesn't branch on comparisons | insertion.stet |
| A range looks sorted, either way | Finishes it in one pass, and takes out any strays: up to about 7% of it, or 6% if they're all at the front | presorted.stet, strays.stet |
| There were strays | Sorts them, and merges them back in groups | merge.stet |
| A range has 65,536 items or more | Splits it around up to 1,023 pivots at once, so that it's fetched from memory less often | buckets.stet, bucket_pivots.stet, blocks.stet |
| Most items tie with those pivots | Sets all their ties aside in that one split | buckets.stet |
| A shorter range needs a pivot | Takes a median of medians of about √n items | pivot.stet |
| It splits a range in two | Notes misplaced items in blocks of 64 without branching, then swaps them | partition.stet |
| A pivot ties with the one before | Sets aside all the items with that key | quicksort.stet |
| A side gets under an eighth | Shuffles the items that the next pivots come from | pivot.stet |
| That has happened log2 n times, counting a split into 2^k buckets as k | Falls back on heapsort | heapsort.stet |

## `sort_stable`

It sorts a list of the items' positions, in its room. It only moves the items after its last
comparison and report, which is why a failure has nothing to undo.

| When | `sort_stable` | In src/stable/ |
|-|-|-|
| A range has up to 16 items | Uses an insertion sort | stable.stet |
| At least its first half is in order, either way | Keeps that part or turns it around, but not its ties, then sorts the rest and merges it in | runs.stet |
| It isn't | Splits it around a pivot, keeping each side's order | stable.stet |
| It needs that pivot | Takes the median of about log2 n items, a prime number of rows apart, so that they don't keep time with a rotation | stable.stet |
| Under an eighth comes before the pivot | Sets aside all the items with the pivot's key | stable.stet |
| A range has been split about log2 n times, counting a lopsided split as two | Falls back on merging halves | stable.stet, runs.stet |
| The positions are in order | Tells the listener of each one that has changed | reports.stet |
| It has been told | Moves the items, with at most one swap for each | arrange.stet |

## The programs

The programs are a project of their own, so that `stet prove` doesn't repeat the package's proofs
for each of their comparisons. They have a copy of the package in programs/deps/, as a user would,
so plain `stet` works in programs/ and `stet review` can read them. After you edit the package, run
programs/update.sh and commit what it writes, or test/programs.sh fails. programs/stet.sh always
uses the package as it is now.
