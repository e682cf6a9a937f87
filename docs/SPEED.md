# Speed

These are milliseconds for a million items, on one core of a 2 GHz Xeon. A logbook entry is 88
bytes. The times are measured by hand, and are for native builds only.

## `sort`

In a sitting, each click sorts what the one before left. Row numbers are sorted by a comparison that
looks each one up in the logbook.

| A click on | Entries | Row numbers |
|-|-:|-:|
| Date, already in order | 4 | 4 |
| Aircraft, of six types | 13 | 11 |
| Route, which is text | 81 | 102 |
| Minutes | 21 | 21 |
| Flight number | 46 | 45 |
| Miles | 28 | 28 |
| Miles again, downward | 4 | 7 |
| Aircraft and then date | 63 | 75 |
| Date, after that | 39 | 44 |
| Date, with 10 late entries at the end | 8 | 9 |
| Date, with 5,000 | 15 | 15 |

Here each sort gets a fresh copy of its items, which makes the logbook's times longer.

| | pdqsort | Stet's `sort_unstable` | Stet's `sort_with`, which allocates |
|-|-:|-:|-:|
| Logbook by date, already in order | 10 | 13 | 12 |
| Logbook by date, after another column | 61 | 97 | 158 |
| Logbook by aircraft | 23 | 40 | 51 |
| Logbook by miles | 47 | 87 | 114 |
| Logbook by route | 93 | 120 | 252 |
| Ints, shuffled | 23 | 23 | 17 |
| Ints, of two values | 4 | 2 | 5 |
| Ints, descending with ties | 0.4 | 20 | 10 |
| Ints, built to defeat pdqsort | 64 | 22 | 10 |

For bare numbers in no order, Stet's own sorts are as fast or faster. Each comparison that a program
gives `sort` adds about 60 KB of code.

## `sort_stable`

Here too each sort gets a fresh copy. `sort` breaks ties by each entry's earlier position, which is
stored in the entry, so both give the same order.

| Logbook by | `sort_stable` | `sort`, with a tie-break |
|-|-:|-:|
| Date, already in order | 18 | 15 |
| Date, in the opposite order | 35 | 100 |
| Date, with 10 late entries at the end | 44 | 21 |
| Date, after another column | 120 | 110 |
| Aircraft, of six types | 69 | 56 |
| Miles | 130 | 93 |
| Route, which is text | 220 | 300 |

## Hostile keys

Each sort gets a logbook whose keys were built to defeat it. These are the slower of two attacks,
one of which uses ties.

| The keys are | `sort_stable` | `sort` |
|-|-:|-:|
| Numbers in the entries | 350 | 550 |
| Text in the entries | 800 | 1,500 |
| Numbers that row numbers look up | 1,000 | 930 |
| Text that row numbers look up | 1,600 | 2,500 |

So hostile numbers in the entries still take a fraction of a second. The others are only promised to
cost order n log n.

## On your machine

To get the full tables, run these at the top of the package:

    programs/stet.sh build bench/sitting.stet -o "$PWD/tmp/sitting" && tmp/sitting
    programs/stet.sh build bench/main.stet -o "$PWD/tmp/bench" && tmp/bench
    programs/stet.sh build bench/stable.stet -o "$PWD/tmp/stable" && tmp/stable
