# Reviews

## 2027-01-07, at a2c1ebb

No wrong order, lost item or false report was found. There's one small bug, about the stack.

### Bug: a sort aborts on a thread that has far more stack than README.md says it takes

- **Input.** Export `pdqsort.sort(edit keys, (a, b) => a < b)`, build it with `stet release --lib c`,
  and call it on 100 random Ints from a new pthread with a 128 KB stack.
- **Right answer.** The keys are sorted. README.md says that this takes about 4 KB, and a million up
  to about 95 KB. Rule 5 in NOTES.md says "little stack".
- **What it did.** It printed `Depth at deps/local.pdqsort/src/…` and aborted the process. So did the
  others below, each with nothing else on its thread. test/stack.sh, whose thread has 4 MB, passes.

| Random Ints | README.md gives | Aborts on a thread of | Works on one of |
|-|-:|-:|-:|
| `sort`, 100 | 4 KB | 144 KB | 160 KB |
| `sort`, a million | 85 KB | 224 KB | 240 KB |
| `sort_stable`, 100 or a million | 4 to 8 KB | 64 KB | 80 KB |

It only hurts a host that gives its threads small stacks. The generated header asks for 136 KB for
`sort`, which is too little for a million.

### For the owner to decide

README.md names both of these, and the program does as it says.

- **A listener that fails can leave saved bookmarks on the wrong flights.** The ticket's six flights
  were sorted by aircraft, with a listener that saves each bookmark to a file. It saved "1 to 0",
  and its save of "0 to 3" failed. No flight moved, so the first bookmark, which was on an A320, now
  names a DC-3. A failed save is the ticket's own example, and it has the listener told "once the
  entries are sorted". This is the open question in NOTES.md.
- **One NaN in a column of floats puts other entries out of order, with no warning.** With `<`,
  `sort_stable` leaves `[2, NaN, 1]` as it is. Among 1,000 shuffled floats, one NaN left up to five
  places where the other numbers fall. A logbook that stores a missing reading as NaN would see it.

### What was tried

- 221,647 lists in 21 patterns, of up to 4.2 million keys, through both sorts, against Stet's own
  stable sort. They had ties, strays, runs either way and the extreme Ints, and sizes on each side of
  16, 65,536 and 2^20. The rooms held junk, and each stable result was rebuilt from its reports.
- Items that are unique, empty, borrowed, optional, variants, frozen, 3 bytes or 40 KB, and part of
  a list. Floats with NaNs and both zeros all kept their bits.
- 30 attacks on each sort with a million logbook entries, with and without ties, most of them
  turning to random keys partway. The slowest took 640 ms for `sort` and 490 ms for `sort_stable`.
  None took over 65 comparisons a key.
- A listener that prints, sleeps, saves files or fails, and a comparison that sleeps. If either runs
  a second stable sort, the compiler refuses a `catch` that would mix up their `NotEnoughRoom`s.
- README.md's three examples, after `stet add` of a clean clone. The demo, with three clicks in a
  row on a heading, and with a heading that's empty or isn't UTF-8.
- A user's claim that the highlight ends on the same item. It couldn't be proved, as a user's claim
  can't name `report`. README.md said that one could rest on any of the package's.
