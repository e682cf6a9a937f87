# Reviews

## 2027-01-07, at a2c1ebb

No wrong order, lost item or false report was found. There's one small bug, about the stack.

### Bug: a sort aborts on a thread that has far more stack than README.md says it takes

- **Input.** Export `pdqsort.sort(edit keys, (a, b) => a < b)`, build it with `stet release --lib c`,
  and call it on 100 random Ints from a new pthread with a 128 KB stack.
- **Right answer.** The keys are sorted. README.md says that this takes about 4 KB, and a million up
  to about 95 KB. Rule 5 in NOTES.md says "little stack".
- **What it did.** It printed `Depth at deps/local.pdqsort/src/…` and aborted the process. So did the
  others below, each with nothing else on its thread. test/stack.sh, whose thread has 4 MB, passes.

| Random Ints | README.md gives | Aborts on a thread of | Works on one of |
|-|-:|-:|-:|
| `sort`, 100 | 4 KB | 144 KB | 160 KB |
| `sort`, a million | 85 KB | 224 KB | 240 KB |
| `sort_stable`, 100 or a million | 4 to 8 KB | 64 KB | 80 KB |

It only hurts a host that gives its threads small stacks. The generated header asks for 136 KB for
`sort`, which is too little for a million.

### For the owner to decide

README.md names both of these, and the program does as it says.

- **A listener that fails can leave saved bookmarks on the wrong flights.** The ticket's six flights
  were sorted by aircraft, with a listener that saves each bookmark to a file. It saved "1 to 0",
  and its save of "0 to 3" failed. No flight moved, so the first bookmark, which was on an A320, now
  names a DC-3. A failed save is the ticket's own example, and it has the listener told "once the
  entries are sorted". This is the open question in NOTES.md.
- **One NaN in a column of floats puts other entries out of order, with no warning.** With `<`,
  `sort_stable` leaves `[2, NaN, 1]` as it is. Among 1,000 shuffled floats, one NaN left up to five
  places where the other numbers fall. A logbook that stores a missing reading as NaN would see it.

### What was tried

- 221,647 lists in 21 patterns, of up to 4.2 million keys, through both sorts, against Stet's own
  stable sort. They had ties, strays, runs either way and the extreme Ints, and sizes on each side of
  16, 65,536 and 2^20. The rooms held junk, and each stable result was rebuilt from its reports.
- Items that are unique, empty, borrowed, optional, variants, frozen, 3 bytes or 40 KB, and part of
  a list. Floats with NaNs and both zeros all kept their bits.
- 30 attacks on each sort with a million logbook entries, with and without ties, most of them
  turning to random keys partway. The slowest took 640 ms for `sort` and 490 ms for `sort_stable`.
  None took over 65 comparisons a key.
- A listener that prints, sleeps, saves files or fails, and a comparison that sleeps. If either runs
  a second stable sort, the compiler refuses a `catch` that would mix up their `NotEnoughRoom`s.
- README.md's three examples, after `stet add` of a clean clone. The demo, with three clicks in a
  row on a heading, and with a heading that's empty or isn't UTF-8.
- A user's claim that the highlight ends on the same item. It couldn't be proved, as a user's claim
  can't name `report`. README.md said that one could rest on any of the package's.

## 2027-01-07, at a18ade5

This one looked where the first didn't: at a user's release, at other targets, and at the cost of
ordinary patterns. No wrong order, lost item or false report was found. There's one new bug, and the
one about the stack is still open.

### Bug: a program that calls `sort` on texts, or on flights by a float, can't be released

- **Input.** In an empty project, `stet add` a clean clone as `local/pdqsort`, put this in
  src/main.stet, and run `stet release`.

  ```stet
  import local/pdqsort

  fn main() {
    var routes: List<Text> = ["TNCM-TFFJ", "EGLL-KJFK"]
    pdqsort.sort(edit routes, (a, b) => a < b)
    Console.print("{routes}")
  }
  ```

- **Right answer.** It's released. SPEC.md asks for a package that other programs import, which
  sorts "any slice with a caller's comparison". The program has no claim or `must` line, and
  README.md says of the proofs, "Your build doesn't repeat them."
- **What it did.** No release was built, after two minutes of proving the package's own code:
  `release: FAILED: 2 claims aren't proved (deps/local.pdqsort/src/blocks.stet:51,
  deps/local.pdqsort/src/blocks.stet:180)`. That's with `--fresh` on an idle machine, and it fails
  without that flag too. So do the user's `stet prove` and `stet prove --thorough`. `stet run` and
  `stet build` work and sort correctly, so a user may not find out until it's time to ship.

| A user's program | `stet release` |
|-|-|
| `sort` of a `List<Text>`, as above | **Fails** at blocks.stet:51 and 180 |
| README.md's first example, with `minutes` as an `F64` | **Fails** at blocks.stet:51 and order.stet:61 |
| `sort` of `Flight { route: Text, fuel: F64 }` by fuel | **Fails** in the same way |
| Either that or the `List<Text>`, with `sort_stable` alone | Passes |
| README.md's three examples, its first by route, and the demo | Passes |
| `sort` of Ints, of bare floats, by a tuple, or with a comparison that cancels | Passes |
| Both sorts, of row numbers that look up text | Passes, in about four minutes |

Each of these releases proves some of the package again. README.md's first example took 33 s.
test/stack.sh is meant to show that a user's release doesn't have to, and the gate has passed.

### For the owner to decide

- **At some sizes, `sort_stable` gains nothing from a few values that come in rotation.** With
  999,600 entries, and route `row % 20` in each row, it made 25 comparisons an entry, in 322 ms.
  That's more than for routes that nearly all differ (22.5, in 310 ms). The same entries shuffled
  took 5.7, in 142 ms, and `sort` takes about 6. Of the 1,000 sizes below a million, 21 took over
  15. Eight values in rotation took up to 8.5, and six up to 6.3. Is twenty "a few" in rule 4?
- **`sort` doesn't take late entries out of a falling column as it does from a rising one.** In a
  million keys whose last 6% are drawn at random, the worst of 40 draws took 17.5 comparisons a key
  if the rest fall, and 3.6 if they rise. README.md's table gives about 7% "either way".
- **Built with `--lib js`, `sort_stable` took 2.1 s** to put the demo's million back in date order.
  With `--lib wasm` it took 0.4 s. A `js` build that calls `sort` also says that Stet's code for two
  of its functions "failed its own check". The answers were right.

### What was tried

- The releases above, `stet prove deps`, and README.md's commands for the demo and the benchmarks.
- Both sorts from node, as `js` and as `wasm`, against JavaScript's own sort, on up to 200,000 keys.
  In 1,374 runs on each, a comparison that was set to fail or throw partway lost no item.
- The comparisons for 38,080 lists of about 1,000, 60,000 and a million keys: a few values that are
  skewed, in blocks or in rotation, uneven days, and strays and late entries, rising and falling.
- 38,625 inconsistent comparisons, such as repeating answers, tolerances and cycles, on up to 2^20
  keys. `sort` took at most 3.1 n log2 n, and `sort_stable` 1.8. The reports rebuilt each result.
- `sort` of 100 million Ints and of over 2^32 bytes. Both sorts on items of 256 KB, and in eight
  tasks at once.
- Named and stored functions, a comparison and a listener that fail in different ways, a room that's
  an array or the rest of the items' own list, ticks kept beside the rows, and a sort in a constant.
