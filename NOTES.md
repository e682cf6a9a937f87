# Notes

## Open questions about the spec
- **Does a program that says `must terminate` or `must not panic` count as having no claims?** It's
  taken not to, for rule 11, since either line asks for a proof about all of the package's code.
  Stet doesn't accept the package's proofs for those lines, so such a program can't be released,
  except that `must terminate` works with `sort_stable`.

## Rules that must always hold
These are for both `sort` and `sort_stable`, unless they name one.

1. No entry is lost, repeated or changed, whatever the comparison answers, and even if it fails.
2. With a sound comparison, the keys come out in the order that a simple, slow sort would give.
   `sort_stable` gives exactly what such a sort would if it never reordered ties, entry for entry.
3. No logbook, no comparison and no content of the room makes a sort crash, or cost more than order
   n log n. That covers inconsistent comparisons.
4. A column that's already in order, or has only a few different values, takes close to linear time.
   For `sort_stable`, so does one in the opposite order, with or without ties, and one that's in
   order but for a few late entries at the end. Entries in order take it about one comparison each,
   and none moves. Up to twenty values are a few. In strict rotation, they take `sort_stable` at
   most 10 comparisons an entry, in any logbook of a thousand entries or more. In a million keys, up
   to 6% of late entries at the end take `sort` at most 5 comparisons a key, whether the rest rise
   or fall.
5. A sort allocates nothing, and finishes on a thread with just the stack that README.md gives for
   it. `sort` needs no other memory. `sort_stable` is lent a room, and needs at most 16 bytes of it
   for each entry, however large the entries are.
6. In a native build, a million logbook entries are reordered in a fraction of a second, even by
   hostile keys if those are numbers. Hostile keys that are text, or that the caller looks up
   elsewhere, need only cost order n log n.
7. The same input always gives the same result, whatever the room held and however large it is.
8. A `sort_stable` that's cancelled or refused leaves every entry where it was. It stops at the
   first failure of its comparison or its listener, and fails with that. With too little room, it's
   refused before it compares anything, even if the entries are in order, and its failure says how
   much was needed. Any reports that a listener had before it failed are void.
9. When a `sort_stable` succeeds, its listener's reports say exactly where every entry went, even if
   the comparison is inconsistent. Each entry whose row changed is reported once, with its old row
   and its new one, in rising order of the new rows. No other entry is. Nothing is reported if the
   comparison fails or the room is too small.
10. Listening never changes the order that a successful sort gives, its comparisons or the room that
    it needs.
11. The package's own proofs never stop the release of a program that has no claims, whatever its
    entries and comparison are. So a function with a `proved require` is never `pub` or `internal`.

## Other rules
- A long range may be split around many pivots, so long as `sort` keeps the two-way split in blocks
  for shorter ones.
- The demo uses `sort_stable`. A second click in a row on a heading puts the largest first, and ties
  keep the order they had. An unknown heading exits with status 2 before anything is sorted.
