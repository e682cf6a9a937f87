# Notes

## Rules that must always hold
These are for both `sort` and `sort_stable`, unless they name one.

1. No entry is lost, repeated or changed, whatever the comparison answers, and even if it fails.
2. With a sound comparison, the keys come out in the order that a simple, slow sort would give.
   `sort_stable` gives exactly what such a sort would if it never reordered ties, entry for entry.
3. No logbook, no comparison and no content of the room makes a sort crash, or cost more than order
   n log n. That covers inconsistent comparisons. In a native build, a million logbook entries are
   reordered in a fraction of a second, even by hostile keys, unless those are text or the caller
   looks them up elsewhere.
4. A column that's already in order, or has up to twenty different values, takes close to linear
   time.
   - For `sort_stable`, so does one in the opposite order, with or without ties, and one that's in
     order but for a few late entries at the end. Entries in order take it about one comparison
     each, and none moves. Up to twenty values in strict rotation take it at most 10 comparisons an
     entry, in any logbook of a thousand entries or more.
   - For `sort`, a million keys with up to 6% of late entries at the end take at most 5 comparisons
     a key, whether the rest rise or fall.
5. A sort allocates nothing, and finishes on a thread with just the stack that README.md gives for
   it. `sort` needs no other memory. `sort_stable` is lent a room, and needs at most 16 bytes of it
   for each entry, however large the entries are.
6. The same input always gives the same result, whatever the room held and however large it is.
7. A `sort_stable` that's cancelled or refused leaves every entry where it was. It stops at the
   first failure of its comparison or its listener, and fails with that. With too little room, it's
   refused before it compares anything, even if the entries are in order, and its failure says how
   much was needed. Nothing is reported if the comparison fails or the room is too small, and any
   reports that a listener had before it failed are void.
8. When a `sort_stable` succeeds, its listener's reports say exactly where every entry went, even if
   the comparison is inconsistent. Each entry whose row changed is reported once, with its old row
   and its new one, in rising order of the new rows, and no other entry is. Listening never changes
   that sort's order, its comparisons or the room that it needs.
9. The package's own proofs never stop the release of a program that has no claims, whatever its
   entries and comparison are. So a function with a `proved require` is never `pub` or `internal`.
   `must terminate` and `must not panic` count as claims.

## Other rules
- A long range may be split around many pivots, so long as `sort` keeps the two-way split in blocks
  for shorter ones.
- If the demo is given an unknown heading, it exits with status 2 before anything is sorted.
