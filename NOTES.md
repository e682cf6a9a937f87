# Notes

## Open questions about the spec
- Does "no input may cost more than order n log n" cover an inconsistent comparison? We assume that
  it does, since a comparison written with `<=`, or a column with a NaN in it, shouldn't freeze the
  simulator.
- May a partition have more than one pivot? We assume so, since pivot selection is the builder's
  choice. A range of 65,536 items or more is split around up to 1,023 at once, still in blocks and
  without branching on the comparisons. Shorter ranges get the two-way split that the spec describes.
- Does "a fraction of a second" cover keys that are built to defeat this very sort? We assume that
  those only have to cost order n log n. A million take up to about a second if they're compared as
  text. A heapsort that makes fewer comparisons would shorten that, and would need a new proof.

## Rules that must always hold
1. No entry is lost, repeated or changed, whatever the comparison answers, and even if it fails.
2. With a sound comparison, the keys come out in the order that a simple, slow sort would give.
3. No logbook and no comparison makes the sort crash, or cost more than order n log n.
4. A column that's already in order, or has only a few different values, takes close to linear time.
5. The sort works in place, so it needs no memory beyond a little stack.
6. A million entries are reordered in a fraction of a second, unless their keys are hostile.
7. The same input always gives the same result.

## Other rules
- In the demo, a second click on a heading turns the order around, and an unknown heading exits with
  status 2 before anything is sorted.
