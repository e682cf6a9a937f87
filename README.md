# pdqsort

An in-place pattern-defeating quicksort, as a Stet package. SPEC.md says what it has to do.
