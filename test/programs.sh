#!/bin/sh
# Checks the demo and the benchmarks where they stand, and runs the demo's tests.
set -eu

fresh=$(mktemp -d)
trap 'rm -rf "$fresh"' EXIT
cp programs/package.stet "$fresh"
programs/update.sh "$fresh"
for copied in package.stet deps tests; do
  diff -rq "programs/$copied" "$fresh/$copied" || {
    echo "The programs' copy of the package is out of date. Run programs/update.sh."
    exit 1
  }
done

cd programs
stet test --thorough
