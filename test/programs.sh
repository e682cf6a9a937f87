#!/bin/sh
# Checks the demo and the benchmarks where they stand, and runs the demo's tests.
set -eu

. "$(dirname "$0")/../programs/scratch.sh"
copy_programs
for copied in package.stet deps tests; do
  diff -rq "$package/programs/$copied" "$copied" || {
    echo "The programs' copy of the package is out of date. Run programs/update.sh."
    exit 1
  }
done

cd "$package/programs"
stet test --thorough
