#!/bin/sh
# Brings the programs' copies of the package and of its test helpers up to date, in this folder or
# in the one that's named. Run it after a change to the package, and commit what it writes.
#
# A project can't import a file from outside its folder, even through a link. So without the copies
# the programs don't compile where they stand, and `stet review` can't read them.
set -eu

package=$(cd "$(dirname "$0")/.." && pwd)
cd "${1:-$package/programs}"

mkdir -p tests
cp "$package/tests/shapes.stet" tests

# These helpers are .tests files there, so that `stet prove` leaves their sorts alone.
for helper in adversary counting model rooms; do
  sed 's|^import pdqsort|import local/pdqsort|' "$package/tests/$helper.tests" \
    > "tests/$helper.stet"
  stet fmt --quiet "tests/$helper.stet"
done

# The package's tests are left out, as the programs don't need them.
sources=$(mktemp -d)
trap 'rm -rf "$sources"' EXIT
cp -R "$package/package.stet" "$package/pdqsort.stet" "$package/src" "$sources"
rm "$sources"/src/*/*.tests
stet add "$sources" local/pdqsort
