#!/bin/sh
# Runs a stet command on these programs, in a copy of this folder that has the package as it is now,
# even if update.sh hasn't been run since it was edited.
#
#     programs/stet.sh build demo/main.stet -o "$PWD/tmp/demo"
#
# They're a project of their own because `stet prove` would otherwise repeat all of the package's
# proofs for each of their 50 or so comparisons, though it has proved them for any comparison.
set -eu

package=$(cd "$(dirname "$0")/.." && pwd)
copy=$(mktemp -d)
trap 'rm -rf "$copy"' EXIT
cd "$copy"

cp -R "$package/programs/." .
"$package/programs/update.sh" "$copy"
stet "$@"
