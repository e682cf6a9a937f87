#!/bin/sh
# Runs README.md's example of following a highlighted row, as a user's program.
set -eu

work=$(mktemp -d)
trap 'rm -rf "$work"' EXIT
cp programs/package.stet "$work"
programs/update.sh "$work"

awk '
  /^### Following a highlighted row/ { is_found = 1 }
  is_inside && /^```/ { exit }
  is_inside { print }
  is_found && /^```stet/ { is_inside = 1 }
' README.md > "$work/example.stet"

cd "$work"
stet run example.stet > printed
printf 'row 3\nrow 5\n' | diff - printed
