#!/bin/sh
# Runs README.md's examples of missing readings and of a highlighted row, as a user's programs.
set -eu

. "$(dirname "$0")/../programs/scratch.sh"
copy_programs

# check HEADING LINE… runs the example under that heading, and expects it to print those lines.
check() {
  awk -v heading="### $1" '
    $0 == heading { is_found = 1 }
    is_inside && /^```/ { exit }
    is_inside { print }
    is_found && /^```stet/ { is_inside = 1 }
  ' "$package/README.md" > example.stet

  shift
  stet run example.stet > printed
  printf '%s\n' "$@" | diff - printed
}

check 'Putting missing readings last' '[0.5, 1, 2, NaN, NaN]' '[0.5, 1, 2, NaN, NaN]'
check 'Following a highlighted row' 'row 3' 'row 5'
