#!/bin/sh
# Runs README.md's commands and examples as a user would, in a new project.
set -eu

. "$(dirname "$0")/../programs/scratch.sh"

# block HEADING LANGUAGE prints the first block in that language under that heading.
block() {
  awk -v heading="## $1" -v fence="\`\`\`$2" '
    $0 == heading { is_found = 1 }
    is_inside && /^```/ { exit }
    is_inside { print }
    is_found && $0 == fence { is_inside = 1 }
  ' "$package/README.md"
}

# check HEADING runs the example under that heading, and expects it to print the standard input.
check() {
  block "$1" stet > src/main.stet
  stet run < /dev/null > "$scratch/printed"
  diff - "$scratch/printed"
}

eval "$(block 'Sorting a logbook' sh | sed 's|PATH/TO/pdqsort|"$package"|')"

block 'Sorting a logbook' text | check 'Sorting a logbook'
printf '%s\n' '[0.5, 1, 2, NaN, NaN]' '[0.5, 1, 2, NaN, NaN]' |
  check 'Putting missing readings last'
printf '%s\n' 'row 3' 'row 5' | check 'Following a highlighted row'
