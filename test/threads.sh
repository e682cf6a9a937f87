#!/bin/sh
# Calls each sort from C, on a thread with just the stack that README.md's table gives for it.
set -eu

. "$(dirname "$0")/../programs/scratch.sh"
copy_programs

set -- $(grep '^| Stack\|^| More stack' "$package/README.md" | grep -o '[0-9]\+')
plain=$1 stable=$2 plain_items=$3 stable_items=$4

# check BYTES COUNT SORT_KB SORT_STABLE_KB sorts up to COUNT entries of that many bytes.
check() {
  echo "pub const bytes = $1" > stack/entry_size.stet
  stack/build.sh threads
  out/threads "$@"
}

check 88 1000000 "$plain" "$stable"

# Of the sizes up to 1 KB that were measured, this one needs the most.
check 512 70000 "$plain" "$stable"
check 4096 70000 $((plain + 4 * plain_items)) $((stable + 4 * stable_items))
