#!/bin/sh
# Releases each of programs/users/ as a user would: alone in a new project, with no saved proofs.
#
# A proof that passes for these types could fail for another, so none of the package's may be tried.
set -eu

. "$(dirname "$0")/../programs/scratch.sh"

mkdir -p new/src
cp "$package/package.stet" new
(cd new && stet add "$package" local/pdqsort)

# check PROGRAM LINE… releases that program, and expects it to print those lines.
check() {
  cp -R "$scratch/new" "$scratch/$1"
  cd "$scratch/$1"
  cp "$package/programs/users/$1.stet" src/main.stet
  stet release --fresh
  grep -q '^claims: [0-9]*, not proved here' out/main.report || {
    echo "The release of $1.stet repeated some of the package's proofs."
    exit 1
  }

  shift
  out/main > printed
  printf '%s\n' "$@" | diff - printed
}

check texts '["EGLL-KJFK", "TNCM-TFFJ"]'
check floats TNCM-TFFJ LOWI-EDDF EGLL-KJFK
check rows '[1, 2, 0]' '[1, 2, 0]'
check others '["EGLL-KJFK", "tncm-tffj"] true' '1 to 0' '0 to 1'
