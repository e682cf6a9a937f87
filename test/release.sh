#!/bin/sh
# Releases each of programs/users/ as a user would: alone in a new project, with no saved proofs.
set -eu

package=$PWD
work=$(mktemp -d)
trap 'rm -rf "$work"' EXIT

mkdir -p "$work/new/src"
cp package.stet "$work/new"
(cd "$work/new" && stet add "$package" local/pdqsort)

# check PROGRAM LINE… releases that program, and expects it to print those lines.
check() {
  cp -R "$work/new" "$work/$1"
  cd "$work/$1"
  cp "$package/programs/users/$1.stet" src/main.stet
  stet release --fresh

  shift
  out/main > printed
  printf '%s\n' "$@" | diff - printed
}

check texts '["EGLL-KJFK", "TNCM-TFFJ"]'
check floats TNCM-TFFJ LOWI-EDDF EGLL-KJFK
check rows '[1, 2, 0]' '[1, 2, 0]'
