#!/bin/sh
# Measures how much stack a sort takes, on every shape and on hostile keys.
set -eu

out=$PWD/tmp/stack
programs/stet.sh release --lib c stack/sorts.stet -o "$out"
cc -O2 -iquote "$out" programs/stack/host.c "$out/sorts_rt.c" "$out/libsorts.a" -pthread -lm \
  -o "$out/host"
"$out/host"
