#!/bin/sh
# Calls each sort from C, on a thread with just the stack that README.md's first table gives for it.
set -eu

out=$PWD/tmp/threads
programs/stet.sh release --lib c stack/sorts.stet -o "$out"
cc -O2 -iquote "$out" programs/stack/threads.c "$out/sorts_rt.c" "$out/libsorts.a" -pthread -lm \
  -o "$out/threads"
"$out/threads" $(grep '^| Stack' README.md | grep -o '[0-9]\+')
