#!/bin/sh
# Builds measure.c or threads.c with sorts.stet, as out/measure or out/threads. Run it at the top of
# a copy of the programs.
#
#     stack/build.sh threads
set -eu

rm -rf out
stet release --lib c stack/sorts.stet -o out
cc -O2 -iquote out "stack/$1.c" out/sorts_rt.c out/libsorts.a -pthread -lm -o "out/$1"
