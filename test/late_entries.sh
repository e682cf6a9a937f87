#!/bin/sh
# Limits the comparisons for many kinds of late entries in a million keys, in an optimized build.
set -eu

programs/stet.sh build late_entries.stet -o "$PWD/tmp/late_entries"
tmp/late_entries
