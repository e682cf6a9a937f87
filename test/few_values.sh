#!/bin/sh
# Limits the comparisons for a few values in rotation, at thousands of sizes, in an optimized build.
set -eu

programs/stet.sh build few_values.stet -o "$PWD/tmp/few_values"
tmp/few_values
