#!/bin/sh
# Sorts a million keys of every shape, and a million logbook entries, in an optimized build.
set -eu

programs/stet.sh build million.stet -o "$PWD/tmp/million"
tmp/million
