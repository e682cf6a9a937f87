#!/bin/sh
# Runs a stet command on these programs, in a copy of this folder that has the package as it is now.
#
#     programs/stet.sh build demo/main.stet -o "$PWD/tmp/demo"
#
# They're a project of their own because `stet prove` would otherwise repeat all of the package's
# proofs for each of their 50 or so comparisons, though it has proved them for any comparison.
set -eu

. "$(dirname "$0")/scratch.sh"
copy_programs
stet "$@"
