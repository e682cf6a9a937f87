#!/bin/sh
# Measures how much stack a sort takes, on every shape and on hostile keys.
set -eu

. "$(dirname "$0")/../programs/scratch.sh"
copy_programs

stack/build.sh measure
out/measure
