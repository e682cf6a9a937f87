#!/bin/sh
# Runs each program in programs/checks/, side by side. Those sort too many keys for a test, so they
# get an optimized build. They limit comparisons and not time, so a busy machine can't fail them.
set -eu

. "$(dirname "$0")/../programs/scratch.sh"
copy_programs

for source in checks/*.stet; do
  program=${source%.stet}
  { stet build "$source" -o "$program" && "$program" && touch "$program.passed"; } &
done

wait
status=0
for source in checks/*.stet; do
  [ -e "${source%.stet}.passed" ] || { echo "FAILED: programs/$source"; status=1; }
done

exit $status
