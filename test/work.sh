#!/bin/sh
# Limits all the work that a sort does, where the tests can only count comparisons. The units are
# those of `stet eval --cost`, which are the same on every machine.
set -eu

status=0

# check LIMIT KEYS [LIE_EVERY] allows $sort LIMIT units for each key. In KEYS, n is how many there
# are.
check() {
  keys=$(echo "$2" | sed "s/(n/($size/")
  stet eval tests/work.tests --cost --for 2m "$keys.size" "$sort($keys, lie_every: ${3:-0})" |
    awk -v name="$sort $keys ${3:-}" -v size="$size" -v limit="$1" '
      / => / { finished += ($NF == size) }
      $1 == "cost:" { work[++lines] = $2 }
      END {
        each = (work[2] - work[1]) / size
        ok = finished == 2 && lines == 2 && 0 < each && each <= limit
        printf "%s %s: %d units a key, of %d allowed\n", ok ? "ok" : "FAILED", name, each, limit
        exit !ok
      }' || status=1
}

# The first size is too short for buckets. The limits are about half as much again as the most that
# was measured, and work that grew like n^1.5 would be over five times as much at the second size.
for log2_size in 15 20; do
  size=$((1 << log2_size))
  sort=sort

  # Close to linear time, so these limits don't grow with the size.
  for shape in ascending descending ascending_with_ties descending_with_ties all_equal; do
    check 15 "Shape.$shape.keys(n)"
  done

  for shape in one_appended two_values eight_values mostly_one_value; do
    check 100 "Shape.$shape.keys(n)"
  done

  # Strays, from a few that are merged one at a time, to about as many as can be taken out.
  for rarity in 10000 1500 200 70; do
    for reach in 1 1000; do check 80 "late(n, $rarity, $reach)"; done
  done

  check 160 "late(n, 17, 1).map(key => -key)"
  for rarity in 1000 100 20; do check 160 "astray(n, $rarity)"; done

  # Order n log n.
  for shape in shuffled organ_pipe sawtooth interleaved; do
    check $((20 * log2_size)) "Shape.$shape.keys(n)"
  done

  for count in 100 1023 3000; do check $((20 * log2_size)) "values(n, $count)"; done
  check $((40 * log2_size)) "hostile(n)"
  for nth in 1 2 1000; do check $((40 * log2_size)) "Shape.shuffled.keys(n)" $nth; done

  # The stable sort also makes its room, lists the positions, and moves the keys at the end.
  sort=sort_stable
  for shape in ascending ascending_with_ties all_equal; do check 40 "Shape.$shape.keys(n)"; done
  for shape in descending descending_with_ties one_appended two_values eight_values; do
    check 140 "Shape.$shape.keys(n)"
  done

  for reach in 1 1000; do check 140 "late(n, 1500, $reach)"; done
  for shape in shuffled sawtooth; do check $((23 * log2_size)) "Shape.$shape.keys(n)"; done
  check $((32 * log2_size)) "hostile_to_stable(n)"
  for nth in 1 2 1000; do check $((32 * log2_size)) "Shape.shuffled.keys(n)" $nth; done
done

exit $status
