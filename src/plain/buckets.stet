// Partitions a long range around up to 1,023 pivots at once.
//
// Each two-way split of a long range has to fetch every item from memory again, along with whatever
// the comparison looks up. This makes the comparisons of ten such splits while an item is in the
// cache. It works in blocks too, and only ever swaps:
//
// 1. It deals most of the items into blocks that each belong to one bucket (blocks.stet).
// 2. The few that are left over are "loose". It sorts them, together with the pivots.
// 3. It inserts each bucket's blocks among the loose items, just after the bucket's pivot.
//
// If most items tie with a pivot, only those are dealt, and step 3 then finishes the sort.

// These are parts so that each function with a `proved require` is private. If another module could
// call one, every user's release would have to repeat the proofs behind it.
part blocks, bucket_pivots
part proofs/buckets, proofs/bucket_pivots
part proofs/blocks, proofs/block_contents, proofs/block_layout

import ./merge
import ../proofs/arrangements { is_arrangement, misplaced, sending_places_one }
import ../proofs/order { is_pivot, is_sound }
import ./quicksort

// If the plan that it returns `has_common_pivots`, the items are now sorted. Otherwise it has
// written where each bucket starts. All but the first have their pivot just before them.
//
// It leaves the buckets to its caller, so that the table of blocks is off the stack by then.
pub fn partition<T: Any, E>(
  edit items: [T],
  edit starts: [Size; max_buckets],
  before: fn(T, T) -> Bool fails E,
) -> BucketPlan fails E {
  require items.size >= 2 * items_per_bucket
  decreases quicksort.depth(items.size) + 3
  claim is_permutation(items, old items)
  claim if succeeds and is_sound(before) {
    if result.has_common_pivots {
      items.sorted(before)
    } else {
      every b in 1..result.buckets() { is_pivot(items, starts[b] - 1, before) }
    }
  }

  claim if succeeds { are_starts(starts[..result.buckets()], items.size) }
  claim never panics except ["deep recursion"]
  claim terminates

  plan = choose_pivots(edit items, before)
  spec (undealt, first_pivot) = (items, items.size - plan.pivot_count())
  spec chosen_pivots = items[first_pivot..]
  var dealt = Blocks { size: block_size_for(items.size) }
  proof blocks_have_room(items.size, plan.buckets(), dealt.size)
  items.edit_split(items.size - plan.pivot_count(), (edit others, pivots) => {
    dealt.deal(edit others, pivots, ties_only: plan.has_common_pivots, before)
  })

  // Going by parts saves the prover a long search.
  prove is_permutation(items, undealt) by {
    prove is_permutation(items[..first_pivot], undealt[..first_pivot])
    prove identical(items[first_pivot..], chosen_pivots)
    prove identical(items, items[..first_pivot] + chosen_pivots)
    prove identical(undealt, undealt[..first_pivot] + chosen_pivots)
  }

  prove is_permutation(items, old items)
  sort_loose(edit items[dealt.full * dealt.size..], edit starts[..plan.buckets()], before)

  // This step makes the proof much quicker.
  prove is_permutation(items, old items)
  spec (uninserted, apart, cuts) = (dealt, items, starts[..plan.buckets()])
  dealt.insert(edit items, edit starts[..plan.buckets()])

  // So does this.
  prove is_permutation(items, old items)
  proof if is_sound(before) {
    buckets_are_in_order(
      uninserted,
      apart,
      cuts,
      items,
      starts[..plan.buckets()],
      chosen_pivots,
      plan.has_common_pivots,
      before,
    )
  }

  plan
}

// Sorts the loose items, which end with the pivots, and writes where each bucket starts among them.
fn sort_loose<T: Any, E>(edit loose: [T], edit starts: [Size], before: fn(T, T) -> Bool fails E)
    fails E {
  require 2 <= starts.size <= loose.size + 1
  decreases quicksort.depth(loose.size) + 2
  claim is_permutation(loose, old loose)
  spec pivots = (old loose)[loose.size - (starts.size - 1)..]
  spec is_ready = is_sound(before) and pivots.sorted(before)
  claim if succeeds and is_ready {
    loose.sorted(before) and follow_pivots(starts, loose, pivots, before)
  }

  claim if succeeds { are_starts(starts, loose.size) }
  claim never panics except ["deep recursion"]
  claim terminates

  first_pivot = loose.size - (starts.size - 1)
  quicksort.sort_without_buckets(edit loose[..first_pivot], before)

  // Each search goes on from the last, so the starts rise however inconsistent the answers are.
  var below = 0
  starts[0] = 0
  for bucket in 1..starts.size {
    invariant 0 <= below <= first_pivot, are_starts(starts[..bucket], below + bucket - 1)
    invariant starts[bucket - 1] == below + bucket - 1
    invariant if is_ready {
      every b in 1..bucket {
        is_cut_for(pivots[b - 1], loose[..first_pivot], starts[b] - b, before)
      }
    }

    pivot = loose[first_pivot + bucket - 1]

    below += loose[below..first_pivot].partition_point(item => before(item, pivot))
    starts[bucket] = below + bucket
  }

  spec unmerged = loose
  merge.merge(edit loose, first_pivot, before)
  prove if is_ready { follow_pivots(starts, loose, pivots, before) } by {
    prove every b in 1..starts.size { ties(loose[starts[b] - 1], pivots[b - 1], before) } by {
      pivot_lands(unmerged, loose, first_pivot, b - 1, starts[b] - b, before)
    }
  }
}
