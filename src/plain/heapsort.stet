// Heapsort, which takes at most about 2 n log2 n comparisons, whatever they answer.

part proofs/heapsort

import ../proofs/order { is_sound }

// The top of a heap stays in the cache, so only parents from here down are worth a prefetch.
const first_cold_parent = 1024

pub fn sort<T: Any, E>(edit items: [T], before: fn(T, T) -> Bool fails E) fails E {
  claim is_permutation(items, old items)
  claim if succeeds and is_sound(before) { items.sorted(before) }
  claim never panics
  claim terminates

  for root in reverse 0..items.size / 2 {
    // The heap grows from the leaves up.
    invariant if is_sound(before) { is_heap(items, root, before) }

    sift_down(edit items, root, before)
  }

  for end in reverse 1..items.size {
    // The heap shrinks, and the items after it are in their final places.
    invariant if is_sound(before) and items.size > 0 {
      is_heap(items[..end], 0, before) and is_done_from(items, end, before)
    }

    spec unswapped = items
    items.swap(0, end)
    sift_down(edit items[..end], 0, before)
    proof if is_sound(before) { takes_the_top(unswapped, items, end, before) }
  }
}

// Moves the item at root down, until neither of its children has to come after it.
fn sift_down<T: Any, E>(edit heap: [T], root: Size, before: fn(T, T) -> Bool fails E) fails E {
  claim is_permutation(heap, old heap)
  claim if succeeds and is_sound(before) and is_heap(old heap, root + 1, before) {
    is_heap(heap, root, before)
  }

  var parent = root
  while 2 * parent + 1 < heap.size {
    invariant if is_sound(before) and is_heap(old heap, root + 1, before) {
      is_heap_but_for(heap, root, parent, before)
    }

    // The next step needs two of these grandchildren, and would otherwise wait for memory.
    if parent >= first_cold_parent {
      for k in 0..4 { heap.prefetch(4 * parent + 3 + k) }
    }

    var child = 2 * parent + 1
    if child + 1 < heap.size { child += Int(before(heap[child], heap[child + 1])) }
    if not before(heap[parent], heap[child]) { return }
    heap.swap(parent, child)
    parent = child
  }
}
