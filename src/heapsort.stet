// Heapsort, which takes at most about 2 n log2 n comparisons, whatever they answer.

pub fn sort<T: Any, E>(edit items: [T], before: fn(T, T) -> Bool fails E) fails E {
  claim is_permutation(items, old items)
  claim never panics
  claim terminates

  for root in reverse 0..items.size / 2 { sift_down(edit items, root, before) }

  for end in reverse 1..items.size {
    items.swap(0, end)
    sift_down(edit items[..end], 0, before)
  }
}

// Moves the item at root down, until neither of its children has to come after it.
fn sift_down<T: Any, E>(edit heap: [T], root: Size, before: fn(T, T) -> Bool fails E) fails E {
  claim is_permutation(heap, old heap)

  var parent = root
  while 2 * parent + 1 < heap.size {
    var child = 2 * parent + 1
    if child + 1 < heap.size { child += Int(before(heap[child], heap[child + 1])) }
    if not before(heap[parent], heap[child]) { return }
    heap.swap(parent, child)
    parent = child
  }
}
