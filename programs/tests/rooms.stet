// Rooms for the tests to lend to the stable sort.
import random
import local/pdqsort

// Exactly what's asked for. It holds no position, so a sort that read it first would panic.
pub fn room_for(count: Size) -> List<Int> { List.filled(pdqsort.room_needed(count), -1) }

// The same size, but full of drawn values that could pass for positions.
pub fn drawn_room_for(count: Size, seed: Int = 1) -> List<Int> {
  var rng = random.new(seed)
  List.filled_by(pdqsort.room_needed(count), _ => rng.below(count))
}
