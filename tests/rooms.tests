// Rooms for the tests to lend to the stable sort.
import pdqsort

// Exactly what's asked for. It holds no position, so a sort that read it first would panic.
pub fn room_for(count: Size) -> List<Int> { List.filled(pdqsort.room_needed(count), -1) }
