// Runs each sort on a new thread with just the stack that it's told, and checks the keys' order.
// With too little, a sort aborts the process.
//
//     threads ENTRY_BYTES LARGEST_COUNT SORT_KB SORT_STABLE_KB
#include "ways.h"
#include <stdio.h>

static bool came_out_right(Way way, size_t size) {
  bool has_keys = way == plain_keys || way == stable_keys;
  bool has_entries = way == plain_entries || way == stable_entries || way == stable_listening;

  // The other ways lie, so their order means nothing.
  for (size_t i = 1; i < size; i++) {
    if (has_keys && keys[i - 1] > keys[i]) return false;
    if (has_entries && entries[i - 1].key > entries[i].key) return false;
  }

  return true;
}

int main(int count, char **arguments) {
  if (count != 5) return 2;
  size_t entry_bytes = atol(arguments[1]), largest = atol(arguments[2]);
  size_t plain_stack = atol(arguments[3]) << 10, stable_stack = atol(arguments[4]) << 10;
  if (entry_bytes != sizeof(sorts_Entry) || largest < bucket_threshold) {
    printf("FAILED: the entries aren't that wide, or are too few for buckets\n");
    return 2;
  }

  const size_t sizes[] = {100, bucket_threshold - 1, largest};
  for (size_t s = 0; s < sizeof sizes / sizeof *sizes; s++) {
    size_t size = sizes[s];
    for (int kind = 0; make_keys(size, kind); kind++) {
      for (Way way = 0; way < ways; way++) {
        sort_on_thread(way, size, NULL, is_stable(way) ? stable_stack : plain_stack);
        if (came_out_right(way, size)) continue;

        printf("FAILED: %zu keys, kind %d, way %d, came out in the wrong order\n", size, kind, way);
        return 1;
      }
    }
  }
}
