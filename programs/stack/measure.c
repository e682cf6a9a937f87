// Measures each sort's stack, by filling a thread's with a pattern and seeing how much is left.
#include "ways.h"
#include <stdio.h>
#include <string.h>

enum { stack_size = 4 << 20, pattern = 0xa5 };

// A thread needs more than these, for what Stet keeps free. threads.c tests the whole amount.
enum { short_limit = 8 << 10, long_limit = 112 << 10, stable_limit = 12 << 10 };

static _Alignas(4096) unsigned char stack[stack_size];

// Sorts the keys that were made, and returns how many bytes of stack that took.
static size_t stack_taken(Way way, size_t size) {
  memset(stack, pattern, stack_size);
  unsigned char *top = sort_on_thread(way, size, stack, stack_size);

  unsigned char *lowest = stack;
  while (*lowest == pattern) lowest++;
  return top - lowest;
}

int main(void) {
  const size_t sizes[] = {1000, bucket_threshold - 1, bucket_threshold, most_items};
  int failures = 0;
  for (size_t s = 0; s < sizeof sizes / sizeof *sizes; s++) {
    size_t size = sizes[s], most = 0, most_stable = 0;
    size_t limit = size < bucket_threshold ? short_limit : long_limit;
    for (int kind = 0; make_keys(size, kind); kind++) {
      for (Way way = 0; way < ways; way++) {
        size_t taken = stack_taken(way, size);
        size_t *record = is_stable(way) ? &most_stable : &most;
        if (taken > *record) *record = taken;
        if (taken <= (is_stable(way) ? stable_limit : limit)) continue;

        printf("FAILED: %zu keys, kind %d, way %d, took %zu bytes\n", size, kind, way, taken);
        failures++;
      }
    }

    printf("%zu items took at most %zu bytes of stack, of %zu allowed\n", size, most, limit);
    printf("  and %zu in a stable sort, of %d allowed\n", most_stable, stable_limit);

    // A long sort's table of blocks alone is 64 KB, so this shows that the measurement works.
    if (size >= bucket_threshold && most < 64 << 10) failures++;
  }

  return failures > 0;
}
