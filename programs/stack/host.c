// Measures each sort's stack, by filling a thread's with a pattern and seeing how much is left.
#include "sorts.h"
#include <pthread.h>
#include <stdio.h>
#include <stdlib.h>
#include <string.h>

enum { stack_size = 4 << 20, pattern = 0xa5, most_items = 1 << 20, bucket_threshold = 1 << 16 };

// A thread needs more than these, for what Stet keeps free. threads.c tests the whole amount.
enum { short_limit = 8 << 10, long_limit = 112 << 10, stable_limit = 12 << 10 };

typedef enum {
  by_key, as_entries, always_lying, often_lying, seldom_lying,
  stable, stable_often_lying, stable_seldom_lying, stable_listening, ways
} Way;

static _Alignas(4096) unsigned char stack[stack_size];
static int64_t made[most_items], keys[most_items], room[2 * most_items];
static sorts_Entry entries[most_items];

typedef struct { Way way; size_t size; unsigned char *top; } Job;

static void sort_stable(size_t size, int64_t lie_every) {
  sorts_MutableIntSlice lent = {room, 2 * size};
  if (!sorts_sort_stable((sorts_MutableEntrySlice){entries, size}, lent, lie_every)) abort();
}

static void sort_listening(size_t size) {
  sorts_MutableIntSlice lent = {room, 2 * size};
  if (sorts_sort_listening((sorts_MutableEntrySlice){entries, size}, lent) < 0) abort();
}

static void *sort(void *argument) {
  Job *job = argument;
  job->top = __builtin_frame_address(0);
  sorts_MutableIntSlice slice = {keys, job->size};
  switch (job->way) {
    case by_key: sorts_sort_keys(slice); break;
    case as_entries: sorts_sort_entries((sorts_MutableEntrySlice){entries, job->size}); break;
    case always_lying: sorts_sort_with_lies(slice, 1); break;
    case often_lying: sorts_sort_with_lies(slice, 2); break;
    case seldom_lying: sorts_sort_with_lies(slice, 1000); break;
    case stable: sort_stable(job->size, 0); break;
    case stable_often_lying: sort_stable(job->size, 2); break;
    case stable_listening: sort_listening(job->size); break;
    default: sort_stable(job->size, 1000);
  }

  return NULL;
}

// Sorts the first `size` keys that were made, and returns how many bytes of stack that took.
static size_t stack_taken(Way way, size_t size) {
  for (size_t i = 0; i < size; i++) entries[i].key = keys[i] = made[i];
  memset(stack, pattern, stack_size);

  Job job = {way, size, NULL};
  pthread_attr_t attributes;
  pthread_t thread;
  if (pthread_attr_init(&attributes) || pthread_attr_setstack(&attributes, stack, stack_size)
      || pthread_create(&thread, &attributes, sort, &job) || pthread_join(thread, NULL)) abort();
  pthread_attr_destroy(&attributes);

  unsigned char *lowest = stack;
  while (*lowest == pattern) lowest++;
  return job.top - lowest;
}

int main(void) {
  const size_t sizes[] = {1000, bucket_threshold - 1, bucket_threshold, most_items};
  int failures = 0;
  for (size_t s = 0; s < sizeof sizes / sizeof *sizes; s++) {
    size_t size = sizes[s], most = 0, most_stable = 0;
    size_t limit = size < bucket_threshold ? short_limit : long_limit;
    for (int kind = 0; sorts_fill((sorts_MutableIntSlice){made, size}, kind); kind++) {
      for (Way way = 0; way < ways; way++) {
        size_t taken = stack_taken(way, size);
        size_t *record = way < stable ? &most : &most_stable;
        if (taken > *record) *record = taken;
        if (taken <= (way < stable ? limit : stable_limit)) continue;

        printf("FAILED: %zu keys, kind %d, way %d, took %zu bytes\n", size, kind, way, taken);
        failures++;
      }
    }

    printf("%zu items took at most %zu bytes of stack, of %zu allowed\n", size, most, limit);
    printf("  and %zu in a stable sort, of %d allowed\n", most_stable, stable_limit);

    // A long sort's table of blocks alone is 64 KB, so this shows that the measurement works.
    if (size >= bucket_threshold && most < 64 << 10) failures++;
  }

  return failures > 0;
}
