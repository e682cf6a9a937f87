// Runs each sort on a new thread with just the stack that it's told, and checks the keys' order.
//
//     threads SORT_KB SORT_STABLE_KB LARGEST_COUNT
#include "sorts.h"
#include <pthread.h>
#include <stdio.h>
#include <stdlib.h>

enum { longest_without_buckets = 65535, most_items = 1000000 };

typedef enum {
  plain_keys, plain_entries, plain_lying,
  stable_keys, stable_entries, stable_lying, stable_listening, ways
} Way;

static int64_t made[most_items], keys[most_items], room[2 * most_items];
static sorts_Entry *entries;
static size_t plain_stack, stable_stack;

typedef struct { Way way; size_t size; } Job;

static void *sort(void *argument) {
  Job *job = argument;
  sorts_MutableIntSlice numbers = {keys, job->size}, lent = {room, 2 * job->size};
  sorts_MutableEntrySlice logbook = {entries, job->size};
  switch (job->way) {
    case plain_keys: sorts_sort_keys(numbers); break;
    case plain_entries: sorts_sort_entries(logbook); break;
    case plain_lying: sorts_sort_with_lies(numbers, 1000); break;
    case stable_keys: sorts_sort_keys_stably(numbers, lent); break;
    case stable_entries: sorts_sort_stable(logbook, lent, 0); break;
    case stable_lying: sorts_sort_stable(logbook, lent, 1000); break;
    default: sorts_sort_listening(logbook, lent);
  }

  return NULL;
}

// Sorts the first `size` keys that were made. With too little stack, that aborts the process.
static void check(Way way, size_t size) {
  for (size_t i = 0; i < size; i++) entries[i].key = keys[i] = made[i];

  Job job = {way, size};
  pthread_attr_t attributes;
  pthread_t thread;
  if (pthread_attr_init(&attributes)
      || pthread_attr_setstacksize(&attributes, way < stable_keys ? plain_stack : stable_stack)
      || pthread_create(&thread, &attributes, sort, &job) || pthread_join(thread, NULL)) abort();
  pthread_attr_destroy(&attributes);

  if (way == plain_lying || way == stable_lying) return;

  bool has_keys = way == plain_keys || way == stable_keys;
  for (size_t i = 1; i < size; i++) {
    if (has_keys ? keys[i - 1] <= keys[i] : entries[i - 1].key <= entries[i].key) continue;

    printf("FAILED: %zu keys, way %d, came out in the wrong order\n", size, way);
    exit(1);
  }
}

int main(int count, char **arguments) {
  if (count != 4) return 2;
  plain_stack = atol(arguments[1]) << 10;
  stable_stack = atol(arguments[2]) << 10;

  size_t largest = atol(arguments[3]);
  if (largest < longest_without_buckets || largest > most_items) return 2;
  entries = calloc(largest, sizeof *entries);

  const size_t sizes[] = {100, longest_without_buckets, largest};
  for (size_t s = 0; s < sizeof sizes / sizeof *sizes; s++) {
    for (int kind = 0; sorts_fill((sorts_MutableIntSlice){made, sizes[s]}, kind); kind++) {
      for (Way way = 0; way < ways; way++) check(way, sizes[s]);
    }
  }
}
