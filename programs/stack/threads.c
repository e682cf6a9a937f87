// Runs each sort on a new thread with just the stack that it's told, and checks the keys' order.
//
//     threads SORT_KB SORT_STABLE_KB
#include "sorts.h"
#include <pthread.h>
#include <stdio.h>
#include <stdlib.h>

enum { most_items = 1000000, drawn = 0 };

typedef enum { plain_keys, plain_entries, stable_keys, stable_entries } Way;

static int64_t made[most_items], keys[most_items], room[2 * most_items];
static sorts_Entry entries[most_items];
static size_t plain_stack, stable_stack;

typedef struct { Way way; size_t size; } Job;

static void *sort(void *argument) {
  Job *job = argument;
  sorts_MutableIntSlice numbers = {keys, job->size}, lent = {room, 2 * job->size};
  sorts_MutableEntrySlice logbook = {entries, job->size};
  switch (job->way) {
    case plain_keys: sorts_sort_keys(numbers); break;
    case plain_entries: sorts_sort_entries(logbook); break;
    case stable_keys: sorts_sort_keys_stably(numbers, lent); break;
    case stable_entries: sorts_sort_stable(logbook, lent, 0); break;
  }

  return NULL;
}

// Sorts the first `size` keys that were made. With too little stack, that aborts the process.
static void check(Way way, size_t size) {
  for (size_t i = 0; i < size; i++) entries[i].key = keys[i] = made[i];

  Job job = {way, size};
  pthread_attr_t attributes;
  pthread_t thread;
  if (pthread_attr_init(&attributes)
      || pthread_attr_setstacksize(&attributes, way < stable_keys ? plain_stack : stable_stack)
      || pthread_create(&thread, &attributes, sort, &job) || pthread_join(thread, NULL)) abort();
  pthread_attr_destroy(&attributes);

  bool has_keys = way == plain_keys || way == stable_keys;
  for (size_t i = 1; i < size; i++) {
    if (has_keys ? keys[i - 1] <= keys[i] : entries[i - 1].key <= entries[i].key) continue;

    printf("FAILED: %zu keys, way %d, came out in the wrong order\n", size, way);
    exit(1);
  }
}

static bool make(size_t size, int kind) {
  return sorts_fill((sorts_MutableIntSlice){made, size}, kind);
}

int main(int count, char **arguments) {
  if (count != 3) return 2;
  plain_stack = atol(arguments[1]) << 10;
  stable_stack = atol(arguments[2]) << 10;

  const size_t sizes[] = {100, most_items};
  for (size_t s = 0; s < sizeof sizes / sizeof *sizes; s++) {
    make(sizes[s], drawn);
    check(plain_keys, sizes[s]);
    check(stable_keys, sizes[s]);
  }

  // The last two kinds are hostile, one to each sort.
  int kinds = 0;
  while (make(1, kinds)) kinds++;
  make(most_items, kinds - 2);
  check(plain_entries, most_items);
  make(most_items, kinds - 1);
  check(stable_entries, most_items);
}
