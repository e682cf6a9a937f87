// The ways to sort that both stack checks try, and how to run one on a thread of its own.
#include "sorts.h"
#include <pthread.h>
#include <stdbool.h>
#include <stdlib.h>

enum { most_items = 1 << 20, bucket_threshold = 1 << 16 };

typedef enum {
  plain_keys, plain_entries, plain_always_lying, plain_often_lying, plain_seldom_lying,
  stable_keys, stable_entries, stable_often_lying, stable_seldom_lying, stable_listening, ways
} Way;

static bool is_stable(Way way) { return way >= stable_keys; }

// Each way sorts a copy of what was made, either as `keys` or as `entries`.
static int64_t made[most_items], keys[most_items], room[2 * most_items];
static sorts_Entry *entries;

// Makes `size` keys of the nth kind, and returns false if there's no such kind.
static bool make_keys(size_t size, int nth) {
  free(entries);
  entries = calloc(size, sizeof *entries);
  if (!entries || size > most_items) abort();
  return sorts_fill((sorts_MutableIntSlice){made, size}, nth);
}

typedef struct { Way way; size_t size; unsigned char *top; } Job;

static void *sort(void *argument) {
  Job *job = argument;
  job->top = __builtin_frame_address(0);
  sorts_MutableIntSlice numbers = {keys, job->size}, lent = {room, 2 * job->size};
  sorts_MutableEntrySlice logbook = {entries, job->size};
  switch (job->way) {
    case plain_keys: sorts_plain_keys(numbers); break;
    case plain_entries: sorts_plain_entries(logbook); break;
    case plain_always_lying: sorts_plain_lying(numbers, 1); break;
    case plain_often_lying: sorts_plain_lying(numbers, 2); break;
    case plain_seldom_lying: sorts_plain_lying(numbers, 1000); break;
    case stable_keys: sorts_stable_keys(numbers, lent); break;
    case stable_entries: sorts_stable_entries(logbook, lent); break;
    case stable_often_lying: sorts_stable_lying(logbook, lent, 2); break;
    case stable_seldom_lying: sorts_stable_lying(logbook, lent, 1000); break;
    case stable_listening: sorts_stable_listening(logbook, lent); break;
    case ways: abort();
  }

  return NULL;
}

// Sorts the keys that were made on a new thread, and returns where on its stack the sort began. If
// `stack` is NULL, the system provides one of that size.
static unsigned char *sort_on_thread(Way way, size_t size, void *stack, size_t stack_size) {
  for (size_t i = 0; i < size; i++) entries[i].key = keys[i] = made[i];

  Job job = {way, size, NULL};
  pthread_attr_t attributes;
  pthread_t thread;
  if (pthread_attr_init(&attributes)
      || (stack ? pthread_attr_setstack(&attributes, stack, stack_size)
                : pthread_attr_setstacksize(&attributes, stack_size))
      || pthread_create(&thread, &attributes, sort, &job) || pthread_join(thread, NULL)) abort();
  pthread_attr_destroy(&attributes);
  return job.top;
}
