// A catalog in memory, which answers the library's batches. The ship and the shore each have one.
#ifndef STORE_H
#define STORE_H

#include "reconcile.h"

typedef struct {
  uint64_t version;
  reconcile_Entry *entries;
  size_t size, capacity;
  reconcile_Fingerprint *totals;  // totals[n] is the fingerprint of the first n entries.
} Store;

// Adds an entry to a store that began as {0}.
void store_add(Store *store, const char *key, const char *value);

// Makes the store ready to answer. Returns false if two entries have the same key.
bool store_seal(Store *store);

void store_free(Store *store);

// The reply borrows the store's keys. Free it with reply_free.
reconcile_Reply store_reply(const Store *store, const reconcile_Batch *batch);
void reply_free(reconcile_Reply *reply);

// Like realloc for an array, but exits if there's no memory.
void *resize(void *block, size_t count, size_t item_size);

#endif
