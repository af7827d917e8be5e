// A catalog in memory, which answers the library's batches. The ship and the shore each have one.
#ifndef STORE_H
#define STORE_H

#include "reconcile.h"

// A write, and the version that it was made to.
typedef struct { uint64_t version; reconcile_Write write; } Record;

typedef struct {
  uint64_t version;  // A hash of the contents, as they were last sealed or committed.
  reconcile_Entry *entries;
  size_t size, capacity;
  reconcile_Fingerprint *totals;  // totals[n] is the fingerprint of the first n entries.

  // The writes that made its latest few versions, oldest first.
  Record *log;
  size_t log_size, log_capacity;
} Store;

// Adds an entry to a store that began as {0}.
void store_add(Store *store, const char *key, const char *value);

// Makes the store ready to answer. Returns false if two entries have the same key.
bool store_seal(Store *store);

// Gives a key of a sealed store a value, or deletes it if that's NULL. Commit before answering again.
void store_write(Store *store, const char *key, const char *value);

// Ends a run of writes. If they leave the contents as they were, the version is the same too.
void store_commit(Store *store);

// Returns what has been written since that version, or none if it's the latest or isn't in the log.
// The journal borrows the store's keys. Free it with journal_free, or with the reply that carries it.
reconcile_JournalOrNone store_journal(const Store *store, uint64_t since);
void journal_free(reconcile_JournalOrNone *journal);

// Returns a negative number, 0 or a positive one, as memcmp does.
int compare_keys(const reconcile_U8List *a, const reconcile_U8List *b);

void store_free(Store *store);

// The reply borrows the store's keys, until its next write. Free it with reply_free.
reconcile_Reply store_reply(const Store *store, const reconcile_Batch *batch);
void reply_free(reconcile_Reply *reply);

// Like realloc for an array, but exits if there's no memory.
void *resize(void *block, size_t count, size_t item_size);

#endif
