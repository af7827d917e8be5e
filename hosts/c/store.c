#include "store.h"

#include <stdio.h>
#include <stdlib.h>
#include <string.h>

void *resize(void *block, size_t count, size_t item_size) {
  block = reallocarray(block, count ? count : 1, item_size);
  if (block) return block;
  perror("can't allocate");
  exit(2);
}

int compare_keys(const reconcile_U8List *a, const reconcile_U8List *b) {
  size_t shared = a->size < b->size ? a->size : b->size;
  int order = shared ? memcmp(a->data, b->data, shared) : 0;
  return order ? order : (a->size > b->size) - (a->size < b->size);
}

static int compare_entries(const void *a, const void *b) {
  return compare_keys(&((const reconcile_Entry *)a)->key, &((const reconcile_Entry *)b)->key);
}

static reconcile_U8List copy_key(const char *key) {
  // A capacity of 0 tells the library that a list isn't its own.
  size_t size = strlen(key);
  return (reconcile_U8List){.data = memcpy(resize(NULL, size, 1), key, size), .size = size, .capacity = 0};
}

static reconcile_Fingerprint fingerprint_of(const char *key, const char *value) {
  return reconcile_Fingerprint_of((reconcile_Bytes){(const uint8_t *)key, strlen(key)},
                                  (reconcile_Bytes){(const uint8_t *)value, strlen(value)});
}

void store_add(Store *store, const char *key, const char *value) {
  if (store->size == store->capacity) {
    store->capacity = store->capacity * 2 + 16;
    store->entries = resize(store->entries, store->capacity, sizeof *store->entries);
  }

  store->entries[store->size++] = (reconcile_Entry){.key = copy_key(key), .fingerprint = fingerprint_of(key, value)};
}

// Works out the running totals, and the version. That's a hash of the contents, because a commit number
// would be used again after a crash had lost a commit.
static void add_up(Store *store) {
  store->totals = resize(store->totals, store->size + 1, sizeof *store->totals);
  store->totals[0] = (reconcile_Fingerprint){0, 0};
  for (size_t i = 0; i < store->size; i++) {
    store->totals[i + 1] = reconcile_Fingerprint_plus(&store->totals[i], &store->entries[i].fingerprint);
  }
  store->version = store->totals[store->size].low;
}

static void clear_log(Store *store) {
  while (store->log_size) free(store->log[--store->log_size].write.key.data);
}

bool store_seal(Store *store) {
  if (store->size) qsort(store->entries, store->size, sizeof *store->entries, compare_entries);
  for (size_t i = 1; i < store->size; i++) {
    if (compare_entries(&store->entries[i - 1], &store->entries[i]) == 0) return false;
  }
  add_up(store);

  // What store_add has added isn't logged, so no journal can lead here.
  clear_log(store);
  return true;
}

void store_free(Store *store) {
  for (size_t i = 0; i < store->size; i++) free(store->entries[i].key.data);
  clear_log(store);
  free(store->log);
  free(store->entries);
  free(store->totals);
}

// Returns how many of the store's keys come before this one.
static size_t rank(const Store *store, const reconcile_U8List *key) {
  size_t low = 0, high = store->size;
  while (low < high) {
    size_t middle = low + (high - low) / 2;
    if (compare_keys(&store->entries[middle].key, key) < 0) low = middle + 1;
    else high = middle;
  }
  return low;
}

void store_write(Store *store, const char *key, const char *value) {
  reconcile_Write write = {.key = copy_key(key)};
  if (value) write.after = (reconcile_FingerprintOrNone){.is_some = true, .value = fingerprint_of(key, value)};

  size_t at = rank(store, &write.key), later = store->size - at;
  if (later && compare_keys(&store->entries[at].key, &write.key) == 0) {
    reconcile_Entry *entry = &store->entries[at];
    write.before = (reconcile_FingerprintOrNone){.is_some = true, .value = entry->fingerprint};
    if (value) {
      entry->fingerprint = write.after.value;
    } else {
      free(entry->key.data);
      memmove(entry, entry + 1, (later - 1) * sizeof *entry);
      store->size--;
    }
  } else if (value) {
    store_add(store, key, value);
    reconcile_Entry added = store->entries[store->size - 1];
    memmove(&store->entries[at + 1], &store->entries[at], later * sizeof added);
    store->entries[at] = added;
  }

  if (store->log_size == store->log_capacity) {
    store->log_capacity = store->log_capacity * 2 + 16;
    store->log = resize(store->log, store->log_capacity, sizeof *store->log);
  }
  store->log[store->log_size++] = (Record){.version = store->version, .write = write};
}

void store_commit(Store *store) { add_up(store); }

// Sorts pointers into the log by key, and then from oldest to newest.
static int compare_records(const void *a, const void *b) {
  const Record *first = *(const Record *const *)a, *second = *(const Record *const *)b;
  int order = compare_keys(&first->write.key, &second->write.key);
  return order ? order : (first > second) - (first < second);
}

// Returns how many writes have been logged since the store was last at this version, or 0 if it never was.
static size_t writes_since(const Store *store, uint64_t version) {
  if (version == store->version) return 0;

  size_t first = store->log_size;
  while (first > 0 && store->log[first - 1].version != version) first--;
  if (first == 0) return 0;
  while (first > 0 && store->log[first - 1].version == version) first--;
  return store->log_size - first;
}

reconcile_JournalOrNone store_journal(const Store *store, uint64_t since) {
  size_t size = writes_since(store, since);
  if (size == 0) return (reconcile_JournalOrNone){.is_some = false};

  const Record **records = resize(NULL, size, sizeof *records);
  for (size_t i = 0; i < size; i++) records[i] = &store->log[store->log_size - size + i];
  qsort(records, size, sizeof *records, compare_records);

  // The count comes from the log, so that it shows if the list has left anything out.
  int64_t count = 0;
  for (size_t i = 0; i < size; i++) count += i == 0 || compare_keys(&records[i - 1]->write.key, &records[i]->write.key);

  // A key that was written several times is given once, from its first `before` to its last `after`.
  reconcile_WriteList writes = {.data = resize(NULL, size, sizeof *writes.data)};
  for (size_t i = 0; i < size; i++) {
    const reconcile_Write *write = &records[i]->write;
    if (writes.size == 0 || compare_keys(&writes.data[writes.size - 1].key, &write->key)) writes.data[writes.size++] = *write;
    else writes.data[writes.size - 1].after = write->after;
  }

  free(records);
  return (reconcile_JournalOrNone){
    .is_some = true,
    .value = {.from_version = since, .to_version = store->version, .count = count, .writes = writes},
  };
}

void journal_free(reconcile_JournalOrNone *journal) {
  if (journal->is_some) free(journal->value.writes.data);
}

static reconcile_Listing select_entries(const Store *store, size_t from, size_t to, reconcile_Selection wanted) {
  size_t step = (size_t)wanted.step, size = (to - from + step - 1) / step;
  if (wanted.limit.is_some && size > (size_t)wanted.limit.value) size = (size_t)wanted.limit.value;

  reconcile_Entry *entries = resize(NULL, size, sizeof *entries);
  for (size_t i = 0; i < size; i++) entries[i] = store->entries[from + i * step];

  // The count comes from the store, so that it shows if the list has left anything out. A full page's
  // count stops at its last key.
  if (wanted.limit.is_some && size == (size_t)wanted.limit.value) to = rank(store, &entries[size - 1].key) + 1;
  return (reconcile_Listing){.count = (int64_t)(to - from), .entries = {.data = entries, .size = size, .capacity = 0}};
}

static reconcile_Answer answer(const Store *store, const reconcile_Request *request) {
  size_t from = rank(store, &request->range.start);
  size_t to = request->range.end.is_some ? rank(store, &request->range.end.value) : store->size;
  int64_t count = (int64_t)(to - from);

  switch (request->question.kind) {
  case reconcile_Question_count:
    return (reconcile_Answer){.kind = reconcile_Answer_count, .count = count};
  case reconcile_Question_fingerprint:
    return (reconcile_Answer){
      .kind = reconcile_Answer_fingerprint,
      .fingerprint = {
        .count = count,
        .fingerprint = reconcile_Fingerprint_minus(&store->totals[to], &store->totals[from]),
      },
    };
  case reconcile_Question_entries:
    return (reconcile_Answer){
      .kind = reconcile_Answer_entries,
      .entries = select_entries(store, from, to, request->question.entries),
    };
  }
  abort();
}

// This store keeps no snapshots, so it ignores the batch's version and answers from its own.
reconcile_Reply store_reply(const Store *store, const reconcile_Batch *batch) {
  size_t size = batch->requests.size;
  reconcile_Answer *answers = resize(NULL, size, sizeof *answers);
  for (size_t i = 0; i < size; i++) answers[i] = answer(store, &batch->requests.data[i]);
  return (reconcile_Reply){
    .batch_id = batch->id,
    .version = store->version,
    .answers = {.data = answers, .size = size, .capacity = 0},
  };
}

void reply_free(reconcile_Reply *reply) {
  for (size_t i = 0; i < reply->answers.size; i++) {
    if (reply->answers.data[i].kind == reconcile_Answer_entries) free(reply->answers.data[i].entries.entries.data);
  }
  free(reply->answers.data);
  journal_free(&reply->journal);
}
