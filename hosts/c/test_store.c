// Tests the sample store's versions, through crashes that lose its commits.
#include <stdlib.h>
#include <string.h>

#include "test_run.h"

static void test_a_lost_commit(bool sends_no_journals) {
  name_test("a crash loses a commit");
  Run run = start_items(dish, END, one_sold_out);
  run.sends_no_journals = sends_no_journals;
  run.expected_restarts = 1;
  Store *shore = &run.stores[SHORE];
  store_write(shore, "item-250001", "sold out");
  store_commit(shore);
  run_to_second_trip(&run);

  store_free(shore);
  *shore = items(END, one_sold_out);
  store_write(shore, "item-100001", "sold out");
  store_commit(shore);

  save_and_resume(&run);
  expect(finish(&run) == 2, "two keys differ");
}

static void test_a_write_that_is_undone(void) {
  name_test("a second commit undoes the first, with no journal");
  Run run = start_items(dish, END, one_sold_out);
  run.sends_no_journals = true;
  run_to_second_trip(&run);
  Store *shore = &run.stores[SHORE];
  store_write(shore, "item-100001", "sold out");
  store_commit(shore);
  store_write(shore, "item-100001", "in stock");
  store_commit(shore);
  finish_with_one_sold_out(&run);
  expect(run.replies[SHORE] == 3, "it takes 3 round trips");
}

// A small catalog's contents are a number, with two bits for each key that pick its value.
enum { KEYS = 3, CONTENTS = 1 << 2 * KEYS };

static const char *value_in(int contents, int key) {
  static const char *const values[] = {NULL, "in stock", "sold out", "on order"};
  return values[contents >> 2 * key & 3];
}

static Store small_catalog(int contents) {
  Store store = {0};
  for (int key = 0; key < KEYS; key++) {
    if (value_in(contents, key)) store_add(&store, item(key), value_in(contents, key));
  }
  store_seal(&store);
  return store;
}

static bool is_fingerprint_in(reconcile_FingerprintOrNone given, int contents, int key) {
  const char *name = item(key), *value = value_in(contents, key);
  if (!value) return !given.is_some;
  reconcile_Fingerprint wanted = reconcile_Fingerprint_of((reconcile_Bytes){(const uint8_t *)name, strlen(name)},
                                                          (reconcile_Bytes){(const uint8_t *)value, strlen(value)});
  return given.is_some && given.value.high == wanted.high && given.value.low == wanted.low;
}

static bool leads_between(const reconcile_Journal *journal, int before, int after) {
  size_t at = 0;
  for (int key = 0; key < KEYS; key++) {
    reconcile_U8List name = key_of(item(key));
    if (at < journal->writes.size && compare_keys(&journal->writes.data[at].key, &name) == 0) {
      const reconcile_Write *write = &journal->writes.data[at++];
      if (!is_fingerprint_in(write->before, before, key) || !is_fingerprint_in(write->after, after, key)) return false;
    } else if (value_in(before, key) != value_in(after, key)) {
      return false;
    }
  }
  return at == journal->writes.size && journal->count == (int64_t)at;
}

// The catalog is so small that it often comes back to earlier contents, or commits no change.
static void test_drawn_histories(void) {
  name_test("a store is written and restored at random");
  uint64_t versions[CONTENTS] = {0};
  bool is_seen[CONTENTS] = {0}, is_seen_since_load[CONTENTS] = {0};
  int contents = 0;
  Store store = small_catalog(contents);

  srandom(1);
  for (int turn = 0; turn < 20000; turn++) {
    for (int other = 0; other < CONTENTS; other++) {
      if (!is_seen[other]) continue;
      if (other != contents) expect(store.version != versions[other], "different contents have different versions");
      else expect(store.version == versions[other], "the same contents have the same version");

      reconcile_JournalOrNone journal = store_journal(&store, versions[other]);
      expect(journal.is_some == (is_seen_since_load[other] && other != contents), "there's a journal from each version in the log");
      expect(!journal.is_some || leads_between(&journal.value, other, contents), "the journal is true");
      journal_free(&journal);
    }
    versions[contents] = store.version;
    is_seen[contents] = is_seen_since_load[contents] = true;

    if (random() % 20 == 0) {
      store_free(&store);
      contents = (int)(random() % CONTENTS);
      store = small_catalog(contents);
      memset(is_seen_since_load, 0, sizeof is_seen_since_load);
      continue;
    }

    for (long writes = random() % 4; writes > 0; writes--) {
      int key = (int)(random() % KEYS);
      contents ^= (int)(random() % 4) << 2 * key;
      store_write(&store, item(key), value_in(contents, key));
    }
    store_commit(&store);
  }
  store_free(&store);
}

static void test_sealing_again(void) {
  name_test("a store that has a log is loaded with more keys");
  Store store = small_catalog(0);
  uint64_t first = store.version;
  store_write(&store, "towel", "in stock");
  store_commit(&store);
  store_add(&store, "robe", "in stock");
  expect(store_seal(&store) && !store_journal(&store, first).is_some, "there's no journal that leaves them out");
  store_free(&store);
}

int main(void) {
  test_sealing_again();
  test_drawn_histories();
  test_a_lost_commit(false);
  test_a_lost_commit(true);
  test_a_write_that_is_undone();
}
