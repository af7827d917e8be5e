// Compares large catalogs through the C interface, while they're being written.
#include <stdio.h>
#include <stdlib.h>
#include <string.h>
#include <time.h>

#include "daemon.h"

// This is far more than any case needs, so one that never ends fails and doesn't hang.
enum { MOST_REPLIES = 1000, FIRST = 100000, END = 300000 };

// Makes the writes that come before a side's reply. `replies` is how many it has given so far.
typedef void Writer(Store *store, reconcile_Side side, int replies);

typedef struct {
  const char *name;
  Store stores[2];
  reconcile_Comparison comparison;
  int replies[2], restarts;
  Writer *writer;
  bool sends_no_journals, resumes;
} Run;

static const reconcile_Side SHIP = reconcile_Side_ship, SHORE = reconcile_Side_shore;

static void expect(const Run *run, bool is_true, const char *what) {
  if (is_true) return;
  printf("FAILED: %s: %s\n", run->name, what);
  exit(1);
}

static const char *item(long number) {
  static char key[32];
  snprintf(key, sizeof key, "item-%ld", number);
  return key;
}

static reconcile_U8List key_of(const char *key) { return (reconcile_U8List){(uint8_t *)key, strlen(key), 0}; }

// Begins with the large catalog on both sides. The shore has sold out of each key whose number leaves
// this remainder.
static Run begin(const char *name, long divisor, long remainder, Writer *writer) {
  Run run = {.name = name, .writer = writer};
  for (long number = FIRST; number < END; number++) {
    store_add(&run.stores[SHIP], item(number), "in stock");
    store_add(&run.stores[SHORE], item(number), number % divisor == remainder ? "sold out" : "in stock");
  }
  expect(&run, store_seal(&run.stores[SHIP]) && store_seal(&run.stores[SHORE]), "the keys are distinct");
  run.stores[SHIP].version = run.stores[SHORE].version = 1;

  reconcile_Link link = {.round_trip_ms = 700, .bytes_per_second = 32000};
  reconcile_Comparison_new(&link, &message_sizes, new_nonce(), &run.comparison);
  return run;
}

static bool ends_by(const reconcile_KeyRange *range, const reconcile_U8List *key) {
  return range->end.is_some && compare_keys(&range->end.value, key) <= 0;
}

static void expect_still_settled(const Run *run, const reconcile_RangeStatusList *before) {
  reconcile_RangeStatusList after = reconcile_Comparison_ranges(&run->comparison);
  const reconcile_RangeStatus *new = after.data;
  for (const reconcile_RangeStatus *old = before->data; old < before->data + before->size; old++) {
    if (!old->is_settled) continue;
    while (ends_by(&new->range, &old->range.start)) new++;
    expect(run, new->is_settled && (!new->range.end.is_some || ends_by(&old->range, &new->range.end.value)),
           "no settled key becomes pending");
  }
  reconcile_drop_RangeStatusList(&after);
}

static bool is_settled(const Run *run, const char *name) {
  reconcile_RangeStatusList ranges = reconcile_Comparison_ranges(&run->comparison);
  reconcile_U8List key = key_of(name);
  const reconcile_RangeStatus *status = ranges.data;
  while (ends_by(&status->range, &key)) status++;
  bool answer = status->is_settled;
  reconcile_drop_RangeStatusList(&ranges);
  return answer;
}

static void save_and_resume(Run *run) {
  reconcile_U8List saved = reconcile_Comparison_save(&run->comparison);
  reconcile_drop_Comparison(&run->comparison);
  reconcile_ComparisonOrBadCheckpoint resumed = reconcile_Comparison_resume((reconcile_Bytes){saved.data, saved.size});
  expect(run, resumed.kind == reconcile_ComparisonOrBadCheckpoint_ok, "a checkpoint can be resumed");
  run->comparison = resumed.ok;
  reconcile_drop_U8List(&saved);
}

// Returns the reply to the current batch, once its side has made any writes.
static reconcile_Reply next_reply(Run *run) {
  reconcile_BatchOrNone batch = reconcile_Comparison_next_batch(&run->comparison);
  expect(run, batch.is_some, "there's a batch");
  reconcile_Side side = batch.value.side;
  Store *store = &run->stores[side];
  if (run->writer) run->writer(store, side, run->replies[side]);
  expect(run, ++run->replies[side] < MOST_REPLIES, "it ends");

  reconcile_Reply reply = store_reply(store, &batch.value);
  if (batch.value.version.is_some && !run->sends_no_journals) reply.journal = store_journal(store, batch.value.version.value);
  reconcile_drop_BatchOrNone(&batch);
  return reply;
}

static void give(Run *run, reconcile_Reply reply) {
  reconcile_RangeStatusList before = reconcile_Comparison_ranges(&run->comparison);
  reconcile_ProgressOrRejection outcome = reconcile_Comparison_accept(&run->comparison, &reply);
  expect(run, outcome.kind == reconcile_ProgressOrRejection_ok, "a true reply is taken");
  if (run->resumes) save_and_resume(run);
  if (outcome.ok == reconcile_Progress_restarted) run->restarts++;
  else expect_still_settled(run, &before);
  reconcile_drop_RangeStatusList(&before);
  reply_free(&reply);
}

static void expect_refused(Run *run, const reconcile_Reply *reply, int reason) {
  reconcile_U8List before = reconcile_Comparison_save(&run->comparison);
  reconcile_ProgressOrRejection outcome = reconcile_Comparison_accept(&run->comparison, reply);
  reconcile_U8List after = reconcile_Comparison_save(&run->comparison);
  expect(run, outcome.kind == reconcile_ProgressOrRejection_failed && outcome.failed.kind == reason, "the reply is refused");
  expect(run, compare_keys(&before, &after) == 0, "a refusal changes nothing");
  reconcile_drop_U8List(&before);
  reconcile_drop_U8List(&after);
}

// Returns how many seconds it took.
static double hand_in_journal(Run *run, reconcile_Side side, uint64_t since) {
  reconcile_JournalOrNone journal = store_journal(&run->stores[side], since);
  clock_t start = clock();
  reconcile_ProgressOrRejection outcome = reconcile_Comparison_accept_journal(&run->comparison, side, &journal.value);
  double seconds = (double)(clock() - start) / CLOCKS_PER_SEC;
  expect(run, outcome.kind == reconcile_ProgressOrRejection_ok && outcome.ok == reconcile_Progress_advanced, "the journal is followed");
  journal_free(&journal);
  return seconds;
}

// Returns the side that the next batch is for, or -1 if there's none.
static int next_side(const Run *run) {
  reconcile_BatchOrNone batch = reconcile_Comparison_next_batch(&run->comparison);
  int side = batch.is_some ? batch.value.side : -1;
  reconcile_drop_BatchOrNone(&batch);
  return side;
}

static void run_to_second_trip(Run *run) {
  while (run->replies[SHORE] == 0 || next_side(run) != SHORE) give(run, next_reply(run));
}

static void run_to_end(Run *run) {
  while (next_side(run) != -1) give(run, next_reply(run));
}

// Expects the report to be a full comparison of the stores as they now are, and returns its size.
static size_t expect_full_comparison(const Run *run) {
  const Store *ship = &run->stores[SHIP], *shore = &run->stores[SHORE];
  reconcile_ReportOrNone report = reconcile_Comparison_report(&run->comparison);
  expect(run, report.is_some && report.value.ship_version == ship->version && report.value.shore_version == shore->version,
         "the report is of the latest versions");

  const reconcile_DifferenceList *found = &report.value.differences;
  size_t count = 0;
  for (size_t i = 0, j = 0; i < ship->size || j < shore->size;) {
    const reconcile_Entry *ours = ship->entries + i, *theirs = shore->entries + j;
    int order = i == ship->size ? 1 : j == shore->size ? -1 : compare_keys(&ours->key, &theirs->key);
    i += order <= 0;
    j += order >= 0;
    if (order == 0 && !memcmp(&ours->fingerprint, &theirs->fingerprint, sizeof ours->fingerprint)) continue;

    reconcile_Kind kind = order < 0 ? reconcile_Kind_extra : order > 0 ? reconcile_Kind_missing : reconcile_Kind_changed;
    expect(run, count < found->size && found->data[count].kind == kind
                  && compare_keys(&found->data[count].key, order < 0 ? &ours->key : &theirs->key) == 0,
           "every difference is reported");
    count++;
  }
  expect(run, count == found->size, "nothing else is reported");
  reconcile_drop_ReportOrNone(&report);
  return count;
}

// Finishes the run, checks it and frees it. Returns how many keys differ.
static size_t finish(Run *run, int most_round_trips, int restarts) {
  run_to_end(run);
  size_t count = expect_full_comparison(run);
  printf("%-48s %3d round trips, %6zu keys differ\n", run->name, run->replies[SHORE], count);
  expect(run, run->replies[SHORE] <= most_round_trips, "it keeps to its round trips");
  expect(run, run->restarts == restarts, "it restarts as often as it should");

  reconcile_drop_Comparison(&run->comparison);
  store_free(&run->stores[SHIP]);
  store_free(&run->stores[SHORE]);
  return count;
}

// This leaves item-100007 changed, and item-250001 extra.
static void make_three_writes(Store *shore) {
  store_write(shore, "item-100007", "sold out");
  store_write(shore, "item-250000", "in stock");
  store_write(shore, "item-250001", NULL);
  store_commit(shore);
}

static void test_one_journal_with_a_reply(void) {
  Run run = begin("a reply carries a journal", END, 250000, NULL);
  run_to_second_trip(&run);
  expect(&run, is_settled(&run, "item-100007") && !is_settled(&run, "item-250000"), "only one of the keys is settled");
  make_three_writes(&run.stores[SHORE]);

  reconcile_Reply reply = next_reply(&run), too_far = reply, short_of_an_answer = reply;
  too_far.journal.value.to_version = 3;
  short_of_an_answer.answers.size--;
  expect_refused(&run, &too_far, reconcile_Rejection_bad_journal);
  expect_refused(&run, &short_of_an_answer, reconcile_Rejection_wrong_answer_count);
  give(&run, reply);
  expect(&run, finish(&run, 3, 0) == 2 && run.replies[SHORE] == 3, "it finds two keys in three round trips");

  run = begin("the reply has no journal", END, 250000, NULL);
  run.sends_no_journals = true;
  run_to_second_trip(&run);
  make_three_writes(&run.stores[SHORE]);
  expect(&run, finish(&run, 5, 1) == 2, "two keys differ");
}

static void test_a_journal_while_a_batch_is_in_flight(void) {
  Run run = begin("the ship writes while a batch is in flight", END, 250000, NULL);
  run_to_second_trip(&run);
  reconcile_Reply in_flight = next_reply(&run);
  store_write(&run.stores[SHIP], "item-250000", "sold out");
  store_commit(&run.stores[SHIP]);
  hand_in_journal(&run, SHIP, 1);
  give(&run, in_flight);
  expect(&run, finish(&run, 2, 0) == 0, "no keys differ");

  run = begin("the shore writes while a batch is in flight", END, 250000, NULL);
  run_to_second_trip(&run);
  in_flight = next_reply(&run);
  make_three_writes(&run.stores[SHORE]);
  hand_in_journal(&run, SHORE, 1);
  expect_refused(&run, &in_flight, reconcile_Rejection_stale);
  reply_free(&in_flight);
  expect(&run, finish(&run, 4, 0) == 2, "two keys differ");
}

static const char *drawn_key(const Store *store) {
  static char key[64];
  const reconcile_U8List *drawn = &store->entries[(size_t)random() % store->size].key;
  snprintf(key, sizeof key, "%.*s", (int)drawn->size, (const char *)drawn->data);
  return key;
}

static void write_everywhere(Store *store, reconcile_Side side, int replies) {
  if (replies == 0) return;
  char value[32], key[96];
  snprintf(value, sizeof value, "write %d on side %d", replies, side);
  store_write(store, "item-150500", value);
  for (int i = 0; i < 5; i++) {
    store_write(store, drawn_key(store), value);
    snprintf(key, sizeof key, "%s-%d", drawn_key(store), replies);
    store_write(store, key, value);
    store_write(store, drawn_key(store), NULL);
  }
  store_commit(store);
}

static void test_writes_before_every_reply(void) {
  Run run = begin("200 keys differ, and nothing is written", 1000, 500, NULL);
  expect(&run, finish(&run, 6, 0) == 200 && run.replies[SHORE] == 6, "it finds them in six round trips");

  for (unsigned seed = 1; seed <= 8; seed++) {
    srandom(seed);
    bool resumes = seed % 2 == 0;
    run = begin(resumes ? "both sides keep writing, with resumes" : "both sides keep writing", 1000, 500, write_everywhere);
    run.resumes = resumes;
    finish(&run, 10, 0);
  }
}

static void append(Store *store, int replies) {
  if (replies == 0) return;
  for (long i = 0; i < 20; i++) store_write(store, item(END + (replies - 1) * 20 + i), "in stock");
  store_commit(store);
}

static void append_ashore(Store *store, reconcile_Side side, int replies) {
  if (side == SHORE) append(store, replies);
}

static void append_on_ship(Store *store, reconcile_Side side, int replies) {
  if (side == SHIP) append(store, replies);
}

static void test_keys_added_after_the_last(void) {
  Run run = begin("the shore keeps adding keys", END, END - 1, append_ashore);
  size_t count = finish(&run, 6, 0);
  expect(&run, count == 1 + 20 * (size_t)(run.replies[SHORE] - 1), "each added key is reported");

  run = begin("the ship keeps adding keys", END, END - 1, append_on_ship);
  count = finish(&run, 6, 0);
  expect(&run, count == 1 + 20 * (size_t)(run.replies[SHIP] - 1), "each added key is reported");
}

static void test_checking_repairs(void) {
  Run run = begin("the ship repairs all but one of 20,000 keys", 10, 0, NULL);
  run_to_end(&run);
  expect(&run, expect_full_comparison(&run) == 20000, "20,000 keys differ");
  for (long number = FIRST + 10; number < END; number += 10) store_write(&run.stores[SHIP], item(number), "sold out");
  store_commit(&run.stores[SHIP]);

  expect(&run, hand_in_journal(&run, SHIP, 1) < 1, "the journal takes under a second");
  expect(&run, next_side(&run) == -1, "there's no batch");
  expect(&run, finish(&run, run.replies[SHORE], 0) == 1, "one key differs");
}

static void test_a_journal_of_several_versions(void) {
  Run run = begin("a journal spans three versions", END, 250000, NULL);
  run_to_second_trip(&run);
  const char *const values[] = {NULL, "sold out", "in stock"};
  for (int i = 0; i < 3; i++) {
    store_write(&run.stores[SHORE], "item-250000", values[i]);
    store_write(&run.stores[SHORE], "item-100007", values[i]);
    store_write(&run.stores[SHORE], "towel", values[2 - i]);
    store_commit(&run.stores[SHORE]);
  }
  expect(&run, finish(&run, 2, 0) == 0, "no keys differ");
}

int main(void) {
  test_one_journal_with_a_reply();
  test_a_journal_while_a_batch_is_in_flight();
  test_writes_before_every_reply();
  test_keys_added_after_the_last();
  test_checking_repairs();
  test_a_journal_of_several_versions();
}
