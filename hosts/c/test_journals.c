// Compares large catalogs through the C interface, while they're being written.
#include <stdio.h>
#include <stdlib.h>

#include "test_run.h"

// Begins with the large catalog on both sides. The shore has sold out of each key whose number leaves
// this remainder.
static Run begin(const char *name, long divisor, long remainder, Writer *writer) {
  Run run = {.name = name, .writer = writer};
  for (long number = FIRST; number < END; number++) {
    store_add(&run.stores[SHIP], item(number), "in stock");
    store_add(&run.stores[SHORE], item(number), number % divisor == remainder ? "sold out" : "in stock");
  }
  start(&run, dish);
  run.stores[SHIP].version = run.stores[SHORE].version = 1;
  return run;
}

static void expect_refused(Run *run, const reconcile_Reply *reply, int reason) {
  reconcile_U8List before = reconcile_Comparison_save(&run->comparison);
  reconcile_ProgressOrRejection outcome = reconcile_Comparison_accept(&run->comparison, reply);
  reconcile_U8List after = reconcile_Comparison_save(&run->comparison);
  expect(run, outcome.kind == reconcile_ProgressOrRejection_failed && outcome.failed.kind == reason, "the reply is refused");
  expect(run, compare_keys(&before, &after) == 0, "a refusal changes nothing");
  reconcile_drop_U8List(&before);
  reconcile_drop_U8List(&after);
}

// Finishes the run, checks it and frees it. Returns how many keys differ.
static size_t finish(Run *run, int most_round_trips, int restarts) {
  run_to_end(run);
  size_t count = expect_full_comparison(run);
  printf("%-48s %3d round trips, %6zu keys differ\n", run->name, run->replies[SHORE], count);
  expect(run, run->replies[SHORE] <= most_round_trips, "it keeps to its round trips");
  expect(run, run->restarts == restarts, "it restarts as often as it should");
  run_free(run);
  return count;
}

// This leaves item-100007 changed, and item-250001 extra.
static void make_three_writes(Store *shore) {
  store_write(shore, "item-100007", "sold out");
  store_write(shore, "item-250000", "in stock");
  store_write(shore, "item-250001", NULL);
  store_commit(shore);
}

static void test_one_journal_with_a_reply(void) {
  Run run = begin("a reply carries a journal", END, 250000, NULL);
  run_to_second_trip(&run);
  expect(&run, is_settled(&run, "item-100007") && !is_settled(&run, "item-250000"), "only one of the keys is settled");
  make_three_writes(&run.stores[SHORE]);

  reconcile_Reply reply = next_reply(&run), too_far = reply, short_of_an_answer = reply;
  too_far.journal.value.to_version = 3;
  short_of_an_answer.answers.size--;
  expect_refused(&run, &too_far, reconcile_Rejection_bad_journal);
  expect_refused(&run, &short_of_an_answer, reconcile_Rejection_wrong_answer_count);
  give(&run, reply);
  expect(&run, finish(&run, 3, 0) == 2 && run.replies[SHORE] == 3, "it finds two keys in three round trips");

  run = begin("the reply has no journal", END, 250000, NULL);
  run.sends_no_journals = true;
  run_to_second_trip(&run);
  make_three_writes(&run.stores[SHORE]);
  expect(&run, finish(&run, 5, 1) == 2, "two keys differ");
}

static void test_a_journal_while_a_batch_is_in_flight(void) {
  Run run = begin("the ship writes while a batch is in flight", END, 250000, NULL);
  run_to_second_trip(&run);
  reconcile_Reply in_flight = next_reply(&run);
  store_write(&run.stores[SHIP], "item-250000", "sold out");
  store_commit(&run.stores[SHIP]);
  hand_in_journal(&run, SHIP, 1);
  give(&run, in_flight);
  expect(&run, finish(&run, 2, 0) == 0, "no keys differ");

  run = begin("the shore writes while a batch is in flight", END, 250000, NULL);
  run_to_second_trip(&run);
  in_flight = next_reply(&run);
  make_three_writes(&run.stores[SHORE]);
  hand_in_journal(&run, SHORE, 1);
  expect_refused(&run, &in_flight, reconcile_Rejection_stale);
  reply_free(&in_flight);
  expect(&run, finish(&run, 4, 0) == 2, "two keys differ");
}

static const char *drawn_key(const Store *store) {
  static char key[64];
  const reconcile_U8List *drawn = &store->entries[(size_t)random() % store->size].key;
  snprintf(key, sizeof key, "%.*s", (int)drawn->size, (const char *)drawn->data);
  return key;
}

static void write_everywhere(Store *store, reconcile_Side side, int replies) {
  if (replies == 0) return;
  char value[32], key[96];
  snprintf(value, sizeof value, "write %d on side %d", replies, side);
  store_write(store, "item-150500", value);
  for (int i = 0; i < 5; i++) {
    store_write(store, drawn_key(store), value);
    snprintf(key, sizeof key, "%s-%d", drawn_key(store), replies);
    store_write(store, key, value);
    store_write(store, drawn_key(store), NULL);
  }
  store_commit(store);
}

static void test_writes_before_every_reply(void) {
  Run run = begin("200 keys differ, and nothing is written", 1000, 500, NULL);
  expect(&run, finish(&run, 6, 0) == 200 && run.replies[SHORE] == 6, "it finds them in six round trips");

  for (unsigned seed = 1; seed <= 8; seed++) {
    srandom(seed);
    bool resumes = seed % 2 == 0;
    run = begin(resumes ? "both sides keep writing, with resumes" : "both sides keep writing", 1000, 500, write_everywhere);
    run.resumes = resumes;
    finish(&run, 10, 0);
  }
}

static void append(Store *store, int replies) {
  if (replies == 0) return;
  for (long i = 0; i < 20; i++) store_write(store, item(END + (replies - 1) * 20 + i), "in stock");
  store_commit(store);
}

static void append_ashore(Store *store, reconcile_Side side, int replies) {
  if (side == SHORE) append(store, replies);
}

static void append_on_ship(Store *store, reconcile_Side side, int replies) {
  if (side == SHIP) append(store, replies);
}

static void test_keys_added_after_the_last(void) {
  Run run = begin("the shore keeps adding keys", END, END - 1, append_ashore);
  size_t count = finish(&run, 6, 0);
  expect(&run, count == 1 + 20 * (size_t)(run.replies[SHORE] - 1), "each added key is reported");

  run = begin("the ship keeps adding keys", END, END - 1, append_on_ship);
  count = finish(&run, 6, 0);
  expect(&run, count == 1 + 20 * (size_t)(run.replies[SHIP] - 1), "each added key is reported");
}

static void test_checking_repairs(void) {
  Run run = begin("the ship repairs all but one of 20,000 keys", 10, 0, NULL);
  run_to_end(&run);
  expect(&run, expect_full_comparison(&run) == 20000, "20,000 keys differ");
  for (long number = FIRST + 10; number < END; number += 10) store_write(&run.stores[SHIP], item(number), "sold out");
  store_commit(&run.stores[SHIP]);

  expect(&run, hand_in_journal(&run, SHIP, 1) < 1, "the journal takes under a second");
  expect(&run, next_side(&run) == -1, "there's no batch");
  expect(&run, finish(&run, run.replies[SHORE], 0) == 1, "one key differs");
}

static void test_a_journal_of_several_versions(void) {
  Run run = begin("a journal spans three versions", END, 250000, NULL);
  run_to_second_trip(&run);
  const char *const values[] = {NULL, "sold out", "in stock"};
  for (int i = 0; i < 3; i++) {
    store_write(&run.stores[SHORE], "item-250000", values[i]);
    store_write(&run.stores[SHORE], "item-100007", values[i]);
    store_write(&run.stores[SHORE], "towel", values[2 - i]);
    store_commit(&run.stores[SHORE]);
  }
  expect(&run, finish(&run, 2, 0) == 0, "no keys differ");
}

int main(void) {
  test_one_journal_with_a_reply();
  test_a_journal_while_a_batch_is_in_flight();
  test_writes_before_every_reply();
  test_keys_added_after_the_last();
  test_checking_repairs();
  test_a_journal_of_several_versions();
}
