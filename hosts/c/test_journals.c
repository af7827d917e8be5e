// Compares large catalogs through the C interface, while they're being written.
#include <stdio.h>
#include <stdlib.h>

#include "test_run.h"

// Finishes the run, and returns how many keys differ.
static size_t finish_within(Run *run, int round_trips) {
  size_t count = finish(run);
  expect_at_most(run->replies[SHORE], round_trips, "round trips");
  return count;
}

// This leaves item-100007 changed, and item-250001 extra.
static void make_three_writes(Store *shore) {
  store_write(shore, "item-100007", "sold out");
  store_write(shore, "item-250000", "in stock");
  store_write(shore, "item-250001", NULL);
  store_commit(shore);
}

static void test_one_journal_with_a_reply(void) {
  name_test("a reply carries a journal");
  Run run = start_items(dish, END, one_sold_out);
  run_to_second_trip(&run);
  expect(is_settled(&run, "item-100007") && !is_settled(&run, "item-250000"), "only one of the keys is settled");
  make_three_writes(&run.stores[SHORE]);

  reconcile_Reply reply = next_reply(&run), too_far = reply, short_of_an_answer = reply;
  too_far.journal.value.to_version++;
  short_of_an_answer.answers.size--;
  expect_refused(&run, &too_far, reconcile_Rejection_bad_journal);
  expect_refused(&run, &short_of_an_answer, reconcile_Rejection_wrong_answer_count);
  give(&run, reply);
  expect(finish_within(&run, 3) == 2 && run.replies[SHORE] == 3, "it finds two keys in three round trips");

  name_test("the reply has no journal");
  run = start_items(dish, END, one_sold_out);
  run.sends_no_journals = true;
  run.expected_restarts = 1;
  run_to_second_trip(&run);
  make_three_writes(&run.stores[SHORE]);
  expect(finish_within(&run, 5) == 2, "two keys differ");
}

static void test_a_journal_while_a_batch_is_in_flight(void) {
  name_test("the ship writes while a batch is in flight");
  Run run = start_items(dish, END, one_sold_out);
  run_to_second_trip(&run);
  reconcile_Reply in_flight = next_reply(&run);
  uint64_t held = run.stores[SHIP].version;
  store_write(&run.stores[SHIP], "item-250000", "sold out");
  store_commit(&run.stores[SHIP]);
  hand_in_journal(&run, SHIP, held);
  give(&run, in_flight);
  expect(finish_within(&run, 2) == 0, "no keys differ");

  name_test("the shore writes while a batch is in flight");
  run = start_items(dish, END, one_sold_out);
  run_to_second_trip(&run);
  in_flight = next_reply(&run);
  held = run.stores[SHORE].version;
  make_three_writes(&run.stores[SHORE]);
  hand_in_journal(&run, SHORE, held);
  expect_refused(&run, &in_flight, reconcile_Rejection_stale);
  reply_free(&in_flight);
  expect(finish_within(&run, 4) == 2, "two keys differ");
}

static void test_a_journal_during_every_round_trip(void) {
  name_test("a shore's journal comes by itself during every round trip");
  Run run = start_items(dish, END, one_sold_out);
  run_to_second_trip(&run);
  reconcile_RangeStatusList ranges = reconcile_Comparison_ranges(&run.comparison);
  for (int trip = 0; trip < 10; trip++) {
    reconcile_Reply in_flight = next_reply(&run);

    // The sample store has no empty journals, so this stands in for one that numbers its commits.
    Store *shore = &run.stores[SHORE];
    reconcile_Journal empty = {.from_version = shore->version, .to_version = shore->version + 1};
    shore->version = empty.to_version;
    reconcile_ProgressOrRejection outcome = reconcile_Comparison_accept_journal(&run.comparison, SHORE, &empty);
    expect(outcome.kind == reconcile_ProgressOrRejection_ok && outcome.ok == reconcile_Progress_advanced, "the journal is followed");

    expect_refused(&run, &in_flight, reconcile_Rejection_stale);
    expect_same_ranges(&run, &ranges);
    reply_free(&in_flight);
  }
  reconcile_drop_RangeStatusList(&ranges);

  int trips = run.replies[SHORE];
  finish_with_one_sold_out(&run);
  expect(run.replies[SHORE] == trips + 2, "it then takes 2 round trips");
}

static void test_a_journal_that_leaves_nothing_to_cut_at(void) {
  name_test("the ship deletes all but one key while it's asked where to cut");
  Run run = start_items(dish, END, one_sold_out);
  give(&run, next_reply(&run));
  expect(next_side(&run) == SHIP && step_of(current_batch(&run)->requests.data) == 4082, "the ship is asked for every 4,082nd entry");

  // The store is quickest to delete from its end.
  for (long number = END - 1; number >= FIRST; number--) {
    if (number != one_sold_out.number) store_write(&run.stores[SHIP], item(number), NULL);
  }
  store_commit(&run.stores[SHIP]);
  give(&run, next_reply(&run));

  const reconcile_Batch *batch = current_batch(&run);
  const reconcile_Request *only = batch->requests.data;
  expect(batch->side == SHORE && batch->requests.size == 1 && only->question.kind == reconcile_Question_fingerprint
           && only->range.start.size == 0 && !only->range.end.is_some,
         "the shore is asked for one fingerprint, of the whole key space");

  run_to_end(&run);
  expect(reports(&run.comparison, reconcile_Kind_changed, "item-250000"), "item-250000 is changed");
  expect(finish(&run) == 200000 && run.replies[SHORE] == 24, "it finds 200,000 keys in 24 round trips");
}

static const char *drawn_key(const Store *store) {
  static char key[64];
  const reconcile_U8List *drawn = &store->entries[(size_t)random() % store->size].key;
  snprintf(key, sizeof key, "%.*s", (int)drawn->size, (const char *)drawn->data);
  return key;
}

static void write_everywhere(Store *store, reconcile_Side side, int replies) {
  if (replies == 0) return;
  char value[32], key[96];
  snprintf(value, sizeof value, "write %d on side %d", replies, side);
  store_write(store, "item-150500", value);
  for (int i = 0; i < 5; i++) {
    store_write(store, drawn_key(store), value);
    snprintf(key, sizeof key, "%s-%d", drawn_key(store), replies);
    store_write(store, key, value);
    store_write(store, drawn_key(store), NULL);
  }
  store_commit(store);
}

static void test_writes_before_every_reply(void) {
  name_test("200 keys differ, and nothing is written");
  Run run = start_items(dish, END, two_hundred_sold_out);
  expect(finish_within(&run, 6) == 200 && run.replies[SHORE] == 6, "it finds them in six round trips");

  for (unsigned seed = 1; seed <= 8; seed++) {
    srandom(seed);
    bool resumes = seed % 2 == 0;
    name_test(resumes ? "both sides keep writing, with resumes" : "both sides keep writing");
    run = start_items(dish, END, two_hundred_sold_out);
    run.writer = write_everywhere;
    run.resumes = resumes;
    finish_within(&run, 10);
  }
}

static void append(Store *store, int replies) {
  if (replies == 0) return;
  for (long i = 0; i < 20; i++) store_write(store, item(END + (replies - 1) * 20 + i), "in stock");
  store_commit(store);
}

static void append_ashore(Store *store, reconcile_Side side, int replies) {
  if (side == SHORE) append(store, replies);
}

static void append_on_ship(Store *store, reconcile_Side side, int replies) {
  if (side == SHIP) append(store, replies);
}

static void test_keys_added_after_the_last(void) {
  name_test("the shore keeps adding keys");
  Run run = start_items(dish, END, (SoldOut){.number = END - 1});
  run.writer = append_ashore;
  size_t count = finish_within(&run, 6);
  expect(count == 1 + 20 * (size_t)(run.replies[SHORE] - 1), "each added key is reported");

  name_test("the ship keeps adding keys");
  run = start_items(dish, END, (SoldOut){.number = END - 1});
  run.writer = append_on_ship;
  count = finish_within(&run, 6);
  expect(count == 1 + 20 * (size_t)(run.replies[SHIP] - 1), "each added key is reported");
}

static void test_checking_repairs(void) {
  name_test("the ship repairs all but one of 20,000 keys");
  Run run = start_items(dish, END, (SoldOut){.number = FIRST, .period = 10});
  run_to_end(&run);
  expect(expect_full_comparison(&run) == 20000, "20,000 keys differ");
  uint64_t held = run.stores[SHIP].version;
  for (long number = FIRST + 10; number < END; number += 10) store_write(&run.stores[SHIP], item(number), "sold out");
  store_commit(&run.stores[SHIP]);

  expect(hand_in_journal(&run, SHIP, held) < 1, "the journal takes under a second");
  expect(next_side(&run) == FINISHED, "there's no batch");
  expect(finish_within(&run, run.replies[SHORE]) == 1, "one key differs");
}

static void test_a_journal_of_several_versions(void) {
  name_test("a journal spans three versions");
  Run run = start_items(dish, END, one_sold_out);
  run_to_second_trip(&run);
  const char *const values[] = {NULL, "sold out", "in stock"};
  for (int i = 0; i < 3; i++) {
    store_write(&run.stores[SHORE], "item-250000", values[i]);
    store_write(&run.stores[SHORE], "item-100007", values[i]);
    store_write(&run.stores[SHORE], "towel", values[2 - i]);
    store_commit(&run.stores[SHORE]);
  }
  expect(finish_within(&run, 2) == 0, "no keys differ");
}

int main(void) {
  test_one_journal_with_a_reply();
  test_a_journal_while_a_batch_is_in_flight();
  test_a_journal_during_every_round_trip();
  test_a_journal_that_leaves_nothing_to_cut_at();
  test_writes_before_every_reply();
  test_keys_added_after_the_last();
  test_checking_repairs();
  test_a_journal_of_several_versions();
}
