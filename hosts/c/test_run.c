#include "test_run.h"

#include <stdio.h>
#include <stdlib.h>
#include <string.h>
#include <time.h>

// These are far more than any case needs, so one that never ends fails and doesn't hang.
enum { MOST_REPLIES = 1000, MOST_REPLIES_IF_LONG = 100000 };

static const char *test_name = "";

void name_test(const char *name) { test_name = name; }

void expect(bool is_true, const char *what) {
  if (is_true) return;
  printf("FAILED: %s: %s\n", test_name, what);
  exit(1);
}

void expect_at_most(double amount, double most, const char *of_what) {
  char what[200];
  snprintf(what, sizeof what, "at most %.0f %s, and not %.0f", most, of_what, amount);
  expect(amount <= most, what);
}

const char *item(long number) {
  static char key[32];
  snprintf(key, sizeof key, "item-%ld", number);
  return key;
}

reconcile_U8List key_of(const char *key) { return (reconcile_U8List){(uint8_t *)key, strlen(key), 0}; }

static bool ends_by(const reconcile_KeyRange *range, const reconcile_U8List *key) {
  return range->end.is_some && compare_keys(&range->end.value, key) <= 0;
}

bool range_has(const reconcile_KeyRange *range, const char *key) {
  reconcile_U8List bytes = key_of(key);
  return compare_keys(&range->start, &bytes) <= 0 && !ends_by(range, &bytes);
}

bool is_same_range(const reconcile_KeyRange *a, const reconcile_KeyRange *b) {
  return compare_keys(&a->start, &b->start) == 0 && a->end.is_some == b->end.is_some
    && (!a->end.is_some || compare_keys(&a->end.value, &b->end.value) == 0);
}

static bool is_sold_out(SoldOut sold_out, long number) {
  long after = number - sold_out.number;
  return after == 0 || (after > 0 && sold_out.period && after % sold_out.period == 0);
}

Store items(long end, SoldOut sold_out) {
  Store store = {0};
  for (long number = FIRST; number < end; number++) {
    store_add(&store, item(number), is_sold_out(sold_out, number) ? "sold out" : "in stock");
  }
  expect(store_seal(&store), "the keys are distinct");
  return store;
}

Store letters(const char *keys) {
  Store store = {0};
  for (; *keys; keys++) store_add(&store, (char[]){*keys, '\0'}, "in stock");
  expect(store_seal(&store), "the keys are distinct");
  return store;
}

Run start(Route route, Store ship, Store shore) {
  Run run = {.stores = {[reconcile_Side_ship] = ship, [reconcile_Side_shore] = shore}, .satellite = {.link = route.link}};
  reconcile_Sizes sizes = message_sizes;
  sizes.batch_bytes = route.batch_bytes;
  reconcile_Comparison_new(&route.link, &sizes, new_nonce(), &run.comparison);
  return run;
}

Run start_items(Route route, long end, SoldOut sold_out) {
  return start(route, items(end, none_sold_out), items(end, sold_out));
}

static void expect_still_settled(const Run *run, const reconcile_RangeStatusList *before) {
  reconcile_RangeStatusList after = reconcile_Comparison_ranges(&run->comparison);
  const reconcile_RangeStatus *new = after.data;
  for (const reconcile_RangeStatus *old = before->data; old < before->data + before->size; old++) {
    if (!old->is_settled) continue;
    while (ends_by(&new->range, &old->range.start)) new++;
    expect(new->is_settled && (!new->range.end.is_some || ends_by(&old->range, &new->range.end.value)),
           "no settled key becomes pending");
  }
  reconcile_drop_RangeStatusList(&after);
}

bool is_settled(const Run *run, const char *key) {
  reconcile_RangeStatusList ranges = reconcile_Comparison_ranges(&run->comparison);
  const reconcile_RangeStatus *status = ranges.data;
  while (!range_has(&status->range, key)) status++;
  bool answer = status->is_settled;
  reconcile_drop_RangeStatusList(&ranges);
  return answer;
}

void expect_same_ranges(const Run *run, const reconcile_RangeStatusList *before) {
  reconcile_RangeStatusList after = reconcile_Comparison_ranges(&run->comparison);
  expect(after.size == before->size, "there are as many ranges as there were");
  for (size_t i = 0; i < after.size; i++) {
    const reconcile_RangeStatus *old = &before->data[i], *new = &after.data[i];
    expect(is_same_range(&new->range, &old->range) && new->is_settled == old->is_settled, "the ranges are as they were");
  }
  reconcile_drop_RangeStatusList(&after);
}

void save_and_resume(Run *run) {
  reconcile_U8List saved = reconcile_Comparison_save(&run->comparison);
  reconcile_drop_Comparison(&run->comparison);
  reconcile_ComparisonOrBadCheckpoint resumed = reconcile_Comparison_resume((reconcile_Bytes){saved.data, saved.size});
  expect(resumed.kind == reconcile_ComparisonOrBadCheckpoint_ok, "a checkpoint can be resumed");
  run->comparison = resumed.ok;
  reconcile_drop_U8List(&saved);
}

static int compare_with_entry(const void *key, const void *entry) {
  return compare_keys(key, &((const reconcile_Entry *)entry)->key);
}

static long count_matches(const Store *ship, const reconcile_AnswerList *answers) {
  long count = 0;
  for (size_t i = 0; i < answers->size && ship->size; i++) {
    if (answers->data[i].kind != reconcile_Answer_entries) continue;
    const reconcile_EntryList *listed = &answers->data[i].entries.entries;
    for (const reconcile_Entry *theirs = listed->data; theirs < listed->data + listed->size; theirs++) {
      const reconcile_Entry *ours = bsearch(&theirs->key, ship->entries, ship->size, sizeof *ours, compare_with_entry);
      count += ours && !memcmp(&ours->fingerprint, &theirs->fingerprint, sizeof ours->fingerprint);
    }
  }
  return count;
}

const reconcile_Batch *current_batch(Run *run) {
  reconcile_drop_BatchOrNone(&run->batch);
  run->batch = reconcile_Comparison_next_batch(&run->comparison);
  expect(run->batch.is_some, "there's a batch");
  return &run->batch.value;
}

long step_of(const reconcile_Request *request) {
  return request->question.kind == reconcile_Question_entries ? request->question.entries.step : 0;
}

reconcile_Reply next_reply(Run *run) {
  const reconcile_Batch *batch = current_batch(run);
  reconcile_Side side = batch->side;
  Store *store = &run->stores[side];
  if (run->writer) run->writer(store, side, run->replies[side]);
  expect(++run->replies[side] < (run->is_long ? MOST_REPLIES_IF_LONG : MOST_REPLIES), "it ends");

  reconcile_Reply reply = store_reply(store, batch);
  if (batch->version.is_some && !run->sends_no_journals) reply.journal = store_journal(store, batch->version.value);
  if (side == SHORE) {
    satellite_carry(&run->satellite, batch, &reply);
    run->matches_listed += count_matches(&run->stores[SHIP], &reply.answers);
  }
  return reply;
}

void lose_entries(reconcile_Listing *listing, size_t from, size_t count) {
  reconcile_EntryList *entries = &listing->entries;
  size_t to = from + count < entries->size ? from + count : entries->size;
  memmove(entries->data + from, entries->data + to, (entries->size - to) * sizeof *entries->data);
  entries->size -= to - from;
}

void give(Run *run, reconcile_Reply reply) {
  reconcile_RangeStatusList before = reconcile_Comparison_ranges(&run->comparison);
  reconcile_ProgressOrRejection outcome = reconcile_Comparison_accept(&run->comparison, &reply);
  expect(outcome.kind == reconcile_ProgressOrRejection_ok, "the reply is taken");
  if (run->resumes) save_and_resume(run);
  if (outcome.ok == reconcile_Progress_restarted) run->satellite.restarts++;
  else expect_still_settled(run, &before);
  reconcile_drop_RangeStatusList(&before);
  reply_free(&reply);
}

reconcile_Rejection expect_refused(Run *run, const reconcile_Reply *reply, int reason) {
  reconcile_U8List before = reconcile_Comparison_save(&run->comparison);
  reconcile_ProgressOrRejection outcome = reconcile_Comparison_accept(&run->comparison, reply);
  reconcile_U8List after = reconcile_Comparison_save(&run->comparison);
  expect(outcome.kind == reconcile_ProgressOrRejection_failed && outcome.failed.kind == reason, "the reply is refused");
  expect(compare_keys(&before, &after) == 0, "a refusal changes nothing");
  reconcile_drop_U8List(&before);
  reconcile_drop_U8List(&after);
  return outcome.failed;
}

double hand_in_journal(Run *run, reconcile_Side side, uint64_t since) {
  reconcile_JournalOrNone journal = store_journal(&run->stores[side], since);
  clock_t began = clock();
  reconcile_ProgressOrRejection outcome = reconcile_Comparison_accept_journal(&run->comparison, side, &journal.value);
  double seconds = (double)(clock() - began) / CLOCKS_PER_SEC;
  expect(outcome.kind == reconcile_ProgressOrRejection_ok && outcome.ok == reconcile_Progress_advanced, "the journal is followed");
  journal_free(&journal);
  return seconds;
}

int next_side(const Run *run) {
  reconcile_BatchOrNone batch = reconcile_Comparison_next_batch(&run->comparison);
  int side = batch.is_some ? batch.value.side : FINISHED;
  reconcile_drop_BatchOrNone(&batch);
  return side;
}

bool run_to_shore(Run *run) {
  while (next_side(run) == SHIP) give(run, next_reply(run));
  return next_side(run) == SHORE;
}

void run_to_second_trip(Run *run) {
  while (run->replies[SHORE] == 0 || next_side(run) != SHORE) give(run, next_reply(run));
}

void run_to_end(Run *run) {
  while (next_side(run) != FINISHED) give(run, next_reply(run));
}

bool reports(const reconcile_Comparison *comparison, reconcile_Kind kind, const char *key) {
  reconcile_ReportOrNone report = reconcile_Comparison_report(comparison);
  reconcile_U8List bytes = key_of(key);
  bool is_named = false;
  for (size_t i = 0; report.is_some && i < report.value.differences.size; i++) {
    const reconcile_Difference *difference = &report.value.differences.data[i];
    is_named |= difference->kind == kind && compare_keys(&difference->key, &bytes) == 0;
  }
  reconcile_drop_ReportOrNone(&report);
  return is_named;
}

size_t expect_full_comparison(const Run *run) {
  const Store *ship = &run->stores[SHIP], *shore = &run->stores[SHORE];
  reconcile_ReportOrNone report = reconcile_Comparison_report(&run->comparison);
  expect(report.is_some && report.value.ship_version == ship->version && report.value.shore_version == shore->version,
         "the report is of the latest versions");

  const reconcile_DifferenceList *found = &report.value.differences;
  size_t count = 0;
  for (size_t i = 0, j = 0; i < ship->size || j < shore->size;) {
    const reconcile_Entry *ours = ship->entries + i, *theirs = shore->entries + j;
    int order = i == ship->size ? 1 : j == shore->size ? -1 : compare_keys(&ours->key, &theirs->key);
    i += order <= 0;
    j += order >= 0;
    if (order == 0 && !memcmp(&ours->fingerprint, &theirs->fingerprint, sizeof ours->fingerprint)) continue;

    reconcile_Kind kind = order < 0 ? reconcile_Kind_extra : order > 0 ? reconcile_Kind_missing : reconcile_Kind_changed;
    expect(count < found->size && found->data[count].kind == kind
                  && compare_keys(&found->data[count].key, order < 0 ? &ours->key : &theirs->key) == 0,
           "every difference is reported");
    count++;
  }
  expect(count == found->size, "nothing else is reported");
  reconcile_drop_ReportOrNone(&report);
  return count;
}

size_t finish(Run *run) {
  run_to_end(run);
  size_t count = expect_full_comparison(run);
  expect(run->satellite.restarts == run->expected_restarts, "it restarts as often as it should");
  reconcile_drop_BatchOrNone(&run->batch);
  reconcile_drop_Comparison(&run->comparison);
  store_free(&run->stores[SHIP]);
  store_free(&run->stores[SHORE]);
  return count;
}

void finish_with_one_sold_out(Run *run) {
  run_to_end(run);
  expect(reports(&run->comparison, reconcile_Kind_changed, "item-250000"), "item-250000 is changed");
  expect(finish(run) == 1, "no other key differs");
}
