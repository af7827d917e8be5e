// Changes the batch size during large comparisons, through the C interface.
#include <stdio.h>
#include <stdlib.h>
#include <string.h>

#include "daemon.h"

enum { FIRST = 100000, END = 300000, DISH_BYTES = 262144, FALLBACK_BYTES = 1960 };

// The shore has the items from FIRST up to `end`. Those whose numbers leave the remainder differ.
typedef struct { long end, divisor, remainder; reconcile_Kind kind; } Catalogs;

static const Catalogs one_changed = {END, END, 250000, reconcile_Kind_changed};
static const Catalogs many_changed = {END, 1000, 500, reconcile_Kind_changed};
static const Catalogs empty_ship = {FIRST + 1000, 1, 0, reconcile_Kind_missing};
static const Catalogs few_and_same = {FIRST + 500, END, 0, reconcile_Kind_changed};

typedef struct {
  const char *name;
  Catalogs catalogs;
  Store ship, shore;
  reconcile_Comparison comparison;
  reconcile_BatchOrNone batch;  // The current one.
  int round_trips;
} Run;

static void expect(const Run *run, bool is_true, const char *what) {
  if (is_true) return;
  printf("FAILED: %s: %s\n", run->name, what);
  exit(1);
}

static const char *item(long number) {
  static char key[32];
  snprintf(key, sizeof key, "item-%ld", number);
  return key;
}

static Run begin(const char *name, Catalogs catalogs, uint32_t batch_bytes) {
  Run run = {.name = name, .catalogs = catalogs};
  for (long number = FIRST; number < catalogs.end; number++) {
    bool differs = number % catalogs.divisor == catalogs.remainder;
    if (!differs || catalogs.kind != reconcile_Kind_missing) store_add(&run.ship, item(number), "in stock");
    store_add(&run.shore, item(number), differs ? "sold out" : "in stock");
  }
  expect(&run, store_seal(&run.ship) && store_seal(&run.shore), "the keys are distinct");

  reconcile_Link link = {.round_trip_ms = 700, .bytes_per_second = 32000};
  reconcile_Sizes sizes = message_sizes;
  sizes.batch_bytes = batch_bytes;
  reconcile_Comparison_new(&link, &sizes, new_nonce(), &run.comparison);
  run.batch = reconcile_Comparison_next_batch(&run.comparison);
  return run;
}

static void fetch_batch(Run *run) {
  reconcile_drop_BatchOrNone(&run->batch);
  run->batch = reconcile_Comparison_next_batch(&run->comparison);
}

static bool is_for_shore(const Run *run) { return run->batch.is_some && run->batch.value.side == reconcile_Side_shore; }

static bool is_same_range(const reconcile_KeyRange *a, const reconcile_KeyRange *b) {
  return compare_keys(&a->start, &b->start) == 0 && a->end.is_some == b->end.is_some
    && (!a->end.is_some || compare_keys(&a->end.value, &b->end.value) == 0);
}

static void set_size(Run *run, uint32_t batch_bytes) {
  reconcile_RangeStatusList before = reconcile_Comparison_ranges(&run->comparison);
  reconcile_Comparison_set_batch_bytes(&run->comparison, batch_bytes);
  reconcile_RangeStatusList after = reconcile_Comparison_ranges(&run->comparison);
  expect(run, after.size == before.size, "there are as many ranges as there were");
  for (size_t i = 0; i < after.size; i++) {
    expect(run, is_same_range(&after.data[i].range, &before.data[i].range) && after.data[i].is_settled == before.data[i].is_settled,
           "the ranges are as they were");
  }
  reconcile_drop_RangeStatusList(&before);
  reconcile_drop_RangeStatusList(&after);
  fetch_batch(run);
}

static void save_and_resume(Run *run) {
  reconcile_U8List saved = reconcile_Comparison_save(&run->comparison);
  reconcile_drop_Comparison(&run->comparison);
  reconcile_ComparisonOrBadCheckpoint resumed = reconcile_Comparison_resume((reconcile_Bytes){saved.data, saved.size});
  expect(run, resumed.kind == reconcile_ComparisonOrBadCheckpoint_ok, "a checkpoint can be resumed");
  run->comparison = resumed.ok;
  reconcile_drop_U8List(&saved);
  fetch_batch(run);
}

static reconcile_Reply next_reply(const Run *run) {
  expect(run, run->batch.is_some, "there's a batch");
  return store_reply(is_for_shore(run) ? &run->shore : &run->ship, &run->batch.value);
}

static void give(Run *run, reconcile_Reply reply) {
  reconcile_ProgressOrRejection outcome = reconcile_Comparison_accept(&run->comparison, &reply);
  expect(run, outcome.kind == reconcile_ProgressOrRejection_ok && outcome.ok == reconcile_Progress_advanced,
         "the reply is taken, with no restart");
  run->round_trips += is_for_shore(run);
  reply_free(&reply);
  fetch_batch(run);
}

// Answers the ship's batches, and returns whether there's then one for the shore.
static bool reach_shore(Run *run) {
  while (run->batch.is_some && !is_for_shore(run)) give(run, next_reply(run));
  return run->batch.is_some;
}

// Returns the request's limit, or 0 if it has none.
static long limit_of(const reconcile_Request *request) {
  const reconcile_Question *question = &request->question;
  return question->kind == reconcile_Question_entries && question->entries.limit.is_some ? question->entries.limit.value : 0;
}

// Returns whether the current batch's requests are the first of these.
static bool asks_start_of(const Run *run, const reconcile_RequestList *others) {
  const reconcile_RequestList *requests = &run->batch.value.requests;
  if (requests->size > others->size) return false;
  for (size_t i = 0; i < requests->size; i++) {
    const reconcile_Request *a = &requests->data[i], *b = &others->data[i];
    if (!is_same_range(&a->range, &b->range) || a->question.kind != b->question.kind || limit_of(a) != limit_of(b)) return false;
    if (a->question.kind == reconcile_Question_entries && a->question.entries.step != b->question.entries.step) return false;
  }
  return true;
}

static bool asks_fingerprints(const Run *run, size_t count) {
  if (!is_for_shore(run) || run->batch.value.requests.size != count) return false;
  for (size_t i = 0; i < count; i++) {
    if (run->batch.value.requests.data[i].question.kind != reconcile_Question_fingerprint) return false;
  }
  return true;
}

static bool asks_page(const Run *run, long limit) {
  return is_for_shore(run) && run->batch.value.requests.size == 1 && limit_of(run->batch.value.requests.data) == limit;
}

static long bytes_asked(const Run *run) {
  long bytes = 0;
  for (size_t i = 0; i < run->batch.value.requests.size; i++) {
    long limit = limit_of(&run->batch.value.requests.data[i]);
    bytes += limit ? limit * message_sizes.entry_bytes : message_sizes.fingerprint_bytes;
  }
  return bytes;
}

static void expect_report(const Run *run) {
  reconcile_ReportOrNone report = reconcile_Comparison_report(&run->comparison);
  expect(run, report.is_some && report.value.ship_version == run->ship.version && report.value.shore_version == run->shore.version,
         "there's a report of both versions");

  const reconcile_DifferenceList *found = &report.value.differences;
  size_t count = 0;
  for (long number = FIRST; number < run->catalogs.end; number++) {
    if (number % run->catalogs.divisor != run->catalogs.remainder) continue;
    const char *name = item(number);
    reconcile_U8List key = {(uint8_t *)name, strlen(name), 0};
    expect(run, count < found->size && found->data[count].kind == run->catalogs.kind && compare_keys(&found->data[count].key, &key) == 0,
           "every difference is reported");
    count++;
  }
  expect(run, count == found->size, "nothing else is reported");
  reconcile_drop_ReportOrNone(&report);
}

// Finishes the run, checks its report and frees it. Returns how many round trips it took.
static int finish(Run *run) {
  while (run->batch.is_some) give(run, next_reply(run));
  expect_report(run);
  printf("%-48s %4d round trips\n", run->name, run->round_trips);

  reconcile_drop_Comparison(&run->comparison);
  store_free(&run->ship);
  store_free(&run->shore);
  return run->round_trips;
}

static void test_shrinking_at_the_start(void) {
  Run run = begin("it shrinks before any reply", many_changed, DISH_BYTES);
  Run small = begin("it begins small", many_changed, FALLBACK_BYTES);
  set_size(&run, FALLBACK_BYTES);
  while (small.batch.is_some) {
    expect(&run, run.batch.is_some && run.batch.value.side == small.batch.value.side
                   && run.batch.value.requests.size == small.batch.value.requests.size && asks_start_of(&run, &small.batch.value.requests),
           "each batch has the requests of a comparison that began small");
    give(&run, next_reply(&run));
    give(&small, next_reply(&small));
  }
  expect(&run, finish(&run) == 129 && finish(&small) == 129, "it takes 129 round trips");
}

static void test_shrinking_partway(void) {
  Run run = begin("it shrinks at the fourth batch", many_changed, DISH_BYTES);
  while (reach_shore(&run) && run.round_trips < 3) give(&run, next_reply(&run));
  expect(&run, asks_fingerprints(&run, 1146), "the fourth batch asks for 1,146 fingerprints");

  reconcile_BatchOrNone lost = reconcile_Comparison_next_batch(&run.comparison);
  set_size(&run, FALLBACK_BYTES);
  expect(&run, asks_fingerprints(&run, 40) && asks_start_of(&run, &lost.value.requests), "it then asks for the first 40");
  reconcile_drop_BatchOrNone(&lost);

  while (reach_shore(&run)) {
    expect(&run, bytes_asked(&run) <= FALLBACK_BYTES, "each later batch keeps to the size");
    give(&run, next_reply(&run));
  }
  finish(&run);
}

static void test_growing(void) {
  Run run = begin("it grows while the ship has a batch", empty_ship, FALLBACK_BYTES);
  expect(&run, reach_shore(&run) && asks_page(&run, 67), "the first page is of 67");
  give(&run, next_reply(&run));

  uint64_t id = run.batch.value.id;
  set_size(&run, DISH_BYTES);
  expect(&run, run.batch.is_some && !is_for_shore(&run) && run.batch.value.id == id, "the ship's batch is the same");
  expect(&run, reach_shore(&run) && asks_page(&run, 9039), "the next page is of 9,039");
  expect(&run, finish(&run) == 2, "it takes 2 round trips");

  run = begin("it doesn't grow", empty_ship, FALLBACK_BYTES);
  expect(&run, finish(&run) == 16, "it takes 16 round trips");
}

static void test_a_reply_on_its_way(bool resumes) {
  Run run = begin(resumes ? "a reply is on its way, with a resume" : "a reply is on its way", one_changed, DISH_BYTES);
  expect(&run, reach_shore(&run) && asks_fingerprints(&run, 49), "the first batch asks for 49 fingerprints");
  reconcile_Reply in_flight = next_reply(&run);
  set_size(&run, 480);
  expect(&run, asks_fingerprints(&run, 10), "it then asks for 10");
  set_size(&run, 960);

  uint64_t id = run.batch.value.id;
  if (resumes) save_and_resume(&run);
  expect(&run, asks_fingerprints(&run, 20) && run.batch.value.id == id, "it then asks for 20");

  give(&run, in_flight);
  set_size(&run, DISH_BYTES);
  expect(&run, finish(&run) == 3, "it takes 3 round trips");
}

static void test_many_changes(void) {
  Run run = begin("it changes 100,000 times before a reply comes", empty_ship, FALLBACK_BYTES);
  reach_shore(&run);
  reconcile_Reply in_flight = next_reply(&run);
  for (uint32_t limit = 1000; limit < 101000; limit++) {
    set_size(&run, limit * message_sizes.entry_bytes);
    expect(&run, asks_page(&run, limit), "each size gives another page");
  }
  save_and_resume(&run);
  give(&run, in_flight);
  expect(&run, finish(&run) == 2, "it takes 2 round trips");
}

static void test_the_least_size(void) {
  Run run = begin("it shrinks to one byte", empty_ship, DISH_BYTES);
  set_size(&run, 1);
  while (reach_shore(&run)) {
    expect(&run, asks_page(&run, 2), "each batch asks for a page of two");
    give(&run, next_reply(&run));
  }
  expect(&run, finish(&run) == 1000, "it takes 1,000 round trips");
}

static void test_changing_nothing(void) {
  Run run = begin("it stays the same, and shrinks after the end", one_changed, DISH_BYTES);
  reach_shore(&run);
  uint64_t id = run.batch.value.id;
  reconcile_U8List before = reconcile_Comparison_save(&run.comparison);
  set_size(&run, DISH_BYTES);
  reconcile_U8List after = reconcile_Comparison_save(&run.comparison);
  expect(&run, is_for_shore(&run) && run.batch.value.id == id && compare_keys(&before, &after) == 0, "the batch and the checkpoint are the same");
  reconcile_drop_U8List(&before);
  reconcile_drop_U8List(&after);

  while (run.batch.is_some) give(&run, next_reply(&run));
  expect_report(&run);
  set_size(&run, FALLBACK_BYTES);
  expect(&run, !run.batch.is_some, "there's still no batch");
  finish(&run);
}

static bool asks_ship_for_every_entry(const Run *run) {
  const reconcile_Question *question = &run->batch.value.requests.data[0].question;
  return !is_for_shore(run) && question->kind == reconcile_Question_entries && question->entries.step == 1;
}

static void test_a_short_listing_after_shrinking(void) {
  Run run = begin("it shrinks, and the ship's listing is short", few_and_same, DISH_BYTES);
  give(&run, next_reply(&run));
  set_size(&run, FALLBACK_BYTES);
  while (!asks_ship_for_every_entry(&run)) give(&run, next_reply(&run));

  // It loses item-100003, and its count is lowered to match.
  reconcile_Reply reply = next_reply(&run);
  reconcile_Listing *listing = &reply.answers.data[0].entries;
  memmove(listing->entries.data + 3, listing->entries.data + 4, (listing->entries.size - 4) * sizeof(reconcile_Entry));
  listing->entries.size--;
  listing->count--;
  give(&run, reply);
  finish(&run);
}

int main(void) {
  test_shrinking_at_the_start();
  test_shrinking_partway();
  test_growing();
  test_a_reply_on_its_way(false);
  test_a_reply_on_its_way(true);
  test_many_changes();
  test_the_least_size();
  test_changing_nothing();
  test_a_short_listing_after_shrinking();
}
