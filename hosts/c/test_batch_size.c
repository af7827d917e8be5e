// Changes the batch size during large comparisons, through the C interface.
#include "test_run.h"

static Run start_empty_ship(Route route) { return start(route, letters(""), items(FIRST + 1000, none_sold_out)); }

// Only the size changes in these tests, so the small batches go over the dish too.
static Route dish_with_small_batches(void) { return (Route){dish.link, fallback.batch_bytes}; }

static void set_size(Run *run, uint32_t batch_bytes) {
  reconcile_RangeStatusList before = reconcile_Comparison_ranges(&run->comparison);
  reconcile_Comparison_set_batch_bytes(&run->comparison, batch_bytes);
  expect_same_ranges(run, &before);
  reconcile_drop_RangeStatusList(&before);
}

// Returns the request's limit, or 0 if it has none.
static long limit_of(const reconcile_Request *request) {
  const reconcile_Question *question = &request->question;
  return question->kind == reconcile_Question_entries && question->entries.limit.is_some ? question->entries.limit.value : 0;
}

static bool is_same_request(const reconcile_Request *a, const reconcile_Request *b) {
  return is_same_range(&a->range, &b->range) && a->question.kind == b->question.kind && limit_of(a) == limit_of(b)
    && step_of(a) == step_of(b);
}

// Returns whether the requests are the first of the others.
static bool are_start_of(const reconcile_RequestList *requests, const reconcile_RequestList *others) {
  if (requests->size > others->size) return false;
  for (size_t i = 0; i < requests->size; i++) {
    if (!is_same_request(&requests->data[i], &others->data[i])) return false;
  }
  return true;
}

static bool asks_fingerprints(Run *run, size_t count) {
  const reconcile_Batch *batch = current_batch(run);
  if (batch->side != SHORE || batch->requests.size != count) return false;
  for (size_t i = 0; i < count; i++) {
    if (batch->requests.data[i].question.kind != reconcile_Question_fingerprint) return false;
  }
  return true;
}

static bool asks_page(Run *run, long limit) {
  const reconcile_Batch *batch = current_batch(run);
  return batch->side == SHORE && batch->requests.size == 1 && limit_of(batch->requests.data) == limit;
}

static long bytes_asked(const reconcile_Batch *batch) {
  long bytes = 0;
  for (size_t i = 0; i < batch->requests.size; i++) {
    long limit = limit_of(&batch->requests.data[i]);
    bytes += limit ? limit * message_sizes.entry_bytes : message_sizes.fingerprint_bytes;
  }
  return bytes;
}

static void test_shrinking_at_the_start(void) {
  name_test("the size shrinks before any reply");
  Run run = start_items(dish, END, two_hundred_sold_out);
  Run small = start_items(dish_with_small_batches(), END, two_hundred_sold_out);
  set_size(&run, fallback.batch_bytes);
  while (next_side(&small) != FINISHED) {
    const reconcile_Batch *batch = current_batch(&run), *expected = current_batch(&small);
    expect(batch->side == expected->side && batch->requests.size == expected->requests.size
             && are_start_of(&batch->requests, &expected->requests),
           "each batch has the requests of a comparison that began small");
    give(&run, next_reply(&run));
    give(&small, next_reply(&small));
  }
  expect(finish(&run) == 200 && finish(&small) == 200, "200 keys differ");
  expect(run.replies[SHORE] == 129 && small.replies[SHORE] == 129, "it takes 129 round trips");
}

static void test_shrinking_partway(void) {
  name_test("the size shrinks at the fourth batch");
  Run run = start_items(dish, END, two_hundred_sold_out);
  while (run_to_shore(&run) && run.replies[SHORE] < 3) give(&run, next_reply(&run));
  expect(asks_fingerprints(&run, 1146), "the fourth batch asks for 1,146 fingerprints");

  reconcile_BatchOrNone lost = reconcile_Comparison_next_batch(&run.comparison);
  set_size(&run, fallback.batch_bytes);
  expect(asks_fingerprints(&run, 40) && are_start_of(&current_batch(&run)->requests, &lost.value.requests),
         "it then asks for the first 40");
  reconcile_drop_BatchOrNone(&lost);

  while (run_to_shore(&run)) {
    expect_at_most(bytes_asked(current_batch(&run)), fallback.batch_bytes, "bytes in each later batch");
    give(&run, next_reply(&run));
  }
  expect(finish(&run) == 200, "200 keys differ");
}

static void test_growing(void) {
  name_test("the size grows while the ship has a batch");
  Run run = start_empty_ship(dish_with_small_batches());
  expect(run_to_shore(&run) && asks_page(&run, 67), "the first page is of 67");
  give(&run, next_reply(&run));

  uint64_t id = current_batch(&run)->id;
  set_size(&run, dish.batch_bytes);
  expect(next_side(&run) == SHIP && current_batch(&run)->id == id, "the ship's batch is the same");
  expect(run_to_shore(&run) && asks_page(&run, 9039), "the next page is of 9,039");
  expect(finish(&run) == 1000 && run.replies[SHORE] == 2, "it finds 1,000 keys in 2 round trips");

  name_test("the size doesn't grow");
  run = start_empty_ship(dish_with_small_batches());
  expect(finish(&run) == 1000 && run.replies[SHORE] == 16, "it finds 1,000 keys in 16 round trips");
}

static void test_a_reply_on_its_way(bool resumes) {
  name_test(resumes ? "the size changes while a reply is on its way, with a resume" : "the size changes while a reply is on its way");
  Run run = start_items(dish, END, one_sold_out);
  expect(run_to_shore(&run) && asks_fingerprints(&run, 49), "the first batch asks for 49 fingerprints");
  reconcile_Reply in_flight = next_reply(&run);
  set_size(&run, 480);
  expect(asks_fingerprints(&run, 10), "it then asks for 10");
  set_size(&run, 960);

  uint64_t id = current_batch(&run)->id;
  if (resumes) save_and_resume(&run);
  expect(asks_fingerprints(&run, 20) && current_batch(&run)->id == id, "it then asks for 20");

  give(&run, in_flight);
  set_size(&run, dish.batch_bytes);
  finish_with_one_sold_out(&run);
  expect(run.replies[SHORE] == 3, "it takes 3 round trips");
}

static void test_many_changes(void) {
  name_test("the size changes 100,000 times before a reply comes");
  Run run = start_empty_ship(dish_with_small_batches());
  run_to_shore(&run);
  reconcile_Reply in_flight = next_reply(&run);
  for (uint32_t limit = 1000; limit < 101000; limit++) {
    set_size(&run, limit * message_sizes.entry_bytes);
    expect(asks_page(&run, limit), "each size gives another page");
  }
  save_and_resume(&run);
  give(&run, in_flight);
  expect(finish(&run) == 1000 && run.replies[SHORE] == 2, "it finds 1,000 keys in 2 round trips");
}

static void test_the_least_size(void) {
  name_test("the size shrinks to one byte");
  Run run = start_empty_ship(dish);
  run.is_long = true;
  set_size(&run, 1);
  while (run_to_shore(&run)) {
    expect(asks_page(&run, 2), "each batch asks for a page of two");
    give(&run, next_reply(&run));
  }
  expect(finish(&run) == 1000 && run.replies[SHORE] == 1000, "it finds 1,000 keys in 1,000 round trips");
}

static void test_changing_nothing(void) {
  name_test("the size stays the same, and shrinks after the end");
  Run run = start_items(dish, END, one_sold_out);
  run_to_shore(&run);
  uint64_t id = current_batch(&run)->id;
  reconcile_U8List before = reconcile_Comparison_save(&run.comparison);
  set_size(&run, dish.batch_bytes);
  reconcile_U8List after = reconcile_Comparison_save(&run.comparison);
  expect(next_side(&run) == SHORE && current_batch(&run)->id == id && compare_keys(&before, &after) == 0,
         "the batch and the checkpoint are the same");
  reconcile_drop_U8List(&before);
  reconcile_drop_U8List(&after);

  run_to_end(&run);
  expect_full_comparison(&run);
  set_size(&run, fallback.batch_bytes);
  expect(next_side(&run) == FINISHED, "there's still no batch");
  finish_with_one_sold_out(&run);
}

static void test_a_short_listing_after_shrinking(void) {
  name_test("the size shrinks, and the ship's listing is short");
  Run run = start_items(dish, FIRST + 500, none_sold_out);
  give(&run, next_reply(&run));
  set_size(&run, fallback.batch_bytes);
  while (next_side(&run) != SHIP || step_of(current_batch(&run)->requests.data) != 1) give(&run, next_reply(&run));

  // It loses item-100003, and its count is lowered to match.
  reconcile_Reply reply = next_reply(&run);
  reconcile_Listing *listing = &reply.answers.data[0].entries;
  lose_entries(listing, 3, 1);
  listing->count--;
  give(&run, reply);
  expect(finish(&run) == 0, "no keys differ");
}

int main(void) {
  test_shrinking_at_the_start();
  test_shrinking_partway();
  test_growing();
  test_a_reply_on_its_way(false);
  test_a_reply_on_its_way(true);
  test_many_changes();
  test_the_least_size();
  test_changing_nothing();
  test_a_short_listing_after_shrinking();
}
