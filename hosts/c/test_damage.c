// Damages one answer of a comparison, and checks that the report is right all the same.
#include "test_run.h"

// Two catalogs, and how many keys differ between them.
typedef struct { Run (*start)(void); size_t differences; } Pair;

static Run start_new_ship(void) { return start(dish, letters(""), items(FIRST + 20000, none_sold_out)); }
static Run start_same(void) { return start(dish, letters("abc"), letters("abc")); }
static Run start_extra_d(void) { return start(dish, letters("abcd"), letters("abc")); }
static Run start_large(void) { return start_items(dish, END, one_sold_out); }

// Picks the first or the last answer of this kind from this side, among those whose range has the key.
typedef struct {
  reconcile_Side side;
  int kind;
  const char *key;  // With no key, any range will do.
  bool is_last;
} Target;

typedef struct {
  const char *name;
  Pair pair;
  Target target;

  // The listing loses `lost` entries, or as many as there are, from this position on. -1 is its last.
  long from, lost;

  // A count or a fingerprint has this added to its count.
  int64_t miscount;

  // Whether the comparison is saved and resumed after each reply.
  bool resumes;
} Case;

static bool is_target(const Target *target, const reconcile_Batch *batch, size_t at) {
  const reconcile_Request *request = &batch->requests.data[at];
  return batch->side == target->side && request->question.kind == target->kind
    && (!target->key || range_has(&request->range, target->key));
}

// Gives the reply with one answer damaged. A wrong count is taken, but a short listing has to be refused,
// and the true reply is then given in its place.
static void give_damaged(Run *run, const Case *test, size_t at) {
  reconcile_Reply reply = next_reply(run);
  reconcile_Answer *answer = &reply.answers.data[at];
  if (answer->kind == reconcile_Answer_count) answer->count += test->miscount;
  if (answer->kind == reconcile_Answer_fingerprint) answer->fingerprint.count += test->miscount;
  if (answer->kind == reconcile_Answer_entries) {
    reconcile_Listing *listing = &answer->entries;
    lose_entries(listing, test->from < 0 ? listing->entries.size - 1 : (size_t)test->from, (size_t)test->lost);
    expect(expect_refused(run, &reply, reconcile_Rejection_bad_answer).bad_answer == (int64_t)at, "the refusal names that answer");
    reply_free(&reply);
    reply = next_reply(run);
  }
  give(run, reply);
}

// Runs a comparison, and returns how many answers fitted the target. The one with this number, counting
// from 1, is damaged.
static long compare(const Case *test, long damaged) {
  Run run = test->pair.start();
  run.resumes = test->resumes;

  long targets = 0;
  while (next_side(&run) != FINISHED) {
    const reconcile_Batch *batch = current_batch(&run);
    size_t size = batch->requests.size, damaged_at = size;
    for (size_t at = 0; at < size; at++) {
      if (is_target(&test->target, batch, at) && ++targets == damaged) damaged_at = at;
    }

    if (damaged_at < size) give_damaged(&run, test, damaged_at);
    else give(&run, next_reply(&run));
  }

  expect(finish(&run) == test->pair.differences, "the planted differences are reported");
  expect_at_most(run.replies[SHIP] + run.replies[SHORE], 1000, "replies");
  return targets;
}

static void test_each_kind_of_damage(void) {
  const Pair new_ship = {start_new_ship, 20000}, same = {start_same, 0}, extra_d = {start_extra_d, 1}, large = {start_large, 1};

  const Target first_page = {SHORE, reconcile_Question_entries, NULL, false};
  const Target last_page = {SHORE, reconcile_Question_entries, NULL, true};
  const Target ship_listing = {SHIP, reconcile_Question_entries, "item-250000", true};
  const Target last_fingerprint = {SHORE, reconcile_Question_fingerprint, "item-250000", true};
  const Target first_count = {SHIP, reconcile_Question_count, NULL, false};

  const Case cases[] = {
    {"the first page keeps 100 entries", new_ship, first_page, .from = 100, .lost = 20000},
    {"the last page loses its last entry", new_ship, last_page, .from = -1, .lost = 1},
    {"the shore loses c", same, first_page, .from = 2, .lost = 1},
    {"the shore loses b", same, first_page, .from = 1, .lost = 1},
    {"the shore loses all three", same, first_page, .from = 0, .lost = 3},
    {"the ship loses d", extra_d, ship_listing, .from = 3, .lost = 1},
    {"the ship loses an entry near the change", large, ship_listing, .from = -1, .lost = 1},

    {"the shore counts one too many", large, last_fingerprint, .miscount = 1},
    {"the shore counts one too few", large, last_fingerprint, .miscount = -1},
    {"the shore counts one too many, with resumes", large, last_fingerprint, .miscount = 1, .resumes = true},
    {"the shore counts one too few, with resumes", large, last_fingerprint, .miscount = -1, .resumes = true},
    {"the ship's first count is 100,000", large, first_count, .miscount = -100000},
    {"the ship's first count is 0", large, first_count, .miscount = -200000},
    {"the ship's first count is 1,000,000,000", large, first_count, .miscount = 1000000000 - 200000},
  };

  for (const Case *test = cases; test < cases + sizeof cases / sizeof *cases; test++) {
    name_test(test->name);
    long targets = compare(test, 0);
    expect(targets > 0, "there's an answer to damage");
    compare(test, test->target.is_last ? targets : 1);
  }
}

static void test_the_cost_of_a_first_count(int64_t count, long round_trips, long bytes) {
  name_test(count ? "the ship's first count is true, on the fallback link" : "the ship's first count is 0, on the fallback link");
  Run run = start_items(fallback, END, one_sold_out);
  run.is_long = true;
  reconcile_Reply reply = next_reply(&run);
  reply.answers.data[0].count = count;
  give(&run, reply);
  finish_with_one_sold_out(&run);
  expect(run.satellite.round_trips == round_trips && run.satellite.bytes == bytes, "it takes just its round trips and bytes");
}

int main(void) {
  test_each_kind_of_damage();
  test_the_cost_of_a_first_count(0, 3031, 5875782);
  test_the_cost_of_a_first_count(END - FIRST, 7, 2016);
}
