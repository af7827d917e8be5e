// Damages one answer of a comparison, and checks that the report is right all the same.
#include <stdio.h>
#include <stdlib.h>
#include <string.h>

#include "daemon.h"

// This is far more than any case needs, so one that goes round in circles fails and doesn't hang.
enum { MOST_REPLIES = 1000 };

typedef struct { Store ship, shore; } Pair;

// Picks the first or the last answer of this kind from this side, among those whose range has the key.
typedef struct {
  reconcile_Side side;
  int kind;
  const char *key;  // With no key, any range will do.
  bool is_last;
} Target;

typedef struct {
  const char *name;
  const Pair *pair;
  Target target;

  // The listing loses `lost` entries, or as many as there are, from this position on. -1 is its last.
  long from, lost;

  // A count or a fingerprint has this added to its count.
  int64_t miscount;

  // Whether the comparison is saved and resumed after each reply.
  bool resumes;

  // The report is to be these keys and no others, all of one kind.
  const Store *differing;
  reconcile_Kind kind;
} Case;

static const reconcile_Link link = {.round_trip_ms = 700, .bytes_per_second = 32000};
static bool has_failed;

static void expect(const Case *test, bool is_true, const char *what) {
  if (is_true) return;
  printf("FAILED: %s: %s\n", test->name, what);
  has_failed = true;
}

static Store letters(const char *keys) {
  Store store = {0};
  for (; *keys; keys++) store_add(&store, (char[]){*keys, '\0'}, "in stock");
  store_seal(&store);
  return store;
}

static Store items(long first, long last, long sold_out) {
  Store store = {0};
  for (long number = first; number <= last; number++) {
    char key[32];
    snprintf(key, sizeof key, "item-%ld", number);
    store_add(&store, key, number == sold_out ? "sold out" : "in stock");
  }
  store_seal(&store);
  return store;
}

static bool are_equal(const reconcile_U8List *a, const reconcile_U8List *b) {
  return a->size == b->size && !memcmp(a->data, b->data, a->size);
}

static bool is_before(const char *key, const reconcile_U8List *bound) {
  return bound->size && strncmp(key, (const char *)bound->data, bound->size) < 0;
}

static bool is_target(const Target *target, const reconcile_Batch *batch, size_t at) {
  const reconcile_Request *request = &batch->requests.data[at];
  if (batch->side != target->side || request->question.kind != target->kind) return false;
  if (!target->key) return true;
  return !is_before(target->key, &request->range.start)
    && (!request->range.end.is_some || is_before(target->key, &request->range.end.value));
}

static reconcile_Reply true_reply(const Pair *pair, const reconcile_Batch *batch) {
  return store_reply(batch->side == reconcile_Side_ship ? &pair->ship : &pair->shore, batch);
}

static void damage(const Case *test, reconcile_Answer *answer) {
  if (answer->kind == reconcile_Answer_count) answer->count += test->miscount;
  if (answer->kind == reconcile_Answer_fingerprint) answer->fingerprint.count += test->miscount;
  if (answer->kind != reconcile_Answer_entries) return;

  reconcile_EntryList *entries = &answer->entries.entries;
  size_t from = test->from < 0 ? entries->size - 1 : (size_t)test->from, to = from + (size_t)test->lost;
  if (to > entries->size) to = entries->size;
  memmove(entries->data + from, entries->data + to, (entries->size - to) * sizeof *entries->data);
  entries->size -= to - from;
}

// Gives the reply with one answer damaged, and returns whether it was refused.
static bool give_damaged(const Case *test, reconcile_Comparison *comparison, const reconcile_Batch *batch, size_t at) {
  reconcile_Reply reply = true_reply(test->pair, batch);
  damage(test, &reply.answers.data[at]);

  reconcile_U8List before = reconcile_Comparison_save(comparison);
  reconcile_ProgressOrRejection outcome = reconcile_Comparison_accept(comparison, &reply);
  reconcile_U8List after = reconcile_Comparison_save(comparison);

  bool is_refused = outcome.kind == reconcile_ProgressOrRejection_failed;
  if (test->lost) {
    expect(test, is_refused && outcome.failed.kind == reconcile_Rejection_bad_answer && outcome.failed.bad_answer == (int64_t)at,
           "it's refused as a bad answer");
  }
  if (is_refused) expect(test, are_equal(&before, &after), "a refusal changes nothing");
  else expect(test, outcome.ok == reconcile_Progress_advanced, "there's no restart");

  reconcile_drop_U8List(&before);
  reconcile_drop_U8List(&after);
  reply_free(&reply);
  return is_refused;
}

static bool is_before_or_at(const reconcile_U8List *a, const reconcile_U8List *b) {
  size_t shared = a->size < b->size ? a->size : b->size;
  int order = shared ? memcmp(a->data, b->data, shared) : 0;
  return order ? order < 0 : a->size <= b->size;
}

static bool ends_by(const reconcile_KeyRange *range, const reconcile_U8List *key) {
  return range->end.is_some && is_before_or_at(&range->end.value, key);
}

static void expect_still_settled(const Case *test, const reconcile_RangeStatusList *before, const reconcile_Comparison *comparison) {
  reconcile_RangeStatusList after = reconcile_Comparison_ranges(comparison);
  for (const reconcile_RangeStatus *old = before->data; old < before->data + before->size; old++) {
    for (const reconcile_RangeStatus *new = after.data; new < after.data + after.size; new++) {
      bool are_apart = ends_by(&old->range, &new->range.start) || ends_by(&new->range, &old->range.start);
      expect(test, are_apart || !old->is_settled || new->is_settled, "no settled key becomes pending");
    }
  }
  reconcile_drop_RangeStatusList(&after);
}

static void save_and_resume(reconcile_Comparison *comparison) {
  reconcile_U8List saved = reconcile_Comparison_save(comparison);
  reconcile_drop_Comparison(comparison);
  reconcile_ComparisonOrBadCheckpoint resumed = reconcile_Comparison_resume((reconcile_Bytes){saved.data, saved.size});
  if (resumed.kind != reconcile_ComparisonOrBadCheckpoint_ok) abort();
  *comparison = resumed.ok;
  reconcile_drop_U8List(&saved);
}

static void expect_report(const Case *test, const reconcile_Comparison *comparison) {
  reconcile_ReportOrNone report = reconcile_Comparison_report(comparison);
  const reconcile_DifferenceList *found = &report.value.differences;
  bool is_right = report.is_some && found->size == test->differing->size;
  for (size_t i = 0; is_right && i < found->size; i++) {
    is_right = found->data[i].kind == test->kind && are_equal(&found->data[i].key, &test->differing->entries[i].key);
  }
  expect(test, is_right, "the report is right");
  reconcile_drop_ReportOrNone(&report);
}

// Runs a comparison, and returns how many answers fitted the target. The one with this number, counting
// from 1, is damaged.
static long compare(const Case *test, long damaged) {
  reconcile_Comparison comparison;
  reconcile_Comparison_new(&link, &message_sizes, new_nonce(), &comparison);

  long targets = 0;
  bool is_stuck = false;
  for (int replies = 0; replies < MOST_REPLIES && !is_stuck; replies++) {
    reconcile_BatchOrNone batch = reconcile_Comparison_next_batch(&comparison);
    if (!batch.is_some) break;

    reconcile_RangeStatusList ranges = reconcile_Comparison_ranges(&comparison);
    bool is_answered = false;
    for (size_t at = 0; at < batch.value.requests.size; at++) {
      if (is_target(&test->target, &batch.value, at) && ++targets == damaged) {
        is_answered = !give_damaged(test, &comparison, &batch.value, at);
      }
    }

    if (!is_answered) {
      reconcile_Reply reply = true_reply(test->pair, &batch.value);
      reconcile_ProgressOrRejection outcome = reconcile_Comparison_accept(&comparison, &reply);
      is_stuck = outcome.kind == reconcile_ProgressOrRejection_failed || outcome.ok != reconcile_Progress_advanced;
      expect(test, !is_stuck, "a true reply is accepted, with no restart");
      reply_free(&reply);
    }

    if (test->resumes) save_and_resume(&comparison);
    expect_still_settled(test, &ranges, &comparison);
    reconcile_drop_RangeStatusList(&ranges);
    reconcile_drop_BatchOrNone(&batch);
  }

  expect_report(test, &comparison);
  reconcile_drop_Comparison(&comparison);
  return targets;
}

int main(void) {
  const Store nothing = letters(""), only_d = letters("d"), sold_out = items(250000, 250000, 0);
  const Pair new_ship = {nothing, items(100000, 119999, 0)};
  const Pair same = {letters("abc"), letters("abc")}, extra_d = {letters("abcd"), letters("abc")};
  const Pair large = {items(100000, 299999, 0), items(100000, 299999, 250000)};

  const Target first_page = {reconcile_Side_shore, reconcile_Question_entries, NULL, false};
  const Target last_page = {reconcile_Side_shore, reconcile_Question_entries, NULL, true};
  const Target ship_listing = {reconcile_Side_ship, reconcile_Question_entries, "item-250000", true};
  const Target last_fingerprint = {reconcile_Side_shore, reconcile_Question_fingerprint, "item-250000", true};
  const Target first_count = {reconcile_Side_ship, reconcile_Question_count, NULL, false};

  const Case cases[] = {
    {"the first page keeps 100 entries", &new_ship, first_page, .from = 100, .lost = 20000,
     .differing = &new_ship.shore, .kind = reconcile_Kind_missing},
    {"the last page loses its last entry", &new_ship, last_page, .from = -1, .lost = 1,
     .differing = &new_ship.shore, .kind = reconcile_Kind_missing},
    {"the shore loses c", &same, first_page, .from = 2, .lost = 1, .differing = &nothing},
    {"the shore loses b", &same, first_page, .from = 1, .lost = 1, .differing = &nothing},
    {"the shore loses all three", &same, first_page, .from = 0, .lost = 3, .differing = &nothing},
    {"the ship loses d", &extra_d, ship_listing, .from = 3, .lost = 1, .differing = &only_d, .kind = reconcile_Kind_extra},
    {"the ship loses an entry near the change", &large, ship_listing, .from = -1, .lost = 1,
     .differing = &sold_out, .kind = reconcile_Kind_changed},

    {"the shore counts one too many", &large, last_fingerprint, .miscount = 1,
     .differing = &sold_out, .kind = reconcile_Kind_changed},
    {"the shore counts one too few", &large, last_fingerprint, .miscount = -1,
     .differing = &sold_out, .kind = reconcile_Kind_changed},
    {"one too many, with resumes", &large, last_fingerprint, .miscount = 1, .resumes = true,
     .differing = &sold_out, .kind = reconcile_Kind_changed},
    {"one too few, with resumes", &large, last_fingerprint, .miscount = -1, .resumes = true,
     .differing = &sold_out, .kind = reconcile_Kind_changed},
    {"the ship's first count is 100,000", &large, first_count, .miscount = -100000,
     .differing = &sold_out, .kind = reconcile_Kind_changed},
    {"the ship's first count is 0", &large, first_count, .miscount = -200000,
     .differing = &sold_out, .kind = reconcile_Kind_changed},
    {"the ship's first count is 1,000,000,000", &large, first_count, .miscount = 1000000000 - 200000,
     .differing = &sold_out, .kind = reconcile_Kind_changed},
  };

  for (const Case *test = cases; test < cases + sizeof cases / sizeof *cases; test++) {
    long targets = compare(test, 0);
    expect(test, targets > 0, "there's an answer to damage");
    compare(test, test->target.is_last ? targets : 1);
  }
  return has_failed;
}
