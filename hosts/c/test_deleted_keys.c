// Tests how long the link is in use when one side lacks many of the other's keys.
#include <stdlib.h>

#include "test_run.h"

static const Route stalled = {{.round_trip_ms = 700, .bytes_per_second = 0}, 262144};

// One side has the items from FIRST up to `end`. The other lacks these spans of them, and the first
// `size` of each `period`.
enum { MOST_SPANS = 10 };
typedef struct {
  long end, period, size;
  struct { long first, end; } spans[MOST_SPANS];
} Gaps;

static bool is_lacking(const Gaps *gaps, long number) {
  for (int i = 0; i < MOST_SPANS; i++) {
    if (gaps->spans[i].first <= number && number < gaps->spans[i].end) return true;
  }
  return gaps->period && number % gaps->period < gaps->size;
}

typedef struct { size_t differences; double seconds; long bytes, matches_listed; } Outcome;

static Outcome compare(Route route, reconcile_Side lacking, Gaps gaps) {
  Store whole = items(gaps.end, none_sold_out), partial = {0};
  for (long number = FIRST; number < gaps.end; number++) {
    if (!is_lacking(&gaps, number)) store_add(&partial, item(number), "in stock");
  }
  expect(store_seal(&partial), "the keys are distinct");

  Run run = lacking == SHIP ? start(route, partial, whole) : start(route, whole, partial);
  run.is_long = true;
  size_t differences = finish(&run);
  return (Outcome){differences, seconds_used(&run.satellite), run.satellite.bytes, run.matches_listed};
}

static void test_three_runs(void) {
  name_test("three runs");
  const Gaps gaps = {END, .spans = {{114000, 116000}, {170000, 190000}, {254000, 261000}}};
  Outcome outcome = compare(fallback, SHORE, gaps);
  expect(outcome.differences == 29000, "29,000 keys differ");
  expect_at_most(outcome.seconds, 120, "seconds");
  expect_at_most(compare(stalled, SHORE, gaps).bytes, 30000, "bytes at a speed of 0");
  expect_at_most(compare(stalled, SHIP, gaps).bytes, 1000000, "bytes if the ship lacks them");
}

static void test_evenly_spaced_runs(void) {
  name_test("evenly spaced runs");
  Outcome outcome = compare(fallback, SHORE, (Gaps){END, .period = 20000, .size = 2000});
  expect(outcome.differences == 20000, "20,000 keys differ");
  expect_at_most(outcome.seconds, 240, "seconds on the fallback link");

  outcome = compare(dish, SHORE, (Gaps){1000000, .period = 10000, .size = 2000});
  expect(outcome.differences == 180000, "180,000 keys differ");
  expect_at_most(outcome.seconds, 40, "seconds on the dish");
}

static Gaps drawn_runs(long end, int count, long size) {
  Gaps gaps = {.end = end};
  for (int i = 0; i < count; i++) {
    gaps.spans[i].first = FIRST + random() % (end - FIRST - size + 1);
    gaps.spans[i].end = gaps.spans[i].first + size;
  }
  return gaps;
}

static void test_ten_runs_at_random(void) {
  name_test("ten runs at random");
  srandom(1);
  for (int draw = 0; draw < 60; draw++) {
    expect_at_most(compare(fallback, SHORE, drawn_runs(END, 10, 2000)).seconds, 240, "seconds");
  }
}

// Whichever side lacks the runs, and wherever they fall, only the keys at their ends are worth listing.
static void test_any_runs(void) {
  name_test("any runs");
  const Route routes[] = {dish, fallback, stalled, {dish.link, fallback.batch_bytes}, {fallback.link, dish.batch_bytes}};
  srandom(2);
  for (int draw = 0; draw < 200; draw++) {
    int count = 1 + (int)(random() % MOST_SPANS);
    long keys = 5000 + random() % 45000, size = 1 + random() % (keys / count);
    Outcome outcome = compare(routes[draw % 5], draw % 2 ? SHIP : SHORE, drawn_runs(FIRST + keys, count, size));
    expect_at_most(outcome.matches_listed, 800 * count, "matching keys are listed");
  }
}

// Looking for runs may add a tenth to these times, which are from before the library did.
static void test_scattered_keys(void) {
  name_test("scattered keys");
  const struct { long period; double on_dish, on_fallback; } cases[] = {{2, 97.4, 10904}, {5, 158.4, 17439}, {20, 119.1, 13007}};
  for (size_t i = 0; i < sizeof cases / sizeof *cases; i++) {
    const Gaps gaps = {END, .period = cases[i].period, .size = 1};
    expect_at_most(compare(dish, SHORE, gaps).seconds, 1.1 * cases[i].on_dish, "seconds on the dish");
    expect_at_most(compare(fallback, SHORE, gaps).seconds, 1.1 * cases[i].on_fallback, "seconds on the fallback link");
  }
}

int main(void) {
  test_any_runs();
  test_scattered_keys();
  test_three_runs();
  test_evenly_spaced_runs();
  test_ten_runs_at_random();
}
