// Tests how long the link is in use when the ship loads new keys during a comparison.
#include <stdio.h>
#include <stdlib.h>

#include "test_run.h"

// Begins with the items up to `end` on both sides. The shore has sold out of one, unless that's 0.
static Run begin(const char *name, Route route, long end, long sold_out) {
  Run run = {.name = name, .is_long = true};
  for (long number = FIRST; number < end; number++) {
    store_add(&run.stores[SHIP], item(number), "in stock");
    store_add(&run.stores[SHORE], item(number), number == sold_out ? "sold out" : "in stock");
  }
  start(&run, route);
  return run;
}

// The ship commits this many keys, which are numbered from `first`.
static void load(Run *run, const char *prefix, long first, long count) {
  for (long number = first; number < first + count; number++) {
    char key[96];
    snprintf(key, sizeof key, "%s-%ld", prefix, number);
    store_write(&run->stores[SHIP], key, "in stock");
  }
  store_commit(&run->stores[SHIP]);
}

static void finish(Run *run) {
  run_to_end(run);
  expect_full_comparison(run);
  expect(run, run->restarts == 0, "there's no restart");
  run_free(run);
}

static void test_a_load_during_the_first_trip(long count) {
  Run run = begin("a load during the first round trip", fallback, END, 0);
  while (next_side(&run) == SHIP) give(&run, next_reply(&run));
  load(&run, "photo", 100000, count);
  finish(&run);
  expect_at_most(&run, seconds_used(&run.satellite), 120, "seconds");
}

int main(void) {
  test_a_load_during_the_first_trip(14000);
  test_a_load_during_the_first_trip(200000);
}
