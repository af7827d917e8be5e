// Tests how long the link is in use when the ship loads new keys during a comparison.
#include <stdio.h>
#include <stdlib.h>

#include "test_run.h"

// Begins with the items up to `end` on both sides. The shore has sold out of one, unless that's 0.
static Run start_long(Route route, long end, long sold_out) {
  Run run = start_items(route, end, (SoldOut){.number = sold_out});
  run.is_long = true;
  return run;
}

// The ship commits this many keys, which are numbered from `first`.
static void load(Run *run, const char *prefix, long first, long count) {
  for (long number = first; number < first + count; number++) {
    char key[96];
    snprintf(key, sizeof key, "%s-%ld", prefix, number);
    store_write(&run->stores[SHIP], key, "in stock");
  }
  store_commit(&run->stores[SHIP]);
}

static void test_a_load_during_the_first_trip(long count) {
  name_test("a load during the first round trip");
  Run run = start_long(fallback, END, 0);
  run_to_shore(&run);
  load(&run, "photo", 100000, count);
  finish(&run);
  expect_at_most(seconds_used(&run.satellite), 120, "seconds");
}

static void test_a_load_at_each_of_the_ships_batches(long count, bool comes_by_itself) {
  name_test("a load while the ship has a batch");
  for (int taken = 0;; taken++) {
    Run run = start_long(fallback, END, END - 1);
    while (next_side(&run) == SHORE || (next_side(&run) == SHIP && run.replies[SHIP] < taken)) give(&run, next_reply(&run));
    bool is_finished = next_side(&run) == FINISHED;

    uint64_t before = run.stores[SHIP].version;
    load(&run, "photo", 100000, count);
    if (is_finished || (comes_by_itself && taken > 0)) hand_in_journal(&run, SHIP, before);
    finish(&run);
    expect_at_most(seconds_used(&run.satellite), 120, "seconds");
    if (is_finished) return;
  }
}

static bool is_in_a_round_trip(Run *run) { return next_side(run) == SHORE; }
static bool is_any_time(Run *run) { return (void)run, true; }

static bool is_cutting(Run *run) {
  const reconcile_RequestList *requests = &current_batch(run)->requests;
  for (size_t i = 0; i < requests->size; i++) {
    if (step_of(&requests->data[i]) > 1) return true;
  }
  return false;
}

// There are up to three loads, each of which goes before the items, among them or after them.
static void test_any_loads(const char *name, bool is_time_to_load(Run *)) {
  name_test(name);
  srandom(1);
  for (int draw = 0; draw < 100; draw++) {
    long items = 10000 + random() % 10000, sold_out = FIRST + (draw % 3 ? random() % items : items - 1);
    Run run = start_long(draw % 4 ? fallback : dish, FIRST + items, sold_out);
    run.resumes = random() % 2;
    give(&run, next_reply(&run));

    long loads = 1 + random() % 3;
    uint64_t held = run.stores[SHIP].version;
    for (long left = loads; left > 0 && next_side(&run) != FINISHED;) {
      bool has_journal = false;
      if (is_time_to_load(&run) && random() % 2 == 0) {
        const char *const prefixes[] = {"cabin", item(random() % 2 ? sold_out : FIRST + random() % items), "photo"};
        const char *prefix = prefixes[random() % 3];
        load(&run, prefix, 100000 * left--, 1 + random() % 8000);
        has_journal = random() % 2;
      }

      if (has_journal) hand_in_journal(&run, SHIP, held);
      if (has_journal || next_side(&run) == SHIP) held = run.stores[SHIP].version;
      give(&run, next_reply(&run));
    }

    finish(&run);
    expect_at_most(run.matches_listed, 999, "matching keys are listed");
    expect_at_most(seconds_used(&run.satellite), 30 * (loads + 1), "seconds");
  }
}

// Each load lands right after the items, so the range that has the last of them always grows back.
static void test_a_load_before_every_reply(void) {
  name_test("a load before every reply");
  Run run = start_items(fallback, END, none_sold_out);
  for (long first = 9000000; next_side(&run) != FINISHED; give(&run, next_reply(&run))) {
    if (next_side(&run) == SHIP) load(&run, "photo", first -= 2000, 2000);
  }
  finish(&run);
  expect_at_most(run.matches_listed, 999, "matching keys are listed");
}

int main(void) {
  test_any_loads("any loads during round trips", is_in_a_round_trip);
  test_any_loads("any loads just before a cut", is_cutting);
  test_any_loads("any loads at any time", is_any_time);
  test_a_load_before_every_reply();
  test_a_load_during_the_first_trip(14000);
  test_a_load_during_the_first_trip(200000);
  for (int comes_by_itself = 0; comes_by_itself < 2; comes_by_itself++) {
    test_a_load_at_each_of_the_ships_batches(20000, comes_by_itself);
    test_a_load_at_each_of_the_ships_batches(200000, comes_by_itself);
  }
}
