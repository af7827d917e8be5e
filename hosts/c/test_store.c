// Tests the sample store's versions, through crashes that lose its commits.
#include <stdio.h>
#include <stdlib.h>
#include <string.h>

#include "test_run.h"

static Store large_catalog(long sold_out) {
  Store store = {0};
  for (long number = FIRST; number < END; number++) store_add(&store, item(number), number == sold_out ? "sold out" : "in stock");
  return store;
}

static void test_a_lost_commit(bool sends_no_journals) {
  Run run = {.name = "a crash loses a commit", .sends_no_journals = sends_no_journals};
  Store *shore = &run.stores[SHORE];
  run.stores[SHIP] = large_catalog(0);
  *shore = large_catalog(250000);
  start(&run, dish);
  store_write(shore, "item-250001", "sold out");
  store_commit(shore);
  run_to_second_trip(&run);

  store_free(shore);
  *shore = large_catalog(250000);
  expect(&run, store_seal(shore), "the keys are distinct");
  store_write(shore, "item-100001", "sold out");
  store_commit(shore);

  save_and_resume(&run);
  run_to_end(&run);
  expect(&run, expect_full_comparison(&run) == 2, "two keys differ");
  expect(&run, run.restarts == 1, "it restarts once");
  run_free(&run);
}

int main(void) {
  test_a_lost_commit(false);
  test_a_lost_commit(true);
}
