// Takes a comparison of two sample stores through its replies, for tests that step in between them.
#ifndef TEST_RUN_H
#define TEST_RUN_H

#include "daemon.h"

// The large catalog has the items from FIRST up to END.
enum { FIRST = 100000, END = 300000 };

static const reconcile_Side SHIP = reconcile_Side_ship, SHORE = reconcile_Side_shore;

// A link, and the batch size that's used on it.
typedef struct { reconcile_Link link; uint32_t batch_bytes; } Route;

static const Route dish = {{.round_trip_ms = 700, .bytes_per_second = 32000}, 262144};
static const Route fallback = {{.round_trip_ms = 700, .bytes_per_second = 300}, 1960};

// Makes the writes that come before a side's reply. `replies` is how many it has given so far.
typedef void Writer(Store *store, reconcile_Side side, int replies);

typedef struct {
  const char *name;
  Store stores[2];
  reconcile_Comparison comparison;
  Satellite satellite;
  int replies[2], restarts;
  long matches_listed;  // How many entries the shore has listed that the ship already had.
  Writer *writer;
  bool sends_no_journals, resumes;
  bool is_long;  // Whether it may take thousands of replies.
} Run;

void expect(const Run *run, bool is_true, const char *what);
void expect_at_most(const Run *run, double amount, double most, const char *of_what);

// The name lasts until the next call.
const char *item(long number);
reconcile_U8List key_of(const char *key);

// Seals the run's stores, and begins to compare them.
void start(Run *run, Route route);
void run_free(Run *run);

// Returns the side that the next batch is for, or -1 if there's none.
int next_side(const Run *run);

// Returns the reply to the current batch, once its side has made any writes.
reconcile_Reply next_reply(Run *run);
void give(Run *run, reconcile_Reply reply);

// Returns how many seconds it took.
double hand_in_journal(Run *run, reconcile_Side side, uint64_t since);

void save_and_resume(Run *run);
void run_to_second_trip(Run *run);
void run_to_end(Run *run);
bool is_settled(const Run *run, const char *name);

// Expects the report to be a full comparison of the stores as they now are, and returns its size.
size_t expect_full_comparison(const Run *run);

#endif
