// The harness that all the tests in C share. It builds catalogs, and takes a comparison of two of them
// through its replies, so that a test can step in between those.
#ifndef TEST_RUN_H
#define TEST_RUN_H

#include "daemon.h"

// Gives the name that a later failure is printed under. The first failure ends the program.
void name_test(const char *name);
void expect(bool is_true, const char *what);
void expect_at_most(double amount, double most, const char *of_what);

// The large catalog has the items from FIRST up to END.
enum { FIRST = 100000, END = 300000 };

// Returns a key such as "item-100000", which lasts until the next call.
const char *item(long number);
reconcile_U8List key_of(const char *key);
bool range_has(const reconcile_KeyRange *range, const char *key);
bool is_same_range(const reconcile_KeyRange *a, const reconcile_KeyRange *b);

// The item with this number is sold out, and so is every `period`th after it, unless that's 0.
typedef struct { long number, period; } SoldOut;

static const SoldOut none_sold_out = {0, 0}, one_sold_out = {250000, 0}, two_hundred_sold_out = {100500, 1000};

// Returns a sealed store of the items from FIRST up to `end`. Those that aren't sold out are in stock.
Store items(long end, SoldOut sold_out);

// Returns a sealed store that has each of these letters as a key.
Store letters(const char *keys);

static const reconcile_Side SHIP = reconcile_Side_ship, SHORE = reconcile_Side_shore;

// A link, and the batch size that's used on it.
typedef struct { reconcile_Link link; uint32_t batch_bytes; } Route;

static const Route dish = {{.round_trip_ms = 700, .bytes_per_second = 32000}, 262144};
static const Route fallback = {{.round_trip_ms = 700, .bytes_per_second = 300}, 1960};

// Makes the writes that come before a side's reply. `replies` is how many it has given so far.
typedef void Writer(Store *store, reconcile_Side side, int replies);

typedef struct {
  Store stores[2];
  reconcile_Comparison comparison;
  reconcile_BatchOrNone batch;  // What current_batch last returned.
  Satellite satellite;
  int replies[2];
  long matches_listed;  // How many entries the shore has listed that the ship already had.

  // A test may set these.
  Writer *writer;
  bool sends_no_journals;
  bool resumes;  // Whether it's saved and resumed after each reply.
  bool is_long;  // Whether it may take thousands of replies.
  int expected_restarts;
} Run;

// Begins to compare two sealed stores.
Run start(Route route, Store ship, Store shore);

// Begins with the items up to `end` on both sides. Only the shore has sold out of any.
Run start_items(Route route, long end, SoldOut sold_out);

// Returns the side that the next batch is for, or FINISHED if there's none.
enum { FINISHED = -1 };
int next_side(const Run *run);

// Returns the next batch, which lasts until this or next_reply is called again.
const reconcile_Batch *current_batch(Run *run);

// Returns the request's step, or 0 if it doesn't ask for entries.
long step_of(const reconcile_Request *request);

// Returns the reply to the current batch, once its side has made any writes. A reply from the shore counts
// as a round trip, whatever becomes of it.
reconcile_Reply next_reply(Run *run);

// Removes this many entries from a position on, or as many as there are, and leaves the count as it was.
void lose_entries(reconcile_Listing *listing, size_t from, size_t count);

// Expects the reply to be taken, and frees it.
void give(Run *run, reconcile_Reply reply);

// Expects the reply to be refused for this reason, with no change to the checkpoint.
reconcile_Rejection expect_refused(Run *run, const reconcile_Reply *reply, int reason);

// Hands in what the side has written since that version. Returns how many seconds it took.
double hand_in_journal(Run *run, reconcile_Side side, uint64_t since);

void save_and_resume(Run *run);
bool is_settled(const Run *run, const char *key);
void expect_same_ranges(const Run *run, const reconcile_RangeStatusList *before);

// Answers the ship's batches, and returns whether there's then one for the shore.
bool run_to_shore(Run *run);
void run_to_second_trip(Run *run);
void run_to_end(Run *run);

// Returns whether there's a report that names this key as differing in this way.
bool reports(const reconcile_Comparison *comparison, reconcile_Kind kind, const char *key);

// Expects the report to be a full comparison of the stores as they now are, and returns its size.
size_t expect_full_comparison(const Run *run);

// Runs to the end, and expects a full comparison and just the expected restarts. Returns how many keys differ.
// It frees the comparison and the stores, but the run's counts can still be read.
size_t finish(Run *run);

// Finishes the run, and expects its report to say just that the item of `one_sold_out` is changed.
void finish_with_one_sold_out(Run *run);

#endif
