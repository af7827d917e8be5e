// Runs the loop that README.md prints under "Calling it", which test/readme.sh copies to readme_loop.c.
// The link keeps its order, and every reply arrives.
#include <stdio.h>

#include "test_run.h"

enum { MOST_REPLIES = 100 };

typedef struct {
  const Store *store;
  reconcile_Reply replies[MOST_REPLIES];
  int batches, sent, received;
  bool repeats_first_reply;
  int short_listings;  // This many of its listings lose their last entry.
} End;

static Store ship, shore;
static End ends[2];
static bool has_report;

static void send_batch(const reconcile_Batch *batch) {
  End *end = &ends[batch->side];
  int copies = ++end->batches == 1 && end->repeats_first_reply ? 2 : 1;
  for (int i = 0; i < copies; i++) {
    expect(end->sent < MOST_REPLIES, "the loop ends");
    reconcile_Reply reply = store_reply(end->store, batch);
    if (reply.answers.data[0].kind == reconcile_Answer_entries && end->short_listings > 0) {
      reply.answers.data[0].entries.entries.size--;
      end->short_listings--;
    }
    end->replies[end->sent++] = reply;
  }
}

static reconcile_Reply receive_reply(reconcile_Side side) {
  End *end = &ends[side];
  expect(end->received < end->sent, "the loop only waits for a reply that's on its way");
  return end->replies[end->received++];
}

static reconcile_ReportOrNone checked_report(const reconcile_Comparison *comparison) {
  reconcile_ReportOrNone report = reconcile_Comparison_report(comparison);
  has_report = report.is_some;
  if (!has_report) return report;

  expect(report.value.differences.size == 1 && reports(comparison, reconcile_Kind_changed, "item-250000"),
         "the report says only that item-250000 is changed");
  return report;
}

// Returns how many batches were sent to the shore.
static int run_loop(End shore_end) {
  ends[reconcile_Side_ship] = (End){.store = &ship};
  ends[reconcile_Side_shore] = shore_end;
  has_report = false;

  // The loop drops its report, so this is how the test gets to see it.
#define reconcile_Comparison_report checked_report
#include "readme_loop.c"

  return ends[reconcile_Side_shore].batches;
}

int main(void) {
  name_test("the README's loop");
  ship = items(END, none_sold_out);
  shore = items(END, one_sold_out);

  int batches = run_loop((End){.store = &shore});
  expect(batches == 3 && has_report, "it takes three batches");
  expect(run_loop((End){.store = &shore, .repeats_first_reply = true}) == batches && has_report,
         "a repeated reply costs no batch");
  expect(run_loop((End){.store = &shore, .short_listings = 1}) == batches + 1 && has_report,
         "a short listing costs one batch");
  expect(run_loop((End){.store = &shore, .short_listings = MOST_REPLIES}) == batches + 2 && !has_report,
         "it gives up on a shore that cuts every listing short");
}
