// Tests what's left of a comparison after reconcile_TRY has stopped a call.
#include "test_run.h"

int main(void) {
  name_test("a call is stopped, and loses its heap");
  Run run = start_items(dish, END, one_sold_out);
  run_to_second_trip(&run);
  reconcile_U8List saved = reconcile_Comparison_save(&run.comparison);
  reconcile_Bytes checkpoint = {saved.data, saved.size};
  reconcile_drop_Comparison(&run.comparison);

  reconcile_Heap heap = {0};
  reconcile_ComparisonOrBadCheckpoint lost;
  expect(reconcile_TRY(&heap, lost = reconcile_Comparison_resume(checkpoint)) == reconcile_RETURNED
           && lost.kind == reconcile_ComparisonOrBadCheckpoint_ok,
         "it's resumed with a heap of its own");
  expect(reconcile_TRY(&heap, reconcile_Comparison_set_batch_bytes(&lost.ok, 0)) == reconcile_PANICKED, "a size of 0 is stopped");
  expect(reconcile_TRY(&heap, reconcile_Comparison_next_batch(&lost.ok)) == reconcile_HEAP_LOST, "the heap is then lost");

  reconcile_ComparisonOrBadCheckpoint resumed = reconcile_Comparison_resume(checkpoint);
  expect(resumed.kind == reconcile_ComparisonOrBadCheckpoint_ok, "the checkpoint can be resumed again");
  run.comparison = resumed.ok;
  finish_with_one_sold_out(&run);
  expect(run.replies[SHORE] == 1 + 2, "it takes 2 more round trips");
  reconcile_drop_U8List(&saved);
}
