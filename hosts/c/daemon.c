#include "daemon.h"

#include <stdio.h>
#include <stdlib.h>
#include <unistd.h>

// What a compact encoding would take. A key has a byte for its size.
enum { HEADER_BYTES = 40, REQUEST_BYTES = 4, COUNT_BYTES = 4, FINGERPRINT_BYTES = 16 };

const reconcile_Sizes message_sizes = {.fingerprint_bytes = 48, .entry_bytes = 29, .batch_bytes = 256 * 1024};

uint64_t new_nonce(void) {
  uint64_t nonce;
  if (getentropy(&nonce, sizeof nonce) == 0) return nonce;
  perror("can't get a random number");
  exit(2);
}

static long bytes_for(const reconcile_Batch *batch, const reconcile_Reply *reply) {
  size_t bytes = HEADER_BYTES;
  for (size_t i = 0; i < batch->requests.size; i++) {
    const reconcile_KeyRange *range = &batch->requests.data[i].range;
    bytes += REQUEST_BYTES + range->start.size + (range->end.is_some ? range->end.value.size : 0) + COUNT_BYTES;

    const reconcile_Answer *answer = &reply->answers.data[i];
    if (answer->kind == reconcile_Answer_fingerprint) bytes += FINGERPRINT_BYTES;
    if (answer->kind != reconcile_Answer_entries) continue;

    // A listing has the store's count as well as its own size.
    const reconcile_EntryList *entries = &answer->entries.entries;
    bytes += COUNT_BYTES;
    for (size_t j = 0; j < entries->size; j++) bytes += 1 + entries->data[j].key.size + FINGERPRINT_BYTES;
  }
  return (long)bytes;
}

void satellite_carry(Satellite *satellite, const reconcile_Batch *batch, const reconcile_Reply *reply) {
  satellite->round_trips++;
  satellite->bytes += bytes_for(batch, reply);
}

bool run(reconcile_Comparison *comparison, const Store *ship, const Store *shore, Satellite *satellite) {
  for (;;) {
    reconcile_BatchOrNone next = reconcile_Comparison_next_batch(comparison);
    if (!next.is_some) return true;

    bool is_for_shore = next.value.side == reconcile_Side_shore;
    if (is_for_shore && satellite->outage_after && satellite->round_trips >= satellite->outage_after) {
      reconcile_drop_BatchOrNone(&next);
      return false;
    }

    // A real daemon would send the shore's batches over its link here.
    reconcile_Reply reply = store_reply(is_for_shore ? shore : ship, &next.value);
    if (is_for_shore) satellite_carry(satellite, &next.value, &reply);

    // A real link can repeat a reply, which is then rejected as stale and can be ignored.
    reconcile_ProgressOrRejection outcome = reconcile_Comparison_accept(comparison, &reply);
    if (outcome.kind == reconcile_ProgressOrRejection_failed) {
      fprintf(stderr, "a reply was rejected, for reason %d\n", outcome.failed.kind);
      exit(2);
    }
    if (outcome.ok == reconcile_Progress_restarted) satellite->restarts++;

    reply_free(&reply);
    reconcile_drop_BatchOrNone(&next);
  }
}

double seconds_used(const Satellite *satellite) {
  return (double)satellite->round_trips * satellite->link.round_trip_ms / 1000
    + (double)satellite->bytes / satellite->link.bytes_per_second;
}
