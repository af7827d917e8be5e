// The daemon's loop, with a simulated satellite link in place of a real one.
#ifndef DAEMON_H
#define DAEMON_H

#include "store.h"

typedef struct {
  reconcile_Link link;
  long outage_after;  // The link fails after this many round trips. Zero means never.
  long round_trips, bytes, restarts;
} Satellite;

// The sizes of the simulated messages, for keys of about 12 bytes.
extern const reconcile_Sizes message_sizes;

// Returns a random number for a new comparison.
uint64_t new_nonce(void);

// Counts one round trip, and the bytes of its batch and reply.
void satellite_carry(Satellite *satellite, const reconcile_Batch *batch, const reconcile_Reply *reply);

// Runs the comparison until it's finished, and returns true, or until the link fails.
bool run(reconcile_Comparison *comparison, const Store *ship, const Store *shore, Satellite *satellite);

// Returns how long the traffic so far would have taken.
double seconds_used(const Satellite *satellite);

#endif
