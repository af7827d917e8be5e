// What the daemon tells the library about the cost of using its link.

pub type ByteCount = u32 where it >= 1

// The link's delay and speed, as the daemon last measured them. In an outage, the speed may be 0.
pub data Link { round_trip_ms: u32, bytes_per_second: u32 }

// The sizes of the daemon's messages. They only guide the library's choices, so averages will do.
pub data Sizes {
  // One request for a range's fingerprint, together with its answer.
  fingerprint_bytes: ByteCount,

  // One entry in a listing.
  entry_bytes: ByteCount,

  // The most that a batch and its reply should add up to, which is all that an outage can lose.
  batch_bytes: ByteCount,
}
