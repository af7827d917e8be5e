// Saves a comparison, and resumes it.

part of reconcile

// Returns a checkpoint that `resume` can go on from, even in another process.
export fn Comparison.save(self) -> List<u8> {
  // **An outage loses only the batch in flight.**
  claim identical(Comparison.resume(result), self)

  proof maps_go_by_entries()
  var checkpoint = bytes.encode(self)
  checkpoint.put_be32(crc.crc32(0, checkpoint))
  checkpoint
}

// A checkpoint is `damaged` if it was cut short or altered. It's `unreadable` if it's intact, but
// isn't one that this release knows. Either way, start a new comparison.
pub type BadCheckpoint = damaged | unreadable

// Returns the comparison as it was saved. A reply to the batch that was then in flight is still
// good.
export fn Comparison.resume(checkpoint: [u8]) -> Comparison fails BadCheckpoint {
  size = checkpoint.size - 4
  checksum = checkpoint.be32(size) else fail :damaged
  if checksum != crc.crc32(0, checkpoint[..size]) { fail :damaged }
  bytes.try_decode<Comparison>(checkpoint[..size]) else fail :unreadable
}
