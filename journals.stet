// What a daemon says that it wrote, between two versions of its catalog.

import ./catalog { Entry, Fingerprint, KeyRange }

// A key that was written, with its entry's fingerprint in the earlier version and in the later one.
// Either is none if the key didn't exist then, and they may be the same.
pub data Write { key: List<u8>, before: Fingerprint?, after: Fingerprint? }

// Takes one side from one version to another. It has each key that was written between them once,
// in key order, and it may have none.
pub data Journal {
  from_version: u64,
  to_version: u64,

  // How many keys were written. Get it from the store, so that it shows if the list has lost any.
  count: Int,
  writes: List<Write>,
}

pub spec fn is_in_order(writes: [Write]) -> Bool {
  every j in 0..writes.size {
    every i in 0..j { writes[i].key < writes[j].key }
  }
}

pub spec fn has_key(writes: [Write], key: [u8]) -> Bool {
  any write in writes { write.key == key }
}

pub fn Journal.is_intact(self) -> Bool {
  claim result == (@from_version != @to_version and @count == @writes.size and is_in_order(@writes))

  for at in 1..@writes.size {
    if @writes[at - 1].key >= @writes[at].key { return false }
  }

  @from_version != @to_version and @count == @writes.size
}

pub fn Journal.writes_in(self, range: KeyRange) -> [Write] {
  rest = @writes[@writes.partition_point(write => write.key < range.start)..]
  rest[..rest.partition_point(write => range.has(write.key))]
}

// Returns whether these writes, which are in key order, include the key.
pub fn touch(writes: [Write], key: [u8]) -> Bool {
  writes.get(writes.partition_point(write => write.key < key)) is some(next) and next.key == key
}

// Returns a range's count after these writes to it. That's none if it wasn't known, or if the
// writes show that it was wrong.
pub fn count_after(count: Size?, writes: [Write]) -> Size? {
  had = writes.count(write => write.before is not none)
  has = writes.count(write => write.after is not none)
  Size.of((try count) - had + has)
}

pub fn count_added(writes: [Write]) -> Size {
  writes.count(write => write.before is none and write.after is not none)
}

// Returns a range's fingerprint after these writes to it.
pub fn fingerprint_after(fingerprint: Fingerprint, writes: [Write]) -> Fingerprint {
  var total = fingerprint
  for write in writes {
    if write.before is some(before) { total = total.minus(before) }
    if write.after is some(after) { total = total.plus(after) }
  }

  total
}

// Makes these writes to a range's listing.
pub fn apply(edit entries: List<Entry>, writes: [Write]) {
  entries.retain(entry => not touch(writes, entry.key))
  entries.append(writes.filter_map(write => Entry { key: write.key, fingerprint: try write.after }))
  entries.sort_by(entry => entry.key[..])
}
