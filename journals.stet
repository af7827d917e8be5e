// What a daemon says that it wrote, between two versions of its catalog.

import ./catalog { Entry, Fingerprint, KeyRange }

// A key that was written, with its entry's fingerprint in the earlier version and in the later one.
// Either is none if the key didn't exist then, and they may be the same.
pub data Write { key: List<u8>, before: Fingerprint?, after: Fingerprint? }

// Returns the entry that the write leaves, if any.
fn Write.entry(self) -> Entry? { Entry { key: @key, fingerprint: try @after } }

// Takes one side from one version to another. It has each key that was written between them once,
// in key order, and it may have none.
pub data Journal {
  from_version: u64,
  to_version: u64,

  // How many keys were written. Get it from the store, so that it shows if the list has lost any.
  count: Int,
  writes: List<Write>,
}

pub spec fn is_in_order(writes: [Write]) -> Bool {
  every j in 0..writes.size {
    every i in 0..j { writes[i].key < writes[j].key }
  }
}

pub spec fn has_key(writes: [Write], key: [u8]) -> Bool {
  any write in writes { write.key == key }
}

pub spec fn is_well_formed(journal: Journal) -> Bool {
  journal.from_version != journal.to_version
    and journal.count == journal.writes.size
    and is_in_order(journal.writes)
}

pub fn Journal.is_intact(self) -> Bool {
  claim result == is_well_formed(self)

  for at in 1..@writes.size {
    if @writes[at - 1].key >= @writes[at].key { return false }
  }

  @from_version != @to_version and @count == @writes.size
}

pub fn Journal.writes_in(self, range: KeyRange) -> [Write] {
  claim every write in result { @writes.has(write) }
  claim if is_in_order(@writes) {
    is_in_order(result) and identical(result, @writes.filter(write => range.has(write.key)))
  }

  rest = @writes[@writes.partition_point(write => write.key < range.start)..]
  rest[..rest.partition_point(write => range.has(write.key))]
}

// Returns whether these writes, which are in key order, include the key.
pub fn touch(writes: [Write], key: [u8]) -> Bool {
  claim if is_in_order(writes) { result == has_key(writes, key) }

  writes.get(writes.partition_point(write => write.key < key)) is some(next) and next.key == key
}

// Returns a range's count after these writes to it. That's none if it wasn't known, or if the
// writes show that it was wrong.
pub fn count_after(count: Size?, writes: [Write]) -> Size? {
  had = writes.count(write => write.before is not none)
  has = writes.count(write => write.after is not none)
  Size.of((try count) - had + has)
}

pub fn count_added(writes: [Write]) -> Size {
  writes.count(write => write.before is none and write.after is not none)
}

// A range's fingerprint is a sum, so a write takes out its old entry's and puts in its new one's.
pub spec fn sum_after(total: Fingerprint, writes: [Write]) -> Fingerprint {
  last = writes.last() else return total
  zero = Fingerprint { high: 0, low: 0 }
  sum_after(total, writes[..writes.size - 1])
    .minus(last.before else zero)
    .plus(last.after else zero)
}

// Returns a range's fingerprint after these writes to it.
pub fn fingerprint_after(fingerprint: Fingerprint, writes: [Write]) -> Fingerprint {
  claim result == sum_after(fingerprint, writes)

  var total = fingerprint
  for write in writes {
    if write.before is some(before) { total = total.minus(before) }
    if write.after is some(after) { total = total.plus(after) }
  }

  total
}

// Makes these writes to a range's listing.
pub fn apply(edit entries: List<Entry>, writes: [Write]) {
  claim if is_in_order(writes) and catalog.is_in_order(old entries) {
    catalog.is_in_order(entries)
      and every entry in entries {
        ((old entries).has(entry) and not has_key(writes, entry.key))
          or any write in writes { write.key == entry.key and write.after == entry.fingerprint }
      }
      and every entry in old entries { has_key(writes, entry.key) or entries.has(entry) }
      and every write in writes { write.after is none or catalog.has_key(entries, write.key) }
  }

  // The steps say that neither part repeats a key, so the sorted list doesn't either.
  spec is_sorted = is_in_order(writes) and catalog.is_in_order(entries)
  fresh = writes.filter_map(write => write.entry())
  prove if is_sorted { catalog.is_in_order(fresh) }
  entries.retain(entry => not touch(writes, entry.key))
  prove if is_sorted { catalog.is_in_order(entries) }
  entries.append(fresh)
  entries.sort_by(entry => entry.key[..])
}
