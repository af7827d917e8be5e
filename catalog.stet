// What the library knows of a catalog: its entries, their fingerprints, and ranges of their keys.
// A key is any string of bytes, and keys are in the order that `memcmp` gives.

import sha256

// A 128-bit hash of an entry. A range's fingerprint is the sum of its entries', so it's zero for an
// empty range, and a store that keeps running totals can give it without reading the range.
pub data Fingerprint { high: u64, low: u64 }

// Returns the fingerprint of one entry.
export fn Fingerprint.of(key: [u8], value: [u8]) -> Fingerprint {
  var hash = sha256.Sha256.new()

  // Without the key's size, ("ab", "c") would have the same fingerprint as ("a", "bc").
  hash.add(u64(key.size).be_bytes())
  hash.add(key)
  digest = hash.digest_with(value)
  Fingerprint {
    high: digest.be64(0) else panic("a digest has 32 bytes"),
    low: digest.be64(8) else panic("a digest has 32 bytes"),
  }
}

// Returns the fingerprint of two sets of entries together.
export fn Fingerprint.plus(self, other: Fingerprint) -> Fingerprint {
  Fingerprint { high: @high +% other.high, low: @low +% other.low }
}

// Returns the fingerprint of what's left when `other`'s entries are taken away.
export fn Fingerprint.minus(self, other: Fingerprint) -> Fingerprint {
  Fingerprint { high: @high -% other.high, low: @low -% other.low }
}

// An entry as it's listed, with a fingerprint in place of its value.
pub data Entry { key: List<u8>, fingerprint: Fingerprint }

// The keys from `start` up to, but not including, `end`. With no end, it has all the later keys.
pub data KeyRange { start: List<u8>, end: List<u8>? }

// The empty key comes before every other, so this is the whole key space.
pub fn KeyRange.whole() -> KeyRange { KeyRange { start: [], end: none } }

pub fn KeyRange.has(self, key: [u8]) -> Bool {
  @start <= key and if @end is some(end) { key < end } else { true }
}

pub spec fn is_in_order(entries: [Entry]) -> Bool {
  every j in 0..entries.size {
    every i in 0..j { entries[i].key < entries[j].key }
  }
}

pub spec fn has_key(entries: [Entry], key: [u8]) -> Bool {
  any entry in entries { entry.key == key }
}

// Returns whether the entries are all in this range, in key order, with no key repeated.
pub fn KeyRange.holds_in_order(self, entries: [Entry]) -> Bool {
  claim result == (is_in_order(entries) and every entry in entries { @has(entry.key) })

  for at, entry in entries {
    if not @has(entry.key) or (at > 0 and entries[at - 1].key >= entry.key) { return false }
  }

  true
}
