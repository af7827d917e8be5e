test "a fingerprint is the start of SHA-256 over the key's size, the key and the value" {
  // The digest is from Python's hashlib. Both ends of a link have to agree on it.
  expect Fingerprint.of("towel", "$12")
    == Fingerprint { high: 0x6016e79340443c3a, low: 0x173e362724368a59 }
}

test "bytes can't move between a key and its value unnoticed" {
  expect Fingerprint.of("ab", "c") != Fingerprint.of("a", "bc")
}

test "fingerprints add up in any order, and can be taken away again" (
  a: Fingerprint,
  b: Fingerprint,
) {
  expect a.plus(b) == b.plus(a)
  expect a.plus(b).minus(b) == a
}

fn from_b_to_d() -> KeyRange { KeyRange { start: ['b'], end: some(['d']) } }

test "a range has its start but not its end" {
  expect from_b_to_d().has(each("b", "b\0", "czz"))
  expect not from_b_to_d().has(each("", "azz", "d", "d\0"))
}

test "the whole range has every key" (key: List<u8>) { expect KeyRange.whole().has(key) }

fn entries_of(keys: [Str]) -> List<Entry> {
  keys.map(key => Entry { key: copy key.bytes, fingerprint: Fingerprint.of(key, "") })
}

test "a listing has to be in its range and in order" {
  expect from_b_to_d().holds_in_order([])
  expect from_b_to_d().holds_in_order(entries_of(["b", "ba", "c"]))
  expect not from_b_to_d().holds_in_order(entries_of(["c", "b"]))
  expect not from_b_to_d().holds_in_order(entries_of(["c", "c"]))
  expect not from_b_to_d().holds_in_order(entries_of(["a", "c"]))
  expect not from_b_to_d().holds_in_order(entries_of(["c", "d"]))
}
