// A plain catalog, and the full comparison that the library's results are checked against.

import ./catalog { Entry, Fingerprint }
import ./differences { Difference }
import ./journals { Journal, Write }

pub data Catalog { version: u64 = 1, values: Map<List<u8>, u8> = Map() }

// Keys are made from few bytes, so that generated catalogs overlap, and one key often starts
// another.
pub type KeyByte = u8 where it <= 2 or it == 255
pub type ShortKey = List<KeyByte> where it.size <= 3
pub data Row { key: ShortKey, on_ship: Bool?, ashore: Bool? }

// Returns the ship's catalog and the shore's.
pub fn catalogs_of(rows: [Row]) -> (Catalog, Catalog) {
  var ship = Catalog {}, shore = Catalog {}
  for row in rows {
    key = row.key.map(byte => u8(byte))
    if row.on_ship is some(is_set) {
      ship.values[key] = if is_set { 1 } else { 0 }
    }

    if row.ashore is some(is_set) {
      shore.values[key] = if is_set { 1 } else { 0 }
    }
  }

  (ship, shore)
}

pub fn Catalog.entries(self) -> List<Entry> {
  var entries =
    @values.map((key, value) => Entry { key, fingerprint: Fingerprint.of(key, [value]) })
  entries.sort_by(entry => entry.key[..])
  entries
}

// Gives a key a value, or deletes it.
pub data Edit { key: List<u8>, value: u8? }

// Makes the edits, as the next version, and returns their journal.
pub fn Catalog.write(edit self, edits: [Edit]) -> Journal {
  keys = Set.of(edits.map(each => each.key)).keys().sorted()
  befores = keys.map(key => @fingerprint_of(key))
  for each in edits {
    if each.value is some(value) {
      @values[each.key] = value
    } else {
      _ = @values.swap_remove(each.key)
    }
  }

  @version += 1
  writes = List.filled_by(keys.size, at => Write {
    key: keys[at],
    before: befores[at],
    after: @fingerprint_of(keys[at]),
  })

  Journal { from_version: @version - 1, to_version: @version, count: keys.size, writes }
}

fn Catalog.fingerprint_of(self, key: [u8]) -> Fingerprint? {
  Fingerprint.of(key, [try @values.get(key)])
}

// Returns edits to one-letter keys, from a text such as "a=2 b", which deletes b.
pub fn edits(text: Str) -> List<Edit> {
  text.words().map(word => Edit { key: word.bytes[..1], value: word.get(2) })
}

pub fn full_comparison(ship: Catalog, shore: Catalog) -> List<Difference> {
  var found = List<Difference>()
  for key, value in shore.values {
    match ship.values.get(key) {
      none => found.push(Difference { key, kind: :missing })
      some(ours) => if ours != value { found.push(Difference { key, kind: :changed }) }
    }
  }

  for key, _ in ship.values {
    if not shore.values.has(key) { found.push(Difference { key, kind: :extra }) }
  }

  found.sort_by(difference => difference.key[..])
  found
}

// Returns a catalog of one-letter keys, from a text such as "a=1 b=2".
pub fn lettered(text: Str) -> Catalog {
  Catalog { values: Map.of(text.words().list(), word => (copy word.bytes[..1], word[2])) }
}

// Returns a catalog of the keys "item-000000", "item-000001" and so on.
pub fn numbered(count: Size) -> Catalog {
  var catalog = Catalog {}
  for number in 0..count { catalog.values[key_of(number)] = 0 }
  catalog
}

pub fn key_of(number: Int) -> List<u8> { "item-{number.zero_pad(6)}".into_bytes() }
