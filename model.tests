// A plain catalog, and the full comparison that the library's results are checked against.

import ./catalog { Entry, Fingerprint }
import ./differences { Difference }
import ./journals { Journal, Write }
import ./messages { Side }

pub data Catalog { version: u64 = 1, values: Map<List<u8>, u8> = Map() }

pub data Pair { ship: Catalog, shore: Catalog }

// Keys are made from few bytes, so that generated catalogs overlap, and one key often starts
// another.
pub type KeyByte = u8 where it <= 2 or it == 255
pub type ShortKey = List<KeyByte> where it.size <= 3
pub data Row { key: ShortKey, on_ship: Bool?, ashore: Bool? }

pub fn catalogs_of(rows: [Row]) -> Pair {
  var ship = Catalog {}, shore = Catalog {}
  for row in rows {
    key = row.key.map(byte => u8(byte))
    if row.on_ship is some(is_set) {
      ship.values[key] = if is_set { 1 } else { 0 }
    }

    if row.ashore is some(is_set) {
      shore.values[key] = if is_set { 1 } else { 0 }
    }
  }

  Pair { ship, shore }
}

// Removes a run of keys from one side, or changes their values.
pub data Run { first: u8, size: u8, effect: differences.Kind }

pub fn catalogs_with(runs: [Run]) -> Pair {
  var ship = numbered(256), shore = numbered(256)
  for run in runs {
    for number in Int(run.first)..=Int(run.first) + Int(run.size) / 4 {
      key = key_of(number)
      match run.effect {
        :missing => _ = ship.values.swap_remove(key)
        :extra => _ = shore.values.swap_remove(key)
        :changed => shore.values[key] = 1
      }
    }
  }

  Pair { ship, shore }
}

pub fn Catalog.entries(self) -> List<Entry> {
  var entries =
    @values.map((key, value) => Entry { key, fingerprint: Fingerprint.of(key, [value]) })
  entries.sort_by(entry => entry.key[..])
  entries
}

// Gives a key a value, or deletes it.
pub data Edit { key: List<u8>, value: u8? }

// Makes the edits, as the next version, and returns their journal.
pub fn Catalog.write(edit self, edits: [Edit]) -> Journal {
  keys = Set.of(edits.map(each => each.key)).keys().sorted()
  befores = keys.map(key => @fingerprint_of(key))
  for each in edits {
    if each.value is some(value) {
      @values[each.key] = value
    } else {
      _ = @values.swap_remove(each.key)
    }
  }

  @version += 1
  writes = List.filled_by(keys.size, at => Write {
    key: keys[at],
    before: befores[at],
    after: @fingerprint_of(keys[at]),
  })

  Journal { from_version: @version - 1, to_version: @version, count: keys.size, writes }
}

pub fn Pair.write(edit self, side: Side, edits: [Edit]) -> Journal {
  if side == :ship { @ship.write(edits) } else { @shore.write(edits) }
}

fn Catalog.fingerprint_of(self, key: [u8]) -> Fingerprint? {
  Fingerprint.of(key, [try @values.get(key)])
}

// Returns edits to one-letter keys, from a text such as "a=2 b", which deletes b.
pub fn edits(text: Str) -> List<Edit> {
  text.words().map(word => Edit { key: word.bytes[..1], value: word.get(2) })
}

// Sets or deletes a run of the numbered keys, or of keys that come between them.
pub data Burst { first: u8, size: u8, is_between: Bool, value: Bool? }

pub fn edits_for(bursts: [Burst]) -> List<Edit> {
  bursts.flat_map(burst => List.filled_by(Int(burst.size) % 24 + 1, at => Edit {
    key: key_of(Int(burst.first) + at) + if burst.is_between { [u8(0)] } else { [] },
    value: burst.value.map(is_set => if is_set { u8(1) } else { 0 }),
  }))
}

pub fn full_comparison(ship: Catalog, shore: Catalog) -> List<Difference> {
  var found = List<Difference>()
  for key, value in shore.values {
    match ship.values.get(key) {
      none => found.push(Difference { key, kind: :missing })
      some(ours) => if ours != value { found.push(Difference { key, kind: :changed }) }
    }
  }

  for key, _ in ship.values {
    if not shore.values.has(key) { found.push(Difference { key, kind: :extra }) }
  }

  found.sort_by(difference => difference.key[..])
  found
}

// Returns a catalog of one-letter keys, from a text such as "a=1 b=2".
pub fn lettered(text: Str) -> Catalog {
  Catalog { values: Map.of(text.words().list(), word => (copy word.bytes[..1], word[2])) }
}

// In these, b is changed, c is extra and d is missing.
pub fn letters() -> Pair {
  Pair { ship: lettered("a=1 b=1 c=1 e=1"), shore: lettered("a=1 b=2 d=1 e=1") }
}

// Returns a catalog of the keys "item-000000", "item-000001" and so on.
pub fn numbered(count: Size) -> Catalog {
  var catalog = Catalog {}
  for number in 0..count { catalog.values[key_of(number)] = 0 }
  catalog
}

pub fn key_of(number: Int) -> List<u8> { "item-{number.zero_pad(6)}".into_bytes() }
