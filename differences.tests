import ./model { Catalog, Row }

test "each kind of difference is found, and a key that's the same is left out" {
  ship = Catalog { values: Map.of_pairs([(['a'], 1), (['b'], 1), (['d'], 1)]) }
  shore = Catalog { values: Map.of_pairs([(['b'], 2), (['c'], 1), (['d'], 1)]) }
  expect between(ship.entries(), shore.entries()) == [
    Finding { key: ['a'], kind: :extra, ship: Fingerprint.of("a", [1]) },
    Finding {
      key: ['b'],
      kind: :changed,
      ship: Fingerprint.of("b", [1]),
      shore: Fingerprint.of("b", [2]),
    },
    Finding { key: ['c'], kind: :missing, shore: Fingerprint.of("c", [1]) },
  ]
}

test "two listings give what a full comparison does" (rows: List<Row>) {
  pair = model.catalogs_of(rows)
  found = between(pair.ship.entries(), pair.shore.entries())
  expect found.map(each => each.difference()) == model.full_comparison(pair.ship, pair.shore)
}
