import ./model { Catalog, Row }

test "each kind of difference is found, and a key that's the same is left out" {
  ship = Catalog { values: Map.of_pairs([(['a'], 1), (['b'], 1), (['d'], 1)]) }
  shore = Catalog { values: Map.of_pairs([(['b'], 2), (['c'], 1), (['d'], 1)]) }
  expect between(ship.entries(), shore.entries()) == [
    Difference { key: ['a'], kind: :extra },
    Difference { key: ['b'], kind: :changed },
    Difference { key: ['c'], kind: :missing },
  ]
}

test "two listings give what a full comparison does" (rows: List<Row>) {
  (ship, shore) = model.catalogs_of(rows)
  expect between(ship.entries(), shore.entries()) == model.full_comparison(ship, shore)
}
