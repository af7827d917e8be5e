// Returns requests that differ from each other in as little as one part.
fn similar_requests() -> List<Request> {
  ranges = [
    KeyRange.whole(),
    KeyRange { start: ['a'], end: none },
    KeyRange { start: [], end: some(['a', 'b']) },
    KeyRange { start: ['a'], end: some(['b']) },
  ]

  questions: List<Question> = [
    :count,
    :fingerprint,
    :entries(Selection { step: 1, limit: none }),
    :entries(Selection { step: 2, limit: none }),
    :entries(Selection { step: 1, limit: 2 }),
    :entries(Selection { step: 1, limit: 3 }),
  ]

  ranges.flat_map(range => questions.map(question => Request { range, question }))
}

test "batches that differ in any way have different ids" {
  requests = similar_requests()
  var lists = requests.map(only => List.filled(1, only))
  for first in requests {
    for second in requests { lists.push([first, second]) }
  }

  var ids = Set<u64>()
  versions: List<u64?> = [none, 0, 1]
  for side in Side.all {
    for version in versions {
      for list in lists {
        for nonce in [u64(0), 1] { ids.add(Batch.new(nonce, side, version, list).id) }
      }
    }
  }

  expect ids.size == 2 * 2 * versions.size * lists.size
}

test "every request of a long batch counts toward its id" {
  requests = List.filled(300, Request { range: KeyRange.whole(), question: :fingerprint })
  var ids = Set.of([Batch.new(0, :shore, 1, requests).id])
  for at in 0..requests.size {
    var changed = copy requests
    changed[at].question = :count
    ids.add(Batch.new(0, :shore, 1, changed).id)
  }

  expect ids.size == requests.size + 1
}
