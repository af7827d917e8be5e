import ./daemon { Store }
import ./messages { Answer }
import ./model { Catalog, Row }

const usual = Sizes { fingerprint_bytes: 40, entry_bytes: 30, batch_bytes: 3000 }

data Ends { ship: Store, shore: Store }

fn Ends.new(ship: Catalog, shore: Catalog) -> Ends {
  Ends { ship: Store(ship), shore: Store(shore) }
}

fn Ends.reply_to(self, batch: Batch) -> Reply {
  if batch.side == :ship { @ship.reply_to(batch) } else { @shore.reply_to(batch) }
}

fn Comparison.batch(self) -> Batch { @next_batch() else panic("it's finished") }

// Runs the comparison to its end, and checks after each reply that no key is lost or doubled.
fn Comparison.finish(edit self, ends: Ends) -> Report {
  while @next_batch() is some(batch) {
    expect @report() is none
    @accept(ends.reply_to(batch))
    expect_exact_cover(@ranges())
  }

  expect @ranges() == [RangeStatus { range: KeyRange.whole(), is_settled: true }]
  @report() else panic("there's no batch and no report")
}

fn expect_exact_cover(statuses: [RangeStatus]) {
  var next: List<u8>? = some([])
  for status in statuses {
    expect next == status.range.start and status.range.has(status.range.start)
    next = status.range.end
  }

  expect next is none
}

// These are small enough that a few entries take several pages and batches.
type FewBytes = u32 where 1 <= it <= 12

test "the result is that of a full comparison" (
  rows: List<Row>,
  entry_bytes: FewBytes,
  batch_bytes: FewBytes,
) {
  (ship, shore) = model.catalogs_of(rows)
  var comparison = Comparison(Sizes { fingerprint_bytes: 1, entry_bytes, batch_bytes })
  expect comparison.finish(Ends(ship, shore)).differences == model.full_comparison(ship, shore)
}

test "a listing may end just before a page does, with it, or just after" {
  shore = model.numbered(each(0, 99, 100, 101, 198, 199, 200))
  var comparison = Comparison(usual)
  expect comparison.finish(Ends(Catalog {}, shore)).differences
    == model.full_comparison(Catalog {}, shore)
}

test "a repeated reply is stale, even after the end" {
  ends = Ends(model.numbered(150), model.numbered(250))
  var comparison = Comparison(usual)
  while comparison.next_batch() is some(batch) {
    comparison.accept(ends.reply_to(batch))
    expect comparison.accept(ends.reply_to(batch)) fails :stale
  }
}

test "a reply with too few or too many answers is refused" {
  var comparison = Comparison(usual)
  answers = List.filled(each(0, 2), Answer.entries([]))
  expect comparison.accept(Reply {
    batch_id: comparison.batch().id,
    answers,
  }) fails :wrong_answer_count
}

test "a listing that's out of order or over its limit is refused, and changes nothing" {
  var comparison = Comparison(usual)
  batch = comparison.batch()
  entries = each(model.numbered(2).entries().reversed(), model.numbered(101).entries())
  expect comparison.accept(Reply {
    batch_id: batch.id,
    answers: [:entries(entries)],
  }) fails :bad_answer(0)

  expect comparison == Comparison(usual)
}
