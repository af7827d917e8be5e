// The helpers come first, and the tests in comparison/ use them too. After those are the tests of
// whole comparisons in which nothing goes wrong.

import ./daemon { Ends, Store }
import ./damage
import ./model { Catalog, Edit, Pair, Row, Run, catalogs_with, letters }

const satellite = Link { round_trip_ms: 600, bytes_per_second: 2000 }
const usual = Sizes { fingerprint_bytes: 40, entry_bytes: 30, batch_bytes: 3000 }

// These are small enough that a few entries take several splits, pages and batches.
type FewBytes = u32 where 1 <= it <= 12

data Setup {
  link_bytes: FewBytes,
  fingerprint_bytes: FewBytes,
  entry_bytes: FewBytes,
  batch_bytes: u8,
}

fn Setup.comparison(self, nonce: u64 = 0) -> Comparison {
  Comparison(
    Link { round_trip_ms: 1000, bytes_per_second: @link_bytes },
    Sizes {
      fingerprint_bytes: @fingerprint_bytes,
      entry_bytes: @entry_bytes,
      batch_bytes: u32(@batch_bytes) + 1,
    },
    nonce,
  )
}

// These take every kind of request.
fn typical_pair() -> Pair {
  Pair { ship: model.numbered(1000), shore: model.numbered(1250) }
}

fn Pair.ends(self) -> Ends { Ends(@ship, @shore) }

// Returns the report that a comparison of the catalogs, as they now are, has to give.
fn Pair.report(self) -> Report {
  Report {
    ship_version: @ship.version,
    shore_version: @shore.version,
    differences: model.full_comparison(@ship, @shore),
  }
}

// Makes the edits on the batch's side, and replies with their journal if it has answered before.
fn Pair.reply_after(edit self, batch: Batch, edits: [Edit]) -> Reply {
  journal = @write(batch.side, edits)
  store = Store(if batch.side == :ship { @ship } else { @shore })
  Reply {
    ..store.reply_to(batch),
    journal: if batch.version is none { none } else { some(journal) },
  }
}

fn Comparison.batch(self) -> Batch { @next_batch() else panic("it's finished") }

// Gives the comparison up to this many replies, and returns whether it still wants more.
fn Comparison.advance(edit self, ends: Ends, replies: Size) -> Bool {
  for _ in 0..replies {
    batch = @next_batch() else break
    _ = @accept(ends.reply_to(batch))
  }

  @next_batch() is not none
}

// Answers the ship's batches, until there's one for the shore.
fn Comparison.advance_to_shore(edit self, ends: Ends) {
  while @batch().side == :ship { _ = @advance(ends, 1) }
}

// Gives a new comparison replies until the shore's second batch is current.
fn Comparison.advance_to_second_trip(edit self, ends: Ends) {
  while @batch().side == :ship or @batch().version is none { _ = @advance(ends, 1) }
}

// Runs the comparison to its end, and checks after each reply that no key is lost or doubled.
fn Comparison.finish(edit self, ends: Ends) -> Report {
  while @next_batch() is some(batch) {
    expect @report() is none
    expect @accept(ends.reply_to(batch)) == :advanced
    expect_exact_cover(@ranges())
  }

  expect @ranges() == [RangeStatus { range: KeyRange.whole(), is_settled: true }]
  @report() else panic("there's no batch and no report")
}

fn expect_exact_cover(statuses: [RangeStatus]) {
  var next: List<u8>? = some([])
  for status in statuses {
    expect next == status.range.start and status.range.has(status.range.start)
    next = status.range.end
  }

  expect next is none
}

// Runs the comparison to its end, and returns the batches that crossed the link.
fn Comparison.shore_batches(edit self, ends: Ends) -> List<Batch> {
  var batches = List<Batch>()
  while @next_batch() is some(batch) {
    expect @accept(ends.reply_to(batch)) == :advanced
    if batch.side == :shore { batches.push(batch) }
  }

  batches
}

fn Comparison.rejection_of(edit self, reply: Reply) -> Rejection? {
  _ = @accept(reply) catch rejection { return rejection }
  none
}

// Expects the true reply to be refused if any one of its answers is spoiled.
fn Comparison.expect_spoiled_answers_refused(edit self, batch: Batch, reply: Reply) {
  for at, request in batch.requests {
    for answer in damage.spoiled_answers(request, reply.answers[at]) {
      var bad = copy reply
      bad.answers[at] = answer
      expect @rejection_of(bad) == :bad_answer(at)
    }
  }
}

// Returns keys from all through the catalogs that `catalogs_with` makes, and a little past them.
fn sample_keys() -> List<List<u8>> { List.filled_by(34, at => model.key_of(at * 8)) }

fn Comparison.settled_among(self, keys: [List<u8>]) -> Set<List<u8>> {
  settled = @ranges().filter(status => status.is_settled)
  Set.of(keys.filter(key => settled.any(status => status.range.has(key))))
}

// Returns the report as a text such as "ship 1, shore 2: a extra, c changed".
fn Comparison.summary(self) -> Text {
  report = @report() else return "unfinished"
  found = report.differences.map(each => "{each.key.utf8_lossy()} {each.kind.name}")
  "ship {report.ship_version}, shore {report.shore_version}: {found.join(", ")}"
}

// Returns the finished comparison of the letters, and the journal of what the shore then writes.
fn letters_and_journal() -> (Pair, Comparison, Journal) {
  var pair = letters(), comparison = Comparison(satellite, usual, 1)
  _ = comparison.finish(pair.ends())
  journal = pair.write(:shore, model.edits("a b=1 c=2 d f=1"))
  (pair, comparison, journal)
}

test "the result is that of a full comparison" (rows: List<Row>, setup: Setup) {
  pair = model.catalogs_of(rows)
  var comparison = setup.comparison()
  expect comparison.finish(pair.ends()) == pair.report()
}

test "larger catalogs that are mostly the same give the result of a full comparison" (
  runs: List<Run>,
  setup: Setup,
) {
  pair = catalogs_with(runs)
  var comparison = setup.comparison()
  expect comparison.finish(pair.ends()) == pair.report()
}

test "the daemon that the proofs use gets the result of a full comparison" (
  rows: List<Row>,
  setup: Setup,
) {
  pair = model.catalogs_of(rows)
  start = setup.comparison()
  report = compare_plainly(
    PlainStore { version: 7, entries: pair.ship.entries() },
    PlainStore { version: 9, entries: pair.shore.entries() },
    start.link,
    start.sizes,
    start.nonce,
  )

  expect report == Report { ..pair.report(), ship_version: 7, shore_version: 9 }
}

test "a key is shown as settled just when the sides' answers have decided it" (
  runs: List<Run>,
  setup: Setup,
) {
  pair = catalogs_with(runs)
  ends = pair.ends()
  keys = sample_keys() + [[], [255]]
  var comparison = setup.comparison(), decided = Set<List<u8>>(), listed = Set<List<u8>>()
  while comparison.next_batch() is some(batch) {
    reply = ends.reply_to(batch)
    from_shore = ends.shore.reply_to(batch)
    for at, request in batch.requests {
      for key in keys.filter(key => request.range.has(key)) {
        expect not decided.has(key)
        match (batch.side, request.question) {
          (:shore, :entries(_)) => listed.add(key)
          (:ship, :entries(_)) => if listed.has(key) { decided.add(key) }
          (:ship, :fingerprint) => if reply.answers[at] == from_shore.answers[at] {
            decided.add(key)
          }
          else => {}
        }
      }
    }

    expect comparison.accept(reply) == :advanced
    settled = comparison.ranges().filter(status => status.is_settled)
    for key in keys {
      expect settled.any(status => status.range.has(key)) == decided.has(key)
    }
  }

  expect decided.size == keys.size
}

test "a listing may end just before a page does, with it, or just after" {
  shore = model.numbered(each(0, 99, 100, 101, 198, 199, 200))
  var comparison = Comparison(satellite, usual, 1)

  // The shore's count may or may not be known beforehand.
  if each(false, true) { comparison.pieces[0].stage = :to_list(shore.values.size) }
  expect comparison.finish(Ends(Catalog {}, shore)).differences
    == model.full_comparison(Catalog {}, shore)
}

test "catalogs that are the same take one round trip, and a small one is listed at once" {
  count = each(10, 2000)
  var comparison = Comparison(satellite, usual, 1)
  batches = comparison.shore_batches(Ends(model.numbered(count), model.numbered(count)))
  expect batches.size == 1
  expect batches[0].requests.all(request => (request.question is :entries(_)) == (count == 10))
}

test "a range that differs is next asked about as its plan says" (runs: List<Run>, setup: Setup) {
  pair = catalogs_with(runs)
  ends = pair.ends()
  var comparison = setup.comparison()

  // The side and the step of the listing that each range should ask for next.
  var planned = Map<KeyRange, (Side, Size)>()
  while comparison.next_batch() is some(batch) {
    var differing = Map<KeyRange, plan.Counts>(), compared = 0
    reply = ends.reply_to(batch)
    from_shore = ends.shore.reply_to(batch)
    for at, request in batch.requests {
      if planned.swap_remove(request.range) is some(expected) {
        expect request.question is :entries(selection) and (batch.side, selection.step) == expected
      }

      if batch.side == :ship
          and reply.answers[at] is :fingerprint(ours)
          and from_shore.answers[at] is :fingerprint(theirs) {
        compared += 1
        if ours != theirs {
          differing[request.range] = plan.Counts { ship: ours.count, shore: theirs.count }
        }
      }
    }

    tally = Tally { compared, mismatched: differing.size }
    outlook = Outlook { link: comparison.link, sizes: comparison.sizes, tally }
    for range, counts in differing {
      planned[range] = match plan.choose(counts, outlook, 2) {
        :list => (:shore, 1)
        :split(width) => (:ship, counts.ship.ceil_div(width))
      }
    }

    expect comparison.accept(reply) == :advanced
  }

  expect planned.is_empty()
}

test "if the shore has almost nothing, it's listed at once, however much the ship has" {
  var comparison = Comparison(satellite, usual, 1)
  batches = comparison.shore_batches(Ends(model.numbered(20_000), model.numbered(3)))
  expect batches.size == 2
  expect batches[1].requests.all(request => request.question is :entries(_))
}

test "a new measurement of the link leaves the batch valid, and changes later splits" {
  ends = Ends(model.numbered(2000), model.numbered(2000))
  var slow = Comparison(satellite, usual, 1), quick = Comparison(satellite, usual, 1)
  batch = quick.batch()
  quick.set_link(Link { ..satellite, round_trip_ms: 0 })
  expect quick.accept(ends.reply_to(batch)) == :advanced
  expect quick.shore_batches(ends)[0].requests.size < slow.shore_batches(ends)[0].requests.size
}

test "a link that's measured as carrying nothing, as in an outage, doesn't stop the daemon" {
  var comparison = Comparison(satellite, usual, 1)
  bytes_in_a_minute = each(u32(0), 59, 60)
  comparison.set_link(Link { ..satellite, bytes_per_second: bytes_in_a_minute / 60 })
  expect comparison.finish(typical_pair().ends()).differences.size == 250
}

test "any measurement that C can pass may come at any time, and the result is the same" (
  runs: List<Run>,
  measurements: List<(u32, u32)>,
  setup: Setup,
) {
  pair = catalogs_with(runs)
  ends = pair.ends()
  var comparison = setup.comparison()
  for (round_trip_ms, bytes_per_second) in measurements {
    comparison.set_link(Link { round_trip_ms, bytes_per_second })
    comparison = Comparison.resume(comparison.save())
    _ = comparison.advance(ends, 1)
  }

  expect comparison.finish(ends) == pair.report()
}
