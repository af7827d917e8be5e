import /damage { Slip }
import /model { Burst, Edit, Pair, Row, Run, catalogs_with, edits_for, letters }

test "a finished comparison stays finished, and its report follows each side's journals" {
  var (pair, comparison, journal) = letters_and_journal()
  expect comparison.accept_journal(:shore, journal) == :advanced
  expect comparison.next_batch() is none
  expect comparison.summary() == "ship 1, shore 2: a extra, c changed, f missing"

  expect comparison.accept_journal(:ship, pair.write(:ship, model.edits("c=2 e=3 f=1")))
    == :advanced
  expect comparison.next_batch() is none
  expect comparison.summary() == "ship 2, shore 2: a extra, e changed"

  empty = Journal { from_version: 2, to_version: 9, count: 0, writes: [] }
  expect comparison.accept_journal(:ship, empty) == :advanced
  expect comparison.summary() == "ship 9, shore 2: a extra, e changed"
}

test "a bad or stale journal changes nothing, and the true one is then taken once" {
  var (_, comparison, journal) = letters_and_journal()
  before = comparison.save()
  for bad in damage.spoiled_journals(journal) {
    expect comparison.accept_journal(:shore, bad) fails :bad_journal
    expect comparison.save() == before
  }

  expect comparison.accept_journal(:shore, Journal { ..journal, from_version: 7 }) fails :stale
  expect comparison.save() == before

  expect comparison.accept_journal(:shore, journal) == :advanced
  after = comparison.save()
  expect comparison.accept_journal(:shore, journal) fails :stale
  expect comparison.save() == after
}

test "a journal is stale if its side hasn't answered" {
  (pair, _, journal) = letters_and_journal()
  var comparison = Comparison(satellite, usual, 1)
  side = each(Side.all)
  if side == :shore { expect comparison.advance(pair.ends(), 1) }
  before = comparison.save()
  expect comparison.accept_journal(side, journal) fails :stale
  expect comparison.save() == before
}

// After some replies, one side writes.
data Turn { replies_before: u8, side: Side, bursts: List<Burst> }

test "a journal may come at any time, and undoes nothing, and the report is of the last versions" (
  runs: List<Run>,
  turns: List<Turn>,
  setup: Setup,
) {
  var pair = catalogs_with(runs), comparison = setup.comparison()
  for turn in turns {
    _ = comparison.advance(pair.ends(), turn.replies_before % 8)
    if comparison.versions.of(turn.side) is none { continue }

    before = comparison
    ends = pair.ends()
    journal = pair.write(turn.side, edits_for(turn.bursts))
    expect comparison.accept_journal(turn.side, journal) == :advanced
    expect comparison.ranges() == before.ranges()
    comparison = Comparison.resume(comparison.save())

    batch = before.next_batch() else continue
    if batch.side == turn.side {
      expect comparison.accept(ends.reply_to(batch)) fails :stale
    } else {
      expect comparison.next_batch() == batch
    }
  }

  expect comparison.finish(pair.ends()) == pair.report()
}

// Returns whether the range is back at the start, as it is after a wrong count.
fn Comparison.starts_over(self, range: KeyRange) -> Bool {
  @pieces.any(piece => piece.range == range and piece.stage is :to_summarize)
}

test "replies with journals advance, undo nothing, and have no write taken for a wrong count" (
  runs: List<Run>,
  writes: List<List<Burst>>,
  setup: Setup,
) {
  keys = sample_keys()
  var pair = catalogs_with(runs), comparison = setup.comparison()
  for bursts in writes + writes {
    batch = comparison.next_batch() else break
    before = comparison
    reply = pair.reply_after(batch, edits_for(bursts))
    expect comparison.accept(reply) == :advanced
    expect comparison.accept(reply) fails :stale
    expect comparison.settled_among(keys).has_all(before.settled_among(keys))
    expect_exact_cover(comparison.ranges())

    for at, request in batch.requests {
      :entries(listing) = reply.answers[at] else continue
      has_too_few_to_split = batch.side == :ship and listing.entries.size < 2
      expect has_too_few_to_split or not comparison.starts_over(request.range)
    }

    comparison = Comparison.resume(comparison.save())
  }

  expect comparison.finish(pair.ends()) == pair.report()
}

test "a reply and its journal are refused together, at every stage, whichever is at fault" {
  var pair = typical_pair()
  var comparison = Comparison(satellite, usual, 1), turn = u8(0)
  while comparison.next_batch() is some(batch) {
    turn += 1
    before = comparison
    edits = [7, 999, 1200].map(number => Edit { key: model.key_of(number), value: turn })
    reply = pair.reply_after(batch, edits)
    journal = reply.journal else Journal { from_version: 0, to_version: 1, count: 0, writes: [] }
    var wrong: List<Journal> = if batch.version is none {
      [journal]
    } else {
      damage.spoiled_journals(journal)
    }

    wrong.extend([Journal { ..journal, from_version: 99 }, Journal { ..journal, to_version: 99 }])
    for bad in wrong {
      expect comparison.accept(Reply { ..reply, journal: bad }) fails :bad_journal
    }

    expect comparison.accept(Reply {
      ..reply,
      version: journal.from_version,
      journal,
    }) fails :bad_journal

    expect comparison.accept(Reply {
      ..reply,
      answers: reply.answers[1..],
    }) fails :wrong_answer_count

    comparison.expect_spoiled_answers_refused(batch, reply)
    expect comparison == before
    expect comparison.accept(reply) == :advanced
  }

  expect comparison.report() == pair.report()
}

test "a listing that leaves out a key that its journal adds is caught, though its count matches" {
  side = each(Side.all)
  var pair = letters(), comparison = Comparison(satellite, usual, 1)
  expect comparison.advance(pair.ends(), 2)
  if side == :shore { comparison.pieces[0].stage = :to_list(4) }

  batch = comparison.batch()
  earlier = pair.ends().reply_to(batch)
  reply = Reply { ..pair.reply_after(batch, model.edits("z=1")), answers: earlier.answers }
  expect batch.side == side and comparison.accept(reply) == :advanced
  expect comparison.starts_over(KeyRange.whole())
  expect comparison.finish(pair.ends()) == pair.report()
}

fn same_letters() -> Pair {
  Pair { ship: model.lettered("a=1 b=1 c=1"), shore: model.lettered("a=1 b=1 c=1") }
}

fn comparison_on_dish() -> Comparison {
  sizes = Sizes { fingerprint_bytes: 48, entry_bytes: 29, batch_bytes: 262_144 }
  Comparison(Link { round_trip_ms: 700, bytes_per_second: 32_000 }, sizes, 1)
}

test "a journal's version is checked before its form, and its form before its reply's answers" {
  var pair = same_letters(), comparison = comparison_on_dish()
  expect comparison.advance(pair.ends(), 2)
  before = comparison.save()
  journal = pair.write(:ship, model.edits("a"))
  miscounted = Journal { ..journal, count: 2 }
  expect comparison.accept_journal(:ship, Journal { ..miscounted, from_version: 7 }) fails :stale
  expect comparison.accept_journal(:ship, miscounted) fails :bad_journal

  unanswered = Reply { batch_id: comparison.batch().id, version: 2, answers: [] }
  expect comparison.accept(Reply { ..unanswered, journal: miscounted }) fails :bad_journal
  expect comparison.accept(Reply { ..unanswered, journal }) fails :wrong_answer_count
  expect comparison.save() == before
}

test "a ship's count that a journal takes below zero is asked for again, without the link" {
  var pair = same_letters(), comparison = comparison_on_dish()
  miscounted = Reply { batch_id: comparison.batch().id, version: 1, answers: [:count(0)] }
  expect comparison.accept(miscounted) == :advanced
  expect comparison.batch().side == :shore and comparison.advance(pair.ends(), 1)
  expect comparison.accept_journal(:ship, pair.write(:ship, model.edits("a"))) == :advanced

  every_entry: messages.Question = :entries(messages.Selection { step: 1, limit: none })
  for question in [every_entry, :count, every_entry] {
    batch = comparison.batch()
    expect batch.side == :ship
    expect batch.requests == [Request { range: KeyRange.whole(), question }]
    expect comparison.accept(pair.ends().reply_to(batch)) == :advanced
  }

  expect comparison.summary() == "ship 2, shore 1: a missing"
}

test "wrong counts among the journals don't change the result" (
  runs: List<Run>,
  turns: List<(Slip?, List<Burst>, Bool)>,
  setup: Setup,
) {
  var pair = catalogs_with(runs), comparison = setup.comparison()
  for (slip, bursts, is_other_writing) in turns + turns {
    batch = comparison.next_batch() else break
    reply = pair.reply_after(batch, edits_for(bursts))
    damaged = slip?.in_reply(reply) else reply
    if comparison.rejection_of(damaged) is not none { expect comparison.accept(reply) == :advanced }

    other: Side = if batch.side == :ship { :shore } else { :ship }
    if is_other_writing and comparison.versions.of(other) is not none {
      expect comparison.accept_journal(other, pair.write(other, edits_for(bursts))) == :advanced
    }
  }

  expect comparison.finish(pair.ends()) == pair.report()
}

// Where a side adds its keys. The last two aim at a range that it's being asked about.
type Aim = after_last_key | first_request | last_request

// Returns edits that add up to this many keys, none of which was added in another turn.
fn additions(aim: Aim, batch: Batch, turn: Int, count: Int) -> List<Edit> {
  range = match aim {
    :after_last_key => KeyRange { start: [255, 255, 255], end: none }
    :first_request => batch.requests[0].range
    :last_request => batch.requests[batch.requests.size - 1].range
  }

  value = if batch.side == :ship { u8(0) } else { 1 }
  List
    .filled_by(count, at => Edit { key: range.start + model.key_of(turn * 100 + at), value })
    .filter(each => range.has(each.key))
}

// Has each side add this many keys before each of its replies, and expects the right report.
fn Comparison.finish_while_adding(edit self, edit pair: Pair, aim: Aim, counts: plan.Counts) {
  for turn in 0..1000 {
    batch = @next_batch() else break
    count = if batch.side == :ship { counts.ship } else { counts.shore }
    expect @accept(pair.reply_after(batch, additions(aim, batch, turn, count))) == :advanced
  }

  expect @report() == pair.report()
}

test "a comparison ends while the shore adds as many keys as the README allows, and the ship more" {
  var pair = Pair { ship: model.numbered(40), shore: model.numbered(41) }
  page_size = each(u32(3), 10)
  link = Link { round_trip_ms: each(u32(0), 700), bytes_per_second: 100 }
  sizes = Sizes {
    fingerprint_bytes: each(u32(1), 40),
    entry_bytes: 30,
    batch_bytes: 30 * page_size,
  }

  counts = plan.Counts { ship: each(0, 12), shore: each(0, 1, Int(page_size) - 2) }
  var comparison = Comparison(link, sizes, 1)
  comparison.finish_while_adding(edit pair, each(Aim.all), counts)
}

test "a comparison ends for any catalogs and sizes, while the shore adds under half a page" (
  rows: List<Row>,
  aim: Aim,
  counts: (u8, u8),
  setup: Setup,
) {
  var pair = model.catalogs_of(rows), comparison = setup.comparison()
  half_page = max(Int(comparison.sizes.batch_bytes / setup.entry_bytes) / 2, 1)
  comparison.finish_while_adding(edit pair, aim, plan.Counts {
    ship: counts.0 % 8,
    shore: Int(counts.1) % min(half_page, 8),
  })
}

test "a comparison ends while both sides keep adding to a range that's cheaper to split" {
  var pair = Pair { ship: model.numbered(400), shore: model.numbered(400) }
  link = Link { round_trip_ms: 0, bytes_per_second: 100 }
  sizes = Sizes { fingerprint_bytes: each(u32(1), 40), entry_bytes: 30, batch_bytes: 30_000 }
  var comparison = Comparison(link, sizes, 1)

  // Both add the same keys after their last, so that range never shrinks, and differs only a
  // little.
  var added = plan.Counts { ship: 0, shore: 0 }
  for _ in 0..100 {
    batch = comparison.next_batch() else break
    most = max(added.ship, added.shore)
    edit count = if batch.side == :ship { added.ship } else { added.shore }
    wanted = most + 20
    edits =
      List.filled_by(wanted - count, at => Edit { key: model.key_of(1000 + count + at), value: 0 })
    count = wanted
    expect comparison.accept(pair.reply_after(batch, edits)) == :advanced
  }

  expect comparison.report() == pair.report()
}

test "a comparison ends even if the ship adds so much that no cut divides the shore's keys" {
  var pair = Pair { ship: model.numbered(400), shore: model.numbered(400) }
  link = Link { round_trip_ms: 0, bytes_per_second: 100 }
  var comparison =
    Comparison(link, Sizes { ..usual, fingerprint_bytes: 80, batch_bytes: 30_000 }, 1)

  // Before each of its replies, or just those of one kind, the ship swamps the first range with
  // keys that come after the shore's.
  (adds_to_cuts, adds_to_others) = each((true, true), (true, false), (false, true))
  for turn in 0..40 {
    batch = comparison.next_batch() else break
    is_adding = if comparison.pieces[0].stage is :to_split(_) {
      adds_to_cuts
    } else {
      adds_to_others
    }

    count = if batch.side == :ship and is_adding { 1200 } else { 0 }
    edits =
      List.filled_by(count, at => Edit { key: model.key_of(99_000 - 1200 * turn + at), value: 0 })
    expect comparison.accept(pair.reply_after(batch, edits)) == :advanced
  }

  expect comparison.report() == pair.report()
}

test "a comparison ends while its size changes, if the shore keeps to the smaller size's limit" {
  var pair = Pair { ship: model.numbered(40), shore: model.numbered(41) }
  page_sizes = [each(u32(3), 10), 100]
  link = Link { round_trip_ms: each(u32(0), 700), bytes_per_second: 100 }
  aim = each(Aim.all)
  turns_at_each_size = each(1, 2, 5)
  var comparison = Comparison(link, usual, 1)
  for turn in 0..1000 {
    batch = comparison.next_batch() else break
    count = if batch.side == :ship { 12 } else { Int(page_sizes[0]) - 2 }
    reply = pair.reply_after(batch, additions(aim, batch, turn, count))
    comparison.set_batch_bytes(usual.entry_bytes * page_sizes[turn / turns_at_each_size % 2])
    expect comparison.accept(reply) == :advanced
  }

  expect comparison.report() == pair.report()
}
