import /daemon { Ends, Store }
import /damage { Gap, Slip }
import /model { Catalog, Pair, Row, Run, catalogs_with }

// These are of wrong answers.

test "a malformed reply is refused at every stage, and changes nothing" {
  ends = typical_pair().ends()
  var comparison = Comparison(satellite, usual, 1)
  while comparison.next_batch() is some(batch) {
    before = comparison
    reply = ends.reply_to(batch)
    for answers in [copy reply.answers[1..], reply.answers + [:count(0)]] {
      expect comparison.accept(Reply { ..reply, answers }) fails :wrong_answer_count
    }

    comparison.expect_spoiled_answers_refused(batch, reply)
    expect comparison == before
    expect comparison.accept(reply) == :advanced
  }
}

test "whichever entries any listing loses, it's refused, and the true reply is then accepted" (
  rows: List<Row>,
  runs: List<Run>,
  gap: Gap,
  more_gaps: List<Gap>,
  setup: Setup,
) {
  for pair in [model.catalogs_of(rows), catalogs_with(runs)] {
    ends = pair.ends()
    var comparison = setup.comparison()
    while comparison.next_batch() is some(batch) {
      before = comparison
      reply = ends.reply_to(batch)
      for at, answer in reply.answers {
        :entries(listing) = answer else continue
        if listing.entries.is_empty() { continue }

        var short = copy reply
        entries = damage.with_gaps(listing.entries, [gap] + more_gaps)
        short.answers[at] = :entries(Listing { ..listing, entries })
        expect comparison.rejection_of(short) == :bad_answer(at)
      }

      expect comparison == before
      expect comparison.accept(reply) == :advanced
    }

    expect comparison.finish(ends) == pair.report()
  }
}

test "a short listing whose count was lowered to match is caught by that side's earlier count" (
  rows: List<Row>,
  runs: List<Run>,
  gaps: List<Gap?>,
  setup: Setup,
) {
  for pair in [model.catalogs_of(rows), catalogs_with(runs)] {
    ends = pair.ends()
    var comparison = setup.comparison(), counted_ashore = List<KeyRange>()
    for gap in gaps + gaps + gaps {
      batch = comparison.next_batch() else break
      var reply = ends.reply_to(batch)
      if batch.side == :shore {
        counted = batch.requests.filter(request => request.question is :fingerprint)
        counted_ashore.append(counted.map(request => request.range))
      }

      // The ship always counts a range first. The shore's count goes for each of its pages.
      if gap is some(lost) {
        damage.shorten_listings(edit reply, batch, lost, request => {
          batch.side == :ship or counted_ashore.any(range => range.has(request.range.start))
        })
      }

      expect comparison.accept(reply) == :advanced
    }

    expect comparison.finish(ends) == pair.report()
  }
}

test "a ship that has counted four keys, and then lists and counts three, has the fourth found" {
  ends = Ends(model.numbered(4), model.numbered(3))
  var comparison = Comparison(satellite, usual, 1)
  expect comparison.advance(ends, 2)
  expect comparison.accept(ends.shore.reply_to(comparison.batch())) == :advanced
  expect comparison.finish(ends).differences == [Difference { key: model.key_of(3), kind: :extra }]
}

test "a page that skips an entry is refused, even though it goes on to its limit" {
  var comparison = Comparison(satellite, usual, 1)
  _ = comparison.advance(Ends(Catalog {}, Catalog {}), 1)
  var entries = model.numbered(101).entries()
  _ = entries.remove(each(0, 50, 99))
  answers: List<Answer> = [:entries(Listing { count: 101, entries })]
  reply = Reply { batch_id: comparison.batch().id, version: 1, answers }
  expect comparison.accept(reply) fails :bad_answer(0)
}

test "a listing that's over its limit is refused" {
  ends = Ends(Catalog {}, Catalog {})
  var comparison = Comparison(satellite, usual, 1)
  expect comparison.accept(ends.reply_to(comparison.batch())) == :advanced
  reply = Reply {
    ..ends.reply_to(comparison.batch()),
    answers: [:entries(Listing { count: 101, entries: model.numbered(101).entries() })],
  }

  expect comparison.accept(reply) fails :bad_answer(0)
}

test "after any wrong counts, true replies finish with the right report, and nothing is undone" (
  runs: List<Run>,
  slips: List<Slip?>,
  setup: Setup,
) {
  pair = catalogs_with(runs)
  ends = pair.ends()
  keys = sample_keys()
  var comparison = setup.comparison(), used = List<Reply>()
  for turn in 0..slips.size + 20 {
    batch = comparison.next_batch() else break
    before = comparison
    var reply = ends.reply_to(batch)
    if slips.get(turn) is some(some(slip)) { reply = slip.in_reply(reply) }

    if comparison.rejection_of(reply) is some(rejection) {
      expect reply != ends.reply_to(batch) and rejection is :bad_answer(_) and comparison == before
    } else {
      used.push(reply)
    }

    expect comparison.settled_among(keys).has_all(before.settled_among(keys))
    for repeated in used.last_items(8) { expect comparison.accept(repeated) fails :stale }
    comparison = Comparison.resume(comparison.save())
  }

  expect comparison.finish(ends) == pair.report()
}

// These are of catalogs that change with no journal.

test "a reply from another version drops all progress, whatever it holds" {
  var comparison = Comparison(satellite, usual, 1)
  if not comparison.advance(typical_pair().ends(), each(1..12)) { return }
  batch = comparison.batch()
  if batch.version is none { return }

  expect batch.version == 1
  expect comparison.accept(Reply { batch_id: batch.id, version: each(0, 2), answers: [] })
    == :restarted
  expect comparison == Comparison(satellite, usual, batch.id)
}

// After some replies, one key changes in one catalog.
data Update { replies_before: u8, side: Side, number: u8 }

test "catalogs may change at any time, and the report is exact for the versions that it names" (
  runs: List<Run>,
  updates: List<Update>,
  setup: Setup,
) {
  first = catalogs_with(runs)
  var ships: List<Catalog> = [first.ship], shores: List<Catalog> = [first.shore]
  var ends = first.ends(), comparison = setup.comparison()
  for update in updates {
    if not comparison.advance(ends, update.replies_before % 16) { break }

    edit history = if update.side == :ship { ships } else { shores }
    var latest = copy history[history.size - 1]
    latest.version += 1
    latest.values[model.key_of(update.number)] = u8.wrap(latest.version)
    history.push(latest)
    ends = Ends(ships[ships.size - 1], shores[shores.size - 1])
  }

  while comparison.advance(ends, 1) {}
  report = comparison.finish(ends)
  expect report.differences
    == model.full_comparison(ships[report.ship_version - 1], shores[report.shore_version - 1])
}

// The rest are of late and repeated replies.

test "a repeated reply is stale, even after the end" {
  ends = typical_pair().ends()
  var comparison = Comparison(satellite, usual, 1)
  while comparison.next_batch() is some(batch) {
    expect comparison.accept(ends.reply_to(batch)) == :advanced
    expect comparison.accept(ends.reply_to(batch)) fails :stale
  }
}

test "a repeat of a wrong count is stale, though the same is being asked again" {
  ends = Ends(Catalog {}, model.numbered(5))
  var comparison = Comparison(satellite, usual, 1)
  comparison.pieces[0].stage = :to_summarize
  comparison.versions.shore = 1
  first = comparison.batch()
  wrong = Slip { miscount: :one_more, only_at: none }.in_reply(ends.reply_to(first))

  expect comparison.accept(wrong) == :advanced
  expect comparison.advance(ends, 2)
  expect comparison.batch() == Batch { ..first, id: comparison.batch().id }
  expect comparison.accept(wrong) fails :stale
}

test "a late reply about an earlier version doesn't restart the new comparison" {
  before = typical_pair().ends()
  after = Ends { ..before, shore: Store { ..before.shore, version: 2 } }
  var earlier = Comparison(satellite, usual, 1), later = Comparison(satellite, usual, 1)
  earlier.advance_to_second_trip(before)
  later.advance_to_second_trip(after)

  expect earlier.batch().requests == later.batch().requests
  expect later.accept(before.reply_to(earlier.batch())) fails :stale
}

test "a late reply can set a side's version, and the next true reply then causes a restart" {
  before = Ends(model.numbered(1000), model.numbered(1250))
  shore = Catalog { ..model.numbered(1100), version: 2 }
  after = Ends(model.numbered(1000), shore)
  var comparison = Comparison(satellite, usual, 1)
  comparison.advance_to_shore(after)
  expect comparison.accept(before.reply_to(comparison.batch())) == :advanced

  comparison.advance_to_shore(after)
  expect comparison.accept(after.reply_to(comparison.batch())) == :restarted
  expect comparison.finish(after).differences == model.full_comparison(model.numbered(1000), shore)
}

test "a late reply is stale even if its batch began with the same requests" {
  // The last key to cut at is the only one that these two ships don't share.
  ends = typical_pair().ends()
  var earlier = Comparison(satellite, usual, 1), later = Comparison(satellite, usual, 1)
  expect earlier.advance(ends, 2) and later.advance(ends, 1)
  var cuts = ends.reply_to(later.batch())
  :entries(listing) = edit cuts.answers[0] else panic("it isn't split")
  listing.entries[listing.entries.size - 1].key.push('x')
  expect later.accept(cuts) == :advanced

  expect earlier.batch().requests[0] == later.batch().requests[0]
  expect later.accept(ends.reply_to(earlier.batch())) fails :stale
}

test "a reply to an earlier comparison doesn't hide a change that was made since" {
  ship = model.numbered(2000)
  before = Ends(ship, ship)
  var earlier = Comparison(satellite, usual, 1)
  late = before.reply_to(earlier.shore_batches(before)[0])

  var shore = Catalog { ..ship, version: 2 }
  shore.values[model.key_of(7)] = 1
  after = Ends(ship, shore)
  var later = Comparison(satellite, usual, 2)
  later.advance_to_shore(after)
  rejection = later.rejection_of(late)
  expect later.finish(after).differences == [Difference { key: model.key_of(7), kind: :changed }]
  expect rejection == :stale
}

type Upset = begin_again | change(Side)
data Episode { replies: u8, upset: Upset }
type Voyage = List<Episode> where it.size <= 8

test "a reply is stale ever after it's used, or its comparison is replaced or restarts" (
  runs: List<Run>,
  voyage: Voyage,
  setup: Setup,
) {
  pair = catalogs_with(runs)
  var ends = pair.ends(), comparison = setup.comparison(), earlier = List<Reply>()
  for at, episode in voyage {
    for _ in 0..episode.replies % 12 {
      batch = comparison.next_batch() else break
      for reply in earlier { expect comparison.accept(reply) fails :stale }
      earlier.push(ends.reply_to(batch))
      _ = comparison.accept(earlier[earlier.size - 1])
    }

    match episode.upset {
      :begin_again => {
        if comparison.next_batch() is some(batch) { earlier.push(ends.reply_to(batch)) }
        comparison = setup.comparison(u64(at + 1))
      }
      :change(:ship) => ends.ship.version += 1
      :change(:shore) => ends.shore.version += 1
    }
  }
}

type Event = deliver | lose_reply | deliver_old(u8) | save | crash

test "lost, late and repeated replies and crashes don't change the result" (
  runs: List<Run>,
  events: List<Event>,
  setup: Setup,
) {
  pair = catalogs_with(runs)
  ends = pair.ends()
  var comparison = setup.comparison(), checkpoint = comparison.save(), sent = List<Reply>()
  for at, event in events {
    // A link that keeps changing makes the work that's redone after a crash take another course.
    comparison.set_link(Link { round_trip_ms: u32(at % 5) * 900, bytes_per_second: 10 })
    batch = comparison.next_batch() else break
    sent.push(ends.reply_to(batch))
    match event {
      :deliver => expect comparison.accept(sent[sent.size - 1]) == :advanced
      :lose_reply => expect comparison.next_batch() == batch
      :deliver_old(pick) => {
        reply = sent[Int(pick) % sent.size]
        is_current = reply == sent[sent.size - 1]
        expect comparison.rejection_of(reply) == if is_current { none } else { some(:stale) }
      }
      :save => checkpoint = comparison.save()
      :crash => comparison = Comparison.resume(checkpoint)
    }
  }

  expect comparison.finish(ends) == pair.report()
}
