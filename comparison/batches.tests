import /daemon { Ends }
import /damage { Gap }
import /model { Burst, Catalog, Edit, Pair, Run, catalogs_with, edits_for }

test "a batch stays within its size, however much differs" {
  var shore = model.numbered(3000), comparison = Comparison(satellite, usual, 1)
  for number in 0..2500 by each(1, 40) { shore.values[model.key_of(number)] = 1 }
  for batch in comparison.shore_batches(Ends(model.numbered(2000), shore)) {
    bytes = batch.requests.sum(request => match request.question {
      :entries(selection) => 30 * (selection.limit else panic("the shore always gets a limit"))
      :count | :fingerprint => 40
    })

    expect bytes <= 3000
  }
}

test "a long listing fills each batch" {
  // A batch holds 100 entries, and each page after the first repeats one.
  var comparison = Comparison(satellite, usual, 1)
  expect comparison.shore_batches(Ends(Catalog {}, model.numbered(990))).size == 10
}

// The rest are of changes to the batch size.

// A batch size. Most are small enough to matter to a Setup's comparison.
type NewSize = small(u8) | tiny(FewBytes) | just(ByteCount)

fn NewSize.bytes(self) -> ByteCount {
  match self {
    :small(count) => u32(count) + 1
    :tiny(count) => count
    :just(count) => count
  }
}

fn expect_within(batch: Batch, sizes: Sizes) {
  if batch.side == :ship { return }

  costs = batch.requests.map(request => match request.question {
    :entries(selection) => sizes.entry_bytes * (selection.limit else panic("a page has a limit"))
    :count | :fingerprint => Int(sizes.fingerprint_bytes)
  })

  least: List<messages.Question> = [
    :fingerprint,
    :entries(messages.Selection { step: 1, limit: 2 }),
  ]
  expect costs.sum() <= sizes.batch_bytes
    or (batch.requests.size == 1 and least.has(batch.requests[0].question))
}

test "a size that's set before any reply gives the batches of a comparison that began with it" (
  runs: List<Run>,
  size: NewSize,
  setup: Setup,
) {
  ends = catalogs_with(runs).ends()
  var changed = setup.comparison()
  var begun = Comparison(changed.link, Sizes { ..changed.sizes, batch_bytes: size.bytes() }, 0)
  changed.set_batch_bytes(size.bytes())
  expect changed.shore_batches(ends) == begun.shore_batches(ends)
}

test "the size may change at any time, and undoes nothing, and each later batch keeps to it" (
  runs: List<Run>,
  changes: List<(NewSize, u8)>,
  setup: Setup,
) {
  pair = catalogs_with(runs)
  ends = pair.ends()
  var comparison = setup.comparison()
  for (size, replies) in changes {
    before = comparison
    comparison.set_batch_bytes(size.bytes())
    comparison = Comparison.resume(comparison.save())
    expect comparison.ranges() == before.ranges() and comparison.report() == before.report()
    if before.next_batch()?.side != :shore { expect comparison.next_batch() == before.next_batch() }

    for _ in 0..replies % 8 {
      batch = comparison.next_batch() else break
      expect_within(batch, Sizes { ..before.sizes, batch_bytes: size.bytes() })
      expect comparison.accept(ends.reply_to(batch)) == :advanced
    }
  }

  expect comparison.finish(ends) == pair.report()
}

test "no short listing from the ship gets into a report, through any sizes and writes" (
  runs: List<Run>,
  turns: List<(NewSize?, List<Burst>, Gap?)>,
  setup: Setup,
) {
  var pair = catalogs_with(runs), comparison = setup.comparison()
  for (size, bursts, gap) in turns + turns + turns {
    if size is some(given) { comparison.set_batch_bytes(given.bytes()) }
    batch = comparison.next_batch() else break
    var reply = pair.reply_after(batch, edits_for(bursts))
    if gap is some(lost) {
      damage.shorten_listings(edit reply, batch, lost, _ => batch.side == :ship)
    }

    expect comparison.accept(reply) == :advanced
    comparison = Comparison.resume(comparison.save())
  }

  expect comparison.finish(pair.ends()) == pair.report()
}

test "a page is at once as large as the new size allows, from the least size to the greatest" {
  var comparison = Comparison(satellite, usual, 1)
  expect comparison.advance(Ends(Catalog {}, Catalog {}), 1)
  (size, limit) = each((u32(1), 2), (u32(119), 3), (u32(6000), 200), (u32.max_value(), 143_165_576))
  comparison.set_batch_bytes(size)
  expect comparison.batch().requests[0].question is :entries(page) and page.limit == limit
}

test "setting the size that's in force changes nothing, at any stage" {
  ends = typical_pair().ends()
  var comparison = Comparison(satellite, usual, 1)
  loop {
    before = comparison.save()
    comparison.set_batch_bytes(usual.batch_bytes)
    expect comparison.save() == before
    batch = comparison.next_batch() else break
    expect comparison.accept(ends.reply_to(batch)) == :advanced
  }
}

test "a reply that's on its way does just what it would have, however often the size changes" (
  runs: List<Run>,
  turns: List<(List<NewSize>, u8, List<Burst>?)>,
  setup: Setup,
) {
  var pair = catalogs_with(runs), comparison = setup.comparison()
  for (sizes, pick, bursts) in turns + turns {
    if comparison.next_batch() is none { break }

    var history: List<Comparison> = [comparison]
    for size in sizes {
      comparison.set_batch_bytes(size.bytes())
      history.push(comparison)
    }

    // The batch was sent at every size. One reply comes first, and it may have a journal.
    ends = pair.ends()
    replies = history.map(each => ends.reply_to(each.batch()))
    var unchanged = copy history[Int(pick) % history.size]
    first = match bursts {
      none => ends.reply_to(unchanged.batch())
      some(writes) => pair.reply_after(unchanged.batch(), edits_for(writes))
    }

    // A ship's answers lead to choices between listing and splitting, which go by the new size.
    if unchanged.batch().side == :ship { unchanged.sizes = comparison.sizes }
    expect unchanged.accept(first) == :advanced
    expected = Comparison { ..unchanged, sizes: comparison.sizes }
    comparison = Comparison.resume(comparison.save())
    expect comparison.accept(first) == :advanced
    for late in replies { expect comparison.accept(late) fails :stale }
    expect comparison == expected
  }

  expect comparison.finish(pair.ends()) == pair.report()
}

// Returns a comparison whose size was cut once the shore's second batch was sent, and that batch.
fn shrunk_in_flight() -> (Pair, Comparison, Batch) {
  pair = typical_pair()
  var comparison = Comparison(satellite, usual, 1)
  comparison.advance_to_second_trip(pair.ends())
  sent = comparison.batch()
  comparison.set_batch_bytes(300)
  expect comparison.batch().requests != sent.requests
  (pair, comparison, sent)
}

test "a reply of the old size is checked against its own batch, and can be given again" {
  var (pair, comparison, sent) = shrunk_in_flight()
  before = comparison.save()
  large = pair.ends().reply_to(sent)
  for answer in damage.spoiled_answers(sent.requests[0], large.answers[0]) {
    expect comparison.accept(Reply { ..large, answers: [answer] }) fails :bad_answer(0)
  }

  expect comparison.accept(Reply { ..large, batch_id: comparison.batch().id }) fails :bad_answer(0)
  expect comparison.save() == before
  expect comparison.accept(large) == :advanced
  expect comparison.finish(pair.ends()) == pair.report()
}

test "a full page of the old size isn't taken for the last, though the new size has room for more" {
  pair = Pair { ship: Catalog {}, shore: model.numbered(150) }
  var comparison = Comparison(satellite, usual, 1)
  expect comparison.advance(pair.ends(), 1)
  page = pair.ends().reply_to(comparison.batch())
  comparison.set_batch_bytes(30_000)
  expect comparison.accept(page) == :advanced
  expect comparison.finish(pair.ends()) == pair.report()
}

test "a reply of the old size is taken after a ship's journal, and is stale after a shore's" {
  var (pair, comparison, sent) = shrunk_in_flight()
  reply = pair.ends().reply_to(sent)
  side = each(Side.all)
  journal = pair.write(side, [Edit { key: model.key_of(2000), value: 1 }])
  expect comparison.accept_journal(side, journal) == :advanced
  expect comparison.rejection_of(reply) == if side == :ship { none } else { some(:stale) }
  expect comparison.replaced.is_empty()
  expect comparison.finish(pair.ends()) == pair.report()
}

test "a reply of the old size from another version restarts the comparison, at the new size" {
  var (pair, comparison, sent) = shrunk_in_flight()
  reply = Reply { ..pair.ends().reply_to(sent), version: 2 }
  expect comparison.accept(reply) == :restarted
  expect comparison == Comparison(satellite, Sizes { ..usual, batch_bytes: 300 }, sent.id)
  expect comparison.accept(reply) fails :stale
}
