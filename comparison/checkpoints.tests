import codec
import /daemon { Ends, Store }
import /model { Edit, Pair, letters }

test "a checkpoint holds everything, at every stage" {
  ends = typical_pair().ends()
  var comparison = Comparison(satellite, usual, 1)
  loop {
    expect Comparison.resume(comparison.save()) == comparison
    batch = comparison.next_batch() else break
    expect comparison.accept(ends.reply_to(batch)) == :advanced
  }
}

test "a checkpoint that's cut short or altered is refused" {
  var comparison = Comparison(satellite, usual, 1)
  expect comparison.advance(Ends(model.numbered(200), model.numbered(201)), 4)
  checkpoint = comparison.save()
  for at in 0..checkpoint.size {
    var altered = copy checkpoint
    altered[at] ^= 1
    expect Comparison.resume(altered) fails :damaged
    expect Comparison.resume(checkpoint[..at]) fails :damaged
  }
}

test "intact bytes that aren't a checkpoint are refused" {
  var other = copy "something else".bytes
  other.put_be32(crc.crc32(0, other))
  expect Comparison.resume(other) fails :unreadable
}

// This is written just as a Comparison is, but its pieces can be anything.
data Forgery is Bytes {
  link: Link,
  sizes: Sizes,
  versions: Versions,
  pieces: List<Piece>,
  nonce: u64 = 0,
}

fn Forgery.save(self) -> List<u8> {
  var checkpoint = bytes.encode(self)
  checkpoint.put_be32(crc.crc32(0, checkpoint))
  checkpoint
}

test "a checkpoint whose ranges leave a gap or overlap is refused" {
  var comparison = Comparison(satellite, usual, 1)
  expect comparison.advance(typical_pair().ends(), 2)
  var forgery = Forgery {
    link: satellite,
    sizes: usual,
    versions: comparison.versions,
    pieces: comparison.pieces,
    nonce: comparison.nonce,
  }

  expect Comparison.resume(forgery.save()) == comparison

  at = each(0..forgery.pieces.size)
  if each(false, true) {
    _ = forgery.pieces.remove(at)
  } else {
    forgery.pieces.insert(at, forgery.pieces[at])
  }

  expect Comparison.resume(forgery.save()) fails :unreadable
}

test "a checkpoint that would end with no report is refused" {
  both = Versions { ship: 1, shore: 1 }
  whole = Piece { range: KeyRange.whole(), stage: :settled([]) }
  finished = Forgery { link: satellite, sizes: usual, versions: both, pieces: [whole] }
  expect Comparison.resume(finished.save()).report() is not none

  versions = each(Versions { ship: 1 }, Versions { shore: 1 })
  expect Comparison.resume(Forgery { ..finished, versions }.save()) fails :unreadable

  halves: List<Piece> = [
    Piece { ..whole, range: KeyRange { start: [], end: some(['m']) } },
    Piece { ..whole, range: KeyRange { start: ['m'], end: none } },
  ]

  expect Comparison.resume(Forgery { ..finished, pieces: halves }.save()) fails :unreadable
}

// The rest are of checkpoints that earlier releases saved, from the oldest release on.

test "a checkpoint from before there were nonces goes on, with the same batch in flight" {
  hex = "84b20bdf301a98c8a182930fda2a19580219d007a20277120ef6c1c6676082241ff4614b6974656d2d3030"
    + "3030313540c148a60682241ff461e04b6974656d2d30303030313582295d30f80101830421175da1c91828"
    + "181e1864231dd2fe"
  var comparison = Comparison.resume(codec.from_hex(hex) else panic("it's hex"))
  expect comparison.batch().id == 1581785878805566339
  expect comparison.finish(Ends(model.numbered(20), model.numbered(21))).differences
    == [Difference { key: model.key_of(20), kind: :missing }]
}

// The release before listings had counts saved these: one at each stage, and two that a wrong count
// had stopped for good.
const old_checkpoints = embed "../golden/small_pair/"

test "a checkpoint from before listings had counts keeps what it had settled, and finishes" {
  var shore = model.numbered(16)
  shore.values[model.key_of(9)] = 1
  keys = shore.values.keys()
  expect old_checkpoints.size == 8
  for (name, checkpoint) in old_checkpoints {
    var comparison = Comparison.resume(checkpoint)
    has_settled = name == "to_list" or name == "listed" or name == "stuck_on_shore_count"
    expect comparison.settled_among(keys)
      == Set.of(if has_settled { keys[..8] + keys[12..] } else { [] })
    expect comparison.finish(Ends(model.numbered(16), shore)).differences
      == [Difference { key: model.key_of(9), kind: :changed }]
  }
}

test "an old checkpoint at any stage follows journals that touch none of its differences" {
  side = each(Side.all)
  for (_, checkpoint) in old_checkpoints {
    var pair = Pair { ship: model.numbered(16), shore: model.numbered(16) }
    pair.shore.values[model.key_of(9)] = 1
    var comparison = Comparison.resume(checkpoint)
    if comparison.versions.of(side) is none { continue }

    edits = [0, 10, 20].map(number => Edit { key: model.key_of(number), value: 2 })
    journal = pair.write(side, edits + [Edit { key: model.key_of(8), value: none }])
    expect comparison.accept_journal(side, journal) == :advanced
    expect comparison.finish(pair.ends()) == pair.report()
  }
}

// The release before journals saved this, once it had compared the two catalogs below.
const finished_before_journals: [u8] = embed "../golden/letters_finished"

test "a checkpoint from before journals gives the report that it had" {
  pair = letters()
  var comparison = Comparison(satellite, usual, 1)
  _ = comparison.finish(pair.ends())
  expect comparison.summary() == "ship 1, shore 1: b changed, c extra, d missing"
  expect Comparison.resume(finished_before_journals).summary() == comparison.summary()
}

test "an old checkpoint restarts if it lacks a fingerprint that a journal needs" {
  (pair, _, journal) = letters_and_journal()
  var comparison = Comparison.resume(finished_before_journals)
  before = comparison
  expect comparison.accept_journal(:shore, journal) == :restarted
  expect comparison.nonce != before.nonce
  expect comparison == Comparison(before.link, before.sizes, comparison.nonce)
  _ = comparison.finish(pair.ends())
  expect comparison.summary() == "ship 1, shore 2: a extra, c changed, f missing"
}

test "an old checkpoint restarts just if a journal writes a differing key that the other side has" {
  var pair = letters(), comparison = Comparison.resume(finished_before_journals)
  side = each(Side.all)
  key = each("a", "b", "c", "d", "f")
  journal = pair.write(side, model.edits(key + each("", "=1", "=2")))
  lacks = key == "b" or key == (if side == :ship { "d" } else { "c" })
  expect comparison.accept_journal(side, journal) == if lacks { :restarted } else { :advanced }
  expect (comparison.next_batch() is not none) == lacks
  expect comparison.finish(pair.ends()) == pair.report()
}

test "a reply's journal restarts a comparison that lacks a fingerprint for it" {
  var pair = letters(), comparison = Comparison.resume(finished_before_journals)
  comparison.pieces = [
    Piece { ..comparison.pieces[0], range: KeyRange { start: [], end: some(['e']) } },
    Piece { range: KeyRange { start: ['e'], end: none }, stage: :to_summarize },
  ]

  key = each("a", "b")
  reply = pair.reply_after(comparison.batch(), model.edits("{key}=3"))
  expect comparison.accept(reply) == if key == "b" { :restarted } else { :advanced }
  expect comparison.accept(reply) fails :stale
  expect comparison.finish(pair.ends()) == pair.report()
}

// The release before the size could change saved this, as it asked the shore for a page of three.
const in_flight_before_resizing: [u8] = embed "../golden/small_pair_in_flight"

test "a checkpoint from before the size could change takes a new one, and its reply in flight" {
  var pair = Pair { ship: model.numbered(16), shore: model.numbered(16) }
  for number in [1, 9] { pair.shore.values[model.key_of(number)] = 1 }
  var comparison = Comparison.resume(in_flight_before_resizing)
  sent = comparison.batch()
  expect sent.id == 12241524380449441420

  comparison.set_batch_bytes(each(u32(1), 3000))
  expect comparison.batch().requests != sent.requests
  expect comparison.accept(pair.ends().reply_to(sent)) == :advanced
  expect comparison.finish(pair.ends()) == pair.report()
}

// An earlier release saved this, as it asked the ship to list a page's part of a range uncounted.
const page_without_ship_count: [u8] = embed "../golden/page_without_ship_count"

test "an old checkpoint's reply in flight is taken, but its uncounted listing isn't used" {
  pair = Pair { ship: model.numbered(6), shore: model.numbered(6) }
  var comparison = Comparison.resume(page_without_ship_count)
  expect comparison.batch().id == 9525952090478420885
  in_flight = Store(model.numbered(each(2, 6))).reply_to(comparison.batch())
  expect comparison.accept(in_flight) == :advanced

  // Only the last page is left to cross the link.
  expect comparison.shore_batches(pair.ends()).map(batch => batch.requests.size) == [1]
  expect comparison.report() == pair.report()
}
