// Finds the differences between the ship's catalog and the one ashore, over a slow link.
//
// The library does no input or output. The daemon calls `next_batch`, has the batch answered by the
// side that it names, and passes the reply to `accept`, until there's a `report`. If a catalog is
// written meanwhile, a journal says how, in a reply or by `accept_journal`.

// A panic would end the daemon, so each index and sum has to be proved safe.
must only panic explicitly

part comparison/checkpoints
part comparison/replies
part comparison/writes
part proofs/whole_run

import bytes { Bytes }
import crc
import xxh
import ./catalog { Entry, Fingerprint, KeyRange }
import ./differences { Difference }
import ./ending { Catalogs, Contents }
import ./following
import ./journals { Journal }
import ./link { ByteCount, Link, Sizes }
import ./messages { Answer, Batch, Listing, Reply, Request, Side, Summary }
import ./pieces { Piece, Replacement, tiles }
import ./plan { Outlook, Tally }
import ./truth { Snapshot, World }

// A comparison is `restarted` by a reply that's from another version than that side's earlier ones
// and has no journal, or by a journal that an earlier release's checkpoint holds too little to
// follow. The reply or the journal is then dropped, with all earlier answers.
pub type Progress = advanced | restarted

// Why a reply or a journal wasn't used. A reply is `stale` if it isn't for the current batch or one
// that a change of size has replaced, and a journal if it isn't from the version that's held.
// That's normal for a late or repeated one. The others mean that the daemon has a bug, or the
// message was damaged.
pub type Rejection = stale | wrong_answer_count | bad_answer(Size) | bad_journal

pub data RangeStatus { range: KeyRange, is_settled: Bool }

// The differences between these two versions, in key order.
pub data Report { ship_version: u64, shore_version: u64, differences: List<Difference> }

spec fn is_in_key_order(found: [Difference]) -> Bool {
  every j in 0..found.size {
    every i in 0..j { found[i].key < found[j].key }
  }
}

// The version that each side's answers have come from, once it has given any.
data Versions { ship: u64? = none, shore: u64? = none }

fn Versions.of(self, side: Side) -> u64? {
  if side == :ship { @ship } else { @shore }
}

fn Versions.set(edit self, side: Side, version: u64) {
  if side == :ship { @ship = version } else { @shore = version }
}

pub type Comparison {
  link: Link,
  sizes: Sizes,
  versions: Versions,
  pieces: List<Piece>,

  // Goes into the batch's id, and changes with each reply that's taken. The default is for
  // checkpoints that were saved without one.
  nonce: u64 = 0,

  // The id of each batch that a change of size has replaced, with the size that it had. That's
  // enough to make the batch again when its reply comes.
  replaced: Map<u64, ByteCount> = Map(),
}
  claim tiles(@pieces, KeyRange.whole())

  // These two are why a comparison with nothing left to ask has a report.
  claim pieces.are_joined(@pieces)
  claim (@versions.ship is not none or not pieces.have_heard(@pieces, :ship))
    and (@versions.shore is not none or not pieces.have_heard(@pieces, :shore))

Comparison is Bytes

// **The right answer.** Whether all that the comparison has learned is so in this world, unless
// it's about other versions. `new` makes this hold, each change keeps it, and `report` relies on
// it.
spec fn is_sound(comparison: Comparison, world: World) -> Bool {
  (comparison.versions.ship is some(ship) and ship != world.ship.version)
    or (comparison.versions.shore is some(shore) and shore != world.shore.version)
    or pieces.are_true(comparison.pieces, world)
}

// Whether the side is now at this version, and the other is where it was.
spec fn has_moved(now: Versions, before: Versions, side: Side, version: u64) -> Bool {
  now.ship == (if side == :ship { some(version) } else { before.ship })
    and now.shore == (if side == :shore { some(version) } else { before.shore })
}

spec fn is_outdated(comparison: Comparison, side: Side, contents: Contents) -> Bool {
  comparison.versions.of(side) is some(version) and version != contents.version
}

// **It ends.** The most true replies that the comparison can still take, while the catalogs hold
// still. That includes starting again, if it has answers from another version.
spec fn replies_left(comparison: Comparison, catalogs: Catalogs) -> Int {
  will_restart =
    is_outdated(comparison, :ship, catalogs.ship) or is_outdated(comparison, :shore, catalogs.shore)
  ending.work_on_all(comparison.pieces, catalogs)
    + if will_restart { most_replies(catalogs) } else { 0 }
}

spec fn most_replies(catalogs: Catalogs) -> Int {
  8 * catalogs.ship.entries.size + 3 * catalogs.shore.entries.size + 4
}

// Begins a comparison. The nonce is a number that no earlier one has had, such as a random one.
// It's how a late reply to an earlier comparison is told from a reply to this one.
export fn Comparison.new(link: Link, sizes: Sizes, nonce: u64) -> Comparison {
  claim result.link == link and result.sizes == sizes and result.nonce == nonce
  claim every world: World { is_sound(result, world) }
  claim every catalogs: Catalogs { replies_left(result, catalogs) <= most_replies(catalogs) }
  claim every key: List<u8> { not pieces.is_settled(result.pieces, key) }

  first = Piece { range: KeyRange.whole(), stage: :to_count }
  Comparison { link, sizes, versions: Versions {}, pieces: [first], nonce }
}

// Gives a new measurement of the link. It guides later choices, and the current batch stays valid.
export fn Comparison.set_link(edit self, link: Link) {
  claim identical(self, Comparison { ..old self, link })
  claim @next_batch() == (old self).next_batch()

  @link = link
}

// Sets the batch size, at any time. A batch for the shore is replaced at once, so ask for the next
// one again. A reply to the old one is still taken, unless the shore is heard from first. A batch
// for the ship stays as it was.
export fn Comparison.set_batch_bytes(edit self, batch_bytes: ByteCount) {
  // **The size in force,** which `next_batch` keeps to.
  claim @sizes == Sizes { ..old @sizes, batch_bytes }
  claim if batch_bytes == (old @sizes).batch_bytes { identical(self, old self) }

  // **A change of size loses nothing.**
  claim identical(self, Comparison { ..old self, sizes: @sizes, replaced: @replaced })
  claim @ranges() == (old self).ranges() and @report() == (old self).report()
  claim if (old self).next_side() != :shore { @next_batch() == (old self).next_batch() }

  // **Late replies.** No reply becomes stale, and only the new batch's stops being so.
  claim every id: u64 {
    (@awaited(id) is not none) == ((old self).awaited(id) is not none or @next_batch()?.id == id)
  }

  // **The right answer,** and **it ends** no later for this.
  claim every world: World { is_sound(self, world) == is_sound(old self, world) }
  claim every catalogs: Catalogs {
    replies_left(self, catalogs) == replies_left(old self, catalogs)
  }

  claim terminates

  if batch_bytes == @sizes.batch_bytes { return }

  if @next_batch() is some(batch) and batch.side == :shore {
    @replaced[batch.id] = @sizes.batch_bytes
  }

  @sizes.batch_bytes = batch_bytes

  // This step keeps the proof about the ship's batch quick.
  prove if @next_batch() is some(now)
      and (old self).next_batch() is some(was)
      and was.side == :ship {
    identical(now.requests, was.requests)
  }
}

// Returns the requests to answer next, or none if the comparison is finished. It's the same batch
// until a reply or a journal is accepted or the batch size is changed, so after an outage, just
// send it again.
export fn Comparison.next_batch(self) -> Batch? {
  claim terminates
  claim if result is some(batch) {
    batch.version == @versions.of(batch.side) and not batch.requests.is_empty()
  }

  claim if result is some(batch) {
    every request in batch.requests { messages.is_well_formed(request, batch.side) }
  }

  // **An outage loses only the batch in flight,** which is no larger than the daemon asked for.
  claim if result is some(batch) and batch.side == :shore {
    batch.requests.sum(request => messages.bytes_on_link(request, @sizes)) <= @sizes.batch_bytes
      or messages.is_smallest(batch.requests)
  }

  // **Late replies.** The id stands for all that's asked, and for the comparison that asks it.
  claim if result is some(batch) { batch.id == xxh.xxh64(batch.description(@nonce)) }

  // It has just the requests of the pieces whose answers `accept` will take.
  claim if result is some(batch) {
    spec asked = @positions_to_ask(batch.side, @sizes)
    @next_side() == batch.side
      and batch.requests.size == asked.size
      and every index, at in asked { batch.requests[index] == @pieces[at].request(@sizes) }
  }

  // Nothing more is asked about a key that's settled.
  claim if result is some(batch) {
    every key: List<u8> {
      if pieces.is_settled(@pieces, key) {
        every request in batch.requests { not request.range.has(key) }
      }
    }
  } by {
    pieces.tiles_are_apart(@pieces, KeyRange.whole(), key)
  }

  claim (result is none) == @ranges().all(status => status.is_settled)

  @batch_within(@sizes)
}

fn Comparison.batch_within(self, sizes: Sizes) -> Batch? {
  claim (result is none) == (@next_side() is none)
  claim if result is some(batch) {
    spec asked = @positions_to_ask(batch.side, sizes)
    @next_side() == batch.side
      and batch.version == @versions.of(batch.side)
      and batch.id == xxh.xxh64(batch.description(@nonce))
      and batch.requests.size == asked.size
      and not asked.is_empty()
      and every index, at in asked { batch.requests[index] == @pieces[at].request(sizes) }
  }

  side = try @next_side()
  requests = @positions_to_ask(side, sizes).map(at => @pieces[at].request(sizes))
  Batch.new(@nonce, side, @versions.of(side), requests)
}

// Returns the batch with this id, if it's the current one or a change of size has replaced it.
fn Comparison.awaited(self, id: u64) -> Batch? {
  claim if @next_batch() is some(current) and current.id == id { result == current }

  // **Late replies.** No other id will do, nor one from another nonce or version.
  claim if result is some(batch) {
    (@next_batch()?.id == id or @replaced.has(id))
      and batch.id == id
      and id == xxh.xxh64(batch.description(@nonce))
      and batch.version == @versions.of(batch.side)
  }

  // It has just the requests of the pieces whose answers `accept` will take.
  claim if result is some(batch) {
    spec sizes = @sizes_for(id)
    spec asked = @positions_to_ask(batch.side, sizes)
    @next_side() == batch.side
      and batch.requests.size == asked.size
      and every index, at in asked { batch.requests[index] == @pieces[at].request(sizes) }
  }

  batch = try @batch_within(@sizes_for(id))
  if batch.id == id { batch } else { none }
}

// Returns the sizes that the batch with this id was made for. If ids collide, the current batch
// wins.
fn Comparison.sizes_for(self, id: u64) -> Sizes {
  batch_bytes = @replaced.get(id) else return @sizes
  if @next_batch()?.id == id { @sizes } else { Sizes { ..@sizes, batch_bytes } }
}

// The ship's answers are free and lead to more requests for the shore, so they come first.
fn Comparison.next_side(self) -> Side? {
  claim (result == :ship) == any piece in @pieces { piece.waits_for() == :ship }

  if @pieces.any(piece => piece.waits_for() == :ship) { return :ship }
  if @pieces.any(piece => piece.waits_for() == :shore) { :shore } else { none }
}

// Returns the positions of the pieces in the side's next batch. The lowest keys go first, so that a
// long comparison finishes with those before it makes many more pieces elsewhere.
fn Comparison.positions_to_ask(self, side: Side, sizes: Sizes) -> List<Size> {
  claim every at in result { at < @pieces.size and @pieces[at].waits_for() == side }
  claim every j in 0..result.size {
    every i in 0..j { result[i] < result[j] }
  }

  // The batch keeps to its size, and leaves out nothing that would have fitted.
  spec used = result.sum(at => @pieces[at].link_bytes(sizes))
  claim result.size == 1 or used <= sizes.batch_bytes
  claim every at, piece in @pieces {
    piece.waits_for() != side
      or result.has(at)
      or used + piece.link_bytes(sizes) > sizes.batch_bytes
  }

  claim result.is_empty() == @pieces.all(piece => piece.waits_for() != side)

  // The ship is asked everything at once, whatever the size.
  claim if side == :ship {
    result == range_list(0, @pieces.size).filter(at => @pieces[at].waits_for() == :ship)
  }

  var positions = List<Size>(), room = Int(sizes.batch_bytes)
  for at, piece in @pieces {
    invariant every each in positions { each < at }
    invariant room == sizes.batch_bytes - positions.sum(each => @pieces[each].link_bytes(sizes))

    invariant every i in 0..at {
      @pieces[i].waits_for() != side or positions.has(i) or @pieces[i].link_bytes(sizes) > room
    }

    invariant if side == :ship {
      room == sizes.batch_bytes
        and positions == range_list(0, at).filter(i => @pieces[i].waits_for() == :ship)
    }

    cost = piece.link_bytes(sizes)
    if piece.waits_for() == side and (cost <= room or positions.is_empty()) {
      positions.push(at)
      room -= cost
    }
  }

  positions
}

// Returns the settled and pending ranges, in key order.
export fn Comparison.ranges(self) -> List<RangeStatus> {
  // **Coverage.** Every key is in exactly one of them.
  claim every key: List<u8> { result.count(status => status.range.has(key)) == 1 } by {
    pieces.tiles_cover_once(@pieces, KeyRange.whole(), key)
  }

  // **Settled and pending.** `accept` says when a key is settled, and this shows it just then.
  claim every key: List<u8> {
    pieces.is_settled(@pieces, key)
      == any status in result { status.is_settled and status.range.has(key) }
  }

  @pieces.map(piece => RangeStatus { range: piece.range, is_settled: piece.stage is :settled(_) })
}

// Returns the differences, or none if the comparison isn't finished.
export fn Comparison.report(self) -> Report? {
  // **It ends** with a report: there's one just when there's no batch.
  claim (result is none) == (@next_batch() is not none)
  claim never panics

  // **The right answer.**
  claim if result is some(report) {
    every world: World {
      if is_sound(self, world)
          and world.ship.version == report.ship_version
          and world.shore.version == report.shore_version {
        is_in_key_order(report.differences) and every each: Difference {
          report.differences.has(each) == (truth.difference_at(world, each.key) == each.kind)
        }
      }
    }
  }

  [only] = @pieces else return none
  :settled(found) = only.stage else return none
  Report {
    ship_version: @versions.ship else panic("it takes both sides to settle a range"),
    shore_version: @versions.shore else panic("it takes both sides to settle a range"),
    differences: found.map(finding => finding.difference()),
  }
}
