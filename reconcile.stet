// Finds the differences between the ship's catalog and the one ashore, over a slow link.
//
// The library does no input or output. The daemon calls `next_batch`, has the batch answered by the
// side that it names, and passes the reply to `accept`, until there's a `report`. If a catalog is
// written meanwhile, a journal says how, in a reply or by `accept_journal`.
//
// This file begins a comparison and reports on it. The parts in comparison/ have the other calls.

// A panic would end the daemon, so each index and sum has to be proved safe.
must only panic explicitly

part comparison/batches
part comparison/checkpoints
part comparison/replies
part comparison/writes
part proofs/whole_run

import bytes { Bytes }
import crc
import xxh
import ./catalog { Entry, Fingerprint, KeyRange }
import ./differences { Difference }
import ./ending { Catalogs, Contents, most_replies }
import ./following
import ./journals { Journal }
import ./link { ByteCount, Link, Sizes }
import ./messages { Answer, Batch, Listing, Reply, Request, Side, Summary }
import ./pieces { Piece }
import ./plan { Outlook, Tally }
import ./splicing { Replacement }
import ./terms { tiles }
import ./truth { Snapshot, World }

// A comparison is `restarted` by a reply that's from another version than that side's earlier ones
// and has no journal, or by a journal that an earlier release's checkpoint holds too little to
// follow. The reply or the journal is then dropped, with all earlier answers.
pub type Progress = advanced | restarted

// Why a reply or a journal wasn't used. A reply is `stale` if it isn't for the current batch or one
// that a change of size has replaced, and a journal if it isn't from the version that's held.
// That's normal for a late or repeated one. The others mean that the daemon has a bug, or the
// message was damaged.
pub type Rejection = stale | wrong_answer_count | bad_answer(Size) | bad_journal

pub data RangeStatus { range: KeyRange, is_settled: Bool }

// The differences between these two versions, in key order.
pub data Report { ship_version: u64, shore_version: u64, differences: List<Difference> }

spec fn is_in_key_order(found: [Difference]) -> Bool {
  every j in 0..found.size {
    every i in 0..j { found[i].key < found[j].key }
  }
}

// The version that each side's answers have come from, once it has given any.
data Versions { ship: u64? = none, shore: u64? = none }

fn Versions.of(self, side: Side) -> u64? {
  if side == :ship { @ship } else { @shore }
}

fn Versions.set(edit self, side: Side, version: u64) {
  if side == :ship { @ship = version } else { @shore = version }
}

pub type Comparison {
  link: Link,
  sizes: Sizes,
  versions: Versions,
  pieces: List<Piece>,

  // Goes into the batch's id, and changes with each reply that's taken. The default is for
  // checkpoints that were saved without one.
  nonce: u64 = 0,

  // The id of each batch that a change of size has replaced, with the size that it had. That's
  // enough to make the batch again when its reply comes.
  replaced: Map<u64, ByteCount> = Map(),
}
  claim tiles(@pieces, KeyRange.whole())

  // These two are why a comparison with nothing left to ask has a report.
  claim terms.are_joined(@pieces)
  claim (@versions.ship is not none or not terms.have_heard(@pieces, :ship))
    and (@versions.shore is not none or not terms.have_heard(@pieces, :shore))

Comparison is Bytes

// **The right answer.** Whether all that the comparison has learned is so in this world, unless
// it's about other versions. `new` makes this hold, each change keeps it, and `report` relies on
// it.
spec fn is_sound(comparison: Comparison, world: World) -> Bool {
  (comparison.versions.ship is some(ship) and ship != world.ship.version)
    or (comparison.versions.shore is some(shore) and shore != world.shore.version)
    or terms.are_true(comparison.pieces, world)
}

// Whether the side is now at this version, and the other is where it was.
spec fn has_moved(now: Versions, before: Versions, side: Side, version: u64) -> Bool {
  now.ship == (if side == :ship { some(version) } else { before.ship })
    and now.shore == (if side == :shore { some(version) } else { before.shore })
}

spec fn is_outdated(comparison: Comparison, side: Side, contents: Contents) -> Bool {
  comparison.versions.of(side) is some(version) and version != contents.version
}

// **It ends.** The most true replies that the comparison can still take, while the catalogs hold
// still. That includes starting again, if it has answers from another version.
spec fn replies_left(comparison: Comparison, catalogs: Catalogs) -> Int {
  will_restart =
    is_outdated(comparison, :ship, catalogs.ship) or is_outdated(comparison, :shore, catalogs.shore)
  ending.work_on_all(comparison.pieces, catalogs)
    + if will_restart { most_replies(catalogs) } else { 0 }
}

// Begins a comparison. The nonce is a number that no earlier one has had, such as a random one.
// It's how a late reply to an earlier comparison is told from a reply to this one.
export fn Comparison.new(link: Link, sizes: Sizes, nonce: u64) -> Comparison {
  claim result.link == link and result.sizes == sizes and result.nonce == nonce
  claim every world: World { is_sound(result, world) }
  claim every catalogs: Catalogs { replies_left(result, catalogs) <= most_replies(catalogs) }
  claim every key: List<u8> { not terms.is_settled(result.pieces, key) }

  first = Piece { range: KeyRange.whole(), stage: :to_count }
  Comparison { link, sizes, versions: Versions {}, pieces: [first], nonce }
}

// Gives a new measurement of the link. It guides later choices, and the current batch stays valid.
export fn Comparison.set_link(edit self, link: Link) {
  claim identical(self, Comparison { ..old self, link })
  claim @next_batch() == (old self).next_batch()

  @link = link
}

// Returns the settled and pending ranges, in key order.
export fn Comparison.ranges(self) -> List<RangeStatus> {
  // **Coverage.** Every key is in exactly one of them.
  claim every key: List<u8> { result.count(status => status.range.has(key)) == 1 } by {
    terms.tiles_cover_once(@pieces, KeyRange.whole(), key)
  }

  // **Settled and pending.** `accept` says when a key is settled, and this shows it just then.
  claim every key: List<u8> {
    terms.is_settled(@pieces, key)
      == any status in result { status.is_settled and status.range.has(key) }
  }

  @pieces.map(piece => RangeStatus { range: piece.range, is_settled: piece.stage is :settled(_) })
}

// Returns the differences, or none if the comparison isn't finished.
export fn Comparison.report(self) -> Report? {
  // **It ends** with a report: there's one just when there's no batch.
  claim (result is none) == (@next_batch() is not none)
  claim never panics

  // **The right answer.**
  claim if result is some(report) {
    every world: World {
      if is_sound(self, world)
          and world.ship.version == report.ship_version
          and world.shore.version == report.shore_version {
        is_in_key_order(report.differences) and every each: Difference {
          report.differences.has(each) == (truth.difference_at(world, each.key) == each.kind)
        }
      }
    }
  }

  [only] = @pieces else return none
  :settled(found) = only.stage else return none
  Report {
    ship_version: @versions.ship else panic("it takes both sides to settle a range"),
    shore_version: @versions.shore else panic("it takes both sides to settle a range"),
    differences: found.map(finding => finding.difference()),
  }
}
