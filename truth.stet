// The terms in which the claims say that a result is right. None of this is ever run.

import ./catalog { Entry, Fingerprint, KeyRange }
import ./differences { Finding, Kind }
import ./journals { Journal, Write }
import ./messages { Answer, Batch, Listing, Reply, Request, Side }

// One version of a catalog, with the fingerprint that the daemon gives for each range that it's
// asked about. Nothing is assumed of how it works those out, until there's a journal.
pub spec data Snapshot {
  version: u64,
  entries: SpecMap<List<u8>, Fingerprint>,
  fingerprints: SpecMap<KeyRange, Fingerprint>,
}

pub spec data World { ship: Snapshot, shore: Snapshot }

pub spec fn snapshot_of(world: World, side: Side) -> Snapshot {
  if side == :ship { world.ship } else { world.shore }
}

// What a full comparison says of one key.
pub spec fn difference_at(world: World, key: [u8]) -> Kind? {
  match (world.ship.entries.get(key), world.shore.entries.get(key)) {
    (none, none) => none
    (none, some(_)) => some(:missing)
    (some(_), none) => some(:extra)
    (some(ours), some(theirs)) => if ours == theirs { none } else { some(:changed) }
  }
}

// Whether the key differs in this way, and has whatever fingerprints the finding has kept.
pub spec fn is_so(finding: Finding, world: World) -> Bool {
  difference_at(world, finding.key) == finding.kind
    and (finding.ship is none or finding.ship == world.ship.entries.get(finding.key))
    and (finding.shore is none or finding.shore == world.shore.entries.get(finding.key))
}

// Whether these are just the range's differences, each once, in key order.
pub spec fn is_exact(found: [Finding], world: World, range: KeyRange) -> Bool {
  differences.is_in_order(found)
    and every each in found { range.has(each.key) and is_so(each, world) }
    and every key: List<u8> {
      if range.has(key) and difference_at(world, key) is not none { differences.names(found, key) }
    }
}

// Whether these are just the snapshot's entries in the range, in key order.
pub spec fn lists(entries: [Entry], snapshot: Snapshot, range: KeyRange) -> Bool {
  catalog.is_in_order(entries)
    and every entry in entries {
      range.has(entry.key) and snapshot.entries.get(entry.key) == entry.fingerprint
    }
    and every key: List<u8> {
      if range.has(key) and snapshot.entries.has(key) { catalog.has_key(entries, key) }
    }
}

// Whether this is the snapshot's answer to the request, but for the damage that can't affect the
// result. Counts and the keys to cut at may be anything, and a listing may have lost any of its
// entries so long as it has kept its count.
pub spec fn is_honest(answer: Answer, request: Request, snapshot: Snapshot) -> Bool {
  match (request.question, answer) {
    (:fingerprint, :fingerprint(summary)) =>
      snapshot.fingerprints.get(request.range) == summary.fingerprint
    (:entries(selection), :entries(listing)) if selection.step == 1 => {
      limit = selection.limit
      is_page(listing.entries, limit, snapshot, request.range) or any whole: List<Entry> {
        is_page(whole, limit, snapshot, request.range) and is_left_of(listing, whole)
      }
    }
    else => true
  }
}

// Whether the listing counts all of these entries, and has only some of them, or all, or none.
pub spec fn is_left_of(listing: Listing, whole: [Entry]) -> Bool {
  listing.count == whole.size and every entry in listing.entries { whole.has(entry) }
}

// Whether these are entries of the snapshot, and leave none out, except past the end of a full
// page.
pub spec fn is_page(entries: [Entry], limit: Size?, snapshot: Snapshot, range: KeyRange) -> Bool {
  every entry in entries { snapshot.entries.get(entry.key) == entry.fingerprint }
    and every key: List<u8> {
      if range.has(key) and snapshot.entries.has(key) {
        catalog.has_key(entries, key)
          or (limit is some(most)
            and most <= entries.size
            and every entry in entries { entry.key < key })
      }
    }
}

// A listing that has as many entries as it counts has lost none.
pub proof fn nothing_is_lost(listing: Listing, request: Request, snapshot: Snapshot) {
  require is_honest(:entries(listing), request, snapshot)
  require listing.count == listing.entries.size and catalog.is_in_order(listing.entries)
  claim if request.question is :entries(selection) and selection.step == 1 {
    is_page(listing.entries, selection.limit, snapshot, request.range)
  }

  prove every whole: List<Entry> {
    if is_left_of(listing, whole) {
      every entry in whole { listing.entries.has(entry) }
    }
  } by {
    if is_left_of(listing, whole) { pigeonhole(listing.entries, entry => entry, whole) }
  }
}

// Whether the reply is honest, if it's for this batch and from this world's version of the catalog.
// Any other reply may say anything at all.
pub spec fn is_honest_reply(reply: Reply, batch: Batch, world: World) -> Bool {
  snapshot = snapshot_of(world, batch.side)
  if reply.batch_id != batch.id or reply.version != snapshot.version { return true }
  every at in 0..min(reply.answers.size, batch.requests.size) {
    is_honest(reply.answers[at], batch.requests[at], snapshot)
  }
}

// Whether the journal truly says what its side wrote between these two worlds, in which the other
// side is the same.
pub spec fn is_true_journal(journal: Journal, side: Side, before: World, after: World) -> Bool {
  earlier = snapshot_of(before, side)
  later = snapshot_of(after, side)
  earlier.version == journal.from_version
    and later.version == journal.to_version
    and are_writes_in(KeyRange.whole(), journal.writes, side, before, after)
    and every range: KeyRange {
      if earlier.fingerprints.get(range) is some(total) {
        later.fingerprints.get(range)
          == journals.sum_after(total, journal.writes.filter(write => range.has(write.key)))
      }
    }
}

// Whether these writes are true, and are all that changed in the range.
pub spec fn are_writes_in(
  range: KeyRange,
  writes: [Write],
  side: Side,
  before: World,
  after: World,
) -> Bool {
  earlier = snapshot_of(before, side).entries
  later = snapshot_of(after, side).entries
  (if side == :ship {
    identical(before.shore, after.shore)
  } else {
    identical(before.ship, after.ship)
  })
    and every write in writes {
      range.has(write.key)
        and earlier.get(write.key) == write.before
        and later.get(write.key) == write.after
    }
    and every key: List<u8> {
      if range.has(key) and not journals.has_key(writes, key) { earlier.get(key) == later.get(key) }
    }
}

// Whether the two sides only give the same fingerprint for a range if they have the same entries in
// it.
pub spec fn has_no_collision(world: World) -> Bool {
  every range: KeyRange {
    if world.ship.fingerprints.has(range)
        and world.ship.fingerprints.get(range) == world.shore.fingerprints.get(range) {
      every key: List<u8> {
        if range.has(key) { difference_at(world, key) is none }
      }
    }
  }
}
