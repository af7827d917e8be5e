// Brings what a comparison has learned up to date with a journal.

import ./catalog { Fingerprint, KeyRange }
import ./differences { Finding }
import ./journals { Journal, Write, count_after }
import ./messages { Request, Side, Summary }
import ./pieces { Piece, Stage }
import ./terms
import ./truth { World, is_exact }

// Whether the finding says what the other side has, if this side should write its key.
spec fn knows_other_side(finding: Finding, side: Side) -> Bool {
  match side {
    :ship => finding.kind == :extra or finding.shore is not none
    :shore => finding.kind == :missing or finding.ship is not none
  }
}

pub spec fn lacks_fingerprint(piece: Piece, side: Side, writes: [Write]) -> Bool {
  piece.stage is :settled(found) and any finding in found {
    journals.has_key(writes, finding.key) and not knows_other_side(finding, side)
  }
}

// Whether the piece covers the same keys as it did, and waits for an answer just if it did. It can
// still take an answer that's on its way from the side that wrote.
pub spec fn keeps_place(next: Piece, piece: Piece, side: Side) -> Bool {
  next.range == piece.range
    and (next.stage is :settled(_)) == (piece.stage is :settled(_))
    and every heard: Side {
      if terms.has_heard(next, heard) { terms.has_heard(piece, heard) }
    }
    and if piece.waits_for() == side {
      next.waits_for() == side and every request: Request {
        if terms.may_have_asked(piece, request) { terms.may_have_asked(next, request) }
      }
    }
}

// Whether what the piece now holds is so after the journal, if what it held was so before.
pub spec fn stays_true(next: Piece, piece: Piece, side: Side, journal: Journal) -> Bool {
  every before: World {
    every after: World {
      if terms.is_true(piece, before)
          and truth.is_true_journal(journal, side, before, after)
          and journals.is_in_order(journal.writes)
          and not lacks_fingerprint(piece, side, journal.writes) {
        terms.is_true(next, after)
      }
    }
  }
}

// Returns whether the piece holds enough to follow the journal. Only one from an earlier release's
// checkpoint may not.
pub fn can_follow(piece: Piece, side: Side, journal: Journal) -> Bool {
  claim result or lacks_fingerprint(piece, side, journal.writes)
  claim every world: World {
    if result and terms.is_true(piece, world) and journals.is_in_order(journal.writes) {
      not lacks_fingerprint(piece, side, journal.writes)
    }
  }

  :settled(found) = piece.stage else return true
  journal.writes_in(piece.range).all(write => {
    finding = finding_for(found, write.key) else return true
    other_side(finding, side) is not none
      or finding.kind == (if side == :ship { :extra } else { :missing })
  })
}

pub fn follow(edit piece: Piece, side: Side, journal: Journal) {
  claim keeps_place(piece, old piece, side)
  claim stays_true(piece, old piece, side, journal)

  writes = journal.writes_in(piece.range)
  prove every before: World {
    every after: World {
      if truth.is_true_journal(journal, side, before, after)
          and journals.is_in_order(journal.writes) {
        truth.are_writes_in(piece.range, writes, side, before, after)
      }
    }
  }

  prove if piece.stage is :settled(found) and not lacks_fingerprint(piece, side, journal.writes) {
    every finding in found {
      if journals.has_key(writes, finding.key) { knows_other_side(finding, side) }
    }
  }

  if writes.is_empty() { return }

  if side == :ship {
    piece.ship_count = count_after(piece.ship_count, writes)
    piece.ship_added.add_capped(journals.count_added(writes))
  } else {
    piece.shore_added.add_capped(journals.count_added(writes))
  }

  match edit piece.stage {
    :settled(found) => update_findings(edit found, side, writes)
    :to_split(split) if side == :ship => split.count = count_after(split.count, writes)
    :summarized(summary) if side == :shore => piece.stage = summarized_after(summary, writes)
    :to_list(left) if side == :shore => left = count_after(left, writes)
    :uncounted(entries) | :listed(entries) if side == :shore => journals.apply(edit entries, writes)

    // These hold nothing about the side that wrote.
    :to_count
      | :to_split(_)
      | :to_summarize
      | :summarized(_)
      | :to_list(_)
      | :uncounted(_)
      | :listed(_) => {}
  }
}

fn summarized_after(summary: Summary, writes: [Write]) -> Stage {
  count = count_after(Size.of(summary.count), writes) else return :to_summarize
  fingerprint = journals.fingerprint_after(summary.fingerprint, writes)
  :summarized(Summary { count, fingerprint })
}

fn update_findings(edit found: List<Finding>, side: Side, writes: [Write]) {
  claim every range: KeyRange {
    every before: World {
      every after: World {
        if is_exact(old found, before, range)
            and truth.are_writes_in(range, writes, side, before, after)
            and journals.is_in_order(writes)
            and every finding in old found {
              if journals.has_key(writes, finding.key) { knows_other_side(finding, side) }
            } {
          is_exact(found, after, range)
        }
      }
    }
  }

  fresh = writes.filter_map(write => finding_after(found, side, write))
  found.retain(finding => not journals.touch(writes, finding.key))
  found.append(fresh)
  found.sort_by(finding => finding.key[..])
}

// Returns how the sides differ on a settled key once it's written. If they didn't differ before,
// the other side has what this one had.
fn finding_after(found: [Finding], side: Side, write: Write) -> Finding? {
  other = if finding_for(found, write.key) is some(finding) {
    other_side(finding, side)
  } else {
    write.before
  }

  match side {
    :ship => Finding.of(write.key, write.after, other)
    :shore => Finding.of(write.key, other, write.after)
  }
}

fn finding_for(found: [Finding], key: [u8]) -> read Finding? {
  claim if result is some(finding) { found.has(finding) and finding.key == key }
  claim if differences.is_in_order(found) { (result is not none) == differences.names(found, key) }

  next = try found.get(found.partition_point(finding => finding.key < key))
  if next.key == key { next } else { none }
}

fn other_side(finding: Finding, side: Side) -> Fingerprint? {
  if side == :ship { finding.shore } else { finding.ship }
}
