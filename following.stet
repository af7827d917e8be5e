// Brings what a comparison has learned up to date with a journal.

import ./catalog { Fingerprint }
import ./differences { Finding }
import ./journals { Journal, Write, count_after }
import ./messages { Side, Summary }
import ./pieces { Piece }

// Returns whether the piece holds enough to follow the journal. Only one from an earlier release's
// checkpoint may not.
pub fn can_follow(piece: Piece, side: Side, journal: Journal) -> Bool {
  :settled(found) = piece.stage else return true
  journal.writes_in(piece.range).all(write => {
    finding = finding_for(found, write.key) else return true
    other_side(finding, side) is not none
      or finding.kind == (if side == :ship { :extra } else { :missing })
  })
}

pub fn follow(edit piece: Piece, side: Side, journal: Journal) {
  writes = journal.writes_in(piece.range)
  if writes.is_empty() { return }

  if side == :ship {
    piece.ship_count = count_after(piece.ship_count, writes)
    piece.ship_added.add_capped(journals.count_added(writes))
  } else {
    piece.shore_added.add_capped(journals.count_added(writes))
  }

  match edit piece.stage {
    :settled(found) => update_findings(edit found, side, writes)
    :to_split(split) if side == :ship => split.count = count_after(split.count, writes)
    :summarized(summary) if side == :shore => piece.stage = summarized_after(summary, writes)
    :to_list(left) if side == :shore => left = count_after(left, writes)
    :listed(entries) if side == :shore => journals.apply(edit entries, writes)

    // These hold nothing about the side that wrote.
    :to_count | :to_split(_) | :to_summarize | :summarized(_) | :to_list(_) | :listed(_) => {}
  }
}

fn summarized_after(summary: Summary, writes: [Write]) -> pieces.Stage {
  count = count_after(Size.of(summary.count), writes) else return :to_summarize
  fingerprint = journals.fingerprint_after(summary.fingerprint, writes)
  :summarized(Summary { count, fingerprint })
}

fn update_findings(edit found: List<Finding>, side: Side, writes: [Write]) {
  fresh = writes.filter_map(write => finding_after(found, side, write))
  found.retain(finding => not journals.touch(writes, finding.key))
  found.append(fresh)
  found.sort_by(finding => finding.key[..])
}

// Returns how the sides differ on a settled key once it's written. If they didn't differ before,
// the other side has what this one had.
fn finding_after(found: [Finding], side: Side, write: Write) -> Finding? {
  other = if finding_for(found, write.key) is some(finding) {
    other_side(finding, side)
  } else {
    write.before
  }

  match side {
    :ship => Finding.of(write.key, write.after, other)
    :shore => Finding.of(write.key, other, write.after)
  }
}

fn finding_for(found: [Finding], key: [u8]) -> read Finding? {
  next = try found.get(found.partition_point(finding => finding.key < key))
  if next.key == key { next } else { none }
}

fn other_side(finding: Finding, side: Side) -> Fingerprint? {
  if side == :ship { finding.shore } else { finding.ship }
}
