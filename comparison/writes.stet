// Takes in journals, so that a comparison can go on while the catalogs are written.

part of reconcile

// Whether the journal writes a key that differed, and the other side's fingerprint wasn't kept.
spec fn lacks_fingerprint(comparison: Comparison, side: Side, journal: Journal) -> Bool {
  any piece in comparison.pieces { following.lacks_fingerprint(piece, side, journal.writes) }
}

// Takes in what one side has written, at any time, even after the end. If it fails, nothing has
// changed. A ship's journal leaves a batch for the shore as it was. Any other batch may be
// replaced, so ask for the next one again.
export fn Comparison.accept_journal(edit self, side: Side, journal: Journal) -> Progress
    fails Rejection {
  // **A refused journal changes nothing,** and no other is refused.
  claim if fails { identical(self, old self) }
  claim if (old @versions).of(side) != journal.from_version {
    fails Rejection.stale
  } else if journals.is_well_formed(journal) {
    succeeds
  } else {
    fails Rejection.bad_journal
  }

  // **Settled and pending.** A journal that's followed leaves each range settled or pending as it
  // was.
  claim if succeeds {
    match result {
      :restarted => lacks_fingerprint(old self, side, journal)
        and identical(self, Comparison(old @link, old @sizes, @nonce))
      :advanced => @ranges() == (old self).ranges()
        and (@link, @sizes, @nonce) == (old @link, old @sizes, old @nonce)
        and has_moved(@versions, old @versions, side, journal.to_version)
    }
  }

  // **The right answer.**
  claim if succeeds {
    every before: World {
      every world: World {
        if is_sound(old self, before) and truth.is_true_journal(journal, side, before, world) {
          is_sound(self, world)
        }
      }
    }
  }

  claim terminates

  if @versions.of(side) != journal.from_version { fail :stale }
  if not journal.is_intact() { fail :bad_journal }

  if not @can_follow(side, journal) {
    // There may be no batch whose id would do for a new nonce, so this is the id of an empty one.
    self = Comparison(@link, @sizes, Batch.new(@nonce, side, journal.to_version, []).id)
    return :restarted
  }

  @follow(side, journal)
  :advanced
}

fn Comparison.can_follow(self, side: Side, journal: Journal) -> Bool {
  claim result or lacks_fingerprint(self, side, journal)
  claim every world: World {
    if result and terms.are_true(@pieces, world) and journals.is_in_order(journal.writes) {
      not lacks_fingerprint(self, side, journal)
    }
  }

  @pieces.all(piece => following.can_follow(piece, side, journal))
}

fn Comparison.follow(edit self, side: Side, journal: Journal) {
  claim (@link, @sizes, @nonce) == (old @link, old @sizes, old @nonce)
  claim has_moved(@versions, old @versions, side, journal.to_version)
  claim @pieces.size == old @pieces.size
    and every at, piece in @pieces { following.keeps_place(piece, (old @pieces)[at], side) }

  claim every before: World {
    every after: World {
      if terms.are_true(old @pieces, before)
          and truth.is_true_journal(journal, side, before, after)
          and journals.is_in_order(journal.writes)
          and not lacks_fingerprint(old self, side, journal) {
        terms.are_true(@pieces, after)
      }
    }
  }

  for edit piece in @pieces { following.follow(edit piece, side, journal) }
  @versions.set(side, journal.to_version)
  if side == :shore { @replaced.clear() }
}

// Returns the comparison as a reply's answers find it. Only claims use this.
fn Comparison.caught_up(self, side: Side, journal: Journal?) -> Comparison {
  var next = copy self
  if journal is some(given) { next.follow(side, given) }
  next
}
