// The terms in which the claims say that a comparison ends. None of this is ever run.
//
// Only keys and counts matter here. Whatever the fingerprints are, a comparison has to end.

import ./catalog { Entry, KeyRange }
import ./messages { Answer, Batch, Listing, Reply, Request, Side }
import ./pieces { Piece }
import ./terms { tiles }

// One version of one side's catalog.
pub spec data Contents { version: u64, entries: List<Entry> }
  where entries.size <= Size.max_items() and catalog.is_in_order(entries)

// Both catalogs, while they hold still.
pub spec data Catalogs { ship: Contents, shore: Contents }

pub spec fn Catalogs.of(self, side: Side) -> Contents {
  if side == :ship { @ship } else { @shore }
}

// How many entries come before the key.
pub spec fn rank(contents: Contents, key: [u8]) -> Int {
  opaque

  claim 0 <= result <= contents.entries.size
  claim every at, entry in contents.entries { (at < result) == (entry.key < key) }

  contents.entries.find_where(entry => entry.key >= key) else contents.entries.size
}

// The same, where none is the end of the key space.
pub spec fn rank_of_end(contents: Contents, end: List<u8>?) -> Int {
  if end is some(key) { rank(contents, key) } else { contents.entries.size }
}

pub spec fn count_in(contents: Contents, range: KeyRange) -> Int {
  rank_of_end(contents, range.end) - rank(contents, range.start)
}

// Whether the answer has the count or the keys that the request asks for.
pub spec fn is_answer(answer: Answer, request: Request, contents: Contents) -> Bool {
  count = count_in(contents, request.range)
  match (request.question, answer) {
    (:count, :count(given)) => given == count
    (:fingerprint, :fingerprint(summary)) => summary.count == count
    (:entries(selection), :entries(listing)) if selection.step >= 1 => {
      first = rank(contents, request.range.start)
      listing.count == (if selection.limit is some(limit) { min(count, limit) } else { count })
        and listing.entries.size == listing.count.ceil_div(selection.step)
        and every at, entry in listing.entries {
          contents.entries.get(first + at * selection.step) is some(held) and held.key == entry.key
        }
    }
    else => false
  }
}

// Whether this is the answer from these contents, but with fewer entries.
pub spec fn has_lost_entries(answer: Answer, request: Request, contents: Contents) -> Bool {
  answer is :entries(listing) and any whole: Listing {
    is_answer(:entries(whole), request, contents)
      and listing.count == whole.count
      and listing.entries.size < whole.entries.size
  }
}

// Whether the reply is for this batch, and answers all of it from these contents. If it has a
// journal, that has to be of the right form.
pub spec fn is_reply(reply: Reply, batch: Batch, contents: Contents) -> Bool {
  reply.batch_id == batch.id
    and reply.version == contents.version
    and reply.has_fitting_journal(batch)
    and reply.answers.size == batch.requests.size
    and every at, request in batch.requests { is_answer(reply.answers[at], request, contents) }
}

// Whether the reply is the shore's, or else is true of the ship but for its listings, which may
// hold anything.
pub spec fn has_no_false_ship_count(reply: Reply, batch: Batch, ship: Contents) -> Bool {
  batch.side == :shore or every at in 0..min(reply.answers.size, batch.requests.size) {
    reply.answers[at] is :entries(_) or is_answer(reply.answers[at], batch.requests[at], ship)
  }
}

// Whether each count that the piece has kept is the true one, and a split has keys to cut at.
spec fn has_true_counts(piece: Piece, catalogs: Catalogs) -> Bool {
  if piece.stage is :to_list(_) | :listed(_)
      and piece.ship_count is some(count)
      and count != count_in(catalogs.ship, piece.range) {
    return false
  }

  match piece.stage {
    :to_split(split) => split.count is some(count)
      and count == count_in(catalogs.ship, piece.range)
      and split.step < count
    :summarized(summary) =>
      summary.count == count_in(catalogs.shore, piece.range) and Size.of(summary.count) is not none
    :to_list(some(left)) => left == count_in(catalogs.shore, piece.range)
    else => true
  }
}

// The bound counts a reply for each answer, as if no two ranges ever shared a batch. These are the
// replies that each step of a comparison takes.
const replies_to_count = 1      // The ship's count.
const replies_to_summarize = 1  // One side's fingerprint.
const replies_to_cut = 1        // The ship's keys to cut at.
const replies_to_list = 1       // A page from the shore, or the ship's listing.

// Both sides give a range's fingerprint.
const replies_to_compare = 2 * replies_to_summarize

// The ship counts its part of a page, and then lists it.
const replies_to_check_page = replies_to_count + replies_to_list

// The shore lists a page, and the ship checks it.
const replies_per_page = replies_to_list + replies_to_check_page

// A range that isn't split is compared, and has one last page besides any full ones.
const replies_per_range = replies_to_compare + replies_per_page

// A cut makes one more range. At worst it takes a split of its own, of a range that was compared.
const replies_per_cut = replies_to_compare + replies_to_cut + replies_per_range

// The most true replies that a new comparison can take.
pub spec fn most_replies(catalogs: Catalogs) -> Int {
  // README.md gives these figures.
  claim result == 8 * catalogs.ship.entries.size + 3 * catalogs.shore.entries.size + 4

  replies_to_count
    + replies_per_cut * catalogs.ship.entries.size
    + replies_per_page * (catalogs.shore.entries.size + 1)
}

// The most true replies that it can take to settle a range by listing it. Each page but the last
// gets past one of the shore's keys.
spec fn paging(range: KeyRange, catalogs: Catalogs) -> Int {
  replies_per_page * (max(count_in(catalogs.shore, range), 0) + 1)
}

// The same from the choice between listing and splitting, whatever plans are chosen. Each cut is at
// one of the ship's keys other than the first.
pub spec fn work_from_plan(range: KeyRange, catalogs: Catalogs) -> Int {
  replies_per_cut * max(count_in(catalogs.ship, range) - 1, 0) + paging(range, catalogs)
}

// The same for a range of which nothing is known.
spec fn work_from_start(range: KeyRange, catalogs: Catalogs) -> Int {
  replies_to_compare + work_from_plan(range, catalogs)
}

// The same for a piece. If it has kept a wrong count, it may have to go back to the start once.
pub spec fn work_on(piece: Piece, catalogs: Catalogs) -> Int {
  claim result >= (if piece.stage is :settled(_) { 0 } else { 1 })

  from_start = work_from_start(piece.range, catalogs)
  from_plan = work_from_plan(piece.range, catalogs)
  ahead = match piece.stage {
    :to_count => replies_to_count + from_plan
    :to_summarize => from_start
    :summarized(_) => replies_to_summarize + from_plan
    :to_split(_) => from_plan
    :to_list(_) => paging(piece.range, catalogs)
    :uncounted(_) => replies_to_check_page

    // The first listing is dropped if there's no count to check it by.
    :listed(_) if piece.ship_count is none => replies_to_list + replies_to_check_page
    :listed(_) => replies_to_list
    :settled(_) => 0
  }

  if has_true_counts(piece, catalogs) { ahead } else { ahead + from_start }
}

pub spec fn work_on_all(pieces: [Piece], catalogs: Catalogs) -> Int {
  pieces.sum(piece => work_on(piece, catalogs))
}

pub proof fn count_is_never_negative(contents: Contents, range: KeyRange) {
  require range.has(range.start)
  claim count_in(contents, range) >= 0
}

pub proof fn listing_is_in_order(listing: Listing, request: Request, contents: Contents) {
  require is_answer(:entries(listing), request, contents)
  claim catalog.is_in_order(listing.entries)
  claim every entry in listing.entries { request.range.has(entry.key) }
}

// No part can be cut at its first key on the ship, so each part leaves one fewer cut to make.
pub proof fn work_after_cutting(parts: [Piece], range: KeyRange, catalogs: Catalogs) {
  require tiles(parts, range)
  require every part in parts {
    part.stage is :to_summarize and count_in(catalogs.ship, part.range) >= 1
  }

  claim work_on_all(parts, catalogs)
    == replies_per_range * parts.size
      + replies_per_cut * (count_in(catalogs.ship, range) - parts.size)
      + replies_per_page * count_in(catalogs.shore, range)

  last = parts.size - 1
  if last > 0 {
    work_after_cutting(parts[..last], KeyRange { ..range, end: parts[last].range.start }, catalogs)
  }
}
