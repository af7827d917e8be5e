// The terms in which the claims speak of pieces, and of what an answer makes of one. Only those
// that a comparison's own claims use are ever run, when a checkpoint is read.

import ./catalog { KeyRange }
import ./ending { Catalogs, Contents, work_on, work_on_all }
import ./messages { Answer, Request, Side }
import ./pieces { Piece }
import ./plan { Counts, Outlook, Width }
import ./truth { World, has_no_collision, is_exact, is_honest, lists, snapshot_of }

// Whether the pieces run from one end of the range to the other, with no gap or overlap.
pub spec fn tiles(pieces: [Piece], range: KeyRange) -> Bool {
  pieces.size > 0
    and pieces[0].range.start == range.start
    and pieces[pieces.size - 1].range.end == range.end
    and every piece in pieces { piece.range.has(piece.range.start) }
    and every at in 1..pieces.size { pieces[at - 1].range.end == pieces[at].range.start }
}

pub proof fn tiles_cover_once(pieces: [Piece], range: KeyRange, key: [u8]) {
  require tiles(pieces, range)
  claim pieces.count(piece => piece.range.has(key)) == if range.has(key) { 1 } else { 0 }
  claim range.has(range.start)

  last = pieces.size - 1
  if last > 0 {
    tiles_cover_once(pieces[..last], KeyRange { ..range, end: pieces[last].range.start }, key)
  }
}

pub proof fn tiles_are_apart(pieces: [Piece], range: KeyRange, key: [u8]) {
  require tiles(pieces, range)
  claim every j in 0..pieces.size {
    every i in 0..j { not (pieces[i].range.has(key) and pieces[j].range.has(key)) }
  }

  tiles_cover_once(pieces, range, key)
}

pub spec fn is_settled(pieces: [Piece], key: [u8]) -> Bool {
  require key.size <= Size.max_items()

  any piece in pieces { piece.stage is :settled(_) and piece.range.has(key) }
}

// Whether this answer is the last that the piece needs. Either the two sides' summaries match, or
// both sides have now listed the range, and the ship has listed as many entries as it had counted.
pub spec fn settles(answer: Answer, piece: Piece) -> Bool {
  match (piece.stage, answer) {
    (:summarized(shore), :fingerprint(ship)) => ship == shore
    (:listed(_), :entries(ship)) => piece.ship_count == ship.entries.size
    else => false
  }
}

// Whether the parts are settled if that answer settles the piece, and are otherwise all pending.
pub spec fn are_settled_by(parts: [Piece], piece: Piece, answer: Answer) -> Bool {
  every key: List<u8> {
    is_settled(parts, key) == (piece.range.has(key) and settles(answer, piece))
  }
}

// Whether no two settled pieces are neighbors.
pub spec fn are_joined(pieces: [Piece]) -> Bool {
  every at in 1..pieces.size {
    not (pieces[at - 1].stage is :settled(_) and pieces[at].stage is :settled(_))
  }
}

// Whether a piece can only have got to its stage by an answer from this side.
pub spec fn has_heard(piece: Piece, side: Side) -> Bool {
  match piece.stage {
    :to_count | :to_split(_) | :to_summarize | :to_list(_) => false
    :summarized(_) | :uncounted(_) | :listed(_) => side == :shore
    :settled(_) => true
  }
}

pub spec fn have_heard(pieces: [Piece], side: Side) -> Bool {
  any piece in pieces { has_heard(piece, side) }
}

// Whether what the piece has learned is so in this world.
pub spec fn is_true(piece: Piece, world: World) -> Bool {
  match piece.stage {
    :to_count | :to_split(_) | :to_summarize | :to_list(_) => true
    :summarized(summary) => world.shore.fingerprints.get(piece.range) == summary.fingerprint
    :uncounted(entries) | :listed(entries) => lists(entries, world.shore, piece.range)
    :settled(found) => is_exact(found, world, piece.range)
  }
}

pub spec fn are_true(pieces: [Piece], world: World) -> Bool {
  every piece in pieces { is_true(piece, world) }
}

// Whether each count from the ship that a pending piece holds is the true one.
pub spec fn have_true_ship_counts(pieces: [Piece], ship: Contents) -> Bool {
  every piece in pieces {
    if piece.stage is not :settled(_) and piece.ship_count is some(count) {
      count == ending.count_in(ship, piece.range)
    }
  }
}

// Whether the parts' counts are true unless the piece's was false, or the ship has just given a
// false one. What a listing says never becomes a count, so it can't vouch for itself.
pub spec fn keep_true_ship_counts(
  parts: [Piece],
  piece: Piece,
  request: Request,
  answer: Answer,
) -> Bool {
  every ship: Contents {
    if have_true_ship_counts([piece], ship)
        and (piece.waits_for() == :shore
          or answer is :entries(_)
          or ending.is_answer(answer, request, ship)) {
      have_true_ship_counts(parts, ship)
    }
  }
}

// Whether the piece can take this request's answer. A journal that comes with the answer may have
// changed how large a page the piece would ask for, but nothing else in its request.
pub spec fn may_have_asked(piece: Piece, request: Request) -> Bool {
  request.range == piece.range and match (piece.stage, request.question) {
    (:to_count, :count) | (:uncounted(_), :count) => true
    (:to_summarize, :fingerprint) | (:summarized(_), :fingerprint) => true
    (:to_split(split), :entries(asked)) => asked.step == split.step and asked.limit is none
    (:to_list(_), :entries(asked)) => asked.step == 1 and asked.limit is some(limit) and limit >= 2
    (:listed(_), :entries(asked)) => asked.step == 1 and asked.limit is none
    else => false
  }
}

// Whether the parts cover the piece's range, and hold nothing false unless it or its answer did.
pub spec fn follows_from(parts: [Piece], piece: Piece, request: Request, answer: Answer) -> Bool {
  side = piece.waits_for() else return false
  tiles(parts, piece.range) and every world: World {
    if is_true(piece, world)
        and has_no_collision(world)
        and is_honest(answer, request, snapshot_of(world, side)) {
      are_true(parts, world)
    }
  }
}

// The counts to plan by, if the answer leaves a choice between listing the piece and splitting it.
pub spec fn counts_to_plan_by(piece: Piece, answer: Answer) -> Counts? {
  match (piece.stage, answer) {
    (:to_count, :count(count)) => Counts { ship: try Size.of(count), shore: try Size.of(count) }
    (:summarized(shore), :fingerprint(ship)) if ship != shore => Counts {
      ship: try Size.of(ship.count),
      shore: try Size.of(shore.count),
    }
    else => none
  }
}

// **The cheaper way.** Whether the piece's request carries out the cheapest plan. A listing asks
// the shore for every entry, and a split asks the ship for evenly spaced keys to cut at.
pub spec fn asks_cheaper_way(piece: Piece, counts: Counts, outlook: Outlook, least: Width) -> Bool {
  opaque

  side = piece.waits_for() else return false
  request = piece.request(outlook.sizes)
  :entries(selection) = request.question else return false
  request.range == piece.range and match side {
    :shore => selection.step == 1 and plan.is_cheapest(:list, counts, outlook, least)
    :ship => piece.stage is :to_split(_) and any width: Width {
      selection.step == counts.ship.ceil_div(width)
        and plan.is_cheapest(:split(width), counts, outlook, least)
    }
  }
}

// Whether one of the pieces goes on with that one's range in the cheaper way, if there's a choice.
// If the ship has added over a quarter of the range's keys, that's with twice the least width.
pub spec fn take_cheaper_way(
  pieces: [Piece],
  piece: Piece,
  answer: Answer,
  outlook: Outlook,
) -> Bool {
  counts = counts_to_plan_by(piece, answer) else return true
  has_grown_back = piece.stage is :summarized(_) and 4 * piece.ship_added > counts.ship
  least = if has_grown_back and Width.of(2 * piece.least_width) is some(twice) {
    twice
  } else {
    piece.least_width
  }

  any next in pieces {
    next.range == piece.range
      and next.stage is not :settled(_)
      and asks_cheaper_way(next, counts, outlook, least)
  }
}

// Whether the parts have less work left than the piece had, if its answer was true.
pub spec fn get_somewhere(parts: [Piece], piece: Piece, request: Request, answer: Answer) -> Bool {
  side = piece.waits_for() else return false
  every catalogs: Catalogs {
    if ending.is_answer(answer, request, catalogs.of(side)) {
      work_on_all(parts, catalogs) < work_on(piece, catalogs)
    }
  }
}
