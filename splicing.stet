// Splices the parts that answers have made into a comparison's list of pieces.

import ./catalog { KeyRange }
import ./ending { Catalogs, work_on, work_on_all }
import ./messages { Side }
import ./pieces { Piece }
import ./terms { are_joined, are_true, has_heard, have_heard, is_settled, is_true, tiles }
import ./truth { World }

// The parts that take the place of the piece at a position.
pub data Replacement { at: Size, parts: List<Piece> }

// Whether the pieces include each of the others that's pending, just as it is.
pub spec fn keep_pending(pieces: [Piece], others: [Piece]) -> Bool {
  every other in others { other.stage is :settled(_) or pieces.has(other) }
}

pub spec fn are_in_order(replacements: [Replacement]) -> Bool {
  every j in 0..replacements.size {
    every i in 0..j { replacements[i].at < replacements[j].at }
  }
}

pub fn with_replacements(take pieces: List<Piece>, replacements: [Replacement]) -> List<Piece> {
  proved require tiles(pieces, KeyRange.whole()) and are_in_order(replacements)
  proved require every each in replacements {
    each.at < pieces.size
      and pieces[each.at].stage is not :settled(_)
      and tiles(each.parts, pieces[each.at].range)
  }

  claim tiles(result, KeyRange.whole()) and are_joined(result)
  claim every side: Side {
    if have_heard(result, side) {
      have_heard(pieces, side) or any each in replacements { have_heard(each.parts, side) }
    }
  }

  claim every world: World {
    if are_true(pieces, world) and every each in replacements { are_true(each.parts, world) } {
      are_true(result, world)
    }
  }

  claim every key: List<u8> {
    is_settled(result, key)
      == (is_settled(pieces, key) or any each in replacements { is_settled(each.parts, key) })
  }

  claim every piece in result {
    piece.stage is :settled(_)
      or pieces.has(piece)
      or any each in replacements { each.parts.has(piece) }
  }

  claim every each in replacements { keep_pending(result, each.parts) }
  claim every at, piece in pieces {
    piece.stage is :settled(_) or result.has(piece) or any each in replacements { each.at == at }
  }

  claim every catalogs: Catalogs {
    if every each in replacements {
      work_on_all(each.parts, catalogs) < work_on(pieces[each.at], catalogs)
    } {
      work_on_all(result, catalogs) <= work_on_all(pieces, catalogs) - replacements.size
    }
  }

  var next = List<Piece>(), used = 0
  next.reserve(pieces.size)
  for at, piece in take pieces {
    invariant reaches(next, if at == 0 { some([]) } else { (old pieces)[at - 1].range.end })
    invariant every i in 0..replacements.size { (i < used) == (replacements[i].at < at) }
    invariant every i in 0..used { keep_pending(next, replacements[i].parts) }

    invariant every key: List<u8> {
      is_settled(next, key)
        == (is_settled((old pieces)[..at], key)
          or any i in 0..used { is_settled(replacements[i].parts, key) })
    }

    invariant every catalogs: Catalogs {
      if every each in replacements {
        work_on_all(each.parts, catalogs) < work_on((old pieces)[each.at], catalogs)
      } {
        work_on_all(next, catalogs) <= work_on_all((old pieces)[..at], catalogs) - used
      }
    }

    if used < replacements.size and replacements[used].at == at {
      add_all(edit next, replacements[used].parts)
      used += 1
    } else {
      add(edit next, piece)
    }
  }

  prove used == replacements.size
  next
}

// Whether the pieces cover the key space as far as `end`.
spec fn reaches(pieces: [Piece], end: List<u8>?) -> Bool {
  if pieces.is_empty() {
    end is some(key) and key.is_empty()
  } else {
    tiles(pieces, KeyRange { start: [], end })
  }
}

fn add_all(edit pieces: List<Piece>, parts: [Piece]) {
  spec range = KeyRange { start: parts[0].range.start, end: parts[parts.size - 1].range.end }
  proved require parts.size > 0 and tiles(parts, range) and reaches(pieces, range.start)
  claim tiles(pieces, KeyRange { start: [], end: range.end })
  claim if are_joined(old pieces) { are_joined(pieces) }
  claim keep_pending(pieces, old pieces) and keep_pending(pieces, parts)
  claim keep_pending(old pieces + parts, pieces)
  claim every side: Side {
    if have_heard(pieces, side) { have_heard(old pieces, side) or have_heard(parts, side) }
  }

  claim every world: World {
    if are_true(old pieces, world) and are_true(parts, world) { are_true(pieces, world) }
  }

  claim every key: List<u8> {
    is_settled(pieces, key) == (is_settled(old pieces, key) or is_settled(parts, key))
  }

  claim every catalogs: Catalogs {
    work_on_all(pieces, catalogs)
      == work_on_all(old pieces, catalogs) + work_on_all(parts, catalogs)
  }

  for part in parts { add(edit pieces, part) }
}

// Adds the next piece in key order. Settled neighbors are joined, so that the list stays as short
// as the work that's pending, and a finished comparison is a single piece.
fn add(edit pieces: List<Piece>, take piece: Piece) {
  proved require reaches(pieces, piece.range.start) and piece.range.has(piece.range.start)
  claim tiles(pieces, KeyRange { start: [], end: piece.range.end })
  claim if are_joined(old pieces) { are_joined(pieces) }
  claim keep_pending(pieces, old pieces) and (piece.stage is :settled(_) or pieces.has(piece))
  claim keep_pending(old pieces + [piece], pieces)
  claim every side: Side {
    if have_heard(pieces, side) { have_heard(old pieces, side) or has_heard(piece, side) }
  }

  claim every world: World {
    if are_true(old pieces, world) and is_true(piece, world) { are_true(pieces, world) }
  }

  claim every key: List<u8> {
    is_settled(pieces, key)
      == (is_settled(old pieces, key) or (piece.stage is :settled(_) and piece.range.has(key)))
  }

  claim every catalogs: Catalogs {
    work_on_all(pieces, catalogs) == work_on_all(old pieces, catalogs) + work_on(piece, catalogs)
  }

  if edit pieces.last() is some(last)
      and edit last.stage is :settled(earlier)
      and piece.stage is :settled(later) {
    earlier.extend(later)
    last.range.end = piece.range.end
  } else {
    pieces.push(piece)
  }
}
