// A comparison cuts the key space into pieces, each of which is settled or waits for one answer.

import ./catalog { Entry, KeyRange }
import ./differences { Difference }
import ./link { Sizes }
import ./messages { Answer, Question, Request, Selection, Side }

pub type Stage =
  | to_list              // Waits for a page of the shore's entries.
  | listed(List<Entry>)  // Has all the shore's entries, and waits for the ship's.
  | settled(List<Difference>)

pub data Piece { range: KeyRange, stage: Stage }

// Returns the side that has to answer next, or none if the piece is settled.
pub fn Piece.waits_for(self) -> Side? {
  match @stage {
    :to_list => :shore
    :listed(_) => :ship
    :settled(_) => none
  }
}

// Returns what a pending piece needs to know.
pub fn Piece.request(self, sizes: Sizes) -> Request {
  question: Question = match @stage {
    :to_list => :entries(Selection { limit: page_limit(sizes) })
    :listed(_) => :entries(Selection { limit: none })
    :settled(_) => panic("a settled piece is never in a batch")
  }

  Request { range: @range, question }
}

// Returns how much of a batch's budget the piece's request and its answer take.
pub fn Piece.link_bytes(self, sizes: Sizes) -> Int {
  match @stage {
    :to_list => page_limit(sizes) * sizes.entry_bytes
    :listed(_) | :settled(_) => 0
  }
}

// The last entry of a full page starts the next, so a page of one would get nowhere.
fn page_limit(sizes: Sizes) -> Size { max(Int(sizes.batch_bytes / sizes.entry_bytes), 2) }

// Returns the pieces that take this one's place, or none if that can't be its request's answer.
pub fn Piece.after(self, answer: Answer, sizes: Sizes) -> List<Piece>? {
  :entries(entries) = answer
  if not @range.holds_in_order(entries) { return none }

  match @stage {
    :to_list => after_page(@range, entries, page_limit(sizes))
    :listed(shore) =>
      some([Piece { range: @range, stage: :settled(differences.between(entries, shore)) }])
    :settled(_) => none
  }
}

fn after_page(range: KeyRange, page: [Entry], limit: Size) -> List<Piece>? {
  if page.size > limit { return none }
  if page.size < limit { return some([Piece { range, stage: :listed(page) }]) }

  // There may be more, so the listing is only known to be whole up to the page's last key.
  last = page.size - 1
  some([
    Piece { range: KeyRange { ..range, end: page[last].key }, stage: :listed(page[..last]) },
    Piece { range: KeyRange { ..range, start: page[last].key }, stage: :to_list },
  ])
}

// Adds the next piece in key order. Settled neighbors are joined, so that the list stays as short
// as the work that's pending, and a finished comparison is a single piece.
pub fn add(edit pieces: List<Piece>, take piece: Piece) {
  if edit pieces.last() is some(last)
      and edit last.stage is :settled(earlier)
      and piece.stage is :settled(later) {
    earlier.extend(later)
    last.range.end = piece.range.end
  } else {
    pieces.push(piece)
  }
}
