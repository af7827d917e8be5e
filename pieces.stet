// A comparison cuts the key space into pieces, each of which is settled or waits for one answer.
// This has what a piece asks, and what the answer makes of it.

import ./catalog { Entry, KeyRange }
import ./differences { Finding }
import ./ending { Catalogs, work_on_all }
import ./link { Sizes }
import ./messages { Answer, Listing, Question, Request, Selection, Side, Summary }
import ./plan { Counts, Outlook, Plan, Width }
import ./terms { are_true, has_heard, have_heard, tiles }
import ./truth { Snapshot, World, is_honest }

pub type Stage =
  | to_count                // The first piece, which waits for the size of the ship's catalog.
  | to_split(Split)         // Waits for the ship's keys to cut at.
  | to_summarize            // Waits for the shore's fingerprint.
  | summarized(Summary)     // Has the shore's fingerprint, and waits for the ship's.
  | to_list(Size?)          // Waits for a page from the shore, and may know how many are left.
  | uncounted(List<Entry>)  // Has all the shore's entries, and waits for the ship's count.
  | listed(List<Entry>)     // Has all the shore's entries, and waits for the ship's.
  | settled(List<Finding>)

// The ship has `count` entries in the range, and each part gets `step` of them. A journal may leave
// it with too few to split, or show that the count was wrong.
pub data Split { count: Size?, step: Size } where step >= 1

// The ship's count has two homes, and so does the lack of one, for these reasons:
// - It's in `Split.count` while the ship is asked where to cut, and in `ship_count` while the range
//   is listed. Checkpoints are written that way, so to use one field would change their bytes.
// - A piece that has the shore's entries and no count is `uncounted`, unless it was already
//   `listed`. That happens if a journal takes a wrong count below zero, or in an earlier release's
//   checkpoint. The ship's listing may be on its way then, so the piece goes on asking for it, and
//   only becomes `uncounted` once that has come.
pub data Piece {
  range: KeyRange,
  stage: Stage,

  // While the range is being listed, how many entries the ship has said that it has there. Its
  // listing has to agree. A part that's cut off by a page has no count until the ship is asked.
  ship_count: Size? = none,

  // How many keys each side's journals have added to the range since it was cut from a larger one.
  // The ship's are counted afresh from each choice between listing and splitting.
  ship_added: Size = 0,
  shore_added: Size = 0,

  // The narrowest split that may be planned, which the range's parts inherit. It doubles if the
  // ship has added over a quarter of the range's keys, or so many that its cuts were thinned. So if
  // the parts keep growing back, in the end it's cheaper to list.
  least_width: Width = 2,
}

// Returns the piece at another stage. It drops its count from the ship, unless it's given one.
fn Piece.at_stage(self, take stage: Stage, ship_count: Size? = none) -> Piece {
  Piece {
    range: @range,
    stage,
    ship_count,
    ship_added: @ship_added,
    shore_added: @shore_added,
    least_width: @least_width,
  }
}

// Returns the side that has to answer next, or none if the piece is settled.
pub fn Piece.waits_for(self) -> Side? {
  match @stage {
    :to_summarize | :to_list(_) => :shore
    :to_count | :to_split(_) | :summarized(_) | :uncounted(_) | :listed(_) => :ship
    :settled(_) => none
  }
}

// Returns what a pending piece needs to know.
pub fn Piece.request(self, sizes: Sizes) -> Request {
  proved require @stage is not :settled(_)
  claim never panics

  question: Question = match @stage {
    :to_count | :uncounted(_) => :count
    :to_split(split) => :entries(Selection { step: split.step, limit: none })
    :to_summarize | :summarized(_) => :fingerprint
    :to_list(left) => :entries(Selection { step: 1, limit: @page_limit(left, sizes) })
    :listed(_) => :entries(Selection { step: 1, limit: none })
    :settled(_) => panic("a settled piece is never in a batch")
  }

  Request { range: @range, question }
}

// Returns how much of a batch's budget the piece's request and its answer take.
pub fn Piece.link_bytes(self, sizes: Sizes) -> Int {
  claim if @waits_for() == :shore { result == messages.bytes_on_link(@request(sizes), sizes) }
  claim if @waits_for() == :shore {
    result <= sizes.batch_bytes or messages.is_smallest([@request(sizes)])
  }

  match @stage {
    :to_summarize => sizes.fingerprint_bytes
    :to_list(left) => @page_limit(left, sizes) * sizes.entry_bytes
    :to_count | :to_split(_) | :summarized(_) | :uncounted(_) | :listed(_) | :settled(_) => 0
  }
}

// A page that isn't full is the last, so this leaves room for one more entry than is expected. The
// last entry of a full page starts the next, so a page of one would get nowhere.
//
// It also leaves room for the shore to add as many keys again as it has. A journal that overflows
// the page more than doubles that room, so the pages catch up with a range that keeps growing.
fn Piece.page_limit(self, left: Size?, sizes: Sizes) -> Size {
  most = Int(sizes.batch_bytes / sizes.entry_bytes)
  max(if left is some(count) { min(count + 1 + @shore_added, most) } else { most }, 2)
}

// Returns the pieces that take this one's place.
pub fn Piece.after(self, request: Request, answer: Answer, outlook: Outlook) -> List<Piece> {
  proved require @range.has(@range.start)
    and terms.may_have_asked(self, request)
    and answer.fits(request)
  claim never panics
  claim terms.follows_from(result, self, request, answer)
  claim terms.are_settled_by(result, self, answer)
  claim terms.keep_true_ship_counts(result, self, request, answer)
  claim terms.get_somewhere(result, self, request, answer)
  claim terms.take_cheaper_way(result, self, answer, outlook)
  claim every side: Side {
    if have_heard(result, side) { has_heard(self, side) or @waits_for() == side }
  }

  limit = if request.question is :entries(selection) { selection.limit } else { none }
  if answer is :entries(listing) {
    prove every snapshot: Snapshot {
      if is_honest(answer, request, snapshot) and @stage is :to_list(_) | :listed(_) {
        truth.is_page(listing.entries, limit, snapshot, @range)
      }
    } by {
      truth.nothing_is_lost(listing, request, snapshot)
    }

    // There's no telling which answer was wrong. To refuse the listing could be to refuse the truth
    // for ever, and to take it could let a short one through. So the range is asked about afresh.
    if @is_contradicted_by(listing, limit) { return [@at_stage(:to_summarize)] }
  }

  match (@stage, answer) {
    (:to_count, :count(count)) => [@planned(Size(count), none, @least_width, outlook)]
    (:to_split(split), :entries(cuts)) => @after_cuts(split, cuts)
    (:to_summarize, :fingerprint(shore)) => [@at_stage(:summarized(shore))]
    (:summarized(shore), :fingerprint(ship)) => [@after_summaries(ship, shore, outlook)]
    (:to_list(left), :entries(page)) => @after_page(left, page.entries, limit)
    (:uncounted(shore), :count(count)) => [@at_stage(:listed(shore), ship_count: Size(count))]
    (:listed(shore), :entries(ship)) => [@after_listings(ship.entries, shore)]
    else => panic("an answer that fits is of the kind that the stage waits for")
  }
}

// Returns whether an intact listing has another size than an earlier count of the range called for.
fn Piece.is_contradicted_by(self, listing: Listing, limit: Size?) -> Bool {
  match @stage {
    :to_split(split) =>
      split.count is some(count) and listing.entries.size != count.ceil_div(split.step)
    :to_list(some(left)) => listing.entries.size != min(left, limit else left)
    :listed(_) => @ship_count is some(count) and listing.entries.size != count
    else => false
  }
}

// Returns the piece at the first stage of the cheaper plan.
//
// The first piece has no count from the shore, since one fingerprint of the whole catalog would
// spend a round trip to learn very little. It's planned as if the shore had a catalog of the same
// size, which differs somewhere.
fn Piece.planned(self, ship: Size, shore: Size?, least_width: Width, outlook: Outlook) -> Piece {
  next = match plan.choose(Counts { ship, shore: shore else ship }, outlook, least_width) {
    :list => @at_stage(:to_list(shore), ship_count: ship)
    :split(width) => @at_stage(:to_split(Split { count: ship, step: ship.ceil_div(width) }))
  }

  Piece { ..next, least_width }
}

fn Piece.after_summaries(self, ship: Summary, shore: Summary, outlook: Outlook) -> Piece {
  proved require Size.of(ship.count) is not none

  if ship == shore { return Piece { range: @range, stage: :settled([]) } }

  // The shore's count was checked when it came, but a checkpoint could hold any number.
  shore_count = Size.of(shore.count) else return @at_stage(:to_summarize)

  // Unless the ship has added over a quarter of the range's keys, it has fewer than the range that
  // it was cut from, so splitting is getting somewhere.
  has_grown_back = 4 * @ship_added > ship.count
  least_width = if has_grown_back { doubled(@least_width) } else { @least_width }
  Piece { ..@planned(ship.count, shore_count, least_width, outlook), ship_added: 0 }
}

// A width that's too large to double is already more than any range has keys.
fn doubled(width: Width) -> Width {
  claim if width <= Size.max_items() { result == 2 * width }

  Width.of(2 * width) else width
}

fn Piece.after_cuts(self, split: Split, cuts: Listing) -> List<Piece> {
  proved require @range.holds_in_order(cuts.entries) and Size.of(cuts.count) is not none

  if cuts.entries.size < 2 { return [@at_stage(:to_summarize)] }

  // This is how many parts the range would have without the keys that the ship has added.
  planned_parts = max((cuts.count - @ship_added).ceil_div(split.step), 2)
  kept = thinned(cuts.entries, planned_parts)
  were_thinned = kept.size < cuts.entries.size
  cut_at(@range, kept, if were_thinned { doubled(@least_width) } else { @least_width })
}

// Returns evenly spaced cuts for about this many parts. The shore is asked about every part, so a
// load of new keys mustn't multiply them.
fn thinned(cuts: [Entry], parts: Width) -> List<Entry> {
  claim min(parts, cuts.size) <= result.size < 2 * parts
  claim if cuts.size < 2 * parts { result == cuts }
  claim every cut in result { cuts.has(cut) }
  claim if catalog.is_in_order(cuts) { catalog.is_in_order(result) }

  stride = max(cuts.size / parts, 1)
  List.filled_by(cuts.size.ceil_div(stride), at => cuts[at * stride])
}

// Each cut starts a part, except that the first part starts where the range does.
fn cut_at(range: KeyRange, cuts: [Entry], least_width: Width) -> List<Piece> {
  proved require range.holds_in_order(cuts) and cuts.size >= 2
  claim tiles(result, range)
  claim result.size == cuts.size and every at, part in result {
    part.stage is :to_summarize and (at == 0 or part.range.start == cuts[at].key)
  }

  claim every catalogs: Catalogs {
    if every cut in cuts { catalog.has_key(catalogs.ship.entries, cut.key) } {
      work_on_all(result, catalogs) < ending.work_from_plan(range, catalogs)
    }
  } by {
    // Each part has one of the ship's keys, so each has fewer than the whole range did.
    prove every at, part in result { part.range.has(cuts[at].key) }
    ending.work_after_cutting(result, range, catalogs)
  }

  List.filled_by(cuts.size, at => Piece {
    range: KeyRange {
      start: if at == 0 { range.start } else { cuts[at].key },
      end: if at + 1 == cuts.size { range.end } else { some(cuts[at + 1].key) },
    },
    stage: :to_summarize,
    least_width,
  })
}

fn Piece.after_page(self, left: Size?, page: [Entry], limit: Size?) -> List<Piece> {
  proved require @range.has(@range.start) and @range.holds_in_order(page)
  proved require limit is some(most) and most >= 2 and page.size <= min(most, left else most)
  claim tiles(result, @range)
  claim every world: World {
    if truth.is_page(page, limit, world.shore, @range) { are_true(result, world) }
  }

  if limit != page.size {
    return [
      Piece { ..self, stage: if @ship_count is none { :uncounted(page) } else { :listed(page) } },
    ]
  }

  // There may be more, so the listing is only known to be whole up to the page's last key.
  last = page.size - 1
  [
    Piece {
      ..@at_stage(:uncounted(page[..last])),
      range: KeyRange { ..@range, end: page[last].key },
    },
    Piece {
      ..@at_stage(:to_list(if left is some(count) { some(count - last) } else { none })),
      range: KeyRange { ..@range, start: page[last].key },
    },
  ]
}

// The ship's listing is dropped if there's no count to check it by.
fn Piece.after_listings(self, ship: [Entry], shore: [Entry]) -> Piece {
  if @ship_count is none { return @at_stage(:uncounted(shore)) }
  Piece { range: @range, stage: :settled(differences.between(ship, shore)) }
}
