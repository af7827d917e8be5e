// A comparison cuts the key space into pieces, each of which is settled or waits for one answer.

import ./catalog { Entry, KeyRange }
import ./differences { Finding }
import ./ending { Catalogs, Contents, work_on, work_on_all }
import ./link { Sizes }
import ./messages { Answer, Listing, Question, Request, Selection, Side, Summary }
import ./plan { Counts, Outlook, Plan, Width }
import ./truth { Snapshot, World, has_no_collision, is_exact, is_honest, lists, snapshot_of }

pub type Stage =
  | to_count                // The first piece, which waits for the size of the ship's catalog.
  | to_split(Split)         // Waits for the ship's keys to cut at.
  | to_summarize            // Waits for the shore's fingerprint.
  | summarized(Summary)     // Has the shore's fingerprint, and waits for the ship's.
  | to_list(Size?)          // Waits for a page from the shore, and may know how many are left.
  | uncounted(List<Entry>)  // Has all the shore's entries, and waits for the ship's count.
  | listed(List<Entry>)     // Has all the shore's entries, and waits for the ship's.
  | settled(List<Finding>)

// The ship has `count` entries in the range, and each part gets `step` of them. A journal may leave
// it with too few to split, or show that the count was wrong.
pub data Split { count: Size?, step: Size } where step >= 1

pub data Piece {
  range: KeyRange,
  stage: Stage,

  // While the range is being listed, how many entries the ship has said that it has there. Its
  // listing has to agree. A part that's cut off by a page has no count until the ship is asked.
  ship_count: Size? = none,

  // How many keys each side's journals have added to the range since it was cut from a larger one.
  // The ship's are counted afresh from each choice between listing and splitting.
  ship_added: Size = 0,
  shore_added: Size = 0,

  // The narrowest split that may be planned, which the range's parts inherit. It doubles whenever
  // the ship outgrows a split. So if the parts keep growing back, in the end it's cheaper to list.
  least_width: Width = 2,
}

// Returns the piece at another stage, with no count from the ship.
fn Piece.at_stage(self, take stage: Stage) -> Piece {
  Piece {
    range: @range,
    stage,
    ship_added: @ship_added,
    shore_added: @shore_added,
    least_width: @least_width,
  }
}

// Whether the pieces run from one end of the range to the other, with no gap or overlap.
pub spec fn tiles(pieces: [Piece], range: KeyRange) -> Bool {
  pieces.size > 0
    and pieces[0].range.start == range.start
    and pieces[pieces.size - 1].range.end == range.end
    and every piece in pieces { piece.range.has(piece.range.start) }
    and every at in 1..pieces.size { pieces[at - 1].range.end == pieces[at].range.start }
}

pub proof fn tiles_cover_once(pieces: [Piece], range: KeyRange, key: [u8]) {
  require tiles(pieces, range)
  claim pieces.count(piece => piece.range.has(key)) == if range.has(key) { 1 } else { 0 }
  claim range.has(range.start)

  last = pieces.size - 1
  if last > 0 {
    tiles_cover_once(pieces[..last], KeyRange { ..range, end: pieces[last].range.start }, key)
  }
}

pub proof fn tiles_are_apart(pieces: [Piece], range: KeyRange, key: [u8]) {
  require tiles(pieces, range)
  claim every j in 0..pieces.size {
    every i in 0..j { not (pieces[i].range.has(key) and pieces[j].range.has(key)) }
  }

  tiles_cover_once(pieces, range, key)
}

pub spec fn is_settled(pieces: [Piece], key: [u8]) -> Bool {
  require key.size <= Size.max_items()

  any piece in pieces { piece.stage is :settled(_) and piece.range.has(key) }
}

// Whether this answer is the last that the piece needs. Either the two sides' summaries match, or
// both sides have now listed the range, and the ship has listed as many entries as it had counted.
pub spec fn settles(answer: Answer, piece: Piece) -> Bool {
  match (piece.stage, answer) {
    (:summarized(shore), :fingerprint(ship)) => ship == shore
    (:listed(_), :entries(ship)) => piece.ship_count == ship.entries.size
    else => false
  }
}

// Whether the parts are settled if that answer settles the piece, and are otherwise all pending.
pub spec fn are_settled_by(parts: [Piece], piece: Piece, answer: Answer) -> Bool {
  every key: List<u8> {
    is_settled(parts, key) == (piece.range.has(key) and settles(answer, piece))
  }
}

// Whether no two settled pieces are neighbors.
pub spec fn are_joined(pieces: [Piece]) -> Bool {
  every at in 1..pieces.size {
    not (pieces[at - 1].stage is :settled(_) and pieces[at].stage is :settled(_))
  }
}

// Whether a piece can only have got to its stage by an answer from this side.
pub spec fn has_heard(piece: Piece, side: Side) -> Bool {
  match piece.stage {
    :to_count | :to_split(_) | :to_summarize | :to_list(_) => false
    :summarized(_) | :uncounted(_) | :listed(_) => side == :shore
    :settled(_) => true
  }
}

pub spec fn have_heard(pieces: [Piece], side: Side) -> Bool {
  any piece in pieces { has_heard(piece, side) }
}

// Whether what the piece has learned is so in this world.
pub spec fn is_true(piece: Piece, world: World) -> Bool {
  match piece.stage {
    :to_count | :to_split(_) | :to_summarize | :to_list(_) => true
    :summarized(summary) => world.shore.fingerprints.get(piece.range) == summary.fingerprint
    :uncounted(entries) | :listed(entries) => lists(entries, world.shore, piece.range)
    :settled(found) => is_exact(found, world, piece.range)
  }
}

pub spec fn are_true(pieces: [Piece], world: World) -> Bool {
  every piece in pieces { is_true(piece, world) }
}

// Whether each count from the ship that a pending piece holds is the true one.
pub spec fn have_true_ship_counts(pieces: [Piece], ship: Contents) -> Bool {
  every piece in pieces {
    if piece.stage is not :settled(_) and piece.ship_count is some(count) {
      count == ending.count_in(ship, piece.range)
    }
  }
}

// Whether the parts' counts are true unless the piece's was false, or the ship has just given a
// false one. What a listing says never becomes a count, so it can't vouch for itself.
pub spec fn keep_true_ship_counts(
  parts: [Piece],
  piece: Piece,
  request: Request,
  answer: Answer,
) -> Bool {
  every ship: Contents {
    if have_true_ship_counts([piece], ship)
        and (piece.waits_for() == :shore
          or answer is :entries(_)
          or ending.is_answer(answer, request, ship)) {
      have_true_ship_counts(parts, ship)
    }
  }
}

// Returns the side that has to answer next, or none if the piece is settled.
pub fn Piece.waits_for(self) -> Side? {
  match @stage {
    :to_summarize | :to_list(_) => :shore
    :to_count | :to_split(_) | :summarized(_) | :uncounted(_) | :listed(_) => :ship
    :settled(_) => none
  }
}

// Returns what a pending piece needs to know.
pub fn Piece.request(self, sizes: Sizes) -> Request {
  proved require @stage is not :settled(_)
  claim never panics

  question: Question = match @stage {
    :to_count | :uncounted(_) => :count
    :to_split(split) => :entries(Selection { step: split.step, limit: none })
    :to_summarize | :summarized(_) => :fingerprint
    :to_list(left) => :entries(Selection { step: 1, limit: @page_limit(left, sizes) })
    :listed(_) => :entries(Selection { step: 1, limit: none })
    :settled(_) => panic("a settled piece is never in a batch")
  }

  Request { range: @range, question }
}

// Returns how much of a batch's budget the piece's request and its answer take.
pub fn Piece.link_bytes(self, sizes: Sizes) -> Int {
  claim if @waits_for() == :shore { result == messages.bytes_on_link(@request(sizes), sizes) }
  claim if @waits_for() == :shore {
    result <= sizes.batch_bytes or messages.is_smallest([@request(sizes)])
  }

  match @stage {
    :to_summarize => sizes.fingerprint_bytes
    :to_list(left) => @page_limit(left, sizes) * sizes.entry_bytes
    :to_count | :to_split(_) | :summarized(_) | :uncounted(_) | :listed(_) | :settled(_) => 0
  }
}

// A page that isn't full is the last, so this leaves room for one more entry than is expected. The
// last entry of a full page starts the next, so a page of one would get nowhere.
//
// It also leaves room for the shore to add as many keys again as it has. A journal that overflows
// the page more than doubles that room, so the pages catch up with a range that keeps growing.
fn Piece.page_limit(self, left: Size?, sizes: Sizes) -> Size {
  most = Int(sizes.batch_bytes / sizes.entry_bytes)
  max(if left is some(count) { min(count + 1 + @shore_added, most) } else { most }, 2)
}

// Whether the piece can take this request's answer. A journal that comes with the answer may have
// changed how large a page the piece would ask for, but nothing else in its request.
pub spec fn may_have_asked(piece: Piece, request: Request) -> Bool {
  request.range == piece.range and match (piece.stage, request.question) {
    (:to_count, :count) | (:uncounted(_), :count) => true
    (:to_summarize, :fingerprint) | (:summarized(_), :fingerprint) => true
    (:to_split(split), :entries(asked)) => asked.step == split.step and asked.limit is none
    (:to_list(_), :entries(asked)) => asked.step == 1 and asked.limit is some(limit) and limit >= 2
    (:listed(_), :entries(asked)) => asked.step == 1 and asked.limit is none
    else => false
  }
}

// Whether the parts cover the piece's range, and hold nothing false unless it or its answer did.
pub spec fn follows_from(parts: [Piece], piece: Piece, request: Request, answer: Answer) -> Bool {
  side = piece.waits_for() else return false
  tiles(parts, piece.range) and every world: World {
    if is_true(piece, world)
        and has_no_collision(world)
        and is_honest(answer, request, snapshot_of(world, side)) {
      are_true(parts, world)
    }
  }
}

// The counts to plan by, if the answer leaves a choice between listing the piece and splitting it.
pub spec fn counts_to_plan_by(piece: Piece, answer: Answer) -> Counts? {
  match (piece.stage, answer) {
    (:to_count, :count(count)) => Counts { ship: try Size.of(count), shore: try Size.of(count) }
    (:summarized(shore), :fingerprint(ship)) if ship != shore => Counts {
      ship: try Size.of(ship.count),
      shore: try Size.of(shore.count),
    }
    else => none
  }
}

// **The cheaper way.** Whether the piece's request carries out the cheapest plan. A listing asks
// the shore for every entry, and a split asks the ship for evenly spaced keys to cut at.
pub spec fn asks_cheaper_way(piece: Piece, counts: Counts, outlook: Outlook, least: Width) -> Bool {
  opaque

  side = piece.waits_for() else return false
  request = piece.request(outlook.sizes)
  :entries(selection) = request.question else return false
  request.range == piece.range and match side {
    :shore => selection.step == 1 and plan.is_cheapest(:list, counts, outlook, least)
    :ship => piece.stage is :to_split(_) and any width: Width {
      selection.step == counts.ship.ceil_div(width)
        and plan.is_cheapest(:split(width), counts, outlook, least)
    }
  }
}

// Whether one of the pieces goes on with that one's range in the cheaper way, if there's a choice.
// If the ship has outgrown the range, that's with twice the least width.
pub spec fn take_cheaper_way(
  pieces: [Piece],
  piece: Piece,
  answer: Answer,
  outlook: Outlook,
) -> Bool {
  counts = counts_to_plan_by(piece, answer) else return true
  is_outgrown = piece.stage is :summarized(_) and 4 * piece.ship_added > counts.ship
  least = if is_outgrown { doubled(piece.least_width) } else { piece.least_width }
  any next in pieces {
    next.range == piece.range
      and next.stage is not :settled(_)
      and asks_cheaper_way(next, counts, outlook, least)
  }
}

// Whether the parts have less work left than the piece had, if its answer was true.
pub spec fn get_somewhere(parts: [Piece], piece: Piece, request: Request, answer: Answer) -> Bool {
  side = piece.waits_for() else return false
  every catalogs: Catalogs {
    if ending.is_answer(answer, request, catalogs.of(side)) {
      work_on_all(parts, catalogs) < work_on(piece, catalogs)
    }
  }
}

// Returns the pieces that take this one's place.
pub fn Piece.after(self, request: Request, answer: Answer, outlook: Outlook) -> List<Piece> {
  proved require @range.has(@range.start) and may_have_asked(self, request) and answer.fits(request)
  claim never panics
  claim follows_from(result, self, request, answer)
  claim are_settled_by(result, self, answer)
  claim keep_true_ship_counts(result, self, request, answer)
  claim get_somewhere(result, self, request, answer)
  claim take_cheaper_way(result, self, answer, outlook)
  claim every side: Side {
    if have_heard(result, side) { has_heard(self, side) or @waits_for() == side }
  }

  limit = if request.question is :entries(selection) { selection.limit } else { none }
  if answer is :entries(listing) {
    prove every snapshot: Snapshot {
      if is_honest(answer, request, snapshot) and @stage is :to_list(_) | :listed(_) {
        truth.is_page(listing.entries, limit, snapshot, @range)
      }
    } by {
      truth.nothing_is_lost(listing, request, snapshot)
    }

    // There's no telling which answer was wrong. To refuse the listing could be to refuse the truth
    // for ever, and to take it could let a short one through. So the range is asked about afresh.
    if @is_contradicted_by(listing, limit) { return [@at_stage(:to_summarize)] }
  }

  next = match (@stage, answer) {
    (:to_count, :count(count)) => @after_count(Size(count), outlook)
    (:to_split(_), :entries(cuts)) if cuts.entries.size < 2 => @at_stage(:to_summarize)
    (:to_split(split), :entries(cuts)) => {
      kept = thinned(cuts.entries, @planned_parts(split, Size(cuts.count)))
      is_outgrown = kept.size < cuts.entries.size
      return after_cuts(@range, kept, @next_least_width(is_outgrown))
    }
    (:to_summarize, :fingerprint(shore)) => @at_stage(:summarized(shore))
    (:summarized(shore), :fingerprint(ship)) => @after_summaries(ship, shore, outlook)
    (:to_list(left), :entries(page)) => return @after_page(left, page.entries, limit)
    (:uncounted(shore), :count(count)) => Piece {
      ..@at_stage(:listed(shore)),
      ship_count: Size(count),
    }

    // A journal showed that the count was wrong, or an earlier release asked for this without one.
    (:listed(shore), :entries(_)) if @ship_count is none => @at_stage(:uncounted(shore))
    (:listed(shore), :entries(ship)) => Piece {
      range: @range,
      stage: :settled(differences.between(ship.entries, shore)),
    }
    else => panic("an answer that fits is of the kind that the stage waits for")
  }

  [next]
}

// Returns whether an intact listing has another size than an earlier count of the range called for.
fn Piece.is_contradicted_by(self, listing: Listing, limit: Size?) -> Bool {
  match @stage {
    :to_split(split) =>
      split.count is some(count) and listing.entries.size != count.ceil_div(split.step)
    :to_list(some(left)) => listing.entries.size != min(left, limit else left)
    :listed(_) => @ship_count is some(count) and listing.entries.size != count
    else => false
  }
}

// One fingerprint of the whole catalog would spend a round trip to learn very little. So the first
// trip is planned as if the shore had a catalog of the same size, which differs somewhere.
fn Piece.after_count(self, count: Size, outlook: Outlook) -> Piece {
  match plan.choose(Counts { ship: count, shore: count }, outlook, @least_width) {
    :list => Piece { ..@at_stage(:to_list(none)), ship_count: count }
    :split(width) => @at_stage(:to_split(Split { count, step: count.ceil_div(width) }))
  }
}

fn Piece.after_summaries(self, ship: Summary, shore: Summary, outlook: Outlook) -> Piece {
  proved require Size.of(ship.count) is not none

  if ship == shore { return Piece { range: @range, stage: :settled([]) } }

  // The shore's count was checked when it came, but a checkpoint could hold any number.
  shore_count = Size.of(shore.count) else return @at_stage(:to_summarize)
  counts = Counts { ship: ship.count, shore: shore_count }
  least_width = @next_least_width(@is_outgrown(counts))
  next = match plan.choose(counts, outlook, least_width) {
    :list => Piece { ..@at_stage(:to_list(counts.shore)), ship_count: counts.ship }
    :split(width) =>
      @at_stage(:to_split(Split { count: counts.ship, step: counts.ship.ceil_div(width) }))
  }

  Piece { ..next, least_width, ship_added: 0 }
}

// Returns whether the ship has added over a quarter of the range's keys since it was cut. Short of
// that, it has fewer than the range that it was cut from, so splitting is getting somewhere.
fn Piece.is_outgrown(self, counts: Counts) -> Bool { 4 * @ship_added > counts.ship }

fn Piece.next_least_width(self, is_outgrown: Bool) -> Width {
  if is_outgrown { doubled(@least_width) } else { @least_width }
}

// A width that's too large to double is already more than any range has keys.
fn doubled(width: Width) -> Width {
  claim if width <= Size.max_items() { result == 2 * width }

  Width.of(2 * width) else width
}

// Returns how many parts the range would have without the keys that the ship has added.
fn Piece.planned_parts(self, split: Split, count: Size) -> Width {
  max((count - @ship_added).ceil_div(split.step), 2)
}

// Returns evenly spaced cuts for about this many parts. The shore is asked about every part, so a
// load of new keys mustn't multiply them.
fn thinned(cuts: [Entry], parts: Width) -> List<Entry> {
  claim min(parts, cuts.size) <= result.size < 2 * parts
  claim if cuts.size < 2 * parts { result == cuts }
  claim every cut in result { cuts.has(cut) }
  claim if catalog.is_in_order(cuts) { catalog.is_in_order(result) }

  stride = max(cuts.size / parts, 1)
  List.filled_by(cuts.size.ceil_div(stride), at => cuts[at * stride])
}

// Each cut starts a part, except that the first part starts where the range does.
fn after_cuts(range: KeyRange, cuts: [Entry], least_width: Width) -> List<Piece> {
  proved require range.holds_in_order(cuts) and cuts.size >= 2
  claim tiles(result, range)
  claim result.size == cuts.size and every at, part in result {
    part.stage is :to_summarize and (at == 0 or part.range.start == cuts[at].key)
  }

  claim every catalogs: Catalogs {
    if every cut in cuts { catalog.has_key(catalogs.ship.entries, cut.key) } {
      work_on_all(result, catalogs) < ending.work_from_start(range, catalogs) - 2
    }
  } by {
    // Each part has one of the ship's keys, so each has fewer than the whole range did.
    prove every at, part in result { part.range.has(cuts[at].key) }
    ending.work_after_cutting(result, range, catalogs)
  }

  List.filled_by(cuts.size, at => Piece {
    range: KeyRange {
      start: if at == 0 { range.start } else { cuts[at].key },
      end: if at + 1 == cuts.size { range.end } else { some(cuts[at + 1].key) },
    },
    stage: :to_summarize,
    least_width,
  })
}

fn Piece.after_page(self, left: Size?, page: [Entry], limit: Size?) -> List<Piece> {
  proved require @range.has(@range.start) and @range.holds_in_order(page)
  proved require limit is some(most) and most >= 2 and page.size <= min(most, left else most)
  claim tiles(result, @range)
  claim every world: World {
    if truth.is_page(page, limit, world.shore, @range) { are_true(result, world) }
  }

  if limit != page.size {
    return [
      Piece { ..self, stage: if @ship_count is none { :uncounted(page) } else { :listed(page) } },
    ]
  }

  // There may be more, so the listing is only known to be whole up to the page's last key.
  last = page.size - 1
  [
    Piece {
      ..@at_stage(:uncounted(page[..last])),
      range: KeyRange { ..@range, end: page[last].key },
    },
    Piece {
      ..@at_stage(:to_list(if left is some(count) { some(count - last) } else { none })),
      range: KeyRange { ..@range, start: page[last].key },
    },
  ]
}

// The parts that take the place of the piece at a position.
pub data Replacement { at: Size, parts: List<Piece> }

// Whether the pieces include each of the others that's pending, just as it is.
pub spec fn keep_pending(pieces: [Piece], others: [Piece]) -> Bool {
  every other in others { other.stage is :settled(_) or pieces.has(other) }
}

pub spec fn are_in_order(replacements: [Replacement]) -> Bool {
  every j in 0..replacements.size {
    every i in 0..j { replacements[i].at < replacements[j].at }
  }
}

pub fn with_replacements(take pieces: List<Piece>, replacements: [Replacement]) -> List<Piece> {
  proved require tiles(pieces, KeyRange.whole()) and are_in_order(replacements)
  proved require every each in replacements {
    each.at < pieces.size
      and pieces[each.at].stage is not :settled(_)
      and tiles(each.parts, pieces[each.at].range)
  }

  claim tiles(result, KeyRange.whole()) and are_joined(result)
  claim every side: Side {
    if have_heard(result, side) {
      have_heard(pieces, side) or any each in replacements { have_heard(each.parts, side) }
    }
  }

  claim every world: World {
    if are_true(pieces, world) and every each in replacements { are_true(each.parts, world) } {
      are_true(result, world)
    }
  }

  claim every key: List<u8> {
    is_settled(result, key)
      == (is_settled(pieces, key) or any each in replacements { is_settled(each.parts, key) })
  }

  claim every piece in result {
    piece.stage is :settled(_)
      or pieces.has(piece)
      or any each in replacements { each.parts.has(piece) }
  }

  claim every each in replacements { keep_pending(result, each.parts) }
  claim every at, piece in pieces {
    piece.stage is :settled(_) or result.has(piece) or any each in replacements { each.at == at }
  }

  claim every catalogs: Catalogs {
    if every each in replacements {
      work_on_all(each.parts, catalogs) < work_on(pieces[each.at], catalogs)
    } {
      work_on_all(result, catalogs) <= work_on_all(pieces, catalogs) - replacements.size
    }
  }

  var next = List<Piece>(), used = 0
  next.reserve(pieces.size)
  for at, piece in take pieces {
    invariant reaches(next, if at == 0 { some([]) } else { (old pieces)[at - 1].range.end })
    invariant every i in 0..replacements.size { (i < used) == (replacements[i].at < at) }
    invariant every i in 0..used { keep_pending(next, replacements[i].parts) }

    invariant every key: List<u8> {
      is_settled(next, key)
        == (is_settled((old pieces)[..at], key)
          or any i in 0..used { is_settled(replacements[i].parts, key) })
    }

    invariant every catalogs: Catalogs {
      if every each in replacements {
        work_on_all(each.parts, catalogs) < work_on((old pieces)[each.at], catalogs)
      } {
        work_on_all(next, catalogs) <= work_on_all((old pieces)[..at], catalogs) - used
      }
    }

    if used < replacements.size and replacements[used].at == at {
      add_all(edit next, replacements[used].parts)
      used += 1
    } else {
      add(edit next, piece)
    }
  }

  prove used == replacements.size
  next
}

// Whether the pieces cover the key space as far as `end`.
spec fn reaches(pieces: [Piece], end: List<u8>?) -> Bool {
  if pieces.is_empty() {
    end is some(key) and key.is_empty()
  } else {
    tiles(pieces, KeyRange { start: [], end })
  }
}

fn add_all(edit pieces: List<Piece>, parts: [Piece]) {
  spec range = KeyRange { start: parts[0].range.start, end: parts[parts.size - 1].range.end }
  proved require parts.size > 0 and tiles(parts, range) and reaches(pieces, range.start)
  claim tiles(pieces, KeyRange { start: [], end: range.end })
  claim if are_joined(old pieces) { are_joined(pieces) }
  claim keep_pending(pieces, old pieces) and keep_pending(pieces, parts)
  claim keep_pending(old pieces + parts, pieces)
  claim every side: Side {
    if have_heard(pieces, side) { have_heard(old pieces, side) or have_heard(parts, side) }
  }

  claim every world: World {
    if are_true(old pieces, world) and are_true(parts, world) { are_true(pieces, world) }
  }

  claim every key: List<u8> {
    is_settled(pieces, key) == (is_settled(old pieces, key) or is_settled(parts, key))
  }

  claim every catalogs: Catalogs {
    work_on_all(pieces, catalogs)
      == work_on_all(old pieces, catalogs) + work_on_all(parts, catalogs)
  }

  for part in parts { add(edit pieces, part) }
}

// Adds the next piece in key order. Settled neighbors are joined, so that the list stays as short
// as the work that's pending, and a finished comparison is a single piece.
fn add(edit pieces: List<Piece>, take piece: Piece) {
  proved require reaches(pieces, piece.range.start) and piece.range.has(piece.range.start)
  claim tiles(pieces, KeyRange { start: [], end: piece.range.end })
  claim if are_joined(old pieces) { are_joined(pieces) }
  claim keep_pending(pieces, old pieces) and (piece.stage is :settled(_) or pieces.has(piece))
  claim keep_pending(old pieces + [piece], pieces)
  claim every side: Side {
    if have_heard(pieces, side) { have_heard(old pieces, side) or has_heard(piece, side) }
  }

  claim every world: World {
    if are_true(old pieces, world) and is_true(piece, world) { are_true(pieces, world) }
  }

  claim every key: List<u8> {
    is_settled(pieces, key)
      == (is_settled(old pieces, key) or (piece.stage is :settled(_) and piece.range.has(key)))
  }

  claim every catalogs: Catalogs {
    work_on_all(pieces, catalogs) == work_on_all(old pieces, catalogs) + work_on(piece, catalogs)
  }

  if edit pieces.last() is some(last)
      and edit last.stage is :settled(earlier)
      and piece.stage is :settled(later) {
    earlier.extend(later)
    last.range.end = piece.range.end
  } else {
    pieces.push(piece)
  }
}
