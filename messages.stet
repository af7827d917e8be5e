// What the library asks of the daemon, and what the daemon answers.

import bytes { Bytes }
import xxh
import ./catalog { Entry, Fingerprint, KeyRange }
import ./ending { Contents }
import ./journals { Journal }
import ./link { Sizes }

// Which catalog a batch is for. Only a batch for the shore crosses the link.
pub type Side = ship | shore

// Asks for the range's first entry and every `step`th after it, in key order, but for no more than
// `limit` of them. For the shore, the step is always 1 and there's always a limit. For the ship,
// there's never a limit. Give fewer than the limit only if the range has no more.
pub data Selection { step: Size, limit: Size? }

pub type Question = count | fingerprint | entries(Selection)

pub data Request is Bytes { range: KeyRange, question: Question }

// Whether the request is one that the daemon has been told to expect for this side.
pub spec fn is_well_formed(request: Request, side: Side) -> Bool {
  request.range.has(request.range.start) and match request.question {
    :count => side == :ship
    :fingerprint => true
    :entries(selection) => match side {
      :ship => selection.step >= 1 and selection.limit is none
      :shore => selection.step == 1 and selection.limit is not none
    }
  }
}

// The most that a well-formed request for the shore and its answer add up to.
pub spec fn bytes_on_link(request: Request, sizes: Sizes) -> Int {
  :entries(selection) = request.question else return sizes.fingerprint_bytes
  (selection.limit else 0) * sizes.entry_bytes
}

// Whether it's as little as can be asked, which is one fingerprint or a page of two.
pub spec fn is_smallest(requests: [Request]) -> Bool {
  requests.size == 1
    and if requests[0].question is :entries(selection) { selection.limit == 2 } else { true }
}

pub data Batch is Bytes {
  // The reply has to quote this.
  id: u64,
  side: Side,

  // The version of that side's catalog that the comparison holds. Answer from a snapshot of it if
  // there is one, and otherwise from the latest, with the journal from this one.
  version: u64?,
  requests: List<Request>,
}

// A range's fingerprint, along with how many entries it has.
pub data Summary { count: Int, fingerprint: Fingerprint }

// The entries that were selected, and a count that shows whether any have been lost. It's how many
// entries the range has, whatever the step. But for a page that has reached its limit, it's how
// many the range has up to and including the page's last key.
//
// Get the count from the store. One that's taken from the list's size can't show what it left out.
pub data Listing { count: Int, entries: List<Entry> }

// Returns whether the listing keeps to the request, and has just the entries that its count calls
// for. If one that had lost some got through, the ship would drop good entries and keep bad ones.
pub fn Listing.is_intact(self, request: Request) -> Bool {
  proved require if request.question is :entries(asked) { asked.step >= 1 }

  :entries(selection) = request.question else return false
  count = Size.of(@count) else return false
  @entries.size == count.ceil_div(selection.step)
    and @entries.size <= (selection.limit else @entries.size)
    and request.range.holds_in_order(@entries)
}

// An answer has the same case as its question. Its counts may be any number, so that a damaged one
// is refused like any other bad answer, and doesn't stop the daemon.
pub type Answer = count(Int) | fingerprint(Summary) | entries(Listing)

// Returns whether this can be the request's answer. It doesn't depend on any earlier one.
pub fn Answer.fits(self, request: Request) -> Bool {
  proved require is_well_formed(request, :ship) or is_well_formed(request, :shore)
  claim every contents: Contents {
    if ending.is_answer(self, request, contents) { result }
  } by {
    // A true answer fits because its count isn't negative, and its keys are in order and in range.
    ending.count_is_never_negative(contents, request.range)
    if self is :entries(listing) { ending.listing_is_in_order(listing, request, contents) }
  }

  claim every contents: Contents {
    if ending.has_lost_entries(self, request, contents) { not result }
  }

  match self {
    :count(count) => request.question is :count and Size.of(count) is not none
    :fingerprint(summary) => request.question is :fingerprint and Size.of(summary.count) is not none
    :entries(listing) => listing.is_intact(request)
  }
}

// The answers to all of a batch's requests, in the same order, and all from one version of the
// catalog. A version is any number that's never used for two different contents.
pub data Reply {
  batch_id: u64,
  version: u64,
  answers: List<Answer>,

  // If the batch names another version, this is what was written from that one to this one. Without
  // it, such a reply restarts the comparison. It doesn't count toward the batch's size.
  journal: Journal? = none,
}

// Returns whether the journal, if there is one, is intact and leads from the batch to the reply.
pub fn Reply.has_fitting_journal(self, batch: Batch) -> Bool {
  journal = @journal else return true
  journal.is_intact() and batch.version == journal.from_version and @version == journal.to_version
}

// The id is a hash of what's asked, and not a counter. A counter would go back with a checkpoint,
// and a late reply could then be taken for the answer to other requests. The comparison's nonce is
// hashed too, since the next comparison may ask the very same of a catalog that has changed.
pub fn Batch.new(nonce: u64, side: Side, version: u64?, take requests: List<Request>) -> Batch {
  claim result.side == side and result.version == version and result.requests == requests
  claim result.id == xxh.xxh64(result.description(nonce))

  var batch = Batch { id: nonce, side, version, requests }
  batch.id = xxh.xxh64(bytes.encode(batch))
  batch
}

// Returns what the id is a hash of.
pub fn Batch.description(self, nonce: u64) -> List<u8> { bytes.encode(Batch { ..self, id: nonce }) }

// **Late replies.** Two batches that have different nonces, or ask different things, only share an
// id if the hash collides.
pub proof fn description_leaves_nothing_out(a: Batch, a_nonce: u64, b: Batch, b_nonce: u64) {
  claim if a.description(a_nonce) == b.description(b_nonce) {
    bytes.try_decode<Batch>(a.description(a_nonce)) == Batch { ..a, id: a_nonce }
      and a_nonce == b_nonce
      and a.side == b.side
      and a.version == b.version
      and a.requests == b.requests
  }
}
