// The ways in which tests damage answers, replies and journals.

import ./catalog { Entry, Fingerprint }
import ./journals { Journal }
import ./messages { Answer, Batch, Listing, Reply, Request, Summary }

// Returns answers that can be seen to be wrong, given the right one.
pub fn spoiled_answers(request: Request, answer: Answer) -> List<Answer> {
  match answer {
    :count(_) => [:count(-1), :entries(Listing { count: 0, entries: [] })]
    :fingerprint(summary) => [:fingerprint(Summary { ..summary, count: -1 }), :count(0)]
    :entries(listing) => {
      entries = listing.entries
      var wrong: List<Answer> = [:count(entries.size), :entries(Listing { count: -1, entries })]
      if entries.size >= 2 {
        wrong.push(:entries(Listing { ..listing, entries: entries.reversed() }))
      }

      if request.range.end is some(key) {
        outside = Entry { key, fingerprint: Fingerprint.of(key, "") }
        wrong.push(:entries(Listing { count: listing.count + 1, entries: entries + [outside] }))
      }

      if entries.last() is some(last) {
        added = Entry { ..last, key: last.key + [0] }
        wrong.push(:entries(Listing { ..listing, entries: entries[1..] }))
        wrong.push(:entries(Listing { ..listing, entries: entries + [added] }))
      }

      wrong
    }
  }
}

// Returns journals that can be seen to be wrong, given a true one that has two keys or more.
pub fn spoiled_journals(journal: Journal) -> List<Journal> {
  writes = journal.writes
  var wrong = [0, -1, Int.min_value(), Int.max_value()].map(count => Journal { ..journal, count })
  for at in 0..writes.size {
    var short = copy journal
    _ = short.writes.remove(at)
    wrong.push(short)
  }

  var swapped = copy journal
  swapped.writes.swap(0, 1)
  wrong + [
    swapped,
    Journal { ..journal, count: journal.count + 1, writes: writes[..1] + writes },
    Journal { ..journal, to_version: journal.from_version },
  ]
}

// A run of entries that a listing loses, from any position and as far as its end.
pub data Gap { first: u8, more: u8 }

pub fn with_gaps(entries: [Entry], gaps: [Gap]) -> List<Entry> {
  var left = copy entries
  for gap in gaps {
    if left.is_empty() { break }
    first = Int(gap.first) % left.size
    left.remove_range(first, first + 1 + Int(gap.more) % (left.size - first))
  }

  left
}

// Takes the gap out of each chosen listing, and lowers its count to match, so that it looks whole.
pub fn shorten_listings(edit reply: Reply, batch: Batch, gap: Gap, is_chosen: fn(Request) -> Bool) {
  for at, request in batch.requests {
    :entries(selection) = request.question else continue
    if is_chosen(request) and reply.answers[at] is :entries(listing) {
      entries = with_gaps(listing.entries, [gap])
      reply.answers[at] = :entries(Listing { count: entries.size * selection.step, entries })
    }
  }
}

pub type Miscount = off_by(i8) | one_more | one_fewer | just(Int)

fn Miscount.of(self, count: Int) -> Int {
  match self {
    :off_by(error) => count + error
    :one_more => count + 1
    :one_fewer => count - 1
    :just(wrong) => wrong
  }
}

fn Miscount.in_answer(self, answer: Answer) -> Answer {
  match answer {
    :count(count) => :count(@of(count))
    :fingerprint(summary) => :fingerprint(Summary { ..summary, count: @of(summary.count) })
    :entries(listing) => :entries(Listing { ..listing, count: @of(listing.count) })
  }
}

// Makes one of a reply's counts wrong, or all of them.
pub data Slip { miscount: Miscount, only_at: u8? }

pub fn Slip.in_reply(self, take reply: Reply) -> Reply {
  for at in 0..reply.answers.size {
    if @only_at is some(only) and Int(only) % reply.answers.size != at { continue }
    reply.answers[at] = @miscount.in_answer(reply.answers[at])
  }

  reply
}
