// Puts the claims about single calls together, into one about a whole comparison. It takes a plain
// daemon to do that, which also shows that a daemon can give the replies that the claims call true.
// The C library has none of this.

part of reconcile

type PlainStore { version: u64, entries: List<Entry> }
  claim catalog.is_in_order(@entries)

spec fn PlainStore.contents(self) -> Contents { Contents { version: @version, entries: @entries } }

fn PlainStore.rank(self, key: [u8]) -> Size {
  claim result == ending.rank(@contents(), key)

  @entries.find_where(entry => entry.key >= key) else @entries.size
}

fn PlainStore.entries_in(self, range: KeyRange) -> [Entry] {
  proved require range.has(range.start)

  to = if range.end is some(end) { @rank(end) } else { @entries.size }
  @entries[@rank(range.start)..to]
}

fn PlainStore.summary_of(self, range: KeyRange) -> Summary {
  proved require range.has(range.start)
  claim result.count == ending.count_in(@contents(), range)

  within = @entries_in(range)
  var fingerprint = Fingerprint { high: 0, low: 0 }
  for entry in within { fingerprint = fingerprint.plus(entry.fingerprint) }
  Summary { count: within.size, fingerprint }
}

// Whether the snapshot has just this store's entries, and the fingerprints that it gives.
spec fn PlainStore.is_seen_in(self, snapshot: Snapshot) -> Bool {
  snapshot.version == @version
    and truth.lists(@entries, snapshot, KeyRange.whole())
    and every range: KeyRange {
      if range.has(range.start) {
        snapshot.fingerprints.get(range) == @summary_of(range).fingerprint
      }
    }
}

fn PlainStore.answer(self, request: Request) -> Answer {
  proved require messages.is_well_formed(request, :ship) or messages.is_well_formed(request, :shore)
  claim ending.is_answer(result, request, @contents())
  claim every snapshot: Snapshot {
    if @is_seen_in(snapshot) { truth.is_honest(result, request, snapshot) }
  }

  within = @entries_in(request.range)
  match request.question {
    :count => :count(within.size)
    :fingerprint => :fingerprint(@summary_of(request.range))
    :entries(selection) => {
      count = min(within.size, selection.limit else within.size)
      selected = List.filled_by(count.ceil_div(selection.step), at => within[at * selection.step])
      proof if selection.step == 1 { @start_is_a_page(selected, selection.limit, request.range) }
      :entries(Listing { count, entries: selected })
    }
  }
}

proof fn PlainStore.start_is_a_page(self, page: [Entry], limit: Size?, range: KeyRange) {
  spec first = ending.rank(@contents(), range.start)
  spec count = ending.count_in(@contents(), range)

  require page.size <= count, page.size == count or limit == page.size
  require every at, entry in page { entry == @entries[first + at] }

  claim every snapshot: Snapshot {
    if truth.lists(@entries, snapshot, KeyRange.whole()) {
      truth.is_page(page, limit, snapshot, range)
    }
  }
}

fn PlainStore.reply_to(self, batch: Batch) -> Reply {
  proved require every request in batch.requests { messages.is_well_formed(request, batch.side) }
  claim ending.is_reply(result, batch, @contents()) and result.journal is none
  claim every world: World {
    if @is_seen_in(truth.snapshot_of(world, batch.side)) {
      truth.is_honest_reply(result, batch, world)
    }
  }

  Reply {
    batch_id: batch.id,
    version: @version,
    answers: batch.requests.map(request => @answer(request)),
  }
}

// Runs a comparison of two catalogs that hold still.
fn compare_plainly(
  ship: PlainStore,
  shore: PlainStore,
  link: Link,
  sizes: Sizes,
  nonce: u64,
) -> Report? fails Rejection {
  // **It ends,** with no reply refused, and with **the right answer.**
  claim terminates
  claim succeeds and result is some(report) and every world: World {
    if ship.is_seen_in(world.ship)
        and shore.is_seen_in(world.shore)
        and truth.has_no_collision(world) {
      every each: Difference {
        report.differences.has(each) == (truth.difference_at(world, each.key) == each.kind)
      }
    }
  }

  spec catalogs = Catalogs { ship: ship.contents(), shore: shore.contents() }
  var comparison = Comparison(link, sizes, nonce)
  while comparison.next_batch() is some(batch) {
    invariant not is_outdated(comparison, :ship, catalogs.ship)
      and not is_outdated(comparison, :shore, catalogs.shore)
    invariant every world: World {
      if ship.is_seen_in(world.ship)
          and shore.is_seen_in(world.shore)
          and truth.has_no_collision(world) {
        is_sound(comparison, world)
      }
    }

    decreases replies_left(comparison, catalogs)

    _ = comparison.accept(
      if batch.side == :ship { ship.reply_to(batch) } else { shore.reply_to(batch) }
    )
  }

  comparison.report()
}
