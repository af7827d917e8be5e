// Makes batches of the size in force, and remembers those that a change of size has replaced.

part of reconcile

// Whether the batch is for the side whose turn it is, and has just the requests of the pieces that
// are asked at these sizes. Those are the pieces whose answers `accept` will take.
spec fn asks_for_its_pieces(batch: Batch, comparison: Comparison, sizes: Sizes) -> Bool {
  positions = comparison.positions_to_ask(batch.side, sizes)
  comparison.next_side() == batch.side
    and batch.requests.size == positions.size
    and every index, at in positions {
      batch.requests[index] == comparison.pieces[at].request(sizes)
    }
}

// Returns the requests to answer next, or none if the comparison is finished. It's the same batch
// until a reply or a journal is accepted or the batch size is changed, so after an outage, just
// send it again.
export fn Comparison.next_batch(self) -> Batch? {
  claim terminates
  claim if result is some(batch) {
    batch.version == @versions.of(batch.side) and not batch.requests.is_empty()
  }

  claim if result is some(batch) {
    every request in batch.requests { messages.is_well_formed(request, batch.side) }
  }

  // **An outage loses only the batch in flight,** which is no larger than the daemon asked for.
  claim if result is some(batch) and batch.side == :shore {
    batch.requests.sum(request => messages.bytes_on_link(request, @sizes)) <= @sizes.batch_bytes
      or messages.is_smallest(batch.requests)
  }

  // **Late replies.** The id stands for all that's asked, and for the comparison that asks it.
  claim if result is some(batch) { batch.id == xxh.xxh64(batch.description(@nonce)) }

  claim if result is some(batch) { asks_for_its_pieces(batch, self, @sizes) }

  // Nothing more is asked about a key that's settled.
  claim if result is some(batch) {
    every key: List<u8> {
      if terms.is_settled(@pieces, key) {
        every request in batch.requests { not request.range.has(key) }
      }
    }
  } by {
    terms.tiles_are_apart(@pieces, KeyRange.whole(), key)
  }

  claim (result is none) == @ranges().all(status => status.is_settled)

  @batch_within(@sizes)
}

fn Comparison.batch_within(self, sizes: Sizes) -> Batch? {
  claim (result is none) == (@next_side() is none)
  claim if result is some(batch) {
    asks_for_its_pieces(batch, self, sizes)
      and not batch.requests.is_empty()
      and batch.version == @versions.of(batch.side)
      and batch.id == xxh.xxh64(batch.description(@nonce))
  }

  side = try @next_side()
  requests = @positions_to_ask(side, sizes).map(at => @pieces[at].request(sizes))
  Batch.new(@nonce, side, @versions.of(side), requests)
}

// The ship's answers are free and lead to more requests for the shore, so they come first.
fn Comparison.next_side(self) -> Side? {
  claim (result == :ship) == any piece in @pieces { piece.waits_for() == :ship }

  if @pieces.any(piece => piece.waits_for() == :ship) { return :ship }
  if @pieces.any(piece => piece.waits_for() == :shore) { :shore } else { none }
}

// Returns the positions of the pieces in the side's next batch. The lowest keys go first, so that a
// long comparison finishes with those before it makes many more pieces elsewhere.
fn Comparison.positions_to_ask(self, side: Side, sizes: Sizes) -> List<Size> {
  claim every at in result { at < @pieces.size and @pieces[at].waits_for() == side }
  claim every j in 0..result.size {
    every i in 0..j { result[i] < result[j] }
  }

  // The batch keeps to its size, and leaves out nothing that would have fitted.
  spec used = result.sum(at => @pieces[at].link_bytes(sizes))
  claim result.size == 1 or used <= sizes.batch_bytes
  claim every at, piece in @pieces {
    piece.waits_for() != side
      or result.has(at)
      or used + piece.link_bytes(sizes) > sizes.batch_bytes
  }

  claim result.is_empty() == @pieces.all(piece => piece.waits_for() != side)

  // The ship is asked everything at once, whatever the size.
  claim if side == :ship {
    result == range_list(0, @pieces.size).filter(at => @pieces[at].waits_for() == :ship)
  }

  var positions = List<Size>(), room = Int(sizes.batch_bytes)
  for at, piece in @pieces {
    invariant every each in positions { each < at }
    invariant room == sizes.batch_bytes - positions.sum(each => @pieces[each].link_bytes(sizes))

    invariant every i in 0..at {
      @pieces[i].waits_for() != side or positions.has(i) or @pieces[i].link_bytes(sizes) > room
    }

    invariant if side == :ship {
      room == sizes.batch_bytes
        and positions == range_list(0, at).filter(i => @pieces[i].waits_for() == :ship)
    }

    cost = piece.link_bytes(sizes)
    if piece.waits_for() == side and (cost <= room or positions.is_empty()) {
      positions.push(at)
      room -= cost
    }
  }

  positions
}

// Sets the batch size, at any time. A batch for the shore is replaced at once, so ask for the next
// one again. A reply to the old one is still taken, unless the shore is heard from first. A batch
// for the ship stays as it was.
export fn Comparison.set_batch_bytes(edit self, batch_bytes: ByteCount) {
  // **The size in force,** which `next_batch` keeps to.
  claim @sizes == Sizes { ..old @sizes, batch_bytes }
  claim if batch_bytes == (old @sizes).batch_bytes { identical(self, old self) }

  // **A change of size loses nothing.**
  claim identical(self, Comparison { ..old self, sizes: @sizes, replaced: @replaced })
  claim @ranges() == (old self).ranges() and @report() == (old self).report()
  claim if (old self).next_side() != :shore { @next_batch() == (old self).next_batch() }

  // **Late replies.** No reply becomes stale, and only the new batch's stops being so.
  claim every id: u64 {
    (@awaited(id) is not none) == ((old self).awaited(id) is not none or @next_batch()?.id == id)
  }

  // **The right answer,** and **it ends** no later for this.
  claim every world: World { is_sound(self, world) == is_sound(old self, world) }
  claim every catalogs: Catalogs {
    replies_left(self, catalogs) == replies_left(old self, catalogs)
  }

  claim terminates

  if batch_bytes == @sizes.batch_bytes { return }

  if @next_batch() is some(batch) and batch.side == :shore {
    @replaced[batch.id] = @sizes.batch_bytes
  }

  @sizes.batch_bytes = batch_bytes

  // This step keeps the proof about the ship's batch quick.
  prove if @next_batch() is some(now)
      and (old self).next_batch() is some(was)
      and was.side == :ship {
    identical(now.requests, was.requests)
  }
}

// Returns the batch with this id, if it's the current one or a change of size has replaced it.
fn Comparison.awaited(self, id: u64) -> Batch? {
  claim if @next_batch() is some(current) and current.id == id { result == current }

  // **Late replies.** No other id will do, nor one from another nonce or version.
  claim if result is some(batch) {
    (@next_batch()?.id == id or @replaced.has(id))
      and batch.id == id
      and id == xxh.xxh64(batch.description(@nonce))
      and batch.version == @versions.of(batch.side)
  }

  claim if result is some(batch) { asks_for_its_pieces(batch, self, @sizes_for(id)) }

  batch = try @batch_within(@sizes_for(id))
  if batch.id == id { batch } else { none }
}

// Returns the sizes that the batch with this id was made for. If ids collide, the current batch
// wins.
fn Comparison.sizes_for(self, id: u64) -> Sizes {
  batch_bytes = @replaced.get(id) else return @sizes
  if @next_batch()?.id == id { @sizes } else { Sizes { ..@sizes, batch_bytes } }
}
