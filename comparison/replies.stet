// Checks a reply, and takes in its answers.

part of reconcile

// Takes in the reply to the current batch, or to one that a change of size has replaced, and its
// journal if it has one. If it fails, nothing has changed. If a listing contradicts an earlier
// count, the reply is taken, but that range is asked about again in a later batch.
export fn Comparison.accept(edit self, reply: Reply) -> Progress fails Rejection {
  // The reply's batch, unless the reply is stale, and the sizes that the batch was made for.
  spec answered = (old self).awaited(reply.batch_id)
  spec sizes = (old self).sizes_for(reply.batch_id)

  // The same batch, but only if the reply's answers are used.
  spec used = if succeeds and result == :advanced { answered } else { none }

  // **An outage loses only the batch in flight.**
  claim if fails { identical(self, old self) }
  claim (fails Rejection.stale) == (answered is none)

  // **Late replies.** Once one is taken, no batch of an earlier size is awaited.
  claim if succeeds { @replaced.is_empty() }

  // A journal is refused just if it's malformed, or doesn't lead from the batch to the reply.
  claim if answered is some(batch) {
    (fails Rejection.bad_journal)
      == (reply.journal is some(journal)
        and not (journals.is_well_formed(journal)
          and batch.version == journal.from_version
          and reply.version == journal.to_version))
  }

  // **One version.** A change of version leaves nothing behind unless it has a journal, and nothing
  // else loses progress but a journal that an old checkpoint can't follow.
  claim if answered is some(batch) {
    if reply.journal is none and batch.version is some(earlier) and earlier != reply.version {
      succeeds and result == :restarted
    } else if succeeds and result == :restarted {
      reply.journal is some(journal) and lacks_fingerprint(old self, batch.side, journal)
    }
  }

  claim if succeeds and answered is some(batch) {
    match result {
      :restarted => identical(self, Comparison(old @link, old @sizes, batch.id))
      :advanced => (@link, @sizes, @nonce) == (old @link, old @sizes, batch.id)
        and has_moved(@versions, old @versions, batch.side, reply.version)
    }
  }

  // **The right answer.** The second claim is for the version that a journal leads to.
  claim if succeeds and answered is some(batch) {
    every world: World {
      if is_sound(old self, world)
          and (reply.journal is none
            or reply.version != truth.snapshot_of(world, batch.side).version)
          and truth.has_no_collision(world)
          and truth.is_honest_reply(reply, batch, world) {
        is_sound(self, world)
      }
    }
  }

  claim if succeeds and answered is some(batch) and reply.journal is some(journal) {
    every before: World {
      every world: World {
        if is_sound(old self, before)
            and truth.is_true_journal(journal, batch.side, before, world)
            and truth.has_no_collision(world)
            and truth.is_honest_reply(reply, batch, world) {
          is_sound(self, world)
        }
      }
    }
  }

  // **Whole listings.** No reply is used if one of its listings has lost entries.
  claim if used is some(batch) {
    every contents: Contents {
      every index, request in batch.requests {
        not ending.has_lost_entries(reply.answers[index], request, contents)
      }
    }
  }

  // A ship's listing only settles a range if it has as many entries as this count, which no listing
  // can make false.
  claim if used is some(batch) {
    spec current = (old self).caught_up(batch.side, reply.journal)
    every ship: Contents {
      if terms.have_true_ship_counts(current.pieces, ship)
          and ending.has_no_false_ship_count(reply, batch, ship) {
        terms.have_true_ship_counts(@pieces, ship)
      }
    }
  }

  // **Settled and pending.** A key is settled by the answer that decides it, and then stays so.
  claim if used is some(batch) {
    spec current = (old self).caught_up(batch.side, reply.journal)
    spec positions = (old self).positions_to_ask(batch.side, sizes)
    every key: List<u8> {
      terms.is_settled(@pieces, key)
        == (terms.is_settled(old @pieces, key) or any index, at in positions {
          current.pieces[at].range.has(key)
            and terms.settles(reply.answers[index], current.pieces[at])
        })
    }
  }

  // **The cheaper way.** A range that's found to differ is next batch about by the cheapest plan.
  claim if used is some(batch) {
    spec current = (old self).caught_up(batch.side, reply.journal)
    spec positions = (old self).positions_to_ask(batch.side, sizes)
    spec outlook = outlook_after(current, positions, reply.answers)
    every index, at in positions {
      terms.take_cheaper_way(@pieces, current.pieces[at], reply.answers[index], outlook)
    }
  }

  // A pending range that wasn't in the batch goes on waiting for the same answer.
  claim if used is some(batch) {
    spec current = (old self).caught_up(batch.side, reply.journal)
    spec positions = (old self).positions_to_ask(batch.side, sizes)
    every at, piece in current.pieces {
      positions.has(at) or piece.stage is :settled(_) or @pieces.has(piece)
    }
  }

  // **It ends.** Each true reply brings the end nearer, whatever wrong counts or journals came
  // before.
  claim terminates
  claim if succeeds and answered is some(batch) and reply.journal is none {
    every catalogs: Catalogs {
      if ending.is_reply(reply, batch, catalogs.of(batch.side)) {
        0 <= replies_left(self, catalogs) < replies_left(old self, catalogs)
      }
    }
  }

  // A true reply is never refused, whatever came before it.
  claim if answered is some(batch) {
    every contents: Contents {
      if ending.is_reply(reply, batch, contents) { succeeds }
    }
  }

  batch = @awaited(reply.batch_id) else fail :stale
  if not reply.has_fitting_journal(batch) { fail :bad_journal }

  if @must_restart(batch, reply) {
    // The id is a hash of the old nonce, so it does for a new one, and earlier replies stay stale.
    self = Comparison(@link, @sizes, batch.id)
    return :restarted
  }

  check_answers(batch, reply.answers)

  // The answers are from the new version, so the journal goes first. It may change what the next
  // batch would be, so the positions are found before it does.
  positions = @positions_to_ask(batch.side, @sizes_for(batch.id))
  if reply.journal is some(journal) { @follow(batch.side, journal) }

  // This step keeps the proofs about the batch's pieces quick.
  prove identical(@pieces, (old self).caught_up(batch.side, reply.journal).pieces)

  @take_answers(positions, batch, reply)
  :advanced
}

// Replaces the pieces at these positions, which are the batch's, with what its reply makes of them.
fn Comparison.take_answers(edit self, positions: [Size], batch: Batch, reply: Reply) {
  proved require positions.size == batch.requests.size == reply.answers.size
    and every index, at in positions {
      at < @pieces.size
        and @pieces[at].waits_for() == batch.side
        and terms.may_have_asked(@pieces[at], batch.requests[index])
        and reply.answers[index].fits(batch.requests[index])
    }

  proved require every j in 0..positions.size {
    every i in 0..j { positions[i] < positions[j] }
  }

  claim (@link, @sizes, @nonce) == (old @link, old @sizes, batch.id) and @replaced.is_empty()
  claim has_moved(@versions, old @versions, batch.side, reply.version)
  claim every world: World {
    if terms.are_true(old @pieces, world)
        and truth.has_no_collision(world)
        and every index, request in batch.requests {
          truth.is_honest(reply.answers[index], request, truth.snapshot_of(world, batch.side))
        } {
      terms.are_true(@pieces, world)
    }
  }

  claim every key: List<u8> {
    terms.is_settled(@pieces, key)
      == (terms.is_settled(old @pieces, key) or any index, at in positions {
        (old @pieces)[at].range.has(key) and terms.settles(reply.answers[index], (old @pieces)[at])
      })
  }

  claim every ship: Contents {
    if terms.have_true_ship_counts(old @pieces, ship)
        and ending.has_no_false_ship_count(reply, batch, ship) {
      terms.have_true_ship_counts(@pieces, ship)
    }
  }

  spec outlook = outlook_after(old self, positions, reply.answers)
  claim every index, at in positions {
    terms.take_cheaper_way(@pieces, (old @pieces)[at], reply.answers[index], outlook)
  }

  claim every at, piece in old @pieces {
    positions.has(at) or piece.stage is :settled(_) or @pieces.has(piece)
  }

  claim every catalogs: Catalogs {
    if every index, request in batch.requests {
      ending.is_answer(reply.answers[index], request, catalogs.of(batch.side))
    } {
      ending.work_on_all(@pieces, catalogs)
        <= ending.work_on_all(old @pieces, catalogs) - positions.size
    }
  }

  replacements = @replacements_for(positions, batch.requests, reply.answers)
  @pieces = splicing.with_replacements(replace(edit @pieces, []), replacements)
  @versions.set(batch.side, reply.version)

  // After a wrong count the same batch may be asked again, and this reply has to be stale by then.
  @nonce = batch.id
  @replaced.clear()

  // This step keeps the proof of the cheaper way quick.
  prove every index, each in replacements {
    terms.take_cheaper_way(@pieces, (old @pieces)[each.at], reply.answers[index], outlook)
  }
}

fn Comparison.must_restart(self, batch: Batch, reply: Reply) -> Bool {
  if reply.journal is some(journal) { return not @can_follow(batch.side, journal) }
  batch.version is some(earlier) and reply.version != earlier
}

// Fails unless there's an answer that fits each request.
fn check_answers(batch: Batch, answers: [Answer]) fails Rejection {
  proved require every request in batch.requests { messages.is_well_formed(request, batch.side) }
  claim never (fails Rejection.stale)
  claim never (fails Rejection.bad_journal)
  claim succeeds
    == (answers.size == batch.requests.size
      and every index, request in batch.requests { answers[index].fits(request) })

  if answers.size != batch.requests.size { fail :wrong_answer_count }
  for index, request in batch.requests {
    if not answers[index].fits(request) { fail :bad_answer(index) }
  }
}

// Returns what becomes of the pieces at these positions.
fn Comparison.replacements_for(
  self,
  positions: [Size],
  requests: [Request],
  answers: [Answer],
) -> List<Replacement> {
  proved require positions.size == requests.size == answers.size and every index, at in positions {
    at < @pieces.size
      and terms.may_have_asked(@pieces[at], requests[index])
      and answers[index].fits(requests[index])
  }

  claim result.size == positions.size and every index, each in result {
    each.at == positions[index]
      and terms.follows_from(each.parts, @pieces[each.at], requests[index], answers[index])
      and terms.are_settled_by(each.parts, @pieces[each.at], answers[index])
      and terms.keep_true_ship_counts(each.parts, @pieces[each.at], requests[index], answers[index])
      and terms.get_somewhere(each.parts, @pieces[each.at], requests[index], answers[index])
  }

  claim every index, each in result {
    terms.take_cheaper_way(
      each.parts,
      @pieces[each.at],
      answers[index],
      outlook_after(self, positions, answers),
    )
  }

  claim every side: Side {
    every each in result {
      if terms.have_heard(each.parts, side) {
        terms.have_heard(@pieces, side) or @pieces[each.at].waits_for() == side
      }
    }
  }

  outlook = Outlook { link: @link, sizes: @sizes, tally: @tally_of(positions, answers) }
  var replacements = List<Replacement>()
  for index, at in positions {
    parts = @pieces[at].after(requests[index], answers[index], outlook)
    replacements.push(Replacement { at, parts })
  }

  replacements
}

// What's known of the link and of the differences, once these positions have had these answers.
spec fn outlook_after(comparison: Comparison, positions: [Size], answers: [Answer]) -> Outlook {
  require positions.size == answers.size,
    answers.size <= Size.max_items(),
    every at in positions { at < comparison.pieces.size }

  Outlook {
    link: comparison.link,
    sizes: comparison.sizes,
    tally: comparison.tally_of(positions, answers),
  }
}

fn Comparison.tally_of(self, positions: [Size], answers: [Answer]) -> Tally {
  proved require positions.size == answers.size and every at in positions { at < @pieces.size }
  claim result.compared == range_list(0, answers.size).count(i => {
    @pieces[positions[i]].stage is :summarized(_) and answers[i] is :fingerprint(_)
  })

  claim result.mismatched == range_list(0, answers.size).count(i => {
    @pieces[positions[i]].stage is :summarized(shore)
      and answers[i] is :fingerprint(ship)
      and ship != shore
  })

  var compared = 0, mismatched = 0
  for index, at in positions {
    if @pieces[at].stage is :summarized(shore) and answers[index] is :fingerprint(ship) {
      compared += 1
      if ship != shore { mismatched += 1 }
    }
  }

  Tally { compared, mismatched }
}
