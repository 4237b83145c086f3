// The steps of the calls that release words. Every such call ends with `collect`, and all but
// `sweep` first decide some disputes, by one or two of the steps that follow it here.
//
// The decider is the current candidate whose cheapest route gives the released words their times,
// and says which are due. It's the one that the caller named, or else the best.

part of lattice

// Does a sweep's work. It frees what the margin allows, and releases the words that the remaining
// routes share.
fn Lattice.collect(edit self, decider: Candidate) {
  claim @transcript.end_released <= @collector.words().size
  claim @has_same_candidates(old self), @has_same_best(old self)
  claim @is_swept()
  claim if (old self).has_no_rivals() {
    @has_no_rivals() and @has_few_silent_links() and @repeated_words == 0
  }

  claim @keeps_cheapest_words(old self, @released_words())
  claim @keeps_close_routes(old self, @released_words())
  claim @has_timed(@released_words(), old self, decider)
  claim every words: List<Word> {
    if (old self).agrees_on(words) { words.is_prefix_of(@released_words()) }
  }

  @transcribe(decider)  // First, since a released word's link may be freed, and its stamp with it.
  @collector.prune(edit @pool, edit @candidates, @margin)
  spec pruned = Stage { graph: @pool, ends: @candidates }
  agreement = @collector.reclaim(edit @pool, edit @candidates)
  spec reclaimed = Stage { graph: @pool, ends: @candidates }
  @collector.merge_silences(edit @pool, edit @candidates)
  @transcript.release(@repeated_words, agreement.shared)
  @repeated_words = agreement.shared - agreement.aligned

  spec shared = @collector.words()[..agreement.shared]
  proof repeated_words_remain(
    pruned, reclaimed, @pool, @candidates, @margin, shared, agreement.aligned,
  )
  proof steps_make_a_sweep(old self, pruned, self, shared, agreement.aligned)
}

// The words that the last `collect` released.
fn Lattice.released_words(self) -> edit [Word] {
  @collector.words()[@transcript.first_released..@transcript.end_released]
}

// For a catch-up. It retires the candidates and drops the rivals that a deadline rules out, so that
// every route that's left says the due words.
fn Lattice.enforce_deadline(edit self, decider: Candidate, deadline: Int) {
  spec due_words = (old self).due_words(decider, deadline)

  claim @has(decider), @keeps_the_rest_intact(old self, released: [])
  claim if (old self).is_best(decider) { @has_same_best(old self) }
  claim @keeps_just_those_with(due_words, old self), @agrees_on(due_words)
  claim @keeps_newer_routes(old self, deadline, due_words, released: [])

  @transcribe(decider)
  due = @transcript.due_by(deadline, @repeated_words)
  prove due.is_said(@best_route(decider).words()) and due.words == due_words
  @collector.retire_astray(@pool, edit @candidates, due)
  spec left = @candidates
  @collector.drop_overdue(edit @pool, edit @candidates, due, @margin)

  proof deadline_keeps_newer_routes(old self, left, self, due)
  proof best_stays_best(old self, self, decider)
}

// For a settle or a commit. It leaves one route to each candidate.
fn Lattice.drop_rivals(edit self) {
  claim @has_same_candidates(old self),
    @keeps_cheapest_words(old self, released: []),
    @has_no_rivals()
  claim @has_same_best(old self)

  @collector.drop_rivals(edit @pool, edit @candidates)
}

// For a commit.
fn Lattice.retire_all_but(edit self, candidate: Candidate) fails Refusal {
  claim fails == not (old self).has(candidate)
  claim if fails {
    identical(self, old self)
  } else {
    @candidate_count() == 1 and every other: Candidate { @has(other) == (other == candidate) }
  }

  claim if succeeds {
    @score(candidate) == (old self).score(candidate)
      and @keeps_words_of(candidate, old self, released: [])
  }

  _ = @look_up(candidate)  // Refuses one that isn't current.
  @candidates.remove_all_but(candidate)
}

// Copies the words and stamps on the decider's cheapest route into the transcript.
fn Lattice.transcribe(edit self, decider: Candidate) {
  claim identical(self, Lattice { ..old self, transcript: @transcript })
  claim @has(decider), @transcript.follows(@best_route(decider))
  claim @last_time() == (old self).last_time()

  slot = @look_up(decider) catch _ { panic("the decider is known to be current") }
  @transcript.follow(@pool, slot.node)
}
