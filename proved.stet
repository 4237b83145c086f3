// Claims about the calls that return a place, which can't have claims of their own, and about a
// series of calls.

import ./lattice { Candidate, Lattice, Time, Word, one_route_takes_one_link }
import ./transcript { rise_between }

// The words that a call returned. A real copy of them would allocate.
pub type Released = ProofOnly<List<Word>>

pub proof fn score_is_the_cheapest(lattice: Lattice, candidate: Candidate) {
  claim if lattice.has(candidate) { lattice.has_cheapest_route(candidate) }
}

pub fn sweep(edit lattice: Lattice) -> Released {
  claim never allocates
  claim terminates
  claim lattice.has_same_candidates(old lattice)
  claim lattice.keeps_cheapest_words(old lattice, released: result)
  claim lattice.keeps_close_routes(old lattice, released: result)
  claim lattice.has_timed_by_best(result, old lattice)
  claim lattice.is_swept()

  words = lattice.sweep()
  proof_only(words)
}

pub fn catch_up(edit lattice: Lattice, deadline: Int) -> Released {
  spec best = (old lattice).best()

  claim never allocates
  claim terminates
  claim succeeds
  claim lattice.has_caught_up(old lattice, best, deadline, released: result)
  claim lattice.is_best(best)

  words = lattice.catch_up(deadline)
  proof_only(words)
}

pub fn catch_up_with(edit lattice: Lattice, decider: Candidate, deadline: Int) -> Released {
  claim never allocates
  claim terminates
  claim fails == not (old lattice).has(decider)
  claim if fails { identical(lattice, old lattice) }
  claim if succeeds {
    lattice.has_caught_up(old lattice, decider, deadline, released: result)
  }

  words = lattice.catch_up_with(decider, deadline)
  proof_only(words)
}

pub fn settle(edit lattice: Lattice) -> Released {
  claim never allocates
  claim terminates
  claim lattice.has_same_candidates(old lattice)
  claim lattice.keeps_cheapest_words(old lattice, released: result)
  claim lattice.is_swept()
  claim lattice.has_no_rivals(), lattice.has_few_silent_links()
  claim lattice.has_timed_by_best(result, old lattice)

  words = lattice.settle()
  proof_only(words)
}

pub fn commit(edit lattice: Lattice, candidate: Candidate) -> Released {
  claim never allocates
  claim terminates
  claim fails == not (old lattice).has(candidate)
  claim if fails { identical(lattice, old lattice) }
  claim if succeeds {
    every other: Candidate { lattice.has(other) == (other == candidate) }
  }

  claim if succeeds { lattice.score(candidate) == (old lattice).score(candidate) }
  claim if succeeds {
    lattice.keeps_words_of(candidate, old lattice, released: result)
      and lattice.has_timed(result, old lattice, candidate)
  }

  claim if succeeds { lattice.is_swept() }
  claim if succeeds {
    lattice.pending(candidate).is_empty()
      and lattice.link_count() <= 1
      and lattice.candidate_count() == 1
  }

  words = lattice.commit(candidate)
  proof one_route_takes_one_link(lattice, candidate)
  proof_only(words)
}

// After a commit there's always room to extend, so only a score that's out of range, or a time
// that's below 0 or in the future, can stop it.
pub fn goes_on_after_commit(
  edit lattice: Lattice,
  candidate: Candidate,
  word: Word?,
  cost: Int,
  began: Int?,
) {
  claim succeeds
    == ((old lattice).score(candidate) returns score
      and -(1 << 60) <= score + cost <= 1 << 60
      and (old lattice).time_refusal(began) is none)

  _ = commit(edit lattice, candidate)
  _ = lattice.extend(candidate, word, cost, began)
}

pub type Call =
  | extend(Candidate, Word?, Int, Int?)
  | join(Candidate, Candidate, Word?, Int, Int?)
  | retire(Candidate)
  | sweep
  | settle
  | commit(Candidate)
  | set_clock(Int)
  | catch_up(Int)
  | catch_up_with(Candidate, Int)

// Makes any one call that edits a lattice, and returns the words that it released.
fn make_call(edit lattice: Lattice, call: Call) -> Released {
  claim lattice.limits() == (old lattice).limits(), lattice.id() == (old lattice).id()
  claim lattice.clock
    == if call is :set_clock(time) and time < 1 << 32 {
      max(time, (old lattice).clock)
    } else {
      (old lattice).clock
    }

  claim every candidate: Candidate {
    if (old lattice).has_issued(candidate) { lattice.has_issued(candidate) }
  }

  claim every candidate: Candidate {
    if (old lattice).has_retired(candidate) { lattice.has_retired(candidate) }
  }

  claim every candidate: Candidate {
    if (old lattice).has(candidate) and not call.joins_into(candidate) {
      is_retired_or_intact(candidate, old lattice, lattice, result)
    }
  }

  claim every candidate: Candidate {
    if (old lattice).is_extended(candidate) {
      is_retired_or_intact(candidate, old lattice, lattice, result)
        and lattice.is_extended(candidate) == lattice.has(candidate)
    }
  }

  claim every candidate: Candidate {
    if lattice.is_extended(candidate) {
      (old lattice).is_extended(candidate) or call.links_from(candidate)
    }
  }

  claim if call.releases_words(old lattice) {
    lattice.released_times().size == result.size
      and rise_between((old lattice).last_time(), lattice.released_times(), lattice.last_time())
  } else {
    result.is_empty()
      and lattice.released_times() == (old lattice).released_times()
      and lattice.last_time() == (old lattice).last_time()
  }

  match call {
    :extend(from, word, cost, began) => _ = lattice.extend(from, word, cost, began) catch _ {
      return proof_only([])
    }
    :join(from, to, word, cost, began) => lattice.join(from, to, word, cost, began) catch _ {}
    :retire(candidate) => lattice.retire(candidate) catch _ {}
    :set_clock(time) => lattice.set_clock(time) catch _ {}
    :sweep => return sweep(edit lattice)
    :catch_up(deadline) => return catch_up(edit lattice, deadline)
    :catch_up_with(decider, deadline) => return catch_up_with(
      edit lattice,
      decider,
      deadline,
    ) catch _ {
      return proof_only([])
    }
    :settle => return settle(edit lattice)
    :commit(candidate) => return commit(edit lattice, candidate) catch _ { return proof_only([]) }
  }

  proof_only([])
}

// A retired candidate is never current again, whatever calls follow.
pub fn stays_retired(edit lattice: Lattice, candidate: Candidate, calls: [Call]) {
  claim if (old lattice).has_retired(candidate) { not lattice.has(candidate) }

  for call in calls { _ = make_call(edit lattice, call) }
}

// For as long as a candidate is current and gains no link, its score stays the same, and all that's
// released comes off the front of its pending words. So none is lost, changed or repeated, and the
// rest keep their stamps.
pub fn never_retracts(edit lattice: Lattice, calls: [Call]) -> Released {
  claim every candidate: Candidate {
    if (old lattice).has(candidate) and not calls.any(call => call.joins_into(candidate)) {
      is_retired_or_intact(candidate, old lattice, lattice, released: result)
    }
  }

  var released: Released = proof_only([])
  for call in calls {
    words = make_call(edit lattice, call)
    released = proof_only(released + words)
  }

  released
}

// Over any calls, there's one time for each released word, and none is before an earlier word's.
pub fn never_runs_backward(
  edit lattice: Lattice,
  calls: [Call],
) -> (Released, ProofOnly<List<Time>>) {
  claim result.0.size == result.1.size
  claim rise_between((old lattice).last_time(), result.1, lattice.last_time())

  var released: Released = proof_only([]), times: ProofOnly<List<Time>> = proof_only([])
  for call in calls {
    spec has_new_times = call.releases_words(lattice)
    words = make_call(edit lattice, call)
    released = proof_only(released + words)
    times = proof_only(if has_new_times { times + lattice.released_times() } else { times })
  }

  (released, times)
}

pub fn released_times(lattice: Lattice) -> ProofOnly<List<Time>> {
  claim never allocates

  times = lattice.released_times()
  proof_only(times)
}

// A join that's beyond the margin stores nothing, which would lose a good route if its source could
// get cheaper afterward. It can't, whatever calls follow.
pub fn source_stays_fixed(
  edit lattice: Lattice,
  from: Candidate,
  to: Candidate,
  word: Word?,
  link_cost: Int,
  began: Int?,
  calls: [Call],
) {
  claim if succeeds {
    lattice.has_retired(from) or lattice.has_same_score(old lattice, from)
  }

  lattice.join(from, to, word, link_cost, began)
  for call in calls {
    invariant lattice.has_retired(from)
      or (lattice.is_extended(from) and lattice.has_same_score(old lattice, from))

    _ = make_call(edit lattice, call)
  }
}

// Lattices with different ids never issue equal candidates, and neither answers for the other's.
pub proof fn knows_no_foreign_candidate(lattice: Lattice, other: Lattice, candidate: Candidate) {
  require other.id() != lattice.id(), other.has_issued(candidate)
  claim not lattice.has(candidate), not lattice.has_issued(candidate)
  claim lattice.score(candidate) fails :foreign_candidate
  claim lattice.pending_words(candidate) fails :foreign_candidate
  claim lattice.pending_stamps(candidate) fails :foreign_candidate
  claim lattice.node_of(candidate) fails :foreign_candidate
}

pub proof fn knows_its_own_candidate(lattice: Lattice, candidate: Candidate) {
  require lattice.has_issued(candidate)
  claim not lattice.score(candidate) fails :foreign_candidate
  claim not lattice.pending_words(candidate) fails :foreign_candidate
  claim not lattice.pending_stamps(candidate) fails :foreign_candidate
  claim not lattice.node_of(candidate) fails :foreign_candidate
}

// A call that takes another lattice's candidate is refused for that, whatever else is wrong with
// it. No other call is.
pub fn refuses_foreign_candidate(edit lattice: Lattice, other: Lattice, call: Call) {
  claim if other.id() != lattice.id() and call.candidates().any(taken => other.has_issued(taken)) {
    fails :foreign_candidate and identical(lattice, old lattice)
  }

  claim if fails :foreign_candidate {
    call.candidates().any(taken => not (old lattice).has_issued(taken))
  }

  match call {
    :extend(from, word, cost, began) => _ = lattice.extend(from, word, cost, began)
    :join(from, to, word, cost, began) => lattice.join(from, to, word, cost, began)
    :retire(candidate) => lattice.retire(candidate)
    :commit(candidate) => _ = lattice.commit(candidate)
    :catch_up_with(decider, deadline) => _ = lattice.catch_up_with(decider, deadline)
    :set_clock(time) => lattice.set_clock(time)
    :sweep | :settle | :catch_up(_) => {}
  }
}

// Any Int may be given as a time. One that's outside the clock's range is refused, whatever else is
// wrong with the call, and never stops the program.
pub fn refuses_time_out_of_range(edit lattice: Lattice, call: Call) {
  claim never panics
  claim fails == call.has_time_out_of_range(), identical(lattice, old lattice)

  if not call.has_time_out_of_range() { return }
  match call {
    :extend(from, word, cost, began) => _ = lattice.extend(from, word, cost, began)
    :join(from, to, word, cost, began) => lattice.join(from, to, word, cost, began)
    :set_clock(time) => lattice.set_clock(time)
    :retire(_) | :sweep | :settle | :commit(_) | :catch_up(_) | :catch_up_with(_, _) => {}
  }
}

fn Call.has_time_out_of_range(self) -> Bool {
  self is :extend(_, _, _, some(time)) | :join(_, _, _, _, some(time)) | :set_clock(time)
    and not 0 <= time < 1 << 32
}

spec fn Call.candidates(self) -> [Candidate] {
  match self {
    :extend(candidate, _, _, _) | :retire(candidate) | :commit(candidate) => [candidate]
    :join(from, to, _, _, _) => [from, to]
    :catch_up_with(decider, _) => [decider]
    :sweep | :settle | :set_clock(_) | :catch_up(_) => []
  }
}

// It's a call that returns words, and this lattice accepts it.
spec fn Call.releases_words(self, lattice: Lattice) -> Bool {
  self is :sweep | :settle | :catch_up(_)
    or (self is :commit(candidate) | :catch_up_with(candidate, _) and lattice.has(candidate))
}

spec fn Call.links_from(self, candidate: Candidate) -> Bool {
  self is :extend(from, _, _, _) | :join(from, _, _, _, _) and from == candidate
}

spec fn Call.joins_into(self, candidate: Candidate) -> Bool {
  self is :join(_, to, _, _, _) and to == candidate
}

spec fn is_retired_or_intact(
  candidate: Candidate,
  was: Lattice,
  now: Lattice,
  released: [Word],
) -> Bool {
  if now.has_retired(candidate) { return true }
  now.has_same_score(was, candidate) and now.keeps_words_of(candidate, was, released)
}
