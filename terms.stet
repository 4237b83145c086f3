// The terms that the claims about a Lattice are written in. None of this is compiled.

part of lattice

pub spec fn Lattice.has_retired(self, candidate: Candidate) -> Bool {
  @candidates.has_issued(candidate) and @candidates.get(candidate) is none
}

// The candidate came from this lattice, whether or not it's still current.
pub spec fn Lattice.has_issued(self, candidate: Candidate) -> Bool {
  @has(candidate) or @has_retired(candidate)
}

pub spec fn Lattice.id(self) -> Int { @candidates.lattice_id }

// The other arguments that the lattice was made with.
pub spec fn Lattice.limits(self) -> (Int, Int, Int) {
  (@pool.capacity(), @candidates.slots.size, @margin)
}

// The candidate is current, and no link may join it any more.
pub spec fn Lattice.is_extended(self, candidate: Candidate) -> Bool {
  @candidates.get(candidate) is some(slot) and slot.is_extended
}

// This candidate is extended, and every other one is just if it was before.
spec fn Lattice.has_just_extended(self, before: Lattice, from: Candidate) -> Bool {
  every candidate: Candidate {
    @is_extended(candidate) == (candidate == from or before.is_extended(candidate))
  }
}

spec fn Lattice.has_room(self) -> Bool { @link_count() < @pool.capacity() }

// The candidate is current, and a link from it with this cost has a score in range.
spec fn Lattice.can_link_from(self, from: Candidate, cost: Int) -> Bool {
  @candidates.get(from) is some(slot) and -(1 << 60) <= @pool.score(slot.node) + cost <= 1 << 60
}

// Nothing is wrong with an `extend`, unless it's the time.
spec fn Lattice.can_extend(self, from: Candidate, cost: Int) -> Bool {
  @can_link_from(from, cost)
    and @has_room()
    and @candidates.slots.any(slot => not slot.is_current())
}

// Nothing is wrong with a `join`, unless it's the time. One that's beyond the margin needs no room.
spec fn Lattice.can_join(self, from: Candidate, to: Candidate, cost: Int) -> Bool {
  source = @candidates.get(from) else return false
  target = @candidates.get(to) else return false
  is_beyond_margin = @pool.score(source.node) + cost > @pool.score(target.node) + @margin
  @can_link_from(from, cost)
    and from != to
    and not @is_extended(to)
    and (@has_room() or is_beyond_margin)
}

// What's wrong with a link's time, if anything. It's valid from 0 to the clock, or if it's left
// out.
pub spec fn Lattice.time_refusal(self, began: Int?) -> Refusal? {
  time = try began
  if time > @clock { :future_time } else if time < 0 { :time_out_of_range } else { none }
}

spec fn Lattice.best_route(self, candidate: Candidate) -> Route {
  slot = @candidates.get(candidate) else return :empty
  @pool.best_route(slot.node)
}

// The words of a route that haven't been released.
spec fn Lattice.unreleased(self, route: Route) -> [Word] {
  without_first(route.words(), @repeated_words)
}

// What `pending_words` returns.
pub spec fn Lattice.pending(self, candidate: Candidate) -> [Word] {
  slot = @candidates.get(candidate) else return []
  @unreleased(@pool.best_route(slot.node))
}

// What `pending_stamps` returns.
pub spec fn Lattice.stamps(self, candidate: Candidate) -> [Time] {
  slot = @candidates.get(candidate) else return []
  without_first(@pool.best_route(slot.node).stamps(), @repeated_words)
}

spec fn are_no_later(stamps: [Time], clock: Time) -> Bool {
  every stamp in stamps { stamp <= clock }
}

spec fn Lattice.has_route(self, route: Route, candidate: Candidate) -> Bool {
  @pool.has_route(route) and @candidates.get(candidate)?.node == route.end()
}

// The pool has the links that it had, and then this one.
spec fn Lattice.gains_link(
  self,
  before: Lattice,
  from: Candidate,
  to: Candidate,
  word: Word?,
  cost: Int,
  began: Int?,
) -> Bool {
  link = @pool.links().last() else return false
  @pool.links() == before.pool.links() + [link]
    and @candidates.get(from)?.node == link.from
    and @candidates.get(to)?.node == link.to
    and link.word == word
    and link.stamp == (began else before.clock)
    and link.score == @pool.score(link.from) + cost
}

// The candidate is current just if it was before, and then has the score that it had.
pub spec fn Lattice.has_same_score(self, before: Lattice, candidate: Candidate) -> Bool {
  score = before.score(candidate) catch _ { return not @has(candidate) }
  @score(candidate) returns now and now == score
}

// Every other candidate is current just if it was before, with the same score, pending words and
// stamps.
spec fn Lattice.leaves_others_alone(self, before: Lattice, except: Candidate) -> Bool {
  @repeated_words == before.repeated_words and every other: Candidate {
    if other != except {
      @has_same_score(before, other)
        and @pending(other) == before.pending(other)
        and @stamps(other) == before.stamps(other)
    }
  }
}

// The same candidates are current, with the same scores.
pub spec fn Lattice.has_same_candidates(self, before: Lattice) -> Bool {
  @candidates.are_same_as(before.candidates)
    and every candidate: Candidate { @has_same_score(before, candidate) }
}

// Each candidate's pending words began with the released ones, and are now all the rest, with the
// stamps that they had.
pub spec fn Lattice.keeps_cheapest_words(self, before: Lattice, released: [Word]) -> Bool {
  every candidate: Candidate {
    if before.has(candidate) { @keeps_words_of(candidate, before, released) }
  }
}

pub spec fn Lattice.keeps_words_of(
  self,
  candidate: Candidate,
  before: Lattice,
  released: [Word],
) -> Bool {
  before.pending(candidate) == released + @pending(candidate)
    and before.stamps(candidate)[released.size..] == @stamps(candidate)
}

// The route ends at this candidate, and costs at most the margin more than its score.
spec fn Lattice.is_within_margin(self, route: Route, candidate: Candidate) -> Bool {
  @has_route(route, candidate)
    and @score(candidate) returns score
    and @pool.cost(route) <= score + @margin
}

// Each route that was within the margin began with the released words. A route to the same
// candidate still says all the rest, and costs no more.
pub spec fn Lattice.keeps_close_routes(self, before: Lattice, released: [Word]) -> Bool {
  every candidate: Candidate {
    every route: Route {
      if before.is_within_margin(route, candidate) {
        @offers(candidate, released, before.unreleased(route), before.pool.cost(route))
      }
    }
  }
}

// The same holds for the candidates that a catch-up leaves, of each route whose rivals were all
// later than the deadline, and had all the due words on their cheapest routes.
pub spec fn Lattice.keeps_newer_routes(
  self,
  before: Lattice,
  deadline: Int,
  due: [Word],
  released: [Word],
) -> Bool {
  every candidate: Candidate {
    every route: Route {
      if @has(candidate)
          and before.is_within_margin(route, candidate)
          and before.spares(route, deadline, due) {
        @offers(candidate, released, before.unreleased(route), before.pool.cost(route))
      }
    }
  }
}

spec fn Lattice.spares(self, route: Route, deadline: Int, due: [Word]) -> Bool {
  :step(before, link) = route else return true
  cheapest: Route = :step(@pool.best_route(link.from), link)
  is_rival = cheapest != @pool.best_route(link.to)
  @spares(before, deadline, due)
    and if is_rival {
      link.stamp > deadline and due.is_prefix_of(@unreleased(cheapest))
    }
}

spec fn Lattice.offers(
  self,
  candidate: Candidate,
  released: [Word],
  words: [Word],
  cost: Int,
) -> Bool {
  any route: Route {
    @has_route(route, candidate)
      and released + @unreleased(route) == words
      and @pool.cost(route) <= cost
  }
}

// A candidate's score and pending words are those of a route to it, and no route is cheaper.
pub spec fn Lattice.has_cheapest_route(self, candidate: Candidate) -> Bool {
  score = @score(candidate) catch _ { return false }
  @offers(candidate, [], @pending(candidate), score) and every route: Route {
    if @has_route(route, candidate) { @pool.cost(route) >= score }
  }
}

// Every other candidate is dearer than this one, or as cheap and newer.
pub spec fn Lattice.is_best(self, candidate: Candidate) -> Bool {
  slot = @candidates.get(candidate) else return false
  every other: Candidate {
    if other != candidate and @candidates.get(other) is some(rival) {
      gap = @pool.score(rival.node) - @pool.score(slot.node)
      gap > 0 or (gap == 0 and candidate.is_older_than(other))
    }
  }
}

pub spec fn Lattice.has_same_best(self, before: Lattice) -> Bool {
  every candidate: Candidate { @is_best(candidate) == before.is_best(candidate) }
}

// The shortest opening of a candidate's pending words that has all those that are stamped at or
// before the deadline.
pub spec fn Lattice.due_words(self, decider: Candidate, deadline: Int) -> [Word] {
  spec stamps = @stamps(decider)

  claim every at in result.size..stamps.size { stamps[at] > deadline }
  claim result.is_empty() or stamps[result.size - 1] <= deadline

  last = @stamps(decider).find_last_where(stamp => stamp <= deadline) else return []
  @pending(decider)[..last + 1]
}

// Just those candidates are left whose pending words began with the due ones.
pub spec fn Lattice.keeps_just_those_with(self, due: [Word], before: Lattice) -> Bool {
  every candidate: Candidate {
    @has(candidate) == (before.has(candidate) and due.is_prefix_of(before.pending(candidate)))
  }
}

// Each candidate that's left is as it was, apart from the words that came off its front.
pub spec fn Lattice.keeps_the_rest_intact(self, before: Lattice, released: [Word]) -> Bool {
  every candidate: Candidate {
    @has_issued(candidate) == before.has_issued(candidate)
      and if @has(candidate) {
        @has_same_score(before, candidate)
          and @keeps_words_of(candidate, before, released)
          and @is_extended(candidate) == before.is_extended(candidate)
      }
  }
}

// All that a catch-up promises, whichever candidate decides it.
pub spec fn Lattice.has_caught_up(
  self,
  before: Lattice,
  decider: Candidate,
  deadline: Int,
  released: [Word],
) -> Bool {
  due = before.due_words(decider, deadline)
  due.is_prefix_of(released)
    and @has(decider)
    and @has_same_score(before, decider)
    and (every stamp in @stamps(decider) { stamp > deadline })
    and @keeps_just_those_with(due, before)
    and @keeps_the_rest_intact(before, released)
    and @keeps_newer_routes(before, deadline, due, released)
    and @has_timed(released, before, decider)
    and @is_swept()
}

// The time of the last word that was ever released, or 0.
pub spec fn Lattice.last_time(self) -> Time { @transcript.last_time }

// Each released word has a time, which goes by its stamp on the decider's cheapest route.
pub spec fn Lattice.has_timed(self, released: [Word], before: Lattice, decider: Candidate) -> Bool {
  times = @released_times()
  times.size == released.size
    and are_timed(times, before.stamps(decider), after: before.last_time())
    and @last_time() == (times.last() else before.last_time())
    and rise_between(before.last_time(), times, @last_time())
}

pub spec fn Lattice.has_timed_by_best(self, released: [Word], before: Lattice) -> Bool {
  any best: Candidate { before.is_best(best) and @has_timed(released, before, best) }
}

// What every call that releases words leaves behind. There's nothing for another sweep to drop,
// release or merge.
pub spec fn Lattice.is_swept(self) -> Bool {
  @needs_every_link() and @has_nothing_to_release() and @has_merged_silences()
}

// Every link is on a route that's within the margin of the best route to the same candidate.
pub spec fn Lattice.needs_every_link(self) -> Bool { @candidates.need_every_link(@pool, @margin) }

// The routes don't all begin with any word that hasn't been released.
pub spec fn Lattice.has_nothing_to_release(self) -> Bool {
  share_at_most(@pool, @candidates, @repeated_words)
}

// Every route to every candidate says these words next.
pub spec fn Lattice.agrees_on(self, words: [Word]) -> Bool {
  all_go_on_with(@pool, @candidates, @repeated_words, words)
}

// No two silent links in a row are left to merge.
pub spec fn Lattice.has_merged_silences(self) -> Bool { @candidates.have_merged_silences(@pool) }

// Each candidate has just one route.
pub spec fn Lattice.has_no_rivals(self) -> Bool { @pool.has_no_rivals() }

// The silent links are fewer than the links with words plus twice the candidates.
pub spec fn Lattice.has_few_silent_links(self) -> Bool {
  @pool.links().count(link => link.word is none)
    < @pool.links().count(link => link.word is not none) + 2 * @candidate_count()
}
