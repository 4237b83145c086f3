// Puts the steps of a sweep together. `pruned` and `ends` are the state after the first.

part of lattice

proof fn repeated_words_remain(
  pruned: Pool,
  ends: Candidates,
  now: Pool,
  new_ends: Candidates,
  margin: Int,
  shared: [Word],
  aligned: Size,
) {
  require keeps_routes(pruned, ends, now, new_ends, margin, aligned),
    all_begin_with(pruned, ends, shared)
  claim every index, slot in new_ends.slots {
    if slot.is_current() {
      now.best_route(slot.node).words().size >= shared.size - aligned
    }
  } by {
    prove ends.has_route(pruned, pruned.best_route(ends.slots[index].node))
  }
}

spec fn is_sweep(
  was: Lattice,
  pruned: Pool,
  ends: Candidates,
  now: Lattice,
  shared: [Word],
  aligned: Size,
) -> Bool {
  keeps_routes(was.pool, was.candidates, pruned, ends, was.margin, erased: 0)
    and keeps_routes(pruned, ends, now.pool, now.candidates, was.margin, erased: aligned)
    and all_begin_with(pruned, ends, shared)
    and now.repeated_words == shared.size - aligned
}

proof fn shared_words_split_off(
  words: [Word],
  shared: [Word],
  repeated: Size,
  aligned: Size,
  left: Size,
) {
  require shared.is_prefix_of(words), repeated <= shared.size, aligned + left == shared.size
  claim without_first(words, repeated)
    == shared[repeated..] + without_first(without_first(words, aligned), left)
}

proof fn sweep_keeps_route(
  was: Lattice,
  pruned: Pool,
  ends: Candidates,
  now: Lattice,
  shared: [Word],
  aligned: Size,
  candidate: Candidate,
  route: Route,
) {
  require is_sweep(was, pruned, ends, now, shared, aligned), was.repeated_words <= shared.size
  require was.has_route(route, candidate), was.pool.detour(route) <= was.margin
  claim now.offers(
    candidate,
    shared[was.repeated_words..],
    was.unreleased(route),
    was.pool.cost(route),
  )

  middle = ends.get(candidate)?.node else never
  end = now.candidates.get(candidate)?.node else never
  (words, detour) = (route.words(), was.pool.detour(route))
  pool.offer_is_kept(was.pool, route.end(), pruned, middle, was.margin, 0, words, detour)
  shared_words_split_off(words, shared, was.repeated_words, aligned, now.repeated_words)
  pool.offer_is_kept(pruned, middle, now.pool, end, was.margin, aligned, words, detour)
}

proof fn sweep_keeps_routes(
  was: Lattice,
  pruned: Pool,
  ends: Candidates,
  now: Lattice,
  shared: [Word],
  aligned: Size,
) {
  require is_sweep(was, pruned, ends, now, shared, aligned)
  claim now.has_same_candidates(was)
  claim if was.repeated_words <= shared.size {
    now.keeps_cheapest_words(was, shared[was.repeated_words..])
      and now.keeps_close_routes(was, shared[was.repeated_words..])
  }

  if was.repeated_words > shared.size { return }
  released = shared[was.repeated_words..]

  prove every candidate: Candidate {
    every route: Route {
      if was.has_route(route, candidate) and was.pool.detour(route) <= was.margin {
        now.offers(candidate, released, was.unreleased(route), was.pool.cost(route))
      }
    }
  } by {
    sweep_keeps_route(was, pruned, ends, now, shared, aligned, candidate, route)
  }
}

// With just one route, every word was shared and has been released. What's left is one silence.
pub proof fn one_route_takes_one_link(lattice: Lattice, candidate: Candidate) {
  require lattice.has(candidate), lattice.candidate_count() == 1, lattice.repeated_words == 0
  require lattice.has_no_rivals(), lattice.has_few_silent_links()
  require lattice.needs_every_link(), lattice.has_nothing_to_release()
  claim lattice.pending(candidate).is_empty(), lattice.link_count() <= 1

  (graph, ends) = (lattice.pool, lattice.candidates)
  end = ends.get(candidate)?.node else never
  words = graph.best_route(end).words()
  prove every route: Route {
    if ends.has_route(graph, route) { route.words() == words }
  } by {
    pool.only_route_is_best(graph, route)
  }

  prove words.is_empty() by {
    if not words.is_empty() { prove all_begin_with(graph, ends, [words[0]]) }
  }

  prove every link in graph.links() { link.word is none } by {
    prove every route: Route {
      if ends.has_route(graph, route) and route.has(link) { link.word is none }
    } by {
      pool.wordless_route_is_silent(route, link)
    }
  }
}

proof fn best_stays_best(was: Lattice, now: Lattice, best: Candidate) {
  require was.is_best(best), now.has(best)
  require every candidate: Candidate {
    if now.has(candidate) { now.has_same_score(was, candidate) }
  }

  claim now.has_same_best(was)
}

proof fn sparing_is_the_same(lattice: Lattice, due: Due, route: Route) {
  require due.released == lattice.repeated_words, lattice.spares(route, due.deadline, due.words)
  claim due.spares_route(lattice.pool, route)

  if route is :step(before, _) { sparing_is_the_same(lattice, due, before) }
}
