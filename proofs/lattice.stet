// Puts the steps of a sweep or a catch-up together.

part of lattice

// The links and the candidates between two steps of a sweep.
spec data Stage { graph: Pool, ends: Candidates }

proof fn repeated_words_remain(
  pruned: Stage,
  reclaimed: Stage,
  now: Pool,
  ends: Candidates,
  margin: Int,
  shared: [Word],
  aligned: Size,
) {
  require keeps_routes(pruned.graph, pruned.ends, reclaimed.graph, reclaimed.ends, margin, aligned)
  require keeps_routes(reclaimed.graph, reclaimed.ends, now, ends, margin, erased: 0)
  require all_begin_with(pruned.graph, pruned.ends, shared)
  claim keeps_routes(pruned.graph, pruned.ends, now, ends, margin, aligned)
  claim every index, slot in ends.slots {
    if slot.is_current() {
      now.best_route(slot.node).words().size >= shared.size - aligned
    }
  } by {
    prove pruned.ends.has_route(
      pruned.graph,
      pruned.graph.best_route(pruned.ends.slots[index].node),
    )
  }

  collector.routes_stay_kept(
    pruned.graph, pruned.ends, reclaimed.graph, reclaimed.ends, now, ends, margin, aligned,
  )
}

spec fn is_sweep(was: Lattice, pruned: Stage, now: Lattice, shared: [Word], aligned: Size) -> Bool {
  keeps_routes(was.pool, was.candidates, pruned.graph, pruned.ends, was.margin, erased: 0)
    and keeps_routes(
      pruned.graph,
      pruned.ends,
      now.pool,
      now.candidates,
      was.margin,
      erased: aligned,
    )
    and all_begin_with(pruned.graph, pruned.ends, shared)
    and now.repeated_words == shared.size - aligned
}

proof fn shared_words_split_off(
  words: [Word],
  shared: [Word],
  repeated: Size,
  aligned: Size,
  left: Size,
) {
  require shared.is_prefix_of(words), repeated <= shared.size, aligned + left == shared.size
  claim without_first(words, repeated)
    == shared[repeated..] + without_first(without_first(words, aligned), left)
}

proof fn sweep_keeps_route(
  was: Lattice,
  pruned: Stage,
  now: Lattice,
  shared: [Word],
  aligned: Size,
  candidate: Candidate,
  route: Route,
) {
  require is_sweep(was, pruned, now, shared, aligned), was.repeated_words <= shared.size
  require was.is_within_margin(route, candidate)
  claim now.offers(
    candidate,
    shared[was.repeated_words..],
    was.unreleased(route),
    was.pool.cost(route),
  )

  middle = pruned.ends.get(candidate)?.node else never
  end = now.candidates.get(candidate)?.node else never
  (words, detour) = (route.words(), was.pool.detour(route))
  pool.offer_is_kept(was.pool, route.end(), pruned.graph, middle, was.margin, 0, words, detour)
  shared_words_split_off(words, shared, was.repeated_words, aligned, now.repeated_words)
  pool.offer_is_kept(pruned.graph, middle, now.pool, end, was.margin, aligned, words, detour)
}

proof fn steps_make_a_sweep(
  was: Lattice,
  pruned: Stage,
  now: Lattice,
  shared: [Word],
  aligned: Size,
) {
  released = shared[was.repeated_words..]

  require is_sweep(was, pruned, now, shared, aligned), was.repeated_words <= shared.size
  require collector.makes_up_no_route(was.pool, was.candidates, pruned.graph, pruned.ends)
  require agreement.are_the_shared_words(pruned.graph, pruned.ends, shared),
    shared.size <= pruned.graph.link_count
  require now.is_swept()

  claim now.has_same_candidates(was), now.keeps_cheapest_words(was, released)
  claim now.keeps_close_routes(was, released)
  claim every words: List<Word> {
    if was.agrees_on(words) { words.is_prefix_of(released) }
  } by {
    collector.shared_words_include(
      was.pool, was.candidates, pruned.graph, pruned.ends, shared, was.repeated_words, words,
    )
  }

  claim if now.has_no_rivals() { now.has_few_silent_links() } by {
    needed_links_lead_on(now.pool, now.candidates, now.margin)
    candidates.tree_has_few_silences(now.candidates, now.pool)
  }

  prove every candidate: Candidate {
    every route: Route {
      if was.is_within_margin(route, candidate) {
        now.offers(candidate, released, was.unreleased(route), was.pool.cost(route))
      }
    }
  } by {
    sweep_keeps_route(was, pruned, now, shared, aligned, candidate, route)
  }
}

// With just one route, every word was shared and has been released. What's left is one silence.
pub proof fn one_route_takes_one_link(lattice: Lattice, candidate: Candidate) {
  require lattice.has(candidate), lattice.candidate_count() == 1, lattice.repeated_words == 0
  require lattice.has_no_rivals(), lattice.has_few_silent_links()
  require lattice.is_swept()
  claim lattice.pending(candidate).is_empty(), lattice.link_count() <= 1

  (graph, ends) = (lattice.pool, lattice.candidates)
  end = ends.get(candidate)?.node else never
  words = graph.best_route(end).words()
  prove every route: Route {
    if ends.has_route(graph, route) { route.words() == words }
  } by {
    pool.only_route_is_best(graph, route)
  }

  prove words.is_empty() by {
    if not words.is_empty() { prove all_begin_with(graph, ends, [words[0]]) }
  }

  prove every link in graph.links() { link.word is none } by {
    prove every route: Route {
      if ends.has_route(graph, route) and route.has(link) { link.word is none }
    } by {
      pool.wordless_route_is_silent(route, link)
    }
  }
}

proof fn best_stays_best(was: Lattice, now: Lattice, best: Candidate) {
  require now.has(best)
  require every candidate: Candidate {
    if now.has(candidate) { now.has_same_score(was, candidate) }
  }

  claim if was.is_best(best) { now.has_same_best(was) }
}

proof fn sparing_is_the_same(lattice: Lattice, due: Due, route: Route) {
  require due.released == lattice.repeated_words, lattice.spares(route, due.deadline, due.words)
  claim due.spares_route(lattice.pool, route)

  if route is :step(before, _) { sparing_is_the_same(lattice, due, before) }
}

// `ends` has the candidates that were left once those without the due words had been retired.
proof fn deadline_keeps_newer_routes(was: Lattice, ends: Candidates, now: Lattice, due: Due) {
  require ends.is_part_of(was.candidates), due.released == was.repeated_words == now.repeated_words
  require collector.keeps_scores(was.pool, ends, now.pool, now.candidates)
  require collector.keeps_spared_routes(was.pool, ends, now.pool, now.candidates, due, was.margin)
  claim now.keeps_newer_routes(was, due.deadline, due.words, released: [])

  prove every route: Route {
    if was.spares(route, due.deadline, due.words) { due.spares_route(was.pool, route) }
  } by {
    sparing_is_the_same(was, due, route)
  }
}

proof fn route_has_no_later_stamp(graph: Pool, route: Route, clock: Time) {
  require graph.has_route(route), graph.is_stamped_by(clock)
  claim are_no_later(route.stamps(), clock)

  if route is :step(before, _) { route_has_no_later_stamp(graph, before, clock) }
}
