// Why dropping rivals keeps every cheapest route. Why every route says the due words once the
// overdue rivals are gone, and so a sweep releases them. And why the later rivals that say them
// stay.

part of collector

// Of the first `done` links, `kept` has just the best into each node and the spared ones.
spec fn lists_best_and(
  is_spared: fn(Link) -> Bool,
  kept: [LinkId],
  graph: Pool,
  done: Int,
) -> Bool {
  done <= graph.link_count
    and is_rising(kept)
    and (every id in kept {
      id < done and (graph.best_link(graph.links()[id].to) == id or is_spared(graph.links()[id]))
    })
    and every id in 0..done {
      link = graph.links()[id]
      if graph.best_link(link.to) == id or is_spared(link) { kept.has(u32(id)) }
    }
}

proof fn dropping_rivals_keeps_best_route(
  was: Pool,
  now: Pool,
  kept: [LinkId],
  new_ids: [NodeId],
  end: NodeId,
) {
  require now.is_compacted(was, kept, new_ids), end < was.node_count
  require every node in 1..was.node_count { kept.has(was.best_link(u32(node))) }
  decreases if end == origin { 0 } else { was.best_link(end) + 1 }
  claim now.best_route(new_ids[end]).words() == was.best_route(end).words()
  claim now.best_route(new_ids[end]).stamps() == was.best_route(end).stamps()
  claim now.keeps_routes(new_ids[end], was, end, only_the_cheapest, erased: 0)

  if end != origin {
    dropping_rivals_keeps_best_route(was, now, kept, new_ids, was.links()[was.best_link(end)].from)
  }
}

proof fn dropping_rivals_keeps_best_routes(
  was: Pool,
  old_ends: Candidates,
  now: Pool,
  ends: Candidates,
  kept: [LinkId],
  new_ids: [NodeId],
) {
  require now.is_compacted(was, kept, new_ids), ends.is_renumbered(old_ends, new_ids)
  require old_ends.fit(was), ends.fit(now)
  require every node in 1..was.node_count { kept.has(was.best_link(u32(node))) }
  claim keeps_routes(was, old_ends, now, ends, only_the_cheapest, erased: 0)

  prove every slot in old_ends.slots {
    if slot.is_current() {
      now.keeps_routes(new_ids[slot.node], was, slot.node, only_the_cheapest, 0)
    }
  } by {
    dropping_rivals_keeps_best_route(was, now, kept, new_ids, slot.node)
  }
}

// `kept` has the best link into each node, and just the rivals within the margin that should stay.
spec fn lists_spared(kept: [LinkId], graph: Pool, due: Due, margin: Int) -> Bool {
  lists_best_and(
    link => graph.excess(link) <= margin and due.should_spare(graph, link),
    kept,
    graph,
    graph.link_count,
  )
}

spec fn is_best_or_spared(graph: Pool, due: Due, id: Int) -> Bool {
  link = graph.links().get(id) else return false
  graph.best_link(link.to) == id or due.should_spare(graph, link)
}

// A route that isn't the cheapest has a first rival, and has said the due words by then.
proof fn detours_say_due_words(
  was: Pool,
  now: Pool,
  kept: [LinkId],
  new_ids: [NodeId],
  due: Due,
  route: Route,
) {
  require now.is_compacted(was, kept, new_ids), now.has_route(route)
  require every node in 1..was.node_count { kept.has(was.best_link(u32(node))) }
  require every id in kept { is_best_or_spared(was, due, id) }
  claim route == now.best_route(route.end()) or due.is_said(route.words())

  :step(before, last) = route else return
  detours_say_due_words(was, now, kept, new_ids, due, before)
  prove every at, link in now.links() {
    if link == last {
      route == now.best_route(route.end()) or due.is_said(route.words())
    }
  } by {
    dropping_rivals_keeps_best_route(was, now, kept, new_ids, was.links()[kept[at]].from)
  }
}

proof fn deadline_spares_route(
  was: Pool,
  now: Pool,
  kept: [LinkId],
  new_ids: [NodeId],
  due: Due,
  margin: Int,
  route: Route,
) {
  require now.is_compacted(was, kept, new_ids)
  require every node in 1..was.node_count { kept.has(was.best_link(u32(node))) }
  require every id, link in was.links() {
    if due.should_spare(was, link) and was.excess(link) <= margin { kept.has(u32(id)) }
  }

  require was.has_route(route), was.detour(route) <= margin, due.spares_route(was, route)
  claim was.is_spared(route, kept, new_ids)

  if route is :step(before, link) {
    deadline_spares_route(was, now, kept, new_ids, due, margin, before)
  }
}

proof fn deadline_keeps_spared_routes(
  was: Pool,
  old_ends: Candidates,
  now: Pool,
  ends: Candidates,
  kept: [LinkId],
  new_ids: [NodeId],
  due: Due,
  margin: Int,
) {
  require now.is_compacted(was, kept, new_ids), ends.is_renumbered(old_ends, new_ids)
  require lists_spared(kept, was, due, margin)
  claim keeps_spared_routes(was, old_ends, now, ends, due, margin)
  claim every route: Route {
    if now.has_route(route) {
      route == now.best_route(route.end()) or due.is_said(route.words())
    }
  } by {
    detours_say_due_words(was, now, kept, new_ids, due, route)
  }

  prove every route: Route {
    if was.is_within(route, route.end(), margin) and due.spares_route(was, route) {
      now.offers(route.words(), new_ids[route.end()], was.detour(route))
    }
  } by {
    deadline_spares_route(was, now, kept, new_ids, due, margin, route)
    pool.compaction_keeps_route(was, now, kept, new_ids, route)
  }
}

pub proof fn shared_words_include(
  was: Pool,
  old_ends: Candidates,
  now: Pool,
  ends: Candidates,
  shared: [Word],
  skipped: Size,
  words: [Word],
) {
  require all_go_on_with(was, old_ends, skipped, words), makes_up_no_route(was, old_ends, now, ends)
  require are_the_shared_words(now, ends, shared), skipped <= shared.size
  require shared.size <= now.link_count
  claim words.is_prefix_of(shared[skipped..])

  // All the words might be too many for a List. One more than are shared is enough to show that
  // there can't be that many.
  opening = shared[..skipped] + words[..min(words.size, shared.size - skipped + 1)]
  prove every route: Route {
    if ends.has_route(now, route) { opening.is_prefix_of(route.words()) }
  } by {
    prove words.is_prefix_of(without_first(route.words(), skipped))
  }
}
