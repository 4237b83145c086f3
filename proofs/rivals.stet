// Why every route says the due words once the overdue rivals are gone, and so a sweep releases
// them. And why the later rivals that say them stay.

part of collector

spec fn is_best_or_spared(graph: Pool, due: Due, id: Int) -> Bool {
  link = graph.links().get(id) else return false
  graph.best_link(link.to) == id or due.should_spare(graph, link)
}

// A route that isn't the cheapest has a first rival, and has said the due words by then.
proof fn detours_say_due_words(
  was: Pool,
  now: Pool,
  kept: [LinkId],
  new_ids: [NodeId],
  due: Due,
  route: Route,
) {
  require now.is_compacted(was, kept, new_ids), now.has_route(route)
  require every node in 1..was.node_count { kept.has(was.best_link(u32(node))) }
  require every id in kept { is_best_or_spared(was, due, id) }
  claim route == now.best_route(route.end()) or due.is_said(route.words())

  :step(before, last) = route else return
  detours_say_due_words(was, now, kept, new_ids, due, before)
  prove every at, link in now.links() {
    if link == last {
      route == now.best_route(route.end()) or due.is_said(route.words())
    }
  } by {
    settling_keeps_best_route(was, now, kept, new_ids, was.links()[kept[at]].from)
  }
}

proof fn deadline_spares_route(
  was: Pool,
  now: Pool,
  kept: [LinkId],
  new_ids: [NodeId],
  due: Due,
  margin: Int,
  route: Route,
) {
  require now.is_compacted(was, kept, new_ids)
  require every node in 1..was.node_count { kept.has(was.best_link(u32(node))) }
  require every id, link in was.links() {
    if due.should_spare(was, link) and was.excess(link) <= margin { kept.has(u32(id)) }
  }

  require was.has_route(route), was.detour(route) <= margin, due.spares_route(was, route)
  claim was.is_spared(route, kept, new_ids)

  if route is :step(before, link) {
    deadline_spares_route(was, now, kept, new_ids, due, margin, before)
  }
}

pub proof fn shared_words_include(
  was: Pool,
  old_ends: Candidates,
  now: Pool,
  ends: Candidates,
  shared: [Word],
  skipped: Size,
  words: [Word],
) {
  require all_go_on_with(was, old_ends, skipped, words), makes_up_no_route(was, old_ends, now, ends)
  require are_the_shared_words(now, ends, shared), skipped <= shared.size
  require shared.size <= now.link_count, words.size < 1 << 32
  claim words.is_prefix_of(shared[skipped..])

  opening = shared[..skipped] + words
  prove every route: Route {
    if ends.has_route(now, route) { opening.is_prefix_of(route.words()) }
  } by {
    prove words.is_prefix_of(without_first(route.words(), skipped))
  }
}
