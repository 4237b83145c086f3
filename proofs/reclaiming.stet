// Why erasing the aligned words, and freeing the links before them, loses nothing else.

part of collector

spec fn erased_link(link: Link, counts: [WordCount], aligned: Int) -> Link {
  if counts.get(link.from) is some(count) and count.most < aligned {
    Link { ..link, word: none }
  } else {
    link
  }
}

spec fn is_erased(was: Pool, now: Pool, counts: [WordCount], aligned: Int, done: Int) -> Bool {
  now.has_same_shape(was) and every id, link in was.links() {
    now.links()[id] == if id < done { erased_link(link, counts, aligned) } else { link }
  }
}

// What `reclaim` has done by the time that it compacts the pool.
spec data Erasure {
  was: Pool,
  now: Pool,
  counts: List<WordCount>,
  aligned: Size,
  is_live: List<Bool>,
  kept: List<LinkId>,
}

spec fn Erasure.is_valid(self) -> Bool {
  are_counted(@was, @counts, @was.link_count)
    and are_aligned(@was, @counts, @aligned, @was.link_count)
    and is_erased(@was, @now, @counts, @aligned, @was.link_count)
    and lists_links_into(@kept, @was, @is_live, @was.link_count)
    and every node in 0..@was.node_count { @is_live[node] or @counts[node].most <= @aligned }
}

spec fn Erasure.apply(self, route: Route) -> Route {
  claim result.end() == route.end()

  :step(before, link) = route else return :empty
  :step(@apply(before), erased_link(link, @counts, @aligned))
}

proof fn erasing_keeps_route(erasure: Erasure, route: Route) {
  require erasure.is_valid(), erasure.was.has_route(route)
  claim erasure.now.is_within(erasure.apply(route), route.end(), erasure.was.detour(route))
  claim erasure.apply(route).words() == without_first(route.words(), erasure.aligned)
  claim erasure.apply(route).stamps() == without_first(route.stamps(), erasure.aligned)

  if route is :step(before, link) {
    erasing_keeps_route(erasure, before)
    counts_bound_route(erasure.was, erasure.counts, before)
  }
}

proof fn erasing_keeps_best_route(erasure: Erasure, end: NodeId) {
  require erasure.is_valid(), end < erasure.was.node_count
  decreases if end == origin { 0 } else { erasure.was.best_link(end) + 1 }
  claim erasure.now.best_route(end) == erasure.apply(erasure.was.best_route(end))

  if end != origin {
    erasing_keeps_best_route(erasure, erasure.was.links()[erasure.was.best_link(end)].from)
  }
}

proof fn reclaiming_spares_route(erasure: Erasure, now: Pool, new_ids: [NodeId], route: Route) {
  require erasure.is_valid(), now.is_compacted(erasure.now, erasure.kept, new_ids)
  require erasure.was.has_route(route)
  claim erasure.now.is_spared(erasure.apply(route), erasure.kept, new_ids)

  if route is :step(before, link) {
    reclaiming_spares_route(erasure, now, new_ids, before)
    erasing_keeps_route(erasure, route)
    counts_bound_route(erasure.was, erasure.counts, route)
  }
}

proof fn reclaiming_keeps_node(
  erasure: Erasure,
  now: Pool,
  new_ids: [NodeId],
  end: NodeId,
  margin: Int,
) {
  require erasure.is_valid(), now.is_compacted(erasure.now, erasure.kept, new_ids)
  require end < erasure.was.node_count
  claim now.keeps_routes(new_ids[end], erasure.was, end, margin, erasure.aligned)

  was = erasure.was
  prove now.best_route(new_ids[end]).words()
        == without_first(was.best_route(end).words(), erasure.aligned)
      and now.best_route(new_ids[end]).stamps()
        == without_first(was.best_route(end).stamps(), erasure.aligned) by {
    erasing_keeps_best_route(erasure, end)
    pool.compaction_keeps_best_route(erasure.now, now, erasure.kept, new_ids, end)
    reclaiming_keeps_route(erasure, now, new_ids, was.best_route(end))
  }

  prove every route: Route {
    if was.is_within(route, end, margin) {
      now.offers(without_first(route.words(), erasure.aligned), new_ids[end], was.detour(route))
    }
  } by {
    reclaiming_keeps_route(erasure, now, new_ids, route)
  }
}

proof fn reclaiming_keeps_route(erasure: Erasure, now: Pool, new_ids: [NodeId], route: Route) {
  after = erasure.apply(route).renumbered(new_ids)

  require erasure.is_valid(), now.is_compacted(erasure.now, erasure.kept, new_ids)
  require erasure.was.has_route(route)

  claim now.is_within(after, new_ids[route.end()], erasure.was.detour(route))
  claim after.words() == without_first(route.words(), erasure.aligned)
  claim after.stamps() == without_first(route.stamps(), erasure.aligned)

  erasing_keeps_route(erasure, route)
  reclaiming_spares_route(erasure, now, new_ids, route)
  pool.compaction_keeps_route(erasure.now, now, erasure.kept, new_ids, erasure.apply(route))
}

proof fn reclaiming_keeps_routes(
  erasure: Erasure,
  old_ends: Candidates,
  now: Pool,
  ends: Candidates,
  new_ids: [NodeId],
  margin: Int,
) {
  require erasure.is_valid(), now.is_compacted(erasure.now, erasure.kept, new_ids)
  require ends.is_renumbered(old_ends, new_ids), keeps_scores(erasure.was, old_ends, now, ends)
  claim keeps_routes(erasure.was, old_ends, now, ends, margin, erasure.aligned)

  prove every slot in old_ends.slots {
    if slot.is_current() {
      now.keeps_routes(new_ids[slot.node], erasure.was, slot.node, margin, erasure.aligned)
    }
  } by {
    reclaiming_keeps_node(erasure, now, new_ids, slot.node, margin)
  }
}

// Once a route is past the aligned words, all its links are kept.
proof fn reclaiming_keeps_link(
  erasure: Erasure,
  now: Pool,
  new_ids: [NodeId],
  route: Route,
  link: Link,
) {
  require erasure.is_valid(), now.is_compacted(erasure.now, erasure.kept, new_ids)
  require erasure.was.has_route(route), route.has(link)
  require link.to < erasure.was.node_count, erasure.counts[link.to].most > erasure.aligned
  claim erasure.counts[route.end()].most > erasure.aligned
  claim erasure.apply(route)
    .renumbered(new_ids)
    .has(erased_link(link, erasure.counts, erasure.aligned).renumbered(new_ids))

  if route is :step(before, last) {
    if last != link { reclaiming_keeps_link(erasure, now, new_ids, before, link) }
  }
}

proof fn detour_includes_link(graph: Pool, route: Route, link: Link) {
  require graph.has_route(route), route.has(link)
  claim graph.excess(link) <= graph.detour(route)

  if route is :step(before, last) and last != link { detour_includes_link(graph, before, link) }
}

proof fn reclaiming_keeps_links_needed(
  erasure: Erasure,
  old_ends: Candidates,
  now: Pool,
  ends: Candidates,
  new_ids: [NodeId],
  margin: Int,
) {
  require erasure.is_valid(), now.is_compacted(erasure.now, erasure.kept, new_ids)
  require ends.is_renumbered(old_ends, new_ids), old_ends.need_every_link(erasure.was, margin)
  require every node in 0..erasure.was.node_count {
    if erasure.is_live[node] {
      erasure.counts[node].most > erasure.aligned or old_ends.has_node(node)
    }
  }

  claim ends.need_every_link(now, margin)

  prove every at, moved in now.links() { ends.need(now, moved, margin) } by {
    link = erasure.was.links()[erasure.kept[at]]
    prove every route: Route {
      if old_ends.has_route(erasure.was, route)
          and route.has(link)
          and erasure.was.detour(route) <= margin {
        ends.need(now, moved, margin)
      }
    } by {
      if old_ends.has_node(link.to) {
        detour_includes_link(erasure.was, route, link)
        prove ends.has_route(now, :step(now.best_route(moved.from), moved))
      } else {
        reclaiming_keeps_link(erasure, now, new_ids, route, link)
        reclaiming_keeps_route(erasure, now, new_ids, route)
      }
    }
  }
}

// If the routes still shared a word after those that were found, they'd have shared it before.
proof fn reclaiming_leaves_no_word(
  erasure: Erasure,
  old_ends: Candidates,
  now: Pool,
  ends: Candidates,
  new_ids: [NodeId],
  shared: [Word],
) {
  require erasure.is_valid(), now.is_compacted(erasure.now, erasure.kept, new_ids)
  require ends.is_renumbered(old_ends, new_ids), are_the_shared_words(erasure.was, old_ends, shared)
  require erasure.aligned <= shared.size <= erasure.was.link_count
  claim share_at_most(now, ends, shared.size - erasure.aligned)

  left = shared.size - erasure.aligned
  prove every opening: List<Word> {
    if all_begin_with(now, ends, opening) { opening.size <= left }
  } by {
    longer = shared[..erasure.aligned] + opening[..left + 1]
    prove every route: Route {
      if old_ends.has_route(erasure.was, route) { longer.is_prefix_of(route.words()) }
    } by {
      reclaiming_keeps_route(erasure, now, new_ids, route)
    }
  }
}
