// What happens to routes when the pool gains a link or is compacted.

part of pool

pub proof fn links_begin_at_origin(graph: Pool) {
  claim if graph.is_leaf(origin) { graph.link_count == 0 and graph.node_count == 1 }

  if graph.link_count > 0 {
    from = graph.link_slots[0].from
    prove from == origin or graph.link_slots[graph.best_link(from)].to == from
  }
}

pub spec fn Pool.node_ids(self) -> [NodeId] {
  claim result.size == @node_count and every node in 0..@node_count { result[node] == node }

  range_list(0, @node_count).map(node => u32.of(node) else origin)
}

pub proof fn keeping_all_moves_nothing(graph: Pool, kept: [LinkId]) {
  require graph.can_keep(kept), kept.size == graph.link_count
  claim graph.is_compacted(graph, kept, graph.node_ids())

  prove every at in 0..kept.size { kept[at] >= at }
  prove every left in 0..kept.size { kept[kept.size - 1 - left] < kept.size - left }
}

// The pool has only gained links into one node, which no link left.
spec fn grew_at(was: Pool, now: Pool, leaf: NodeId) -> Bool {
  was.is_leaf(leaf)
    and was.link_count <= now.link_count
    and was.node_count <= now.node_count
    and (every id in 0..was.link_count { now.link_slots[id] == was.link_slots[id] })
    and every node in 0..was.node_count {
      node == leaf or now.node_slots[node] == was.node_slots[node]
    }
}

proof fn growth_keeps_best_route(was: Pool, now: Pool, leaf: NodeId, node: NodeId) {
  require grew_at(was, now, leaf), node < was.node_count, node != leaf
  decreases if node == origin { 0 } else { was.best_link(node) + 1 }
  claim now.best_route(node) == was.best_route(node)

  if node != origin {
    growth_keeps_best_route(was, now, leaf, was.link_slots[was.best_link(node)].from)
  }
}

proof fn growth_keeps_best_routes(was: Pool, now: Pool, leaf: NodeId) {
  require grew_at(was, now, leaf)
  claim every node: NodeId {
    if node < was.node_count and node != leaf { now.best_route(node) == was.best_route(node) }
  } by {
    growth_keeps_best_route(was, now, leaf, node)
  }
}

pub spec fn Link.renumbered(self, new_ids: [NodeId]) -> Link {
  Link { ..self, from: new_ids.get(@from) else origin, to: new_ids.get(@to) else origin }
}

// What's left of a route after a compaction.
pub spec fn Route.renumbered(self, new_ids: [NodeId]) -> Route {
  claim if new_ids.first() == origin and @end() < new_ids.size { result.end() == new_ids[@end()] }

  :step(before, link) = self else return :empty
  moved = link.renumbered(new_ids)
  if moved.to == origin { :empty } else { :step(before.renumbered(new_ids), moved) }
}

// Each of the route's links is kept, apart from an opening that has no words.
pub spec fn Pool.is_spared(self, route: Route, kept: [LinkId], new_ids: [NodeId]) -> Bool {
  :step(before, link) = route else return true
  if new_ids.get(link.to) == origin { return route.words().is_empty() }
  @is_spared(before, kept, new_ids)
    and any id in kept { id < @link_count and @link_slots[id] == link }
}

pub proof fn compaction_keeps_route(
  was: Pool,
  now: Pool,
  kept: [LinkId],
  new_ids: [NodeId],
  route: Route,
) {
  require now.is_compacted(was, kept, new_ids), was.has_route(route)
  require was.is_spared(route, kept, new_ids)
  claim now.is_within(route.renumbered(new_ids), new_ids[route.end()], was.detour(route))
  claim route.renumbered(new_ids).words() == route.words()
  claim route.renumbered(new_ids).stamps() == route.stamps()

  if route is :step(before, link) and new_ids[link.to] != origin {
    compaction_keeps_route(was, now, kept, new_ids, before)
  }
}

pub proof fn compaction_keeps_best_route(
  was: Pool,
  now: Pool,
  kept: [LinkId],
  new_ids: [NodeId],
  end: NodeId,
) {
  require now.is_compacted(was, kept, new_ids), end < was.node_count
  decreases if end == origin { 0 } else { was.best_link(end) + 1 }
  claim now.best_route(new_ids[end]) == was.best_route(end).renumbered(new_ids)

  if end != origin {
    compaction_keeps_best_route(was, now, kept, new_ids, was.link_slots[was.best_link(end)].from)
  }
}

pub proof fn compaction_keeps_routes(
  was: Pool,
  now: Pool,
  kept: [LinkId],
  new_ids: [NodeId],
  end: NodeId,
  margin: Int,
) {
  require now.is_compacted(was, kept, new_ids), end < was.node_count, margin >= 0
  require every route: Route {
    if was.is_within(route, end, margin) { was.is_spared(route, kept, new_ids) }
  }

  claim now.keeps_routes(new_ids[end], was, end, margin, erased: 0)

  compaction_keeps_best_route(was, now, kept, new_ids, end)
  compaction_keeps_route(was, now, kept, new_ids, was.best_route(end))
  prove every route: Route {
    if was.is_within(route, end, margin) {
      now.offers(route.words(), new_ids[end], was.detour(route))
    }
  } by {
    compaction_keeps_route(was, now, kept, new_ids, route)
  }
}

pub proof fn offer_is_kept(
  was: Pool,
  old_end: NodeId,
  now: Pool,
  end: NodeId,
  margin: Int,
  erased: Size,
  words: [Word],
  detour: Int,
) {
  require now.keeps_routes(end, was, old_end, margin, erased)
  require was.offers(words, old_end, detour), detour <= margin
  claim now.offers(without_first(words, erased), end, detour)
}

pub proof fn only_route_is_best(graph: Pool, route: Route) {
  require graph.has_no_rivals(), graph.has_route(route)
  claim route == graph.best_route(route.end())

  if route is :step(before, _) { only_route_is_best(graph, before) }
}

pub proof fn wordless_route_is_silent(route: Route, link: Link) {
  require route.words().is_empty(), route.has(link)
  claim link.word is none

  if route is :step(before, last) and last != link { wordless_route_is_silent(before, link) }
}

// If each link that's kept can still be reached, every route that's left was there before.
pub proof fn compaction_makes_up_no_route(
  was: Pool,
  now: Pool,
  kept: [LinkId],
  new_ids: [NodeId],
  end: NodeId,
  route: Route,
) {
  require now.is_compacted(was, kept, new_ids), now.has_route(route)
  require every id in kept {
    from = was.link_slots[id].from
    from == origin or new_ids[from] != origin
  }

  require end < was.node_count, new_ids[end] == route.end(), end == origin or new_ids[end] != origin
  claim was.offers(route.words(), end, now.detour(route))

  :step(before, last) = route else {
    prove was.is_within(:empty, end, 0)
    return
  }

  prove every at, moved in now.links() {
    if moved == last { was.offers(route.words(), end, now.detour(route)) }
  } by {
    link = was.link_slots[kept[at]]
    compaction_makes_up_no_route(was, now, kept, new_ids, link.from, before)
    prove every earlier: Route {
      if was.is_within(earlier, link.from, now.detour(before))
          and earlier.words() == before.words() {
        was.offers(route.words(), end, now.detour(route))
      }
    } by {
      prove was.is_within(:step(earlier, link), end, now.detour(route))
    }
  }
}
