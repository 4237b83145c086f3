// Why merging the silences keeps every route, and leaves none to merge.

part of collector

// The last anchor on the cheapest route to a node, which may be that node itself.
spec fn anchor(graph: Pool, is_anchor: [Bool], node: NodeId) -> NodeId {
  decreases if origin < node < graph.node_count { graph.best_link(node) + 1 } else { 0 }
  claim result == node or not graph.is_leaf(result)

  if node == origin or node >= graph.node_count or is_anchor.get(node) != false { return node }
  anchor(graph, is_anchor, graph.links()[graph.best_link(node)].from)
}

spec fn bypassed_link(link: Link, graph: Pool, is_anchor: [Bool]) -> Link {
  Link { ..link, from: anchor(graph, is_anchor, link.from) }
}

spec fn is_bypassed(was: Pool, now: Pool, is_anchor: [Bool], done: Int) -> Bool {
  now.has_same_nodes(was) and every id, link in was.links() {
    now.links()[id] == if id < done { bypassed_link(link, was, is_anchor) } else { link }
  }
}

// Of the first `done` links, one into a node that isn't an anchor is silent, and is that node's
// best.
spec fn only_skips_silence(graph: Pool, is_anchor: [Bool], done: Int) -> Bool {
  done <= graph.link_count
    and graph.node_count <= is_anchor.size
    and is_anchor[origin]
    and every id in 0..done {
      link = graph.links()[id]
      is_anchor[link.to] or (link.word is none and graph.best_link(link.to) == id)
    }
}

// What `merge_silences` has done by the time that it compacts the pool.
spec data Bypass { was: Pool, now: Pool, is_anchor: List<Bool>, kept: List<LinkId> }

spec fn Bypass.is_valid(self) -> Bool {
  only_skips_silence(@was, @is_anchor, @was.link_count)
    and is_bypassed(@was, @now, @is_anchor, @was.link_count)
    and lists_links_into(@kept, @was, @is_anchor, @was.link_count)
}

spec fn Bypass.apply(self, route: Route) -> Route {
  :step(before, link) = route else return :empty
  if @is_anchor.get(link.to) == false { return @apply(before) }
  :step(@apply(before), bypassed_link(link, @was, @is_anchor))
}

proof fn bypassing_keeps_route(bypass: Bypass, route: Route) {
  end = anchor(bypass.was, bypass.is_anchor, route.end())

  require bypass.is_valid(), bypass.was.has_route(route)

  claim bypass.now.is_within(bypass.apply(route), end, bypass.was.detour(route))
  claim bypass.apply(route).words() == route.words(), bypass.apply(route).stamps() == route.stamps()

  if route is :step(before, _) { bypassing_keeps_route(bypass, before) }
}

proof fn bypassing_keeps_best_route(bypass: Bypass, end: NodeId) {
  require bypass.is_valid(), end < bypass.was.node_count
  decreases if end == origin { 0 } else { bypass.was.best_link(end) + 1 }
  claim bypass.now.best_route(anchor(bypass.was, bypass.is_anchor, end))
    == bypass.apply(bypass.was.best_route(end))

  if end != origin {
    bypassing_keeps_best_route(bypass, bypass.was.links()[bypass.was.best_link(end)].from)
  }
}

proof fn merging_spares_route(bypass: Bypass, now: Pool, new_ids: [NodeId], route: Route) {
  require bypass.is_valid(), now.is_compacted(bypass.now, bypass.kept, new_ids)
  require bypass.was.has_route(route)
  claim bypass.now.is_spared(bypass.apply(route), bypass.kept, new_ids)
  claim every link: Link {
    if route.has(link) and bypass.is_anchor.get(link.to) == true {
      bypass.apply(route)
        .renumbered(new_ids)
        .has(bypassed_link(link, bypass.was, bypass.is_anchor).renumbered(new_ids))
    }
  }

  if route is :step(before, _) { merging_spares_route(bypass, now, new_ids, before) }
}

proof fn merging_keeps_route(bypass: Bypass, now: Pool, new_ids: [NodeId], route: Route) {
  after = bypass.apply(route).renumbered(new_ids)

  require bypass.is_valid(), now.is_compacted(bypass.now, bypass.kept, new_ids)
  require bypass.was.has_route(route), bypass.is_anchor[route.end()]

  claim now.is_within(after, new_ids[route.end()], bypass.was.detour(route))
  claim after.words() == route.words(), after.stamps() == route.stamps()

  bypassing_keeps_route(bypass, route)
  merging_spares_route(bypass, now, new_ids, route)
  pool.compaction_keeps_route(bypass.now, now, bypass.kept, new_ids, bypass.apply(route))
}

proof fn merging_keeps_node(
  bypass: Bypass,
  now: Pool,
  new_ids: [NodeId],
  end: NodeId,
  margin: Int,
) {
  require bypass.is_valid(), now.is_compacted(bypass.now, bypass.kept, new_ids)
  require end < bypass.was.node_count, bypass.is_anchor[end]
  claim now.keeps_routes(new_ids[end], bypass.was, end, margin, erased: 0)

  was = bypass.was
  prove now.best_route(new_ids[end]).words() == was.best_route(end).words()
      and now.best_route(new_ids[end]).stamps() == was.best_route(end).stamps() by {
    bypassing_keeps_best_route(bypass, end)
    pool.compaction_keeps_best_route(bypass.now, now, bypass.kept, new_ids, end)
    merging_keeps_route(bypass, now, new_ids, was.best_route(end))
  }

  prove every route: Route {
    if was.is_within(route, end, margin) {
      now.offers(route.words(), new_ids[end], was.detour(route))
    }
  } by {
    merging_keeps_route(bypass, now, new_ids, route)
  }
}

// The bypass has been compacted, and no candidate's node was skipped.
spec fn Bypass.leads_to(
  self,
  old_ends: Candidates,
  now: Pool,
  ends: Candidates,
  new_ids: [NodeId],
) -> Bool {
  @is_valid()
    and now.is_compacted(@now, @kept, new_ids)
    and ends.is_renumbered(old_ends, new_ids)
    and old_ends.fit(@was)
    and ends.fit(now)
    and every slot in old_ends.slots {
      if slot.is_current() { @is_anchor[slot.node] }
    }
}

proof fn merging_keeps_routes(
  bypass: Bypass,
  old_ends: Candidates,
  now: Pool,
  ends: Candidates,
  new_ids: [NodeId],
  margin: Int,
) {
  require bypass.leads_to(old_ends, now, ends, new_ids)
  claim keeps_routes(bypass.was, old_ends, now, ends, margin, erased: 0)

  prove every slot in old_ends.slots {
    if slot.is_current() {
      now.keeps_routes(new_ids[slot.node], bypass.was, slot.node, margin, 0)
    }
  } by {
    merging_keeps_node(bypass, now, new_ids, slot.node, margin)
  }
}

proof fn merging_keeps_links_needed(
  bypass: Bypass,
  old_ends: Candidates,
  now: Pool,
  ends: Candidates,
  new_ids: [NodeId],
  margin: Int,
) {
  require bypass.leads_to(old_ends, now, ends, new_ids)
  require old_ends.need_every_link(bypass.was, margin)
  claim ends.need_every_link(now, margin)

  prove every at, moved in now.links() { ends.need(now, moved, margin) } by {
    link = bypass.was.links()[bypass.kept[at]]
    prove every route: Route {
      if old_ends.has_route(bypass.was, route)
          and route.has(link)
          and bypass.was.detour(route) <= margin {
        ends.need(now, moved, margin)
      }
    } by {
      merging_spares_route(bypass, now, new_ids, route)
      merging_keeps_route(bypass, now, new_ids, route)
    }
  }
}

proof fn merging_shares_no_more(
  bypass: Bypass,
  old_ends: Candidates,
  now: Pool,
  ends: Candidates,
  new_ids: [NodeId],
  size: Int,
) {
  require bypass.leads_to(old_ends, now, ends, new_ids), share_at_most(bypass.was, old_ends, size)
  claim share_at_most(now, ends, size)

  prove every opening: List<Word> {
    if all_begin_with(now, ends, opening) { all_begin_with(bypass.was, old_ends, opening) }
  } by {
    prove every route: Route {
      if old_ends.has_route(bypass.was, route) { opening.is_prefix_of(route.words()) }
    } by {
      merging_keeps_route(bypass, now, new_ids, route)
    }
  }
}

// The first link of the chain that a link is in.
spec fn Bypass.chain_start(self, id: Int) -> Int {
  decreases max(id, 0)

  link = @was.links().get(id) else return id
  if link.from == origin or @is_anchor.get(link.from) != false { return id }
  @chain_start(@was.best_link(link.from))
}

// A link is left for the chain that begins with this one, and leaves the node that the chain did.
spec fn Bypass.keeps_chain(self, now: Pool, new_ids: [NodeId], start: Int, from: NodeId) -> Bool {
  any at, id in @kept {
    @chain_start(id) == start and now.links().get(at)?.from == new_ids.get(from)
  }
}

proof fn chain_has_last_link(
  bypass: Bypass,
  old_ends: Candidates,
  now: Pool,
  ends: Candidates,
  new_ids: [NodeId],
  id: Int,
) {
  was = bypass.was
  link = was.links()[id]

  require bypass.leads_to(old_ends, now, ends, new_ids), is_pruned(was, old_ends)
  require 0 <= id < was.link_count
  decreases was.link_count - id

  claim bypass.keeps_chain(
    now,
    new_ids,
    bypass.chain_start(id),
    anchor(was, bypass.is_anchor, link.from),
  )

  if bypass.is_anchor[link.to] { return }
  prove every next in id + 1..was.link_count {
    if was.links()[next].from == link.to {
      bypass.keeps_chain(
        now,
        new_ids,
        bypass.chain_start(id),
        anchor(was, bypass.is_anchor, link.from),
      )
    }
  } by {
    chain_has_last_link(bypass, old_ends, now, ends, new_ids, next)
  }
}

proof fn merging_keeps_word_or_fork(
  bypass: Bypass,
  old_ends: Candidates,
  now: Pool,
  ends: Candidates,
  new_ids: [NodeId],
  node: NodeId,
) {
  was = bypass.was

  require bypass.leads_to(old_ends, now, ends, new_ids), is_pruned(was, old_ends)
  require node < was.node_count, bypass.is_anchor[node], was.has_word_or_fork_at(node)

  claim now.has_word_or_fork_at(new_ids[node])

  prove every j, link in was.links() {
    every i in 0..j {
      if was.links()[i].to == link.to == node { now.has_word_or_fork_at(new_ids[node]) }
    }
  } by {
    prove bypass.kept.has(u32(i)) and bypass.kept.has(u32(j))
  }

  // Two links out of the node begin two chains, so they end with different links.
  prove every j, link in was.links() {
    every i in 0..j {
      if was.links()[i].from == link.from == node { now.has_word_or_fork_at(new_ids[node]) }
    }
  } by {
    chain_has_last_link(bypass, old_ends, now, ends, new_ids, i)
    chain_has_last_link(bypass, old_ends, now, ends, new_ids, j)
  }
}

proof fn merging_leaves_no_chain(
  bypass: Bypass,
  old_ends: Candidates,
  now: Pool,
  ends: Candidates,
  new_ids: [NodeId],
) {
  require bypass.leads_to(old_ends, now, ends, new_ids), is_pruned(bypass.was, old_ends)
  require every node in 1..bypass.was.node_count {
    if bypass.is_anchor[node] {
      old_ends.has_node(node) or bypass.was.has_word_or_fork_at(node)
    }
  }

  claim ends.have_merged_silences(now)

  prove every moved in 1..now.node_count {
    ends.has_node(moved) or now.has_word_or_fork_at(moved)
  } by {
    node = bypass.was.links()[bypass.kept[now.best_link(u32(moved))]].to
    if not old_ends.has_node(node) {
      merging_keeps_word_or_fork(bypass, old_ends, now, ends, new_ids, node)
    }
  }
}

// What one step keeps is still there after another that erases no word.
pub proof fn routes_stay_kept(
  first: Pool,
  first_ends: Candidates,
  middle: Pool,
  middle_ends: Candidates,
  last: Pool,
  last_ends: Candidates,
  margin: Int,
  erased: Size,
) {
  require keeps_routes(first, first_ends, middle, middle_ends, margin, erased)
  require keeps_routes(middle, middle_ends, last, last_ends, margin, erased: 0)
  claim keeps_routes(first, first_ends, last, last_ends, margin, erased)

  prove every index, slot in last_ends.slots {
    if slot.is_current() {
      last.keeps_routes(slot.node, first, first_ends.slots[index].node, margin, erased)
    }
  } by {
    (start, between) = (first_ends.slots[index].node, middle_ends.slots[index].node)
    prove every route: Route {
      if first.is_within(route, start, margin) {
        last.offers(without_first(route.words(), erased), slot.node, first.detour(route))
      }
    } by {
      (words, detour) = (without_first(route.words(), erased), first.detour(route))
      pool.offer_is_kept(middle, between, last, slot.node, margin, 0, words, detour)
    }
  }
}
