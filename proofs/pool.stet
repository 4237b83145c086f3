part of pool

pub proof fn links_begin_at_origin(graph: Pool) {
  claim if graph.is_leaf(origin) { graph.link_count == 0 and graph.node_count == 1 }

  if graph.link_count > 0 {
    from = graph.link_slots[0].from
    prove from == origin or graph.link_slots[graph.best_link(from)].to == from
    prove from == origin
  }

  prove graph.node_count == 1 or graph.best_link(1) < graph.link_count
}

pub spec fn Pool.node_ids(self) -> [NodeId] {
  claim result.size == @node_count and every node in 0..@node_count { result[node] == node }

  range_list(0, @node_count).map(node => u32.of(node) else origin)
}

pub proof fn keeping_all_moves_nothing(graph: Pool, kept: [LinkId]) {
  require graph.can_keep(kept), kept.size == graph.link_count
  claim graph.is_compacted(graph, kept, graph.node_ids())

  prove every at in 0..kept.size { kept[at] >= at }
  prove every left in 0..kept.size { kept[kept.size - 1 - left] < kept.size - left }
  prove every at in 0..kept.size { kept[at] == at }
}

// The pool has only gained links into one node, which no link left.
spec fn grew_at(was: Pool, now: Pool, leaf: NodeId) -> Bool {
  was.is_leaf(leaf)
    and was.link_count <= now.link_count
    and was.node_count <= now.node_count
    and (every id in 0..was.link_count { now.link_slots[id] == was.link_slots[id] })
    and every node in 0..was.node_count {
      node == leaf or now.node_slots[node] == was.node_slots[node]
    }
}

proof fn growth_keeps_best_route(was: Pool, now: Pool, leaf: NodeId, node: NodeId) {
  require grew_at(was, now, leaf), node < was.node_count, node != leaf
  decreases if node == origin { 0 } else { was.best_link(node) + 1 }
  claim now.best_route(node) == was.best_route(node)

  if node != origin {
    growth_keeps_best_route(was, now, leaf, was.link_slots[was.best_link(node)].from)
  }
}

proof fn growth_keeps_best_routes(was: Pool, now: Pool, leaf: NodeId) {
  require grew_at(was, now, leaf)
  claim every node: NodeId {
    if node < was.node_count and node != leaf { now.best_route(node) == was.best_route(node) }
  } by {
    growth_keeps_best_route(was, now, leaf, node)
  }
}
