part of pool

pub proof fn links_begin_at_origin(graph: Pool) {
  claim if graph.is_leaf(origin) { graph.link_count == 0 and graph.node_count == 1 }

  if graph.link_count > 0 {
    from = graph.link_slots[0].from
    prove from == origin or graph.link_slots[graph.best_link(from)].to == from
    prove from == origin
  }

  prove graph.node_count == 1 or graph.best_link(1) < graph.link_count
}

pub spec fn Pool.node_ids(self) -> [NodeId] {
  claim result.size == @node_count and every node in 0..@node_count { result[node] == node }

  range_list(0, @node_count).map(node => u32.of(node) else origin)
}

pub proof fn keeping_all_moves_nothing(graph: Pool, kept: [LinkId]) {
  require graph.can_keep(kept), kept.size == graph.link_count
  claim graph.is_compacted(graph, kept, graph.node_ids())

  prove every at in 0..kept.size { kept[at] >= at }
  prove every left in 0..kept.size { kept[kept.size - 1 - left] < kept.size - left }
  prove every at in 0..kept.size { kept[at] == at }
}
