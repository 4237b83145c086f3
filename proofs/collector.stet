part of collector

spec fn slack_of(link: Link, graph: Pool, node_slack: [Slack]) -> Int {
  (node_slack.get(link.to) else 0) + graph.excess(link)
}

// Of the links from `first` on, `kept` has just those whose slack is within the margin, and no node
// has more slack than a link that leaves it.
spec fn lists_within_margin(
  kept: [LinkId],
  graph: Pool,
  node_slack: [Slack],
  margin: Int,
  first: Int,
) -> Bool {
  0 <= first
    and graph.node_count <= node_slack.size
    and is_rising(kept)
    and (every id in kept {
      first <= id < graph.link_count and slack_of(graph.links()[id], graph, node_slack) <= margin
    })
    and every id in first..graph.link_count {
      link = graph.links()[id]
      slack = slack_of(link, graph, node_slack)
      node_slack[link.from] <= slack and (slack > margin or kept.has(u32(id)))
    }
}

proof fn still_fit(
  was: Pool,
  old_ends: Candidates,
  now: Pool,
  ends: Candidates,
  kept: [LinkId],
  new_ids: [NodeId],
) {
  require old_ends.fit(was),
    now.is_compacted(was, kept, new_ids),
    ends.is_renumbered(old_ends, new_ids)
  require every slot in old_ends.slots {
    if slot.is_current() and slot.node != origin { kept.has(was.best_link(slot.node)) }
  }

  claim ends.fit(now)

  pool.links_begin_at_origin(was)
  prove every slot in old_ends.slots {
    if slot.is_current() and slot.node != origin { new_ids[slot.node] != origin }
  }
}
