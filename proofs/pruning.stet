// Why a link's slack is within the margin just if some route through it is.

part of collector

spec fn slack_of(link: Link, graph: Pool, node_slack: [Slack]) -> Int {
  (node_slack.get(link.to) else 0) + graph.excess(link)
}

// Of the links from `first` on, `kept` has just those whose slack is within the margin, and no node
// has more slack than a link that leaves it.
spec fn lists_within_margin(
  kept: [LinkId],
  graph: Pool,
  node_slack: [Slack],
  margin: Int,
  first: Int,
) -> Bool {
  0 <= first
    and graph.node_count <= node_slack.size
    and is_rising(kept)
    and (every id in kept {
      first <= id < graph.link_count and slack_of(graph.links()[id], graph, node_slack) <= margin
    })
    and every id in first..graph.link_count {
      link = graph.links()[id]
      slack = slack_of(link, graph, node_slack)
      node_slack[link.from] <= slack and (slack > margin or kept.has(u32(id)))
    }
}

proof fn still_fit(
  was: Pool,
  old_ends: Candidates,
  now: Pool,
  ends: Candidates,
  kept: [LinkId],
  new_ids: [NodeId],
) {
  require old_ends.fit(was),
    now.is_compacted(was, kept, new_ids),
    ends.is_renumbered(old_ends, new_ids)
  require every slot in old_ends.slots {
    if slot.is_current() and slot.node != origin { kept.has(was.best_link(slot.node)) }
  }

  claim ends.fit(now)

  pool.links_begin_at_origin(was)
}

proof fn pruning_spares_route(
  was: Pool,
  now: Pool,
  kept: [LinkId],
  new_ids: [NodeId],
  node_slack: [Slack],
  margin: Int,
  route: Route,
) {
  require now.is_compacted(was, kept, new_ids),
    lists_within_margin(kept, was, node_slack, margin, 0)
  require was.has_route(route), was.detour(route) + node_slack[route.end()] <= margin
  claim was.is_spared(route, kept, new_ids)
  claim every link: Link {
    if route.has(link) { route.renumbered(new_ids).has(link.renumbered(new_ids)) }
  }

  if route is :step(before, link) {
    pruning_spares_route(was, now, kept, new_ids, node_slack, margin, before)
  }
}

proof fn pruning_keeps_routes(
  was: Pool,
  now: Pool,
  kept: [LinkId],
  new_ids: [NodeId],
  node_slack: [Slack],
  margin: Margin,
  end: NodeId,
) {
  require now.is_compacted(was, kept, new_ids),
    lists_within_margin(kept, was, node_slack, margin, 0)
  require end < was.node_count, node_slack[end] == 0
  claim now.keeps_routes(new_ids[end], was, end, margin, erased: 0)

  prove every route: Route {
    if was.is_within(route, end, margin) { was.is_spared(route, kept, new_ids) }
  } by {
    pruning_spares_route(was, now, kept, new_ids, node_slack, margin, route)
  }

  pool.compaction_keeps_routes(was, now, kept, new_ids, end, margin)
}

// A node's slack is only within the margin if it's a candidate's, or came from a link out of it.
spec fn is_slack_earned(
  graph: Pool,
  ends: Candidates,
  node_slack: [Slack],
  margin: Int,
  first: Int,
) -> Bool {
  0 <= first and graph.node_count <= node_slack.size and every node in 0..graph.node_count {
    node_slack[node] > margin or ends.has_node(node) or any id in first..graph.link_count {
      graph.links()[id].from == node
        and slack_of(graph.links()[id], graph, node_slack) <= node_slack[node]
    }
  }
}

// A route whose last link is `last`, and that has slack to spare, goes on to a candidate.
proof fn route_goes_on(
  graph: Pool,
  ends: Candidates,
  node_slack: [Slack],
  margin: Int,
  link: Link,
  route: Route,
  last: Int,
) {
  require is_slack_earned(graph, ends, node_slack, margin, 0)
  require 0 <= last < graph.link_count, route.end() == graph.links()[last].to
  require graph.has_route(route),
    route.has(link),
    graph.detour(route) + node_slack[route.end()] <= margin
  decreases graph.link_count - last
  claim ends.need(graph, link, margin)

  prove every id in last + 1..graph.link_count {
    if graph.links()[id].from == route.end()
        and slack_of(graph.links()[id], graph, node_slack) <= node_slack[route.end()] {
      ends.need(graph, link, margin)
    }
  } by {
    route_goes_on(graph, ends, node_slack, margin, link, :step(route, graph.links()[id]), id)
  }
}

proof fn kept_link_is_needed(
  was: Pool,
  old_ends: Candidates,
  now: Pool,
  ends: Candidates,
  kept: [LinkId],
  new_ids: [NodeId],
  node_slack: [Slack],
  margin: Int,
  at: Int,
) {
  require now.is_compacted(was, kept, new_ids), ends.is_renumbered(old_ends, new_ids)
  require lists_within_margin(kept, was, node_slack, margin, 0), 0 <= at < now.link_count
  require is_slack_earned(was, old_ends, node_slack, margin, 0)
  require every node in 0..was.node_count {
    if old_ends.has_node(node) { node_slack[node] == 0 }
  }

  claim ends.need(now, now.links()[at], margin)

  link = was.links()[kept[at]]
  route_goes_on(
    was,
    old_ends,
    node_slack,
    margin,
    link,
    :step(was.best_route(link.from), link),
    kept[at],
  )
  prove every route: Route {
    if old_ends.has_route(was, route) and route.has(link) and was.detour(route) <= margin {
      ends.need(now, link.renumbered(new_ids), margin)
    }
  } by {
    pruning_spares_route(was, now, kept, new_ids, node_slack, margin, route)
    pool.compaction_keeps_route(was, now, kept, new_ids, route)
  }
}

proof fn pruning_makes_up_no_route(
  was: Pool,
  old_ends: Candidates,
  now: Pool,
  ends: Candidates,
  kept: [LinkId],
  new_ids: [NodeId],
  node_slack: [Slack],
  margin: Int,
) {
  require now.is_compacted(was, kept, new_ids), ends.is_renumbered(old_ends, new_ids)
  require lists_within_margin(kept, was, node_slack, margin, 0), old_ends.fit(was), margin >= 0
  require every slot in old_ends.slots {
    if slot.is_current() { node_slack[slot.node] == 0 }
  }

  claim makes_up_no_route(was, old_ends, now, ends)

  prove every node in 1..was.node_count {
    if node_slack[node] <= margin { new_ids[node] != origin }
  }

  prove every index, slot in ends.slots {
    every route: Route {
      if slot.is_current() and now.has_route(route) and route.end() == slot.node {
        was.offers(route.words(), old_ends.slots[index].node, now.detour(route))
      }
    }
  } by {
    pool.compaction_makes_up_no_route(was, now, kept, new_ids, old_ends.slots[index].node, route)
  }
}
