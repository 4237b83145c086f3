// Frees the links that have no route within the margin.

part of collector

// The slack of a link or a node is how much worse the best route through it is than the best route
// to the same candidate, for the candidate where that gap is smallest. Every slack beyond the
// margin is stored as margin + 1.
type Slack = Int where 0 <= it <= max_score + 1

// Frees the links whose slack is beyond the margin, in one pass backward from the candidates. Each
// candidate's slack is 0, so one that's far behind the others keeps its routes too.
pub fn Collector.prune(edit self, edit graph: Pool, edit ends: Candidates, margin: Margin) {
  proved require ends.fit(graph)
  claim keeps_routes(old graph, old ends, graph, ends, margin, erased: 0)
  claim every link in graph.links() { graph.excess(link) <= margin }
  claim ends.need_every_link(graph, margin)
  claim if (old graph).has_no_rivals() { graph.has_no_rivals() }
  claim if ends.count() >= 1 { is_pruned(graph, ends) }
  claim makes_up_no_route(old graph, old ends, graph, ends)
  claim graph.has_no_later_stamp(old graph)

  first_kept = @list_within_margin(graph, ends, margin)
  spec kept = @kept[first_kept..graph.link_count]
  new_ids = @keep_only(first_kept, graph.link_count, edit graph, edit ends)
  prove every slot in (old ends).slots {
    if slot.is_current() {
      graph.keeps_routes(new_ids[slot.node], old graph, slot.node, margin, 0)
    }
  } by {
    pruning_keeps_routes(old graph, graph, kept, new_ids, @node_slack, margin, slot.node)
  }

  prove every at, link in graph.links() { ends.need(graph, link, margin) } by {
    kept_link_is_needed(old graph, old ends, graph, ends, kept, new_ids, @node_slack, margin, at)
  }

  proof pruning_makes_up_no_route(
    old graph,
    old ends,
    graph,
    ends,
    kept,
    new_ids,
    @node_slack,
    margin,
  )
  proof needed_links_lead_on(graph, ends, margin)
}

// Lists the links to keep in kept[result..graph.link_count].
fn Collector.list_within_margin(edit self, graph: Pool, ends: Candidates, margin: Margin) -> Int {
  claim 0 <= result <= graph.link_count <= @kept.size
  claim lists_within_margin(@kept[result..graph.link_count], graph, @node_slack, margin, 0)
  claim is_slack_earned(graph, ends, @node_slack, margin, 0)
  claim every slot in ends.slots {
    if slot.is_current() { slot.node < @node_slack.size and @node_slack[slot.node] == 0 }
  }

  edit node_slack = @node_slack[..graph.node_count]
  node_slack.fill(margin + 1)
  ends.each_node(node => { node_slack[node] = 0 })

  var first_kept: Int = graph.link_count
  for id, link in reverse graph.links() {
    // Each node's slack is the least over the links done so far, unless it's a candidate's.
    invariant is_slack_earned(graph, ends, node_slack, margin, id)
    invariant id == graph.link_count or graph.link_count <= @kept.size
    invariant if graph.link_count <= @kept.size {
      lists_within_margin(@kept[first_kept..graph.link_count], graph, node_slack, margin, id)
    }

    slack = node_slack[link.to] + (link.score - graph.score(link.to))
    node_slack[link.from] = min(node_slack[link.from], slack)
    prepend_if(slack <= margin, id, edit @kept, edit first_kept)
  }

  first_kept
}

// Each route to a candidate says what some route to it did before, and is no cheaper.
pub spec fn makes_up_no_route(
  was: Pool,
  old_ends: Candidates,
  now: Pool,
  ends: Candidates,
) -> Bool {
  ends.are_same_as(old_ends) and every index, slot in ends.slots {
    every route: Route {
      if slot.is_current() and now.has_route(route) and route.end() == slot.node {
        was.offers(route.words(), old_ends.slots[index].node, now.detour(route))
      }
    }
  }
}
