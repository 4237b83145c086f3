// Why few silent links are left once the routes form a tree.

part of candidates

// Each silent link leads to a word, to a candidate, or to a fork that's paid for by another branch.
proof fn silence_is_paid_for(ends: Candidates, graph: Pool, node: Int) {
  links = graph.links()

  require ends.is_merged_tree(graph), 1 <= node < graph.node_count

  claim links.count(link => link.to == node) == 1
  claim links.count(link => link.to == node and link.word is none) + 1
    <= links.count(link => link.from == node and link.word is not none)
      + links.count(link => link.from == node)
      + 2 * ends.slots.count(slot => slot.node == node and slot.is_current())

  best = graph.best_link(u32(node))
  count_differs_at(links, best, link => link.to == node, _ => false)
  count_differs_at(links, best, link => link.to == node and link.word is none, _ => false)
  prove every j, second in links {
    every i in 0..j {
      if links[i].from == second.from == node { links.count(link => link.from == node) >= 2 }
    }
  }

  count_range(links, link => link.from == node)
}

// The items that pass a test, and whose node is before `end`, are those before the last such node
// and those at it.
proof fn count_one_more_node<T: Exact>(
  items: [T],
  node_of: fn(T) -> Int,
  test: fn(T) -> Bool,
  end: Int,
) {
  claim items.count(item => node_of(item) < end and test(item))
    == items.count(item => node_of(item) < end - 1 and test(item))
      + items.count(item => node_of(item) == end - 1 and test(item))
}

// Adds up silence_is_paid_for over the nodes before `end`.
proof fn silences_are_paid_for(ends: Candidates, graph: Pool, end: Int) {
  links = graph.links()

  require ends.is_merged_tree(graph), 1 <= end <= graph.node_count
  decreases end

  claim links.count(link => link.to < end and link.word is none)
      + links.count(link => link.to < end)
      + links.count(link => link.from == pool.origin)
    <= links.count(link => link.from < end and link.word is not none)
      + links.count(link => link.from < end)
      + 2 * ends.slots.count(slot => slot.node < end and slot.is_current())

  if end > 1 {
    silences_are_paid_for(ends, graph, end - 1)
    silence_is_paid_for(ends, graph, end - 1)
    count_one_more_node(links, link => link.to, link => link.word is none, end)
    count_one_more_node(links, link => link.to, _ => true, end)
    count_one_more_node(links, link => link.from, link => link.word is not none, end)
    count_one_more_node(links, link => link.from, _ => true, end)
    count_one_more_node(ends.slots, slot => slot.node, slot => slot.is_current(), end)
  }
}

pub proof fn tree_has_few_silences(ends: Candidates, graph: Pool) {
  links = graph.links()

  require ends.is_merged_tree(graph), ends.count() >= 1

  claim links.count(link => link.word is none)
    < links.count(link => link.word is not none) + 2 * ends.count()

  silences_are_paid_for(ends, graph, graph.node_count)
  pool.links_begin_at_origin(graph)
}

// No routes rejoin, each branch ends at a candidate, and the silences are merged.
pub spec fn Candidates.is_merged_tree(self, graph: Pool) -> Bool {
  @fit(graph)
    and graph.has_no_rivals()
    and @have_merged_silences(graph)
    and every link in graph.links() { @has_node(link.to) or not graph.is_leaf(link.to) }
}
