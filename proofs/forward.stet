// Why the forward pass misses no shared word, and why those that it calls aligned are shared.

part of agreement

pub proof fn counts_bound_route(graph: Pool, counts: [WordCount], route: Route) {
  require are_counted(graph, counts, graph.link_count), graph.has_route(route)
  claim counts[route.end()].fewest <= route.words().size <= counts[route.end()].most

  if route is :step(before, _) { counts_bound_route(graph, counts, before) }
}

spec fn leads_on(graph: Pool, ends: Candidates, link: Link) -> Bool {
  opaque

  ends.has_node(link.to) or not graph.is_leaf(link.to)
}

proof fn route_leaves_each_node(graph: Pool, route: Route, link: Link) {
  require graph.has_route(route), route.has(link)
  claim link.to == route.end() or not graph.is_leaf(link.to)

  if route is :step(before, last) and last != link { route_leaves_each_node(graph, before, link) }
}

pub proof fn needed_links_lead_on(graph: Pool, ends: Candidates, margin: Int) {
  require ends.need_every_link(graph, margin)
  claim every link in graph.links() { leads_on(graph, ends, link) } by {
    prove every route: Route {
      if ends.has_route(graph, route) and route.has(link) { leads_on(graph, ends, link) }
    } by {
      route_leaves_each_node(graph, route, link)
    }
  }
}

// One of these begins with the other.
spec fn are_compatible(a: [Word], b: [Word]) -> Bool {
  every at in 0..min(a.size, b.size) { a[at] == b[at] }
}

// A route whose last link is `last` goes on to a candidate, so it can't contradict a shared word.
proof fn route_fits_opening(
  graph: Pool,
  ends: Candidates,
  opening: [Word],
  route: Route,
  last: Int,
) {
  require is_pruned(graph, ends), all_begin_with(graph, ends, opening), graph.has_route(route)
  require 0 <= last < graph.link_count, route.end() == graph.links()[last].to
  decreases graph.link_count - last
  claim are_compatible(route.words(), opening)

  prove every id in last + 1..graph.link_count {
    if graph.links()[id].from == route.end() { are_compatible(route.words(), opening) }
  } by {
    route_fits_opening(graph, ends, opening, :step(route, graph.links()[id]), id)
  }
}

// Each node that one of the first `done` links leads to got its `fewest` from such a link.
spec fn is_fewest_earned(graph: Pool, counts: [WordCount], done: Int) -> Bool {
  done <= graph.link_count
    and graph.node_count <= counts.size
    and (every id in 0..done { counts[graph.links()[id].to].fewest <= done })
    and every node in 1..graph.node_count {
      counts[node].fewest == unbounded or any id in 0..done {
        link = graph.links()[id]
        link.to == node
          and counts[node].fewest == counts[link.from].fewest + as_words(link.word).size
      }
    }
}

proof fn shortest_route_exists(graph: Pool, counts: [WordCount], node: NodeId, end: Int) {
  require is_fewest_earned(graph, counts, graph.link_count), counts[origin].fewest == 0
  require node < graph.node_count, 0 <= end <= graph.link_count
  require every id in end..graph.link_count { graph.links()[id].to != node }
  decreases end
  claim has_route_of_size(graph, node, counts[node].fewest)

  if node == origin {
    prove graph.has_route(:empty)
    return
  }

  prove every id in 0..end {
    link = graph.links()[id]
    if link.to == node {
      has_route_of_size(graph, node, counts[link.from].fewest + as_words(link.word).size)
    }
  } by {
    shortest_route_exists(graph, counts, graph.links()[id].from, id)
    link_lengthens_route(graph, id, counts[graph.links()[id].from].fewest)
  }
}

spec fn has_route_of_size(graph: Pool, node: NodeId, size: Int) -> Bool {
  any route: Route {
    graph.has_route(route) and route.end() == node and route.words().size == size
  }
}

proof fn link_lengthens_route(graph: Pool, id: Int, size: Int) {
  link = graph.links()[id]

  require 0 <= id < graph.link_count, has_route_of_size(graph, link.from, size)

  claim has_route_of_size(graph, link.to, size + as_words(link.word).size)

  prove every route: Route {
    if graph.has_route(route) and route.end() == link.from and route.words().size == size {
      has_route_of_size(graph, link.to, size + as_words(link.word).size)
    }
  } by {
    prove graph.has_route(:step(route, link))
  }
}

proof fn link_fits_opening(
  graph: Pool,
  ends: Candidates,
  counts: [WordCount],
  opening: [Word],
  id: Int,
) {
  link = graph.links()[id]
  at = counts[link.from].fewest

  require is_pruned(graph, ends), all_begin_with(graph, ends, opening), 0 <= id < graph.link_count
  require is_fewest_earned(graph, counts, graph.link_count), counts[origin].fewest == 0

  claim if link.word is some(word) and at < opening.size { word == opening[at] }

  if link.word is none or at >= opening.size { return }
  shortest_route_exists(graph, counts, link.from, id)
  prove every route: Route {
    if graph.has_route(route) and route.end() == link.from and route.words().size == at {
      link.word == opening[at]
    }
  } by {
    route_fits_opening(graph, ends, opening, :step(route, link), id)
  }
}

// Each of the words that were seen is on a link, at the link's first position. The first `done`
// links agree with them before `shared`, and one of them disagrees there.
spec fn are_compared(
  graph: Pool,
  counts: [WordCount],
  seen: [Word],
  shared: Int,
  done: Int,
) -> Bool {
  links = graph.links()
  done <= links.size
    and graph.node_count <= counts.size
    and (every at in 0..seen.size {
      any id in 0..done {
        counts[links[id].from].fewest == at and links[id].word == seen[at]
      }
    })
    and (every id in 0..done {
      at = counts[links[id].from].fewest
      if links[id].word is some(word) and at < shared { at < seen.size and word == seen[at] }
    })
    and (shared == unbounded
      or (0 <= shared < seen.size and any id in 0..done {
        counts[links[id].from].fewest == shared
          and links[id].word is some(word)
          and word != seen[shared]
      }))
}

// Some candidate's shortest route has this many words.
spec fn ends_after(counts: [WordCount], ends: Candidates, size: Int) -> Bool {
  any node, count in counts { ends.has_node(node) and count.fewest == size }
}

proof fn route_has_aligned_words(
  graph: Pool,
  counts: [WordCount],
  seen: [Word],
  undisputed: Int,
  aligned: Int,
  route: Route,
) {
  require are_counted(graph, counts, graph.link_count),
    are_aligned(graph, counts, aligned, graph.link_count)
  require are_compared(graph, counts, seen, undisputed, graph.link_count)
  require 0 <= aligned <= min(undisputed, seen.size), graph.has_route(route)
  claim every at in 0..min(aligned, route.words().size) { route.words()[at] == seen[at] }

  if route is :step(before, _) {
    route_has_aligned_words(graph, counts, seen, undisputed, aligned, before)
    counts_bound_route(graph, counts, before)
  }
}

proof fn opening_was_seen(
  graph: Pool,
  ends: Candidates,
  counts: [WordCount],
  seen: [Word],
  undisputed: Int,
  shared: Int,
  opening: [Word],
) {
  require is_pruned(graph, ends),
    all_begin_with(graph, ends, opening),
    counts.size == graph.node_count
  require is_fewest_earned(graph, counts, graph.link_count), counts[origin].fewest == 0
  require are_compared(graph, counts, seen, undisputed, graph.link_count)
  require 0 <= shared <= seen.size < unbounded,
    shared == undisputed or ends_after(counts, ends, shared)
  claim opening.is_prefix_of(seen[..shared])

  prove every id in 0..graph.link_count {
    at = counts[graph.links()[id].from].fewest
    if graph.links()[id].word is some(word) and at < opening.size { word == opening[at] }
  } by {
    link_fits_opening(graph, ends, counts, opening, id)
  }

  prove every node in 0..graph.node_count {
    if ends.has_node(node) { opening.size <= counts[node].fewest }
  } by {
    shortest_route_exists(graph, counts, u32(node), graph.link_count)
  }
}

proof fn forward_pass_is_right(
  graph: Pool,
  ends: Candidates,
  counts: [WordCount],
  seen: [Word],
  undisputed: Int,
  shared: Int,
  aligned: Int,
) {
  require is_pruned(graph, ends), counts.size == graph.node_count, seen.size <= graph.link_count
  require are_counted(graph, counts, graph.link_count),
    are_aligned(graph, counts, aligned, graph.link_count)
  require is_fewest_earned(graph, counts, graph.link_count)
  require are_compared(graph, counts, seen, undisputed, graph.link_count)
  require every count in counts {
    count.fewest == unbounded or min(count.fewest, undisputed) <= seen.size
  }

  require 0 <= aligned <= shared <= undisputed,
    shared == undisputed or ends_after(counts, ends, shared)
  require every slot in ends.slots {
    if slot.is_current() { shared <= counts[slot.node].fewest }
  }

  claim shared <= seen.size
  claim includes_all_shared(graph, ends, seen[..shared])
  claim all_begin_with(graph, ends, seen[..aligned])

  prove every node in 1..graph.node_count { counts[node].fewest != unbounded }

  prove every opening: List<Word> {
    if all_begin_with(graph, ends, opening) { opening.is_prefix_of(seen[..shared]) }
  } by {
    opening_was_seen(graph, ends, counts, seen, undisputed, shared, opening)
  }

  prove every route: Route {
    if ends.has_route(graph, route) { seen[..aligned].is_prefix_of(route.words()) }
  } by {
    route_has_aligned_words(graph, counts, seen, undisputed, aligned, route)
    counts_bound_route(graph, counts, route)
  }
}
