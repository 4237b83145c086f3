part of agreement

pub proof fn counts_bound_route(graph: Pool, counts: [WordCount], route: Route) {
  require are_counted(graph, counts, graph.link_count), graph.has_route(route)
  claim counts[route.end()].fewest <= route.words().size <= counts[route.end()].most

  if route is :step(before, _) { counts_bound_route(graph, counts, before) }
}
