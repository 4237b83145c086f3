// What the claims mean by a route, its words and its cost. None of this is compiled.

part of pool

// A chain of links that begins at the origin.
pub spec type Route = empty | step(Route, Link)

pub spec fn Route.end(self) -> NodeId {
  if self is :step(_, link) { link.to } else { origin }
}

pub spec fn as_words(word: Word?) -> [Word] {
  if word is some(said) { [said] } else { [] }
}

pub spec fn Route.words(self) -> [Word] {
  :step(before, link) = self else return []
  before.words() + as_words(link.word)
}

pub spec fn Pool.has_link(self, link: Link) -> Bool {
  any id in 0..@link_count { @link_slots[id] == link }
}

// Each of the route's links is in the pool, and begins where the one before it ends.
pub spec fn Pool.has_route(self, route: Route) -> Bool {
  claim if result { route.end() < @node_count }

  :step(before, link) = route else return true
  @has_route(before) and link.from == before.end() and @has_link(link)
}

// How much more a route costs than the cheapest one to the same node.
pub spec fn Pool.detour(self, route: Route) -> Int {
  claim if @has_route(route) { result >= 0 }

  :step(before, link) = route else return 0
  @detour(before) + @excess(link)
}

// The sum of the costs of a route's links.
pub spec fn Pool.cost(self, route: Route) -> Int {
  require @has_route(route)
  claim result == @score(route.end()) + @detour(route)

  :step(before, link) = route else return 0
  @cost(before) + (link.score - @score(link.from))
}

// The route that follows the best link into each node.
pub spec fn Pool.best_route(self, node: NodeId) -> Route {
  decreases if origin < node < @node_count { @best_link(node) + 1 } else { 0 }
  claim if node < @node_count {
    @has_route(result) and result.end() == node and @detour(result) == 0
  }

  if node == origin or node >= @node_count { return :empty }
  link = @link_slots[@best_link(node)]
  :step(@best_route(link.from), link)
}
