// What the claims mean by a route, its words and its cost. None of this is compiled.

part of pool

// A chain of links that begins at the origin.
pub spec type Route = empty | step(Route, Link)

pub spec fn Route.end(self) -> NodeId {
  if self is :step(_, link) { link.to } else { origin }
}

pub spec fn as_words(word: Word?) -> [Word] {
  if word is some(said) { [said] } else { [] }
}

pub spec fn Route.words(self) -> [Word] {
  :step(before, link) = self else return []
  before.words() + as_words(link.word)
}

// The stamp of each of a route's words.
pub spec fn Route.stamps(self) -> [Time] {
  claim result.size == @words().size

  :step(before, link) = self else return []
  before.stamps() + as_stamps(link.word, link.stamp)
}

pub spec fn as_stamps(word: Word?, stamp: Time) -> [Time] {
  if word is none { [] } else { [stamp] }
}

pub spec fn Route.has(self, link: Link) -> Bool {
  self is :step(before, last) and (last == link or before.has(link))
}

pub spec fn Pool.has_link(self, link: Link) -> Bool {
  any id in 0..@link_count { @link_slots[id] == link }
}

// Each of the route's links is in the pool, and begins where the one before it ends.
pub spec fn Pool.has_route(self, route: Route) -> Bool {
  claim if result { route.end() < @node_count }

  :step(before, link) = route else return true
  @has_route(before) and link.from == before.end() and @has_link(link)
}

// How much more a route costs than the cheapest one to the same node.
pub spec fn Pool.detour(self, route: Route) -> Int {
  claim if @has_route(route) { result >= 0 }

  :step(before, link) = route else return 0
  @detour(before) + @excess(link)
}

// The sum of the costs of a route's links.
pub spec fn Pool.cost(self, route: Route) -> Int {
  require @has_route(route)
  claim result == @score(route.end()) + @detour(route)

  :step(before, link) = route else return 0
  @cost(before) + (link.score - @score(link.from))
}

// The route that follows the best link into each node.
pub spec fn Pool.best_route(self, node: NodeId) -> Route {
  decreases if origin < node < @node_count { @node_slots[node].best_link + 1 } else { 0 }
  claim if node < @node_count {
    @has_route(result) and result.end() == node and @detour(result) == 0
  }

  if node == origin or node >= @node_count { return :empty }
  link = @link_slots[@node_slots[node].best_link]
  :step(@best_route(link.from), link)
}

// The route ends at this node, and is within the margin of the best route there.
pub spec fn Pool.is_within(self, route: Route, end: NodeId, margin: Int) -> Bool {
  @has_route(route) and route.end() == end and @detour(route) <= margin
}

// Some route to this node has these words, and is within the margin.
pub spec fn Pool.offers(self, words: [Word], end: NodeId, margin: Int) -> Bool {
  any route: Route { @is_within(route, end, margin) and route.words() == words }
}

pub spec fn without_first<T: Exact>(items: [T], count: Size) -> [T] {
  items[min(count, items.size)..]
}

// A node of an earlier pool is now `end`. Apart from some erased words at their start, its cheapest
// route says what it did, with the same stamps. A route that's no worse has the words of each that
// was within the margin.
pub spec fn Pool.keeps_routes(
  self,
  end: NodeId,
  was: Pool,
  old_end: NodeId,
  margin: Int,
  erased: Size,
) -> Bool {
  opaque

  claim if result {
    @best_route(end).words() == without_first(was.best_route(old_end).words(), erased)
      and @best_route(end).stamps() == without_first(was.best_route(old_end).stamps(), erased)
  }

  @best_route(end).words() == without_first(was.best_route(old_end).words(), erased)
    and @best_route(end).stamps() == without_first(was.best_route(old_end).stamps(), erased)
    and every route: Route {
      if was.is_within(route, old_end, margin) {
        @offers(without_first(route.words(), erased), end, was.detour(route))
      }
    }
}
