// A slow model, written from SPEC.md and NOTES.md. It spells out every route in full, and shares no
// code with the package.

// A link on a route, with the node that it leads to and the route's words and score by then.
pub data Hop {
  link: Int,
  stamp: Int,
  from: Int,
  node: Int,
  has_word: Bool,
  word_count: Int,
  score: Int,
}

// A route keeps all its words, even those that have been released.
pub data Route { hops: List<Hop>, words: List<u32>, score: Int }

// The routes to one candidate, oldest link first.
pub data Ending { node: Int, routes: List<Route>, is_extended: Bool = false }

pub data Model {
  margin: Int,
  endings: List<Ending> = [Ending { node: -1, routes: [Route { hops: [], words: [], score: 0 }] }],
  links_made: Int = 0,
  clock: Int = 0,
}

pub fn Route.stamps(self) -> List<Int> { @hops.filter(hop => hop.has_word).map(hop => hop.stamp) }

pub fn Ending.cheapest(self) -> Route {
  @routes.min_by(route => route.score) else panic("a candidate has a route")
}

// Where the best candidate is in `endings`.
pub fn Model.best(self) -> Int {
  @endings.find_min_by(ending => ending.cheapest().score) else panic("no candidates")
}

pub fn Model.extend(edit self, from: Int, word: u32?, cost: Int, began: Int?) {
  @endings.push(Ending { node: @links_made, routes: [] })
  @join(from, @endings.size - 1, word, cost, began)
}

pub fn Model.join(edit self, from: Int, to: Int, word: u32?, cost: Int, began: Int?) {
  link = @links_made
  @links_made += 1
  @endings[from].is_extended = true
  for route in copy @endings[from].routes {
    words = if word is some(said) { route.words + [said] } else { route.words }
    hop = Hop {
      link,
      stamp: began else @clock,
      from: @endings[from].node,
      node: @endings[to].node,
      has_word: word is not none,
      word_count: words.size,
      score: route.score + cost,
    }

    @endings[to].routes.push(Route { hops: route.hops + [hop], words, score: route.score + cost })
  }
}

// A link stays if some route through it is within the margin of the best route to the same
// candidate, and a route remains if all its links do.
pub fn Model.sweep(edit self) {
  var kept = Set<Int>()
  for ending in @endings {
    limit = ending.cheapest().score + @margin
    for route in ending.routes {
      if route.score <= limit { kept.extend(route.hops.map(hop => hop.link)) }
    }
  }

  for edit ending in @endings {
    ending.routes.retain(route => route.hops.all(hop => kept.has(hop.link)))
  }
}

pub fn Model.keep_only_cheapest(edit self) {
  for edit ending in @endings { ending.routes = [ending.cheapest()] }
}

// A word is due if it's stamped at or before the deadline, or if one that comes after it is.
pub fn Route.due_words(self, deadline: Int, released: Int) -> List<u32> {
  stamps = @stamps()
  var words = List<u32>()
  for at in released..stamps.size {
    if stamps[at..].any(stamp => stamp <= deadline) { words.push(@words[at]) }
  }

  words
}

// Each hop of each route, with the route's words up to there.
fn Model.openings(self) -> List<(Hop, List<u32>)> {
  @routes().flat_map(route => route.hops.map(hop => (hop, copy route.words[..hop.word_count])))
}

// Drops each rival that's as old as the deadline, or whose cheapest route lacks a due word.
pub fn Model.drop_rivals(edit self, deadline: Int, released: Int, due: [u32]) {
  var cheapest = Map<Int, (Hop, List<u32>)>(), best_into = Map<Int, (Int, Int)>()
  for (hop, words) in @openings() {
    if cheapest.get(hop.link) is not some((known, _)) or hop.score < known.score {
      cheapest[hop.link] = (hop, words)
    }

    rank = (hop.score, hop.link)
    if best_into.get(hop.node) is not some(best) or rank < best { best_into[hop.node] = rank }
  }

  var dropped = Set<Int>()
  for link, (hop, words) in cheapest {
    is_rival = best_into[hop.node].1 != link
    has_due_words = words[min(released, words.size)..].starts_with(due)
    if is_rival and (hop.stamp <= deadline or not has_due_words) { dropped.add(link) }
  }

  for edit ending in @endings {
    ending.routes.retain(route => not route.hops.any(hop => dropped.has(hop.link)))
  }
}

pub fn Model.routes(self) -> List<Route> { @endings.flat_map(ending => ending.routes) }

pub fn Model.shared_words(self) -> List<u32> {
  var shared = @endings[0].cheapest().words
  for route in @routes() {
    while not route.words.starts_with(shared) { shared.pop() }
  }

  shared
}

// How many links lead to a candidate, or to a node that some route reaches after more words than
// those that have been reclaimed. A chain of silent links counts as one.
pub fn Model.links_needed(self, reclaimed_words: Int) -> Int {
  hops = @routes().flat_map(route => route.hops)
  var nodes = Set.of(@endings.map(ending => ending.node))
  nodes.extend(hops.filter(hop => hop.word_count > reclaimed_words).map(hop => hop.node))
  kept = hops.filter(hop => nodes.has(hop.node))
  count_links(kept) - nodes.count(node => @is_mid_silence(node, kept, reclaimed_words))
}

fn count_links(hops: [Hop]) -> Int { Set.of(hops.map(hop => hop.link)).size }

// The node is between two silent links, has no other link and isn't a candidate's.
fn Model.is_mid_silence(self, node: Int, hops: [Hop], reclaimed_words: Int) -> Bool {
  (into, out) = (hops.filter(hop => hop.node == node), hops.filter(hop => hop.from == node))
  count_links(into) == 1
    and count_links(out) == 1
    and (into + out).all(hop => not hop.has_word or hop.word_count <= reclaimed_words)
    and not @endings.any(ending => ending.node == node)
}

// Whether routes with different numbers of words meet anywhere.
pub fn Model.has_uneven_join(self) -> Bool {
  hops = @routes().flat_map(route => route.hops)
  Set.of(hops.map(hop => (hop.node, hop.word_count))).size > Set.of(hops.map(hop => hop.node)).size
}
