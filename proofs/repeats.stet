// Why the routes all begin with some words just when those repeat wherever routes rejoin.

part of agreement

// Each link says the right word at its first position, and no route is shorter than the words.
spec fn fit_first_positions(
  graph: Pool,
  ends: Candidates,
  counts: [WordCount],
  words: [Word],
) -> Bool {
  are_counted(graph, counts, graph.link_count)
    and is_fewest_earned(graph, counts, graph.link_count)
    and (every link in graph.links() {
      at = counts[link.from].fewest
      if link.word is some(word) and at < words.size { word == words[at] }
    })
    and every slot in ends.slots {
      if slot.is_current() {
        slot.node < counts.size and words.size <= counts[slot.node].fewest
      }
    }
}

// If the link arrives later than the shortest route to its end, the words repeat from there.
spec fn repeats_after(link: Link, counts: [WordCount], words: [Word]) -> Bool {
  before = counts.get(link.from) else return false
  after = counts.get(link.to) else return false
  repeats_from(words, before.fewest + as_words(link.word).size - after.fewest, after.fewest)
}

proof fn route_has_repeated_words(
  graph: Pool,
  ends: Candidates,
  counts: [WordCount],
  words: [Word],
  route: Route,
) {
  require fit_first_positions(graph, ends, counts, words), graph.has_route(route)
  require every link in graph.links() { repeats_after(link, counts, words) }
  claim are_compatible(route.words(), words)
  claim repeats_from(
    words,
    route.words().size - counts[route.end()].fewest,
    counts[route.end()].fewest,
  )

  if route is :step(before, _) { route_has_repeated_words(graph, ends, counts, words, before) }
}

// Whatever follows one of two routes that have rejoined follows the other too.
proof fn rejoined_routes_repeat(
  graph: Pool,
  ends: Candidates,
  words: [Word],
  short: Route,
  long: Route,
  last: Int,
) {
  require is_pruned(graph, ends), all_begin_with(graph, ends, words)
  require graph.has_route(short), graph.has_route(long), short.words().size <= long.words().size
  require 0 <= last < graph.link_count, short.end() == long.end() == graph.links()[last].to
  decreases graph.link_count - last
  claim repeats_from(words, long.words().size - short.words().size, short.words().size)

  prove every id in last + 1..graph.link_count {
    if graph.links()[id].from == short.end() {
      repeats_from(words, long.words().size - short.words().size, short.words().size)
    }
  } by {
    link = graph.links()[id]
    route_fits_opening(graph, ends, words, :step(short, link), id)
    route_fits_opening(graph, ends, words, :step(long, link), id)
    rejoined_routes_repeat(graph, ends, words, :step(short, link), :step(long, link), id)
  }
}

proof fn shared_words_repeat(
  graph: Pool,
  ends: Candidates,
  counts: [WordCount],
  words: [Word],
  id: Int,
) {
  link = graph.links()[id]

  require is_pruned(graph, ends), all_begin_with(graph, ends, words), 0 <= id < graph.link_count
  require fit_first_positions(graph, ends, counts, words)

  claim repeats_after(link, counts, words)

  shortest_route_exists(graph, counts, link.from, id)
  shortest_route_exists(graph, counts, link.to, graph.link_count)
  prove every before: Route {
    every short: Route {
      if graph.has_route(before)
          and before.end() == link.from
          and before.words().size == counts[link.from].fewest
          and graph.has_route(short)
          and short.end() == link.to
          and short.words().size == counts[link.to].fewest {
        repeats_after(link, counts, words)
      }
    }
  } by {
    rejoined_routes_repeat(graph, ends, words, short, :step(before, link), id)
  }
}

proof fn shared_words_are_those_that_repeat(
  graph: Pool,
  ends: Candidates,
  counts: [WordCount],
  words: [Word],
) {
  require is_pruned(graph, ends), fit_first_positions(graph, ends, counts, words)
  claim all_begin_with(graph, ends, words)
    == every link in graph.links() { repeats_after(link, counts, words) }

  if all_begin_with(graph, ends, words) {
    prove every id, link in graph.links() { repeats_after(link, counts, words) } by {
      shared_words_repeat(graph, ends, counts, words, id)
    }
  } else if every link in graph.links() { repeats_after(link, counts, words) } {
    prove every route: Route {
      if ends.has_route(graph, route) { words.is_prefix_of(route.words()) }
    } by {
      route_has_repeated_words(graph, ends, counts, words, route)
    }
  }
}
