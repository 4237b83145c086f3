// Why the backward pass counts exactly the shared words. It follows a model, `words_ahead`, that
// spells them out.

part of agreement

spec fn common_opening(a: [Word], b: [Word]) -> [Word] {
  opaque

  claim result.is_prefix_of(a) and result.is_prefix_of(b)
  claim result.size == min(a.size, b.size) or a[result.size] != b[result.size]

  size = min(a.size, b.size)
  a[..range_list(0, size).find_where(at => a[at] != b[at]) else size]
}

// The words that all the ways from a node to a candidate begin with, if only the links from `first`
// on are used. It's none if there's no such way.
spec fn words_ahead(graph: Pool, ends: Candidates, node: Int, first: Int) -> List<Word>? {
  decreases max(graph.link_count - first, 0)
  claim if ends.has_node(node) { result is some(words) and words.is_empty() }
  claim if result is some(words) { words.size <= max(graph.link_count - first, 0) }

  link = graph.links().get(first) else return if ends.has_node(node) { [] } else { none }
  others = words_ahead(graph, ends, node, first + 1)
  if link.from != node { return others }
  words = as_words(link.word) + (words_ahead(graph, ends, link.to, first + 1) else [])
  if others is some(known) { common_opening(known, words) } else { words }
}

spec fn shared_ahead(graph: Pool, ends: Candidates, node: Int) -> [Word] {
  words_ahead(graph, ends, node, 0) else []
}

// Links that come before one into a node don't change what's ahead of it.
proof fn end_is_settled(graph: Pool, ends: Candidates, id: Int, first: Int) {
  require 0 <= id < graph.link_count, 0 <= first <= id + 1
  decreases first
  claim words_ahead(graph, ends, graph.links()[id].to, first)
    == words_ahead(graph, ends, graph.links()[id].to, 0)

  if first > 0 { end_is_settled(graph, ends, id, first - 1) }
}

proof fn link_limits_words_ahead(graph: Pool, ends: Candidates, id: Int, first: Int) {
  link = graph.links()[id]

  require 0 <= first <= id < graph.link_count
  decreases id - first

  claim words_ahead(graph, ends, link.from, first) is some(words)
    and words.is_prefix_of(as_words(link.word) + shared_ahead(graph, ends, link.to))

  if first < id {
    link_limits_words_ahead(graph, ends, id, first + 1)
  } else {
    end_is_settled(graph, ends, id, id + 1)
  }
}

proof fn node_has_words_ahead(graph: Pool, ends: Candidates, node: NodeId) {
  require ends.has_node(node) or not graph.is_leaf(node)
  claim words_ahead(graph, ends, node, 0) is not none

  prove every id in 0..graph.link_count {
    if graph.links()[id].from == node { words_ahead(graph, ends, node, 0) is not none }
  } by {
    link_limits_words_ahead(graph, ends, id, 0)
  }
}

proof fn route_has_words_ahead(graph: Pool, ends: Candidates, route: Route) {
  require graph.has_route(route)
  claim shared_ahead(graph, ends, origin)
    .is_prefix_of(route.words() + shared_ahead(graph, ends, route.end()))

  if route is :step(before, link) {
    route_has_words_ahead(graph, ends, before)
    prove every id in 0..graph.link_count {
      if graph.links()[id] == link {
        shared_ahead(graph, ends, link.from)
          .is_prefix_of(as_words(link.word) + shared_ahead(graph, ends, link.to))
      }
    } by {
      link_limits_words_ahead(graph, ends, id, 0)
    }
  }
}

proof fn words_ahead_have_opening(
  graph: Pool,
  ends: Candidates,
  opening: [Word],
  route: Route,
  first: Int,
) {
  require is_pruned(graph, ends), all_begin_with(graph, ends, opening), graph.has_route(route)
  require 0 <= first <= graph.link_count
  decreases graph.link_count - first
  claim if words_ahead(graph, ends, route.end(), first) is some(words) {
    opening.is_prefix_of(route.words() + words)
  }

  if first == graph.link_count { return }
  link = graph.links()[first]
  words_ahead_have_opening(graph, ends, opening, route, first + 1)
  if link.from == route.end() {
    prove opening.is_prefix_of(
      route.words() + as_words(link.word) + (words_ahead(graph, ends, link.to, first + 1) else [])
    ) by {
      end_has_words_ahead(graph, ends, first)
      words_ahead_have_opening(graph, ends, opening, :step(route, link), first + 1)
    }
  }
}

proof fn end_has_words_ahead(graph: Pool, ends: Candidates, id: Int) {
  link = graph.links()[id]

  require is_pruned(graph, ends), 0 <= id < graph.link_count

  claim words_ahead(graph, ends, link.to, id + 1) is some(words)
    and words == shared_ahead(graph, ends, link.to)

  node_has_words_ahead(graph, ends, link.to)
}

proof fn backward_pass_is_right(graph: Pool, ends: Candidates) {
  words = shared_ahead(graph, ends, origin)

  require is_pruned(graph, ends)

  claim are_the_shared_words(graph, ends, words)

  prove every route: Route {
    if ends.has_route(graph, route) { words.is_prefix_of(route.words()) }
  } by {
    route_has_words_ahead(graph, ends, route)
  }

  origin_has_words_ahead(graph, ends)
  prove every opening: List<Word> {
    if all_begin_with(graph, ends, opening) { opening.is_prefix_of(words) }
  } by {
    words_ahead_have_opening(graph, ends, opening, :empty, 0)
  }
}

proof fn origin_has_words_ahead(graph: Pool, ends: Candidates) {
  require is_pruned(graph, ends)
  claim words_ahead(graph, ends, origin, 0) is not none

  pool.links_begin_at_origin(graph)
  node_has_words_ahead(graph, ends, origin)
}

// The link that has word number `at` of a sequel.
spec fn link_at(links: [Link], sequels: [Sequel], first: LinkId, at: Int) -> LinkId {
  if at <= 0 { return first }
  link = links.get(link_at(links, sequels, first, at - 1)) else return 0
  sequels.get(link.to)?.first else 0
}

spec fn word_at(links: [Link], sequels: [Sequel], first: LinkId, at: Int) -> Word? {
  link = try links.get(link_at(links, sequels, first, at))
  link.word
}

spec fn is_common_size(a: Sequel, b: Sequel, links: [Link], sequels: [Sequel], size: Int) -> Bool {
  size <= min(a.size, b.size)
    and (every at in 0..size {
      word_at(links, sequels, a.first, at) == word_at(links, sequels, b.first, at)
    })
    and (size == min(a.size, b.size)
      or word_at(links, sequels, a.first, size) != word_at(links, sequels, b.first, size))
}

// The backward pass, once it has done the links from `first` on.
spec data Pass { graph: Pool, ends: Candidates, sequels: List<Sequel>, limit: u32, first: Int }

spec fn Pass.next(self) -> Pass { Pass { ..self, first: @first - 1 } }

// The words from `at` on begin with this link's, and the rest are among those ahead of it.
spec fn Pass.link_spells(self, id: LinkId, words: [Word], at: Int) -> Bool {
  @first <= id
    and @graph.links().get(id) is some(link)
    and link.word is some(word)
    and 0 <= at < words.size
    and word == words[at]
    and words[at + 1..].is_prefix_of(shared_ahead(@graph, @ends, link.to))
}

spec fn Pass.spells(self, sequel: Sequel, ahead: List<Word>?) -> Bool {
  words = ahead else return sequel.size == unbounded
  sequel.size == min(words.size, @limit)
    and (words.is_empty() or @link_spells(sequel.first, words, 0))
}

spec fn Pass.is_right(self) -> Bool {
  @sequels.size == @graph.node_count
    and @limit < unbounded
    and 0 <= @first <= @graph.link_count
    and every node in 0..@sequels.size {
      @spells(@sequels[node], words_ahead(@graph, @ends, node, @first))
    }
}

proof fn sequel_spells_word(pass: Pass, first: LinkId, words: [Word], at: Int) {
  require pass.is_right(), pass.next().link_spells(first, words, 0), 0 <= at < words.size
  decreases at
  claim pass.next().link_spells(link_at(pass.graph.links(), pass.sequels, first, at), words, at)

  if at == 0 { return }
  sequel_spells_word(pass, first, words, at - 1)
  id = link_at(pass.graph.links(), pass.sequels, first, at - 1)
  end_is_settled(pass.graph, pass.ends, id, pass.first)
}

proof fn common_size_is_right(
  pass: Pass,
  a: Sequel,
  a_words: [Word],
  b: Sequel,
  b_words: [Word],
  size: u32,
) {
  links = pass.graph.links()

  require pass.is_right(), pass.next().spells(a, a_words), pass.next().spells(b, b_words)
  require is_common_size(a, b, links, pass.sequels, size)

  claim size == min(common_opening(a_words, b_words).size, pass.limit)

  at = min(common_opening(a_words, b_words).size, size)
  if at < min(a.size, b.size) {
    prove word_at(links, pass.sequels, a.first, at) == a_words[at] by {
      sequel_spells_word(pass, a.first, a_words, at)
    }

    // So the sequels differ there just if their words do.
    prove word_at(links, pass.sequels, b.first, at) == b_words[at] by {
      sequel_spells_word(pass, b.first, b_words, at)
    }
  }
}

proof fn pass_goes_on(pass: Pass, sequel: Sequel, size: u32, sequels: [Sequel]) {
  id = pass.first - 1
  link = pass.graph.links()[id]
  after = pass.sequels[link.to]
  known = pass.sequels[link.from]

  require pass.is_right(), is_pruned(pass.graph, pass.ends), id >= 0
  require if link.word is none {
    sequel == after
  } else {
    sequel.first == id and sequel.size == min(after.size + 1, pass.limit)
  }

  require if known.size == unbounded {
    size == sequel.size
  } else {
    is_common_size(known, sequel, pass.graph.links(), pass.sequels, size)
  }

  require sequels == pass.sequels.with_item_at(link.from, Sequel { first: sequel.first, size })

  claim Pass { ..pass, sequels, first: id }.is_right()

  next = pass.next()
  words = as_words(link.word) + shared_ahead(pass.graph, pass.ends, link.to)
  end_has_words_ahead(pass.graph, pass.ends, id)
  if words_ahead(pass.graph, pass.ends, link.from, pass.first) is some(known_words) {
    common_size_is_right(pass, known, known_words, sequel, words, size)
  }

  prove next.spells(
    Sequel { first: sequel.first, size },
    words_ahead(pass.graph, pass.ends, link.from, id),
  )
}

proof fn pass_ends(pass: Pass) {
  require pass.is_right(), is_pruned(pass.graph, pass.ends), pass.first == 0
  claim pass.sequels[origin].size
    == min(shared_ahead(pass.graph, pass.ends, origin).size, pass.limit)

  origin_has_words_ahead(pass.graph, pass.ends)
}
