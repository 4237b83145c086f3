// Finds the opening words that all routes share. It compares words and not links, since routes that
// only differ in their timing never meet, yet say the same thing.
//
// The pool must have just been pruned, so that each link is on a route to a candidate.

part proofs/forward, proofs/backward

import ./candidates { Candidates }
import ./pool { Link, LinkId, NodeId, Pool, Route, Word, as_words, origin }

// More words than any route has.
const unbounded: u32 = 0xffff_ffff

// How many words the routes to a node have.
pub data WordCount { fewest: u32, most: u32 }

// The words that all the routes from a node begin with. The first is on the link `first`, and the
// rest are those that follow the node where that link ends.
type Sequel { first: LinkId, size: u32 }

// Every route begins with the same `shared` words. The first `aligned` of them can be erased from
// their links, because each such link is at the same position on every route through it.
//
// The two rarely differ. But if "no" and a pause rejoin and are followed by "no way", both routes
// begin with "no", and the link that holds the first word of one holds the second word of the
// other.
pub data Agreement { shared: Size, aligned: Size }

// Scratch space, which describes the pool as it was at the last `survey`.
pub type Surveyor {
  pub words: List<Word>,  // It begins with the shared words.
  pub readonly counts: List<WordCount>,
  sequels: List<Sequel>,
}

pub fn Surveyor.new(max_links: Size) -> Surveyor {
  Surveyor {
    words: List.filled(max_links, Word(0)),
    counts: List.filled(max_links + 1, WordCount { fewest: 0, most: 0 }),
    sequels: List.filled(max_links + 1, Sequel { first: 0, size: 0 }),
  }
}

pub fn Surveyor.survey(edit self, graph: Pool, ends: Candidates) -> Agreement {
  proved require is_pruned(graph, ends)
  claim result.aligned <= result.shared
  claim are_counted(graph, @counts, graph.link_count),
    are_aligned(graph, @counts, result.aligned, graph.link_count)
  claim result.shared <= min(@words.size, graph.link_count)
  claim are_the_shared_words(graph, ends, @words[..result.shared])

  found = @compare_forward(graph, ends)
  if found.shared == found.aligned { return found }

  // A link with several positions was only compared at its first, so it may disagree at a later
  // one.
  shared = @count_shared_exactly(graph, ends, at_most: u32(found.shared))
  proof backward_pass_is_right(graph, ends)
  Agreement { shared, aligned: min(shared, found.aligned) }
}

// One pass forward counts the words before each link, and compares the link's word with the first
// that was seen at that position.
fn Surveyor.compare_forward(edit self, graph: Pool, ends: Candidates) -> Agreement {
  proved require is_pruned(graph, ends)
  claim result.aligned <= result.shared
  claim are_counted(graph, @counts, graph.link_count),
    are_aligned(graph, @counts, result.aligned, graph.link_count)
  claim result.shared <= min(@words.size, graph.link_count)
  claim includes_all_shared(graph, ends, @words[..result.shared])
  claim all_begin_with(graph, ends, @words[..result.aligned])

  edit counts = @counts[..graph.node_count]
  counts.fill(WordCount { fewest: unbounded, most: 0 })
  counts[origin] = WordCount { fewest: 0, most: 0 }

  var shared = unbounded, aligned = unbounded, words_seen: u32 = 0
  for _done, link in graph.links() {
    invariant are_counted(graph, counts, _done),
      are_aligned(graph, counts, min(shared, aligned), _done)
    invariant is_fewest_earned(graph, counts, _done), words_seen <= min(_done, @words.size)
    invariant every count in counts {
      count.fewest == unbounded or min(count.fewest, shared) <= words_seen
    }

    // `shared` is the first position where two links have been seen to disagree.
    invariant are_compared(graph, counts, @words[..words_seen], shared, _done)

    before = counts[link.from]
    prove before.fewest <= _done by {
      prove link.from == origin or graph.links()[graph.best_link(link.from)].to == link.from
    }

    if before.fewest < shared and link.word is some(word) {
      if before.fewest < before.most { aligned = min(aligned, before.fewest) }
      if before.fewest == words_seen {
        @words[words_seen] = word
        words_seen += 1
      } else if word != @words[before.fewest] {
        shared = before.fewest
      }
    }

    added = u32(link.word is not none)
    edit after = counts[link.to]
    after.fewest = min(after.fewest, before.fewest + added)
    after.most = max(after.most, before.most + added)
  }

  spec undisputed = shared
  shared = min(shared, fewest_words(counts, ends))
  proof forward_pass_is_right(
    graph,
    ends,
    counts,
    @words[..words_seen],
    undisputed,
    shared,
    min(shared, aligned),
  )
  Agreement { shared, aligned: min(shared, aligned) }
}

// The fewest words on any route to a candidate.
fn fewest_words(counts: [WordCount], ends: Candidates) -> u32 {
  claim every slot in ends.slots {
    if slot.is_current() {
      slot.node < counts.size and result <= counts[slot.node].fewest
    }
  }

  claim result == unbounded or ends_after(counts, ends, result)

  var fewest = unbounded
  ends.each_node(node => { fewest = min(fewest, counts[node].fewest) })

  fewest
}

// The routes may agree for a long stretch after they first disagree, and comparing all of that
// could take quadratic time. So this looks at a few words, and doubles that until it's enough.
fn Surveyor.count_shared_exactly(edit self, graph: Pool, ends: Candidates, at_most: u32) -> u32 {
  proved require is_pruned(graph, ends), at_most < unbounded
  claim result == min(shared_ahead(graph, ends, origin).size, at_most)

  var limit = min(at_most, 2)
  loop {
    decreases at_most - limit

    shared = @count_shared_backward(graph, ends, limit)
    if shared < limit or limit == at_most { return shared }
    limit += min(limit, at_most - limit)
  }
}

// Counts the shared words, up to a limit, by working out each node's Sequel from those after it.
// That needs no positions, but it may compare the same words many times.
fn Surveyor.count_shared_backward(edit self, graph: Pool, ends: Candidates, limit: u32) -> u32 {
  proved require is_pruned(graph, ends), limit < unbounded
  claim result == min(shared_ahead(graph, ends, origin).size, limit)

  links = graph.links()
  edit sequels = @sequels[..graph.node_count]
  begin_sequels(edit sequels, ends)

  for id, link in reverse links {
    // Each node's sequel spells the words that are shared by the links done so far.
    invariant Pass { graph, ends, sequels, limit, first: id }.is_right()

    spec pass = Pass { graph, ends, sequels, limit, first: id + 1 }
    after = sequels[link.to]
    sequel = if link.word is none {
      after
    } else {
      Sequel { first: u32(id), size: min(after.size + 1, limit) }
    }

    known = sequels[link.from]
    size = if known.size == unbounded {
      sequel.size
    } else {
      common_size(known, sequel, links, sequels)
    }

    sequels[link.from] = Sequel { first: sequel.first, size }
    proof pass_goes_on(pass, sequel, size, sequels)
  }

  proof pass_ends(Pass { graph, ends, sequels, limit, first: 0 })
  sequels[origin].size
}

// Nothing follows a candidate's node on the routes that end there. The others aren't known yet.
fn begin_sequels(edit sequels: [Sequel], ends: Candidates) {
  claim every node, sequel in sequels {
    sequel.size == if ends.has_node(node) { 0 } else { unbounded }
  }

  sequels.fill(Sequel { first: 0, size: unbounded })
  ends.each_node(node => {
    invariant every other, sequel in sequels { sequel.size == unbounded or ends.has_node(other) }

    sequels[node].size = 0
  })
}

// How many words two sequels begin with in common.
fn common_size(a: Sequel, b: Sequel, links: [Link], sequels: [Sequel]) -> u32 {
  claim is_common_size(a, b, links, sequels, result)

  limit = min(a.size, b.size)
  var left = a.first, right = b.first
  for size in 0..limit {
    invariant left == link_at(links, sequels, a.first, size),
      right == link_at(links, sequels, b.first, size)

    // If they've met, the rest is the same.
    if left == right {
      prove every at in size..limit {
        link_at(links, sequels, a.first, at) == link_at(links, sequels, b.first, at)
      }

      return limit
    }

    if links[left].word != links[right].word { return size }
    left = sequels[links[left].to].first
    right = sequels[links[right].to].first
  }

  limit
}

// There's a candidate, and each link leads to one or to another link.
pub spec fn is_pruned(graph: Pool, ends: Candidates) -> Bool {
  ends.fit(graph)
    and ends.count() >= 1
    and every link in graph.links() { leads_on(graph, ends, link) }
}

// Every route to every candidate begins with these words.
pub spec fn all_begin_with(graph: Pool, ends: Candidates, words: [Word]) -> Bool {
  every route: Route {
    if ends.has_route(graph, route) { words.is_prefix_of(route.words()) }
  }
}

// Whatever words the routes all begin with, these do too.
pub spec fn includes_all_shared(graph: Pool, ends: Candidates, words: [Word]) -> Bool {
  every opening: List<Word> {
    if all_begin_with(graph, ends, opening) { opening.is_prefix_of(words) }
  }
}

pub spec fn share_at_most(graph: Pool, ends: Candidates, size: Int) -> Bool {
  every opening: List<Word> {
    if all_begin_with(graph, ends, opening) { opening.size <= size }
  }
}

pub spec fn are_the_shared_words(graph: Pool, ends: Candidates, words: [Word]) -> Bool {
  all_begin_with(graph, ends, words) and includes_all_shared(graph, ends, words)
}

// Each node's counts allow for all of the first `done` links into it.
pub spec fn are_counted(graph: Pool, counts: [WordCount], done: Int) -> Bool {
  done <= graph.link_count
    and graph.node_count <= counts.size
    and counts[origin] == WordCount { fewest: 0, most: 0 }
    and every id in 0..done {
      link = graph.links()[id]
      added = as_words(link.word).size
      counts[link.to].fewest <= counts[link.from].fewest + added
        and counts[link.to].most >= counts[link.from].most + added
    }
}

// A link that can hold one of the first `aligned` words has just one position.
pub spec fn are_aligned(graph: Pool, counts: [WordCount], aligned: Int, done: Int) -> Bool {
  done <= graph.link_count and graph.node_count <= counts.size and every id in 0..done {
    link = graph.links()[id]
    before = counts[link.from]
    if link.word is not none and before.fewest < aligned { before.most <= before.fewest }
  }
}
