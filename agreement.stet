// Finds the opening words that all routes share. It compares words and not links, since routes that
// only differ in their timing never meet, yet say the same thing.
//
// The pool must have just been pruned, so that each link is on a route to a candidate.

part proofs/forward, proofs/repeats

import ./candidates { Candidates }
import ./periods { find_period_starts, repeats_from }
import ./pool { Link, NodeId, Pool, Route, Word, as_words, origin, without_first }

// More words than any route has.
const unbounded: u32 = 0xffff_ffff

// How many words the routes to a node have.
pub data WordCount { fewest: u32, most: u32 }

// Every route begins with the same `shared` words. The first `aligned` of them can be erased from
// their links, because each such link is at the same position on every route through it.
//
// The two rarely differ. But if "no" and a pause rejoin and are followed by "no way", both routes
// begin with "no", and the link that holds the first word of one holds the second word of the
// other.
pub data Agreement { shared: Size, aligned: Size }

// Scratch space, which describes the pool as it was at the last `survey`.
pub type Surveyor {
  pub words: List<Word>,  // It begins with the shared words.
  pub readonly counts: List<WordCount>,
  period_starts: List<u32>,
}

pub fn Surveyor.new(max_links: Size) -> Surveyor {
  Surveyor {
    words: List.filled(max_links, Word(0)),
    counts: List.filled(max_links + 1, WordCount { fewest: 0, most: 0 }),
    period_starts: List.filled(max_links, u32(0)),
  }
}

pub fn Surveyor.survey(edit self, graph: Pool, ends: Candidates) -> Agreement {
  proved require is_pruned(graph, ends)
  claim result.aligned <= result.shared
  claim if graph.has_no_rivals() { result.aligned == result.shared }
  claim are_counted(graph, @counts, graph.link_count),
    are_aligned(graph, @counts, result.aligned, graph.link_count)
  claim result.shared <= min(@words.size, graph.link_count)
  claim are_the_shared_words(graph, ends, @words[..result.shared])

  found = @compare_forward(graph, ends)

  // A link with several positions was only compared at its first, so it may disagree at a later
  // one. A binary search finds how many of the words past the aligned ones are really shared.
  var shared = found.aligned
  for bit in reverse 0..32 {
    // The answer is at least `shared`, and the bits that are left can reach it.
    invariant found.aligned <= shared <= found.shared, all_begin_with(graph, ends, @words[..shared])
    invariant share_at_most(graph, ends, shared + (1 << bit) - 1)

    size = shared + (1 << bit)
    if size <= found.shared
        and are_shared(graph, ends, @counts, @words[..size], edit @period_starts[..size]) {
      shared = size
    }
  }

  Agreement { shared, aligned: found.aligned }
}

// One pass forward counts the words before each link, and compares the link's word with the first
// that was seen at that position.
fn Surveyor.compare_forward(edit self, graph: Pool, ends: Candidates) -> Agreement {
  proved require is_pruned(graph, ends)
  claim result.aligned <= result.shared
  claim if graph.has_no_rivals() { result.aligned == result.shared }
  claim are_counted(graph, @counts, graph.link_count),
    are_aligned(graph, @counts, result.aligned, graph.link_count)
  claim result.shared <= min(@words.size, graph.link_count)
  claim includes_all_shared(graph, ends, @words[..result.shared])
  claim all_begin_with(graph, ends, @words[..result.aligned])
  claim fit_first_positions(graph, ends, @counts, @words[..result.shared])

  edit counts = @counts[..graph.node_count]
  counts.fill(WordCount { fewest: unbounded, most: 0 })
  counts[origin] = WordCount { fewest: 0, most: 0 }

  var shared = unbounded, aligned = unbounded, words_seen: u32 = 0
  for _done, link in graph.links() {
    invariant are_counted(graph, counts, _done),
      are_aligned(graph, counts, min(shared, aligned), _done)
    invariant is_fewest_earned(graph, counts, _done), words_seen <= min(_done, @words.size)
    invariant every count in counts {
      count.fewest == unbounded or min(count.fewest, shared) <= words_seen
    }

    // If no routes rejoin, each node is reached once, and so has just one position.
    invariant if graph.has_no_rivals() {
      aligned == unbounded and every node, count in counts {
        count.most <= count.fewest
          and (node == origin
            or graph.best_link(u32(node)) < _done
            or count == WordCount { fewest: unbounded, most: 0 })
      }
    }

    // `shared` is the first position where two links have been seen to disagree.
    invariant are_compared(graph, counts, @words[..words_seen], shared, _done)

    before = counts[link.from]
    prove before.fewest <= _done by {
      prove link.from == origin or graph.links()[graph.best_link(link.from)].to == link.from
    }

    if before.fewest < shared and link.word is some(word) {
      if before.fewest < before.most { aligned = min(aligned, before.fewest) }
      if before.fewest == words_seen {
        @words[words_seen] = word
        words_seen += 1
      } else if word != @words[before.fewest] {
        shared = before.fewest
      }
    }

    added = u32(link.word is not none)
    edit after = counts[link.to]
    after.fewest = min(after.fewest, before.fewest + added)
    after.most = max(after.most, before.most + added)
  }

  spec undisputed = shared
  shared = min(shared, fewest_words(counts, ends))
  proof forward_pass_is_right(
    graph,
    ends,
    counts,
    @words[..words_seen],
    undisputed,
    shared,
    min(shared, aligned),
  )
  Agreement { shared, aligned: min(shared, aligned) }
}

// The fewest words on any route to a candidate.
fn fewest_words(counts: [WordCount], ends: Candidates) -> u32 {
  claim every slot in ends.slots {
    if slot.is_current() {
      slot.node < counts.size and result <= counts[slot.node].fewest
    }
  }

  claim result == unbounded or ends_after(counts, ends, result)

  var fewest = unbounded
  ends.each_node(node => { fewest = min(fewest, counts[node].fewest) })

  fewest
}

// Whether all the routes begin with words that the forward pass found no fault with.
//
// If one route reaches a node with two more words than another, whatever follows is said two places
// later on it. So they agree only if the words from there on repeat with a period of two.
fn are_shared(
  graph: Pool,
  ends: Candidates,
  counts: [WordCount],
  words: [Word],
  edit period_starts: [u32],
) -> Bool {
  proved require is_pruned(graph, ends), fit_first_positions(graph, ends, counts, words)
  proved require period_starts.size == words.size < unbounded
  claim result == all_begin_with(graph, ends, words)

  proof shared_words_are_those_that_repeat(graph, ends, counts, words)
  find_period_starts(words, edit period_starts)
  for done, link in graph.links() {
    invariant every id in 0..done { repeats_after(graph.links()[id], counts, words) }

    earliest = counts[link.to].fewest
    arrival = counts[link.from].fewest + u32(link.word is not none)
    if arrival < words.size and period_starts[arrival - earliest] > earliest { return false }
  }

  true
}

// There's a candidate, and each link leads to one or to another link.
pub spec fn is_pruned(graph: Pool, ends: Candidates) -> Bool {
  ends.fit(graph)
    and ends.count() >= 1
    and every link in graph.links() { leads_on(graph, ends, link) }
}

// Every route to every candidate begins with these words.
pub spec fn all_begin_with(graph: Pool, ends: Candidates, words: [Word]) -> Bool {
  every route: Route {
    if ends.has_route(graph, route) { words.is_prefix_of(route.words()) }
  }
}

// Every route to every candidate says these words next, after its first few.
pub spec fn all_go_on_with(graph: Pool, ends: Candidates, skipped: Size, words: [Word]) -> Bool {
  every route: Route {
    if ends.has_route(graph, route) { words.is_prefix_of(without_first(route.words(), skipped)) }
  }
}

// Whatever words the routes all begin with, these do too.
pub spec fn includes_all_shared(graph: Pool, ends: Candidates, words: [Word]) -> Bool {
  every opening: List<Word> {
    if all_begin_with(graph, ends, opening) { opening.is_prefix_of(words) }
  }
}

pub spec fn share_at_most(graph: Pool, ends: Candidates, size: Int) -> Bool {
  every opening: List<Word> {
    if all_begin_with(graph, ends, opening) { opening.size <= size }
  }
}

pub spec fn are_the_shared_words(graph: Pool, ends: Candidates, words: [Word]) -> Bool {
  all_begin_with(graph, ends, words) and includes_all_shared(graph, ends, words)
}

// Each node's counts allow for all of the first `done` links into it.
pub spec fn are_counted(graph: Pool, counts: [WordCount], done: Int) -> Bool {
  done <= graph.link_count
    and graph.node_count <= counts.size
    and counts[origin] == WordCount { fewest: 0, most: 0 }
    and every id in 0..done {
      link = graph.links()[id]
      added = as_words(link.word).size
      counts[link.to].fewest <= counts[link.from].fewest + added
        and counts[link.to].most >= counts[link.from].most + added
    }
}

// A link that can hold one of the first `aligned` words has just one position.
pub spec fn are_aligned(graph: Pool, counts: [WordCount], aligned: Int, done: Int) -> Bool {
  done <= graph.link_count and graph.node_count <= counts.size and every id in 0..done {
    link = graph.links()[id]
    before = counts[link.from]
    if link.word is not none and before.fewest < aligned { before.most <= before.fewest }
  }
}
