// Finds which cheapest routes begin with the words that are due, in one pass for all of them.

import ./pool { Link, Pool, Route, Word, as_words, origin, without_first }

// What a deadline asks of a route. It has to say `words` next, after those already `released`.
pub data Due { deadline: Int, released: Size, words: [Word] }

// How many more words a route has to say before it has said all the due ones.
pub type Owed = u32

// The route has said some other word in place of a due one.
const astray: Owed = 0xffff_ffff

// Sets what the cheapest route to each node owes.
pub fn Due.find_owed(self, graph: Pool, edit owed: [Owed]) {
  require @released + @words.size < astray
  claim @are_owed(graph, owed)

  // With nothing due, even a route that's still short of the released words owes none.
  owed[origin] = if @words.is_empty() { 0 } else { Owed(@released + @words.size) }
  for id, link in graph.links() {
    invariant every node in 0..graph.node_count {
      if node == origin or graph.best_link(u32(node)) < id {
        node < owed.size and @is_owed(owed[node], graph.best_route(u32(node)).words())
      }
    }

    if graph.best_link(link.to) == id { owed[link.to] = @owed_after(owed[link.from], link.word) }
  }
}

// Whether a rival stays. It has to be later than the deadline, and to have said the due words.
pub fn Due.spares(self, rival: Link, owed: [Owed]) -> Bool {
  rival.stamp > @deadline and @owed_after(owed[rival.from], rival.word) == 0
}

fn Due.owed_after(self, before: Owed, word: Word?) -> Owed {
  claim every said: List<Word> {
    if @is_owed(before, said) { @is_owed(result, said + as_words(word)) }
  }

  next = word else return before
  if before == 0 or before == astray { return before }
  is_released = before > @words.size
  if is_released or next == @words[@words.size - before] { before - 1 } else { astray }
}

// A route with these words has said all the due ones.
pub spec fn Due.is_said(self, said: [Word]) -> Bool {
  @words.is_prefix_of(without_first(said, @released))
}

spec fn Due.is_owed(self, owed: Owed, said: [Word]) -> Bool {
  end = @released + @words.size
  if @words.is_empty() { return owed == 0 }
  agrees = every at in @released..min(said.size, end) { said[at] == @words[at - @released] }
  end < astray and owed == if agrees { max(end - said.size, 0) } else { astray }
}

pub spec fn Due.are_owed(self, graph: Pool, owed: [Owed]) -> Bool {
  every node in 0..graph.node_count {
    node < owed.size and @is_owed(owed[node], graph.best_route(u32(node)).words())
  }
}

// The link is later than the deadline, and the cheapest route that ends with it has the due words.
pub spec fn Due.should_spare(self, graph: Pool, link: Link) -> Bool {
  link.stamp > @deadline and @is_said(graph.best_route(link.from).words() + as_words(link.word))
}

// Each of the route's links is the best into its node, or should be spared.
pub spec fn Due.spares_route(self, graph: Pool, route: Route) -> Bool {
  :step(before, link) = route else return true
  @spares_route(graph, before)
    and (graph.best_route(link.to) == :step(graph.best_route(link.from), link)
      or @should_spare(graph, link))
}

pub proof fn spares_just_those(due: Due, graph: Pool, owed: [Owed], link: Link) {
  require due.are_owed(graph, owed), link.from < graph.node_count
  claim due.spares(link, owed) == due.should_spare(graph, link)
}
