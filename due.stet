// Finds which cheapest routes begin with the words that are due, in one pass for all of them.

import ./pool { Link, Pool, Word, origin }

// What a deadline asks of a route. It has to say `words` next, after those already `released`.
pub data Due { deadline: Int, released: Size, words: [Word] }

// How many more words a route has to say before it has said all the due ones.
pub type Owed = u32

// The route has said some other word in place of a due one.
const astray: Owed = 0xffff_ffff

// Sets what the cheapest route to each node owes.
pub fn Due.find_owed(self, graph: Pool, edit owed: [Owed]) {
  require @released + @words.size < astray

  // With nothing due, even a route that's still short of the released words owes none.
  owed[origin] = if @words.is_empty() { 0 } else { Owed(@released + @words.size) }
  for id, link in graph.links() {
    if graph.best_link(link.to) == id { owed[link.to] = @owed_after(owed[link.from], link.word) }
  }
}

// Whether a rival stays. It has to be later than the deadline, and to have said the due words.
pub fn Due.spares(self, rival: Link, owed: [Owed]) -> Bool {
  rival.stamp > @deadline and @owed_after(owed[rival.from], rival.word) == 0
}

fn Due.owed_after(self, before: Owed, word: Word?) -> Owed {
  said = word else return before
  if before == 0 or before == astray { return before }
  is_released = before > @words.size
  if is_released or said == @words[@words.size - before] { before - 1 } else { astray }
}
