// The best candidate's words as they stand before a sweep, and the times of those that it releases.

import ./due { Due }
import ./pool { NodeId, Pool, Time, Word }

pub type Transcript {
  words: List<Word>,
  times: List<Time>,  // Each is its word's stamp, until the word is released.
  size: Size = 0,
  first_released: Size = 0,
  end_released: Size = 0,
  pub readonly last_time: Time = 0,  // That of the last word ever released.
}

pub fn Transcript.new(max_links: Size) -> Transcript {
  Transcript { words: List.filled(max_links, Word(0)), times: List.filled(max_links, Time(0)) }
}

// Starts again from the cheapest route to a node, with no word released.
pub fn Transcript.follow(edit self, graph: Pool, end: NodeId) {
  proved require end < graph.node_count

  @size = graph.spell_best_route(end, edit @words, edit @times)
  (@first_released, @end_released) = (0, 0)
}

// The words after the released ones that are stamped at or before a deadline. Stamps never fall
// along a route, so these come first.
pub fn Transcript.due_by(self, deadline: Int, released: Size) -> Due {
  var end = released
  while end < @size and @times[end] <= deadline { end += 1 }
  Due { deadline, released, words: @words[released..end] }
}

// Gives each of the words in first..end its time.
pub fn Transcript.release(edit self, first: Size, end: Size) {
  require first <= end <= @size

  for at in first..end {
    @last_time = max(@last_time, @times[at])
    @times[at] = @last_time
  }

  (@first_released, @end_released) = (first, end)
}

pub fn Transcript.released_times(self) -> [Time] { @times[@first_released..@end_released] }
