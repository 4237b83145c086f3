// One candidate's words as they stand before a sweep, and the times of those that it releases.

import ./due { Due }
import ./pool { NodeId, Pool, Route, Time, Word, without_first }

pub type Transcript {
  words: List<Word>,
  times: List<Time>,  // Each is its word's stamp, until the word is released.
  size: Size = 0,
  pub readonly first_released: Size = 0,
  pub readonly end_released: Size = 0,
  pub readonly last_time: Time = 0,  // That of the last word ever released.
}
  claim @first_released <= @end_released <= @size <= min(@words.size, @times.size)

pub fn Transcript.new(max_links: Size) -> Transcript {
  Transcript { words: List.filled(max_links, Word(0)), times: List.filled(max_links, Time(0)) }
}

// Starts again from the cheapest route to a node, with no word released.
pub fn Transcript.follow(edit self, graph: Pool, end: NodeId) {
  proved require end < graph.node_count
  claim @follows(graph.best_route(end))

  @size = graph.spell_best_route(end, edit @words, edit @times)
  (@first_released, @end_released) = (0, 0)
}

// The words after the released ones, up to the last that's stamped at or before a deadline. Stamps
// may fall along a route, so there may be later ones among them.
pub fn Transcript.due_by(self, deadline: Int, released: Size) -> Due {
  claim result.deadline == deadline, result.released == released
  claim every route: Route {
    if @follows(route) {
      stamps = without_first(route.stamps(), released)
      result.is_said(route.words())
        and (result.words.is_empty() or stamps[result.words.size - 1] <= deadline)
        and every at in result.words.size..stamps.size { stamps[at] > deadline }
    }
  }

  last = @times[released..@size].find_last_where(stamp => stamp <= deadline)
  count = if last is some(at) { at + 1 } else { 0 }
  Due { deadline, released, words: @words[released..released + count] }
}

// Gives each of the words in first..end its time.
pub fn Transcript.release(edit self, first: Size, end: Size) {
  require first <= end <= @size
  claim @first_released == first, @end_released == end, @released_times().size == end - first
  claim are_timed(@released_times(), (old @times)[first..], after: old @last_time)
  claim @last_time == (@released_times().last() else old @last_time)
  claim rise_between(old @last_time, @released_times(), @last_time)

  for at in first..end {
    // So a word's time is the latest of its stamp and all the times before it.
    invariant rise_between(old @last_time, @times[first..at], @last_time)

    @last_time = max(@last_time, @times[at])
    @times[at] = @last_time
  }

  (@first_released, @end_released) = (first, end)
}

pub fn Transcript.released_times(self) -> [Time] { @times[@first_released..@end_released] }

pub spec fn Transcript.follows(self, route: Route) -> Bool {
  @words[..@size] == route.words() and @times[..@size] == route.stamps()
}

// Each time is its word's stamp, or the time before it if that's later.
pub spec fn are_timed(times: [Time], stamps: [Time], after: Time) -> Bool {
  times.size <= stamps.size and every at, time in times {
    time == max(stamps[at], if at == 0 { after } else { times[at - 1] })
  }
}

// No time is earlier than one before it, or outside first..=last.
pub spec fn rise_between(first: Time, times: [Time], last: Time) -> Bool {
  first <= last and every j, time in times {
    first <= time <= last and every i in 0..j { times[i] <= time }
  }
}
