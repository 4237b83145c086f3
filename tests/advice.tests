// Follows README.md's advice, as a caller whose candidates haven't all heard the same speech.

import lattice { Candidate, Lattice, Word }

// A candidate, and how far into the speech it has heard.
type Hypothesis { candidate: Candidate, heard: Int }

fn catch_up_as_advised(edit routes: Lattice, _current: [Hypothesis], deadline: Int) -> List<Word> {
  routes.catch_up(deadline)
}

const cap: Word = 1
const captain: Word = 2
const tin: Word = 3

test "a candidate doesn't decide the captions just because it has heard less" {
  var routes = Lattice(max_links: 200, max_candidates: 8, margin: 5)
  routes.set_clock(300)
  a = routes.extend(routes.start, cap, 3, began: 0)
  routes.set_clock(700)
  b = routes.extend(routes.start, captain, 5, began: 0)
  c = routes.extend(a, tin, 9, began: 300)
  routes.retire(routes.start)
  routes.set_clock(1_000)
  current = [
    Hypothesis { candidate: a, heard: 300 },
    Hypothesis { candidate: b, heard: 700 },
    Hypothesis { candidate: c, heard: 700 },
  ]

  expect catch_up_as_advised(edit routes, current, deadline: 0) == [captain]
  expect routes.released_times() == [0]
  expect not routes.has(a) and not routes.has(c) and routes.score(b) == 5
}
