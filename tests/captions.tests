// Examples of the clock, the stamps and what's built on them.

import lattice { Candidate, Lattice, Link, Time }

fn new_lattice() -> Lattice { Lattice(max_links: 200, max_candidates: 8, margin: 5) }

fn retire_each(edit routes: Lattice, gone: [Candidate]) {
  for candidate in gone { routes.retire(candidate) }
}

test "the clock starts at 0, has 32 bits, and never goes back" {
  var routes = new_lattice()
  expect routes.clock == 0
  time = each(1, 1 << 31, 0xffff_ffff)
  routes.set_clock(time)
  expect routes.set_clock(each(0, time - 1)) fails :earlier_time
  expect routes.clock == time
  routes.set_clock(time)
  expect routes.pending_stamps(routes.extend(routes.start, 1, 0)) == [time]
  expect Time.of(each(-1, 1 << 32)) is none
}

test "links and words are stamped, and a merged silence has its last link's stamp" {
  var routes = new_lattice()
  routes.set_clock(10)
  a = routes.extend(routes.start, 1, 2)
  routes.set_clock(20)
  p = routes.extend(a, none, 1)
  routes.set_clock(25)
  q = routes.extend(p, none, 1)
  routes.set_clock(30)
  c = routes.extend(q, 2, 3)
  retire_each(edit routes, [a, p, q])
  expect routes.sweep().is_empty()
  expect routes.links() == [
    Link { from: 0, to: 1, word: 1, cost: 2, stamp: 10 },
    Link { from: 1, to: 2, word: none, cost: 2, stamp: 25 },
    Link { from: 2, to: 3, word: 2, cost: 3, stamp: 30 },
  ]

  expect routes.pending_stamps(c) == [10, 30]
  routes.retire(routes.start)
  expect routes.sweep() == [1, 2] and routes.released_times() == [10, 30]
  expect routes.set_clock(29) fails :earlier_time
  expect routes.clock == 30
  routes.set_clock(30)
  expect routes.released_times() == [10, 30]
  expect routes.sweep().is_empty() and routes.released_times().is_empty()
}

test "a word that wins by a join has the join's stamp" {
  var routes = new_lattice()
  routes.set_clock(10)
  end = routes.extend(routes.start, 1, 2)
  routes.set_clock(20)
  routes.join(routes.start, end, 1, 2)
  expect routes.pending_stamps(end) == [10]
  routes.join(routes.start, end, 1, 1)
  expect routes.pending_stamps(end) == [20]
  expect routes.links().map(link => link.stamp) == [10, 20, 20]
}

test "the stamps are refused where the words are" {
  var routes = new_lattice()
  other = Lattice(max_links: 2, max_candidates: 2, margin: 5, id: 1)
  _ = routes.extend(routes.start, 1, 0)
  routes.retire(routes.start)
  expect routes.pending_stamps(routes.start) fails :retired
  expect routes.pending_stamps(other.start) fails :foreign_candidate
}

test "a time is the best candidate's stamp, or the committed one's, but never runs backward" {
  var routes = new_lattice()
  routes.set_clock(10)
  a = routes.extend(routes.start, 1, 5)
  routes.set_clock(20)
  b = routes.extend(a, 2, 0)
  routes.set_clock(30)
  _ = routes.extend(routes.start, 1, 1)
  retire_each(edit routes, [routes.start, a])
  var unswept = copy routes
  expect unswept.commit(b) == [1, 2] and unswept.released_times() == [10, 20]
  expect routes.sweep() == [1] and routes.released_times() == [30]
  expect routes.pending_stamps(b) == [20]
  expect routes.commit(b) == [2] and routes.released_times() == [30]
}

test "the times can be read beside the words, and outlast a commit that's refused" {
  var routes = new_lattice()
  expect routes.released_times().is_empty()
  routes.set_clock(10)
  end = routes.extend(routes.start, 1, 0)
  routes.retire(routes.start)
  words = routes.settle()
  times = routes.released_times()
  expect words == [1] and times == [10]
  routes.set_clock(20)
  _ = routes.extend(end, 2, 0)
  expect routes.commit(routes.start) fails :retired
  expect routes.released_times() == [10]
}
