// Worked examples of the clock, the links' stamps and the released words' times.

import lattice { Lattice, Link, Time }
import ./helpers { link_stamps, retire_each, usual_lattice }

// ---- The clock ----

test "the clock starts at 0, has 32 bits, and never goes back" {
  var routes = usual_lattice()
  expect routes.clock == 0
  time = each(1, 50, 1 << 31, 0xffff_ffff)
  routes.set_clock(time)
  for earlier in [time - 1, 0, -1, -20, Int.min_value()] {
    expect routes.set_clock(earlier) fails :earlier_time
  }

  for too_late in [1 << 32, 1_800_000_000_000, Int.max_value()] {
    expect routes.set_clock(too_late) fails :time_out_of_range
  }

  expect routes.clock == time
  routes.set_clock(time)
  expect routes.pending_stamps(routes.extend(routes.start, 1, 0)) == [time]
  expect Time.of(each(-1, 1 << 32)) is none
}

// ---- Stamps ----

test "a word that wins by a join has the join's stamp" {
  var routes = usual_lattice()
  routes.set_clock(10)
  end = routes.extend(routes.start, 1, 2)
  routes.set_clock(20)
  routes.join(routes.start, end, 1, 2)
  expect routes.pending_stamps(end) == [10]
  routes.join(routes.start, end, 1, 1)
  expect routes.pending_stamps(end) == [20]
  expect routes.links().map(link => link.stamp) == [10, 20, 20]
}

test "a word is timed from when it began, and the clock doesn't move" {
  var routes = usual_lattice()
  routes.set_clock(50)
  a = routes.extend(routes.start, 1, 2, began: 10)
  routes.set_clock(90)
  b = routes.extend(a, 2, 3, began: 50)
  expect routes.pending_stamps(b) == [10, 50] and routes.clock == 90
  retire_each(edit routes, [routes.start, a])
  expect routes.sweep() == [1, 2] and routes.released_times() == [10, 50]
  expect routes.score(b) == 5
}

test "a join has its own time, which plays no part in a tie" {
  var routes = usual_lattice()
  routes.set_clock(50)
  a = routes.extend(routes.start, 1, 3, began: 10)
  routes.join(routes.start, a, 2, 3, began: 5)
  expect routes.pending_words(a) == [1] and routes.pending_stamps(a) == [10]
  routes.join(routes.start, a, 3, 1, began: 30)
  expect link_stamps(routes) == [10, 5, 30]
  expect routes.commit(a) == [3] and routes.released_times() == [30]
}

test "the stamps are refused where the words are" {
  var routes = usual_lattice()
  other = Lattice(max_links: 2, max_candidates: 2, margin: 5, id: 1)
  _ = routes.extend(routes.start, 1, 0)
  routes.retire(routes.start)
  expect routes.pending_stamps(routes.start) fails :retired
  expect routes.pending_stamps(other.start) fails :foreign_candidate
}

test "links and words are stamped, and a merged silence has its last link's stamp" {
  var routes = usual_lattice()
  routes.set_clock(10)
  a = routes.extend(routes.start, 1, 2)
  routes.set_clock(20)
  p = routes.extend(a, none, 1)
  routes.set_clock(25)
  q = routes.extend(p, none, 1)
  routes.set_clock(30)
  c = routes.extend(q, 2, 3)
  retire_each(edit routes, [a, p, q])
  expect routes.sweep().is_empty()
  expect routes.links() == [
    Link { from: 0, to: 1, word: 1, cost: 2, stamp: 10 },
    Link { from: 1, to: 2, word: none, cost: 2, stamp: 25 },
    Link { from: 2, to: 3, word: 2, cost: 3, stamp: 30 },
  ]

  expect routes.pending_stamps(c) == [10, 30]
  routes.retire(routes.start)
  expect routes.sweep() == [1, 2] and routes.released_times() == [10, 30]
  expect routes.set_clock(29) fails :earlier_time
  expect routes.clock == 30
  routes.set_clock(30)
  expect routes.released_times() == [10, 30]
  expect routes.sweep().is_empty() and routes.released_times().is_empty()
}

test "a silent link may have a time, and a merged silence has its last link's" {
  var routes = usual_lattice()
  routes.set_clock(20)
  a = routes.extend(routes.start, 1, 1, began: 5)
  routes.set_clock(40)
  p = routes.extend(a, none, 1, began: 20)
  routes.set_clock(60)

  // The last link's stamp needn't be the latest.
  last = each(40, 15)
  q = routes.extend(p, none, 1, began: last)
  routes.set_clock(80)
  _ = routes.extend(q, 2, 1, began: 60)
  retire_each(edit routes, [a, p, q])
  expect routes.sweep().is_empty()
  expect routes.links() == [
    Link { from: 0, to: 1, word: 1, cost: 1, stamp: 5 },
    Link { from: 1, to: 2, word: none, cost: 2, stamp: last },
    Link { from: 2, to: 3, word: 2, cost: 1, stamp: 60 },
  ]
}

// ---- A link's time that's refused ----

test "a link's time that's out of range is refused, and the program goes on" {
  var routes = usual_lattice()
  routes.set_clock(50)
  for time in [1 << 32, 1_800_000_000_000, Int.max_value()] {
    expect routes.extend(routes.start, 1, 1, began: time) fails :future_time
  }

  for time in [-1, -20, Int.min_value()] {
    expect routes.extend(routes.start, 1, 1, began: time) fails :time_out_of_range
  }

  expect routes.clock == 50 and routes.link_count() == 0 and routes.candidate_count() == 1
  routes.set_clock(0xffff_ffff)
  expect routes.extend(routes.start, 1, 1, began: 1 << 32) fails :future_time
  expect routes.pending_stamps(routes.extend(routes.start, 1, 1, began: 0)) == [0]
}

test "a time that's later than the clock is refused, even beyond the margin" {
  var routes = usual_lattice()
  routes.set_clock(50)
  expect routes.extend(routes.start, 1, 1, began: 51) fails :future_time
  expect routes.link_count() == 0 and routes.candidate_count() == 1
  a = routes.extend(routes.start, 1, 1, began: 50)
  b = routes.extend(routes.start, 2, 1, began: 0)
  expect routes.pending_stamps(a) == [50] and routes.pending_stamps(b) == [0]
  expect routes.join(b, a, 3, 99, began: 51) fails :future_time
  routes.join(routes.start, b, 4, 0)
  expect routes.pending_stamps(b) == [50]
  routes.retire(b)
  expect routes.extend(b, 5, 1, began: 51) fails :retired
}

test "a time below 0 is refused even beyond the margin, and doesn't extend the source" {
  var routes = usual_lattice()
  routes.set_clock(50)
  a = routes.extend(routes.start, 1, 1)
  b = routes.extend(routes.start, 2, 1)
  expect routes.join(b, a, 3, 99, began: -1) fails :time_out_of_range
  routes.join(routes.start, b, 4, 0)
  expect routes.pending_words(b) == [4]
  routes.retire(b)
  expect routes.extend(b, 5, 1, began: -1) fails :retired
}

test "every other refusal comes ahead of a bad time" {
  var routes = Lattice(max_links: 2, max_candidates: 2, margin: 5)
  other = Lattice(max_links: 2, max_candidates: 2, margin: 5, id: 1)
  (start, bad) = (routes.start, each(1, 0xffff_ffff, 1 << 32, -1))
  a = routes.extend(start, 1, 0)
  expect routes.extend(other.start, 2, 0, bad) fails :foreign_candidate
  expect routes.join(start, other.start, 2, 0, bad) fails :foreign_candidate
  expect routes.extend(a, 2, Int.max_value(), bad) fails :score_out_of_range
  expect routes.join(start, a, 2, Int.max_value(), bad) fails :score_out_of_range
  expect routes.extend(a, 2, 0, bad) fails :too_many_candidates
  expect routes.join(a, start, 2, 0, bad) fails :already_extended
  routes.join(start, a, 2, 0)
  expect routes.extend(a, 3, 0, bad) fails :pool_full
  expect routes.join(start, a, 3, 5, bad) fails :pool_full

  // A join that's beyond the margin needs no room.
  if bad < 0 {
    expect routes.join(start, a, 3, 6, bad) fails :time_out_of_range
  } else {
    expect routes.join(start, a, 3, 6, bad) fails :future_time
  }

  routes.retire(start)
  expect routes.join(start, a, 3, 6, bad) fails :retired
}

// ---- The released words' times ----

test "a time is the best candidate's stamp, or the committed one's, but never runs backward" {
  var routes = usual_lattice()
  routes.set_clock(10)
  a = routes.extend(routes.start, 1, 5)
  routes.set_clock(20)
  b = routes.extend(a, 2, 0)
  routes.set_clock(30)
  _ = routes.extend(routes.start, 1, 1)
  retire_each(edit routes, [routes.start, a])
  var unswept = copy routes
  expect unswept.commit(b) == [1, 2] and unswept.released_times() == [10, 20]
  expect routes.sweep() == [1] and routes.released_times() == [30]
  expect routes.catch_up(25).is_empty()
  expect routes.pending_stamps(b) == [20]
  expect routes.commit(b) == [2] and routes.released_times() == [30]
}

test "the times can be read beside the words, and outlast a commit that's refused" {
  var routes = usual_lattice()
  expect routes.released_times().is_empty()
  routes.set_clock(10)
  end = routes.extend(routes.start, 1, 0)
  routes.retire(routes.start)
  words = routes.settle()
  times = routes.released_times()
  expect words == [1] and times == [10]
  routes.set_clock(20)
  _ = routes.extend(end, 2, 0)
  expect routes.commit(routes.start) fails :retired
  expect routes.released_times() == [10]
}
