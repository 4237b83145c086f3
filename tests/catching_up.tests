// Worked examples of catching up to a deadline.

import lattice { Lattice, Link, Word }
import ./helpers { link_stamps, link_words, retire_each, usual_lattice }

// ---- Which words are due, and which candidates stay ----

test "catching up decides an old dispute, and leaves a newer one its margin" {
  var routes = usual_lattice()
  routes.set_clock(10)
  a = routes.extend(routes.start, 1, 1)
  routes.join(routes.start, a, 2, 3)
  routes.set_clock(20)
  b = routes.extend(a, 3, 1)
  routes.set_clock(30)
  c = routes.extend(b, 4, 1)
  routes.join(b, c, 5, 2)
  retire_each(edit routes, [routes.start, a, b])
  for deadline in [Int.min_value(), routes.clock - 2_000, -1, 9] {
    expect routes.catch_up(deadline).is_empty() and routes.link_count() == 5
  }

  expect routes.catch_up(10) == [1, 3] and routes.released_times() == [10, 20]
  expect link_words(routes) == [4, 5]
  expect routes.catch_up(each(99, 1 << 32, Int.max_value())) == [4]
  expect routes.released_times() == [30] and routes.clock == 30 and routes.score(c) == 3
}

test "catching up retires the candidates that haven't said the due words, at whatever time" {
  var routes = usual_lattice()
  routes.set_clock(10)
  a = routes.extend(routes.start, 1, 1)
  b = routes.extend(routes.start, 2, 2)
  s = routes.extend(routes.start, none, 3)
  p = routes.extend(routes.start, none, 2)
  routes.set_clock(12)
  q = routes.extend(p, 1, 0)
  routes.set_clock(20)
  c = routes.extend(a, 3, 0)
  retire_each(edit routes, [routes.start, a, p])
  expect routes.catch_up(10) == [1] and routes.released_times() == [10]
  expect not routes.has(b) and not routes.has(s)
  expect routes.score(c) == 1 and routes.pending_words(c) == [3]
  expect routes.score(q) == 2 and routes.pending_words(q).is_empty()
  expect routes.pending_stamps(b) fails :retired
}

test "a word is due by the time when it began" {
  var routes = usual_lattice()
  routes.set_clock(50)
  a = routes.extend(routes.start, 1, 1, began: 10)
  b = routes.extend(routes.start, 2, 2, began: 40)
  routes.retire(routes.start)
  expect routes.catch_up(9).is_empty()
  expect routes.catch_up(10) == [1] and routes.released_times() == [10]
  expect routes.has(a) and not routes.has(b)
}

test "an overdue word makes the words before it due, even if they began after the deadline" {
  var routes = usual_lattice()
  routes.set_clock(50)
  a = routes.extend(routes.start, 1, 1, began: 40)
  routes.join(routes.start, a, 2, 2, began: 45)
  b = routes.extend(a, 3, 1, began: 10)
  c = routes.extend(b, 4, 1, began: 30)
  routes.join(b, c, 5, 2, began: 30)
  lacks_first = routes.extend(routes.start, 3, 9, began: 10)
  lacks_second = routes.extend(a, 6, 9)
  retire_each(edit routes, [routes.start, a, b])
  expect routes.pending_stamps(c) == [40, 10, 30]
  expect routes.catch_up(9).is_empty() and routes.candidate_count() == 3
  expect routes.catch_up(each(10, 29)) == [1, 3] and routes.released_times() == [40, 40]
  expect not routes.has(lacks_first) and not routes.has(lacks_second)
  expect routes.score(c) == 3 and routes.pending_stamps(c) == [30]
  expect link_words(routes) == [4, 5]
}

test "a released word that's still on a link isn't due again" {
  var routes = usual_lattice()
  routes.set_clock(10)
  a = routes.extend(routes.start, none, 0)
  routes.join(routes.start, a, 7, 1)
  routes.set_clock(20)
  b = routes.extend(a, 7, 1)
  retire_each(edit routes, [routes.start, a])
  expect routes.sweep() == [7] and routes.released_times() == [20]
  routes.set_clock(30)
  _ = routes.extend(b, 8, 1)
  routes.retire(b)
  expect routes.sweep().is_empty() and routes.catch_up(9).is_empty()
  expect routes.catch_up(10) == [8] and routes.released_times() == [30]
}

// ---- Which rivals stay ----

test "a candidate and a later rival are each judged by their cheapest route" {
  var routes = usual_lattice()
  routes.set_clock(10)
  a = routes.extend(routes.start, 1, 1)
  b = routes.extend(routes.start, 2, 2)
  routes.set_clock(20)
  c = routes.extend(a, 3, 1)
  routes.join(b, c, 3, 1)
  routes.join(a, c, 4, 3)
  d = routes.extend(b, 5, 1)
  routes.join(a, d, 5, 3)
  retire_each(edit routes, [routes.start, a, b])
  expect routes.catch_up(10) == [1] and routes.released_times() == [10]
  expect not routes.has(d) and routes.score(c) == 2 and link_words(routes) == [3, 4]
}

test "a rival is dropped by the time when it began" {
  var routes = usual_lattice()
  routes.set_clock(50)
  a = routes.extend(routes.start, 1, 1, began: 10)
  routes.join(routes.start, a, 2, 3, began: 15)
  routes.set_clock(60)
  b = routes.extend(a, 3, 1)
  routes.join(a, b, 4, 2, began: 55)
  retire_each(edit routes, [routes.start, a])
  expect routes.catch_up(54) == [1] and routes.released_times() == [10]
  expect link_stamps(routes) == [60, 55]
  expect routes.catch_up(55) == [3] and routes.released_times() == [60]
}

test "a silent rival is dropped by its own stamp, and takes an older word with it" {
  var routes = usual_lattice()
  routes.set_clock(10)
  b = routes.extend(routes.start, 2, 2)
  routes.set_clock(20)
  p = routes.extend(b, none, 1)
  routes.set_clock(30)
  c = routes.extend(routes.start, none, 0)
  routes.join(p, c, none, 1)
  retire_each(edit routes, [routes.start, b, p])
  expect routes.sweep().is_empty() and routes.link_count() == 3
  expect routes.catch_up(29).is_empty() and routes.link_count() == 3
  expect routes.catch_up(30).is_empty() and routes.link_count() == 1
  expect routes.score(c) == 0
}

test "with nothing due, a later rival stays even if it's short of the released words" {
  var routes = usual_lattice()
  routes.set_clock(10)
  a = routes.extend(routes.start, 7, 0)
  routes.join(routes.start, a, none, 1)
  _ = routes.extend(a, 7, 1)
  retire_each(edit routes, [routes.start, a])
  expect routes.sweep() == [7] and routes.repeated_words == 1
  expect routes.catch_up(9).is_empty() and routes.link_count() == 3
  expect routes.catch_up(10) == [7]
}

test "catching up drops a later rival that's beyond the margin, by the widest gap in scores" {
  var routes = usual_lattice()
  end = routes.extend(routes.start, 1, 1 << 60)
  routes.join(routes.start, end, 2, (1 << 60) - 1)
  routes.join(routes.start, end, 3, -(1 << 60))
  expect routes.catch_up(-1).is_empty() and link_words(routes) == [3]
  expect routes.score(end) == -(1 << 60)
}

test "a rival in every frame takes little room, in speech or in a noisy pause" {
  is_pause = each(false, true)
  var routes = usual_lattice()
  var end = routes.start
  for n in 1..=100_000 {
    routes.set_clock(n)
    next = routes.extend(end, if is_pause { none } else { some(Word(2 * n)) }, 1)
    routes.join(end, next, Word(2 * n + 1), 2)
    routes.retire(end)
    end = next
    if is_pause or n <= 3 {
      expect routes.catch_up(n - 3).is_empty()
    } else {
      expect routes.catch_up(n - 3) == [Word(2 * (n - 3))] and routes.released_times() == [n - 3]
    }

    expect routes.link_count() == 2 * min(n, 3)
  }

  expect routes.score(end) == 100_000
}

// ---- Naming the decider ----

test "the due words are the named candidate's, and the best is retired like any other" {
  var routes = usual_lattice()
  routes.set_clock(300)
  a = routes.extend(routes.start, 1, 3)
  routes.set_clock(9_000)
  expect routes.catch_up(8_000).is_empty()
  expect routes.catch_up_with(routes.start, 8_000).is_empty()
  expect routes.catch_up_with(a, 299).is_empty()
  expect routes.has(routes.start) and routes.has(a)
  expect routes.catch_up_with(a, 300) == [1] and routes.released_times() == [300]
  expect not routes.has(routes.start) and routes.score(a) == 3
}

test "every word is timed by the named candidate, and the times outlast a refusal" {
  var routes = usual_lattice()
  other = Lattice(max_links: 2, max_candidates: 2, margin: 5, id: 1)
  routes.set_clock(10)
  a = routes.extend(routes.start, 1, 1)
  routes.set_clock(20)
  b = routes.extend(routes.start, 1, 4)
  routes.set_clock(30)
  c = routes.extend(a, 2, 1)
  routes.set_clock(40)
  d = routes.extend(b, 2, 1)
  retire_each(edit routes, [routes.start, a, b])
  expect routes.catch_up_with(d, 20) == [1, 2] and routes.released_times() == [20, 40]
  expect routes.best() == c and routes.score(c) == 2 and routes.score(d) == 5
  expect routes.catch_up_with(a, 99) fails :retired
  expect routes.catch_up_with(other.start, 99) fails :foreign_candidate
  expect routes.released_times() == [20, 40]
}

test "with nothing due, a shared word is still timed by the decider" {
  var routes = usual_lattice()
  routes.set_clock(10)
  a = routes.extend(routes.start, 1, 1)
  routes.set_clock(20)
  b = routes.extend(routes.start, 1, 4)
  routes.retire(routes.start)
  match each(some(b), some(a), none) {
    some(decider) => {
      expect routes.catch_up_with(decider, 5) == [1]
      expect routes.released_times() == [if decider == b { 20 } else { 10 }]
    }
    none => expect routes.catch_up(5) == [1] and routes.released_times() == [10]
  }

  expect routes.has(a) and routes.has(b)
}

test "a word is due by its stamp, even if its time is that of a later one before it" {
  var routes = usual_lattice()
  routes.set_clock(50)
  a = routes.extend(routes.start, 1, 3, began: 40)
  routes.retire(routes.start)
  expect routes.sweep() == [1] and routes.released_times() == [40]
  expect routes.links() == [Link { from: 0, to: 1, word: none, cost: 3, stamp: 40 }]
  b = routes.extend(a, 2, 1, began: 10)
  expect routes.pending_stamps(b) == [10]
  expect routes.catch_up_with(b, 10) == [2] and routes.released_times() == [40]
  expect not routes.has(a) and routes.score(b) == 4
}

test "the named candidate's due words come after a released word that's still on a link" {
  var routes = usual_lattice()
  routes.set_clock(10)
  a = routes.extend(routes.start, none, 0)
  routes.join(routes.start, a, 7, 1)
  routes.set_clock(20)
  b = routes.extend(a, 7, 1)
  retire_each(edit routes, [routes.start, a])
  expect routes.sweep() == [7] and routes.released_times() == [20] and routes.repeated_words == 1
  routes.set_clock(30)
  c = routes.extend(b, 8, 1)
  d = routes.extend(b, 9, 2)
  routes.retire(b)
  expect routes.catch_up_with(d, 30) == [9] and routes.released_times() == [30]
  expect not routes.has(c) and routes.score(d) == 3
  expect routes.link_count() == 1 and routes.repeated_words == 0
}

test "a later rival is judged by the named candidate's due words" {
  var routes = usual_lattice()
  routes.set_clock(10)
  a = routes.extend(routes.start, 1, 1)
  b = routes.extend(routes.start, 2, 2)
  routes.set_clock(20)
  c = routes.extend(b, 3, 5)
  routes.join(b, c, 4, 6)
  routes.join(a, c, 3, 8)
  retire_each(edit routes, [routes.start, b])
  expect routes.catch_up_with(c, 10) == [2] and routes.released_times() == [10]
  expect not routes.has(a) and routes.score(c) == 7 and link_words(routes) == [3, 4]
}
