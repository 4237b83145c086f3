// Fills a pool of millions of links with no sweep on the way, in shapes that would take hours if a
// sweep went over the links once for each word that it releases.

import lattice { Candidate, Lattice, Time, Word }
import tasks

const length = 1_000_000

fn new_lattice() -> Lattice {
  Lattice(max_links: 4 * length, max_candidates: 4, margin: 10)
}

fn advance(edit routes: Lattice, from: Candidate, word: Word?) -> Candidate {
  next = routes.extend(from, word, 1)
  routes.retire(from)
  next
}

fn check_words(shape: Str, released: [Word], expected: fn(Int) -> Word) {
  if released != List.filled_by(length, expected) { panic("{shape}: the released words are wrong") }
}

// Two chains say the same words, and one crosses over to the other at every step.
fn add_ladder(
  edit routes: Lattice,
  from: Candidate,
  is_crossing_first: Bool,
  word_at: fn(Int) -> Word,
) -> (Candidate, Candidate) {
  var left = routes.extend(from, none, 0), right = routes.extend(from, none, 0)
  routes.retire(from)
  for at in 0..length {
    word = word_at(at)
    var next_right = right
    if is_crossing_first {
      next_right = routes.extend(left, word, 1)
      routes.join(right, next_right, word, 1)
      left = advance(edit routes, left, word)
    } else {
      next_left = routes.extend(left, word, 1)
      next_right = routes.extend(right, word, 1)
      routes.join(left, next_right, word, 1)
      routes.retire(left)
      left = next_left
    }

    routes.retire(right)
    right = next_right
  }

  (left, right)
}

// Says 7 on one route and nothing on another, and rejoins them.
fn add_optional_seven(edit routes: Lattice, from: Candidate) -> Candidate {
  next = routes.extend(from, 7, 0)
  routes.join(from, next, none, 1)
  routes.retire(from)
  next
}

fn ladder(is_crossing_first: Bool) {
  var routes = new_lattice()
  _ = add_ladder(edit routes, routes.start, is_crossing_first, at => Word(at))
  check_words("ladder", routes.sweep(), at => Word(at))
  if routes.link_count() != 3 or routes.score(routes.best()) != length {
    panic("ladder: wrong links")
  }
}

// The routes begin "7 7" and "7", so the ladder waits behind a word that needs the slower
// comparison.
fn ladder_behind_stutter(is_crossing_first: Bool) {
  var routes = new_lattice()
  middle = add_optional_seven(edit routes, routes.start)
  _ = add_ladder(edit routes, advance(edit routes, middle, 7), is_crossing_first, at => Word(at))
  if routes.sweep() != [7] { panic("ladder behind stutter: the released words are wrong") }
}

// The routes agree on the whole ladder, and then end with "7 7" and "7".
fn ladder_before_stutter(is_crossing_first: Bool) {
  var routes = new_lattice()
  (left, right) = add_ladder(edit routes, routes.start, is_crossing_first, at => Word(at))
  middle = routes.extend(left, 7, 0)
  routes.join(right, middle, none, 1)
  routes.retire(left)
  routes.retire(right)
  _ = advance(edit routes, middle, 7)
  released = routes.sweep()
  if released[length..] != [7] { panic("ladder before stutter: the last word is wrong") }
  check_words("ladder before stutter", released[..length], at => Word(at))
}

// The ladder says one word over and over, and some routes have it once more than the others.
fn stuttering_ladder(is_crossing_first: Bool) {
  var routes = new_lattice()
  middle = add_optional_seven(edit routes, routes.start)
  _ = add_ladder(edit routes, middle, is_crossing_first, _ => 7)
  check_words("stuttering ladder", routes.sweep(), _ => 7)
}

// Each word has a rival that rejoins at once, which makes 2^length routes.
fn disputes() {
  var routes = new_lattice()
  var end = routes.start
  for word in 0..length {
    next = routes.extend(end, Word(word + 1), 2)
    routes.join(end, next, Word(word), 1)
    routes.retire(end)
    end = next
  }

  if not routes.sweep().is_empty() or routes.link_count() != 2 * length {
    panic("disputes: a sweep took a side")
  }

  check_words("disputes", routes.settle(), at => Word(at))
}

// One word is said over and over, and one route has it once more than the other.
fn stutter() {
  var routes = new_lattice()
  var end = add_optional_seven(edit routes, routes.start)
  for _ in 0..length { end = advance(edit routes, end, 7) }
  check_words("stutter", routes.sweep(), _ => 7)
  if routes.settle() != [7] or routes.link_count() != 1 { panic("stutter: wrong last word") }
}

// Two candidates dispute a word, and silence fills the rest of the pool.
fn silence() {
  var routes = new_lattice()
  var left = routes.extend(routes.start, 1, 1), right = routes.extend(routes.start, 2, 1)
  routes.retire(routes.start)
  for _ in 1..2 * length {
    left = advance(edit routes, left, none)
    right = advance(edit routes, right, none)
  }

  if not routes.sweep().is_empty() or routes.link_count() != 4 or routes.score(left) != 2 * length {
    panic("silence: wrong links")
  }
}

// Each word has a rival that rejoins at once for 1 more, and a candidate that stops there.
// Comparing each of those with the due words in turn would take hours.
//
// `times_at` gives the clock at each word, and when the word began. If it gives that, the rival is
// given the clock as its time. Returns the lattice and its newest candidate.
fn disputes_with_candidates(cost: Int, times_at: fn(Int) -> (Int, Int?)) -> (Lattice, Candidate) {
  var routes = Lattice(max_links: 2 * length, max_candidates: length + 1, margin: 10)
  var end = routes.start
  for at in 0..length {
    (clock, began) = times_at(at)
    routes.set_clock(clock)
    next = routes.extend(end, Word(at), cost, began)
    routes.join(end, next, Word(at + 1), cost + 1, began: began.map(_ => clock))
    end = next
  }

  (routes, end)
}

// The newest candidate is the best, and the deadline falls halfway along its words.
fn overdue_disputes() {
  var (routes, _) = disputes_with_candidates(cost: -1, at => (at, none))
  half = length / 2
  var released = copy routes.catch_up(half - 1), times = copy routes.released_times()
  if routes.candidate_count() != half + 1 or routes.link_count() != length + 1 {
    panic("overdue disputes: the wrong ones were decided")
  }

  released.extend(routes.catch_up(length))
  times.extend(routes.released_times())
  check_words("overdue disputes", released, at => Word(at))
  if times != List.filled_by(length, at => Time(at)) { panic("overdue disputes: wrong times") }
}

// Each word began before the one ahead of it, so the last alone is overdue, and makes them all due.
fn falling_stamps() {
  latest = Time(0xffff_ffff)
  var (routes, _) = disputes_with_candidates(cost: -1, at => (latest, latest - at))
  if not routes.catch_up(latest - length).is_empty() or routes.link_count() != 2 * length {
    panic("falling stamps: something was decided early")
  }

  check_words("falling stamps", routes.catch_up(latest - length + 1), at => Word(at))
  if routes.released_times() != List.filled(length, latest) { panic("falling stamps: wrong times") }
}

// Every candidate stays current and each word adds to the score, so the start is the best, and
// nothing is due unless the newest decides.
fn old_candidates() {
  var (routes, end) = disputes_with_candidates(cost: 1, at => (at, none))
  check_words("old candidates", routes.catch_up_with(end, length), at => Word(at))
  if routes.released_times() != List.filled_by(length, at => Time(at)) {
    panic("old candidates: wrong times")
  }

  if routes.candidate_count() != 1 or routes.score(end) != length {
    panic("old candidates: the wrong ones are left")
  }
}

fn sweep_every_shape() {
  for is_crossing_first in [true, false] {
    ladder(is_crossing_first)
    ladder_behind_stutter(is_crossing_first)
    ladder_before_stutter(is_crossing_first)
    stuttering_ladder(is_crossing_first)
  }

  disputes()
  stutter()
  silence()
  overdue_disputes()
  falling_stamps()
  old_candidates()
}

// They take a few seconds in all, so this limit only stops a sweep that would take hours.
fn main() {
  tasks.isolated(limits: tasks.Limits { cpu: :total(60s) }, () => sweep_every_shape())
}
