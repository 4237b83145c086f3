// Fills a pool of millions of links with no sweep on the way, in shapes that would take hours if a
// sweep went over the links once for each word that it releases.

import lattice { Candidate, Lattice, Word }

const length = 1_000_000

fn new_lattice() -> Lattice {
  Lattice(max_links: 4 * length, max_candidates: 4, margin: 10)
}

fn advance(edit routes: Lattice, from: Candidate, word: Word) -> Candidate {
  next = routes.extend(from, word, 1)
  routes.retire(from)
  next
}

fn check_words(shape: Str, released: [Word], expected: fn(Int) -> Word) {
  if released != List.filled_by(length, expected) { panic("{shape}: the released words are wrong") }
}

// Two chains say the same words, and one crosses over to the other at every step.
fn add_ladder(edit routes: Lattice, from: Candidate, is_crossing_first: Bool) {
  var left = routes.extend(from, none, 0), right = routes.extend(from, none, 0)
  routes.retire(from)
  for word in 0..length {
    var next_right = right
    if is_crossing_first {
      next_right = routes.extend(left, Word(word), 1)
      routes.join(right, next_right, Word(word), 1)
      left = advance(edit routes, left, Word(word))
    } else {
      next_left = routes.extend(left, Word(word), 1)
      next_right = routes.extend(right, Word(word), 1)
      routes.join(left, next_right, Word(word), 1)
      routes.retire(left)
      left = next_left
    }

    routes.retire(right)
    right = next_right
  }
}

fn ladder(is_crossing_first: Bool) {
  var routes = new_lattice()
  add_ladder(edit routes, routes.start, is_crossing_first)
  check_words("ladder", routes.sweep(), at => Word(at))
  if routes.link_count() != 3 or routes.score(routes.best()) != length {
    panic("ladder: wrong links")
  }
}

// The routes begin "7 7" and "7", so the ladder waits behind a word that needs the slower
// comparison.
fn ladder_behind_stutter(is_crossing_first: Bool) {
  var routes = new_lattice()
  middle = routes.extend(routes.start, 7, 0)
  routes.join(routes.start, middle, none, 1)
  routes.retire(routes.start)
  add_ladder(edit routes, advance(edit routes, middle, 7), is_crossing_first)
  if routes.sweep() != [7] { panic("ladder behind stutter: the released words are wrong") }
}

// Each word has a rival that rejoins at once, which makes 2^length routes.
fn disputes() {
  var routes = new_lattice()
  var end = routes.start
  for word in 0..length {
    next = routes.extend(end, Word(word + 1), 2)
    routes.join(end, next, Word(word), 1)
    routes.retire(end)
    end = next
  }

  if not routes.sweep().is_empty() or routes.link_count() != 2 * length {
    panic("disputes: a sweep took a side")
  }

  check_words("disputes", routes.settle(), at => Word(at))
}

// One word is said over and over, and one route has it once more than the other.
fn stutter() {
  var routes = new_lattice()
  var end = routes.extend(routes.start, 7, 0)
  routes.join(routes.start, end, none, 1)
  routes.retire(routes.start)
  for _ in 0..length { end = advance(edit routes, end, 7) }
  check_words("stutter", routes.sweep(), _ => 7)
  if routes.settle() != [7] or routes.link_count() != 1 { panic("stutter: wrong last word") }
}

fn main() {
  for is_crossing_first in [true, false] {
    ladder(is_crossing_first)
    ladder_behind_stutter(is_crossing_first)
  }

  disputes()
  stutter()
}
