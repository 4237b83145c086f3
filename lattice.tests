// Worked examples of the calls that need no clock, by subject. Those that need one are in
// tests/times.tests and tests/catching_up.tests.

import ./tests/helpers { link_words, retire_each, usual_lattice }

const the: Word = 1
const cat: Word = 2
const cap: Word = 3

fn small_lattice() -> Lattice { Lattice(max_links: 64, max_candidates: 16, margin: 10) }

// Moves a candidate along a chain of links that cost 1 each.
fn Lattice.say(edit self, from: Candidate, words: [Word?]) -> Candidate {
  var end = from
  for word in words {
    next = @extend(end, word, 1)
    @retire(end)
    end = next
  }

  end
}

// Retires the start, and returns a candidate for each of two ways to begin.
fn Lattice.fork(edit self, a: Word?, b: Word?) -> (Candidate, Candidate) {
  ends = (@extend(@start, a, 1), @extend(@start, b, 1))
  @retire(@start)
  ends
}

// ---- Candidates ----

test "a candidate has the words and the total cost of its route" {
  var lattice = small_lattice()
  first = lattice.extend(lattice.start, the, 5)
  pause = lattice.extend(first, none, -7)
  with_cat = lattice.extend(pause, cat, 4)
  with_cap = lattice.extend(pause, cap, 1)
  expect lattice.pending_words(with_cat) == [the, cat] and lattice.score(with_cat) == 2
  expect lattice.pending_words(with_cap) == [the, cap] and lattice.score(with_cap) == -1
  expect lattice.best() == pause
}

test "the oldest of the cheapest candidates is the best" {
  var lattice = small_lattice()
  older = lattice.extend(lattice.start, the, 1)
  lattice.retire(lattice.start)
  _ = lattice.extend(older, cat, 0)
  expect lattice.best() == older
}

test "a retired candidate isn't mistaken for the one that takes its slot" {
  var lattice = Lattice(max_links: 8, max_candidates: 2, margin: 10)
  gone = lattice.extend(lattice.start, cat, 1)
  lattice.retire(gone)
  current = lattice.extend(lattice.start, cap, 2)
  expect lattice.has(current) and not lattice.has(gone)
  expect lattice.score(gone) fails :retired
  expect lattice.pending_words(gone) fails :retired
  expect lattice.extend(gone, the, 0) fails :retired
  expect lattice.join(gone, current, the, 0) fails :retired
  expect lattice.join(current, gone, the, 0) fails :retired
  expect lattice.retire(gone) fails :retired
  expect lattice.commit(gone) fails :retired
  expect lattice.candidate_count() == 2
}

test "a retired candidate stays retired, however often its slot is reused" {
  var lattice = Lattice(max_links: 2, max_candidates: 2, margin: 10)
  gone = lattice.extend(lattice.start, cat, 1)
  lattice.retire(gone)
  for _ in 0..70_000 {
    _ = lattice.sweep()
    expect lattice.link_count() == 0
    current = lattice.extend(lattice.start, cap, 2)
    expect not lattice.has(gone)
    lattice.retire(current)
  }
}

test "the last candidate stays" {
  var lattice = small_lattice()
  expect lattice.retire(lattice.start) fails :last_candidate
  expect lattice.has(lattice.start)
}

test "a candidate from a lattice with another id is refused" {
  var first = usual_lattice(id: 1), second = usual_lattice(id: 2)
  x = first.extend(first.start, 7, 1)
  y = second.extend(second.start, 8, 2)
  expect second.commit(x) fails :foreign_candidate
  expect x != y and first.start != second.start
  expect not second.has(x)
  expect second.extend(x, 9, 0) fails :foreign_candidate
  expect second.retire(x) fails :foreign_candidate
  expect second.score(x) fails :foreign_candidate
  expect second.pending_words(x) fails :foreign_candidate
  expect second.node_of(x) fails :foreign_candidate
  expect second.join(x, y, 9, 0) fails :foreign_candidate
  expect second.join(second.start, x, 9, 0) fails :foreign_candidate
  second.retire(second.start)
  expect second.join(second.start, x, 9, 0) fails :foreign_candidate
  expect second.commit(y) == [8] and second.score(y) == 2
}

test "an id is 0 if it's left out, and has 32 bits" {
  start = small_lattice().start
  expect usual_lattice(id: 0).has(start)
  expect not usual_lattice(id: each(1, 1 << 16, 1 << 31, 0xffff_ffff)).has(start)
  expect Id.of(each(-1, 1 << 32)) is none
}

// ---- Limits and refusals ----

test "both capacities can be reached, and not passed" {
  var lattice = Lattice(max_links: 2, max_candidates: 2, margin: 10)
  first = lattice.extend(lattice.start, the, 0)
  expect lattice.extend(first, cat, 0) fails :too_many_candidates
  lattice.retire(lattice.start)
  second = lattice.extend(first, cat, 0)
  lattice.retire(first)
  expect lattice.extend(second, cat, 0) fails :pool_full
  expect lattice.link_count() == 2 and lattice.candidate_count() == 1
}

test "a capacity of 1 is turned away, as 0 is" {
  expect Capacity.of(each(0, 1)) is none and Capacity.of(2) is not none
}

test "the margin and the capacities have the ranges that README.md gives" {
  expect Margin.of(each(0, 1 << 60)) is not none
  expect Margin.of(each(-1, (1 << 60) + 1, Int.max_value())) is none
  expect Capacity.of((1 << 32) - 2) is not none and Capacity.of((1 << 32) - 1) is none
}

test "a score is exact to the end of its range, and refused past it" {
  var lattice = small_lattice()
  sign = each(1, -1)
  far = lattice.extend(lattice.start, the, sign * pool.max_score)
  expect lattice.extend(far, cat, sign) fails :score_out_of_range
  expect lattice.extend(far, cat, each(Int.min_value(), Int.max_value())) fails :score_out_of_range
  back = lattice.extend(far, cat, -2 * sign * pool.max_score)
  expect lattice.score(back) == -sign * pool.max_score
}

test "an extended target is refused ahead of a score out of range, and that ahead of a full pool" {
  var lattice = Lattice(max_links: 2, max_candidates: 3, margin: 5)
  a = lattice.extend(lattice.start, 1, 1)
  b = lattice.extend(lattice.start, 2, 1)
  expect lattice.extend(a, 3, 1) fails :pool_full
  expect lattice.extend(a, 3, 1 << 60) fails :score_out_of_range
  expect lattice.join(a, b, 3, 1 << 60) fails :score_out_of_range
  expect lattice.join(a, lattice.start, 3, 1 << 60) fails :already_extended
}

test "a refusal says what was wrong" {
  var lattice = usual_lattice()
  var messages = List<Text>()
  lattice.set_clock(1 << 32) catch refusal { messages.push("{refusal}") }
  lattice.retire(lattice.start) catch refusal { messages.push("{refusal}") }
  expect messages == ["a time must be from 0 to 2^32 - 1", "the last candidate can't be retired"]
}

// ---- Joining routes ----

test "where routes rejoin the cheapest wins, and on a tie the oldest" {
  var lattice = small_lattice()
  end = lattice.extend(lattice.start, the, 5)
  lattice.join(lattice.start, end, cat, 3)
  lattice.join(lattice.start, end, cap, each(3, 4))
  expect lattice.pending_words(end) == [cat] and lattice.score(end) == 3
}

test "a newer candidate can join an older one" {
  var lattice = small_lattice()
  older = lattice.extend(lattice.start, cap, 5)
  newer = lattice.extend(lattice.start, the, 1)
  lattice.join(newer, older, cat, 2)
  expect lattice.pending_words(older) == [the, cat] and lattice.node_of(older) == 1
  expect lattice.links() == [
    Link { from: 0, to: 1, word: cap, cost: 5 },
    Link { from: 0, to: 2, word: the, cost: 1 },
    Link { from: 2, to: 1, word: cat, cost: 2 },
  ]
}

test "a link can't close a loop, or join a candidate that's been built on" {
  var lattice = small_lattice()
  first = lattice.extend(lattice.start, the, 5)
  expect lattice.join(first, first, cat, 0) fails :already_extended
  second = lattice.extend(first, cat, 5)
  expect lattice.join(second, first, cap, 0) fails :already_extended
  expect lattice.join(lattice.start, first, cap, 0) fails :already_extended
  expect lattice.link_count() == 2
}

test "a full pool accepts a join that's beyond the margin, and its source counts as extended" {
  var lattice = Lattice(max_links: 2, max_candidates: 8, margin: 5)
  a = lattice.extend(lattice.start, 1, 1)
  b = lattice.extend(lattice.start, 2, 1)
  expect lattice.join(b, a, 3, 5) fails :pool_full
  lattice.join(lattice.start, b, 4, 99)
  lattice.join(b, a, 3, 6)
  expect lattice.link_count() == 2
  expect lattice.join(lattice.start, b, 4, 99) fails :already_extended
}

// ---- Which links a sweep frees ----

test "a sweep frees a branch that leads to no candidate" {
  var lattice = small_lattice()
  first = lattice.extend(lattice.start, the, 0)
  lattice.retire(lattice.extend(first, cap, 0))
  end = lattice.extend(first, cat, 7)
  lattice.retire(first)
  expect lattice.sweep().is_empty()
  expect link_words(lattice) == [the, cat]
  expect lattice.pending_words(end) == [the, cat] and lattice.score(end) == 7
}

test "a link exactly at the margin stays, and one just past it goes" {
  var lattice = small_lattice()
  end = lattice.extend(lattice.start, the, 11)
  lattice.join(lattice.start, end, cap, 10)
  lattice.join(lattice.start, end, cat, 0)
  expect lattice.sweep().is_empty()
  expect link_words(lattice) == [cap, cat]
}

test "the margin is measured for each candidate, and not from the best of them" {
  var lattice = small_lattice()
  _ = lattice.extend(lattice.start, the, 0)
  behind = lattice.extend(lattice.start, cat, 1_000_000)
  lattice.join(lattice.start, behind, cap, 1_000_010)
  expect lattice.sweep().is_empty()
  expect link_words(lattice) == [the, cat, cap]
}

test "detours add up along a route" {
  var lattice = small_lattice()
  middle = lattice.extend(lattice.start, cat, 0)
  lattice.join(lattice.start, middle, cap, 6)
  end = lattice.extend(lattice.start, the, 0)
  lattice.join(middle, end, none, 6)
  expect lattice.sweep().is_empty()
  expect link_words(lattice) == [cat, cap, the, none]

  // Now "cap" only leads to `end`, by a route that's 12 worse than the best.
  lattice.retire(middle)
  expect lattice.sweep().is_empty()
  expect link_words(lattice) == [cat, the, none]
}

test "the widest margin works on the widest gap in scores" {
  var lattice = Lattice(max_links: 8, max_candidates: 8, margin: pool.max_score)
  end = lattice.extend(lattice.start, the, pool.max_score)
  lattice.join(lattice.start, end, cap, 0)
  lattice.join(lattice.start, end, cat, -pool.max_score)
  lattice.retire(lattice.extend(end, the, 0))
  expect lattice.sweep().is_empty()
  expect link_words(lattice) == [cap, cat]
}

test "a rival within a wide margin outlasts a sweep that frees something else" {
  margin = each(5_000, 1 << 32, pool.max_score)
  var lattice = Lattice(max_links: 8, max_candidates: 8, margin: margin)
  lattice.retire(lattice.extend(lattice.start, the, 0))
  end = lattice.extend(lattice.start, cat, 0)
  lattice.join(lattice.start, end, cap, each(2_000, margin))
  lattice.retire(lattice.start)
  expect lattice.sweep().is_empty()
  expect link_words(lattice) == [cat, cap]
}

test "a node's number that's asked for after a sweep is right for the links that are listed then" {
  var lattice = Lattice(max_links: 200, max_candidates: 8, margin: 1 << 60)
  a = lattice.extend(lattice.start, 1, 1)
  b = lattice.extend(a, 2, 1)
  c = lattice.extend(a, 3, 4)
  retire_each(edit lattice, [lattice.start, a])
  expect lattice.sweep() == [1]
  expect lattice.links() == [
    Link { from: 0, to: lattice.node_of(b), word: 2, cost: 2 },
    Link { from: 0, to: lattice.node_of(c), word: 3, cost: 5 },
  ]
}

// ---- Which words a sweep releases ----

test "words are released once, when the last rival has gone, and their links are freed" {
  var lattice = small_lattice()
  (first, rival) = lattice.fork(the, cap)
  end = lattice.say(first, [cat, none, the])
  expect lattice.sweep().is_empty()
  lattice.retire(rival)
  expect lattice.sweep() == [the, cat, the]
  expect lattice.sweep().is_empty()
  expect lattice.score(end) == 4 and lattice.pending_words(end).is_empty()
  expect lattice.links() == [Link { from: 0, to: 1, word: none, cost: 4 }]
}

test "a lattice with no links has nothing to release" {
  var lattice = Lattice(max_links: 2, max_candidates: 2, margin: 0)
  expect lattice.sweep().is_empty() and lattice.commit(lattice.start).is_empty()
  expect lattice.score(lattice.start) == 0
}

test "routes that never meet agree if they say the same words" {
  var lattice = small_lattice()
  (early, late) = lattice.fork(the, none)
  with_cat = lattice.say(early, [none, cat, cat])
  with_cap = lattice.say(late, [the, cat, cap])
  expect lattice.sweep() == [the, cat]
  expect lattice.pending_words(with_cat) == [cat] and lattice.pending_words(with_cap) == [cap]
  expect lattice.link_count() == 2
}

test "a candidate that hasn't said a word yet holds it back" {
  var lattice = small_lattice()
  first = lattice.say(lattice.start, [the])
  _ = lattice.extend(first, cat, 0)
  expect lattice.sweep() == [the]
}

test "a word is released even if it's on a different link for routes that have rejoined" {
  var lattice = small_lattice()
  middle = lattice.extend(lattice.start, the, 0)
  lattice.join(lattice.start, middle, none, 1)
  lattice.retire(lattice.start)

  // The routes are "the the the cat" and "the the cat".
  end = lattice.say(middle, [the, the, cat])
  expect lattice.sweep() == [the, the] and lattice.repeated_words == 2
  expect lattice.sweep().is_empty()
  expect lattice.pending_words(end) == [the, cat]
}

test "a route of middling length can be the one that disagrees" {
  var lattice = small_lattice()
  first = lattice.extend(lattice.start, the, 0)
  middle = lattice.extend(first, cat, 0)
  lattice.join(first, middle, the, 0)
  lattice.retire(first)
  lattice.join(lattice.start, middle, none, 0)
  lattice.retire(lattice.start)

  // The routes are "the cat the cat", "the the the cat" and "the cat".
  _ = lattice.say(middle, [the, cat])
  expect lattice.sweep() == [the]
}

test "if a route has said a phrase once more, the words are shared for as long as it repeats" {
  var lattice = small_lattice()
  (early, late) = lattice.fork(none, none)
  middle = lattice.say(early, [the, cat])
  lattice.join(late, middle, none, 3)
  lattice.retire(late)

  // The cheaper route begins "the cat", and the other is silent. Both then say this.
  size = each(0..12)
  phrases = List.filled_by(size, at => if at % 2 == 0 { the } else { cat })
  end = lattice.say(middle, (phrases + [cap, the, cat]).map(word => some(word)))
  expect lattice.sweep() == phrases
  expect phrases + lattice.settle() == [the, cat] + phrases + [cap, the, cat]
  expect lattice.repeated_words == 0 and lattice.pending_words(end).is_empty()
}

// ---- Settling and committing ----

test "a rejoined dispute holds back every word until it's settled, even if it's a tie" {
  var lattice = small_lattice()
  middle = lattice.extend(lattice.start, cat, 0)
  lattice.join(lattice.start, middle, cap, each(0, 10))
  lattice.retire(lattice.start)
  end = lattice.say(middle, [the])
  ahead = lattice.extend(end, cap, 5)
  expect lattice.sweep().is_empty()
  expect lattice.settle() == [cat, the]
  expect lattice.pending_words(ahead) == [cap] and lattice.score(ahead) == 6
}

test "a commit empties a full pool, and the search goes on" {
  var lattice = Lattice(max_links: 3, max_candidates: 4, margin: 10)
  (first, rival) = lattice.fork(the, cap)
  end = lattice.say(first, [cat])
  expect lattice.settle().is_empty()
  expect lattice.extend(end, the, 1) fails :pool_full
  expect lattice.commit(end) == [the, cat] and not lattice.has(rival)
  expect lattice.score(lattice.say(end, [cap, cap])) == 4
  expect lattice.sweep() == [cap, cap]
}

test "the smallest capacities that are accepted can go on after every commit" {
  var lattice = Lattice(max_links: 2, max_candidates: 2, margin: 5)
  var end = lattice.start
  for word in 1..=1_000 {
    end = lattice.extend(end, Word(word), 1)
    expect lattice.commit(end) == [Word(word)]
  }

  expect lattice.score(end) == 1_000
}

// ---- Silences ----

test "a long silence takes no more room than a short one" {
  var lattice = small_lattice()
  var (a, b) = lattice.fork(none, none)
  for _ in 0..500 {
    a = lattice.say(a, [none])
    b = lattice.say(b, [none])
    expect lattice.sweep().is_empty() and lattice.link_count() == 2
  }

  expect lattice.score(a) == 501
}

// Two candidates dispute a word, and 100,000 frames of silence follow. If the routes cross in each
// frame, it takes a settle to keep them small, and otherwise a sweep.
fn Lattice.wait_out_silence(edit self, is_crossing: Bool) -> (Candidate, Candidate) {
  var a = @extend(@start, 1, 2), b = @extend(@start, 2, 3)
  @retire(@start)
  for frame in 1..=100_000 {
    (next_a, next_b) = (@extend(a, none, 1), @extend(b, none, 1))
    if is_crossing {
      @join(a, next_b, none, 3)
      @join(b, next_a, none, 3)
    }

    @retire(a)
    @retire(b)
    (a, b) = (next_a, next_b)
    if frame % 25 == 0 {
      expect if is_crossing { @settle().is_empty() } else { @sweep().is_empty() }
      expect @link_count() == 4
    }
  }

  (a, b)
}

test "a long silence after a disputed word takes one link for each candidate" {
  var lattice = usual_lattice()
  (a, b) = lattice.wait_out_silence(is_crossing: each(false, true))
  expect lattice.score(a) == 100_002 and lattice.score(b) == 100_003
  expect lattice.links() == [
    Link { from: 0, to: 1, word: 1, cost: 2 },
    Link { from: 0, to: 2, word: 2, cost: 3 },
    Link { from: 1, to: lattice.node_of(a), word: none, cost: 100_000 },
    Link { from: 2, to: lattice.node_of(b), word: none, cost: 100_000 },
  ]
}

test "after a long silence, a rival at the margin still stays, and one past it goes" {
  var lattice = usual_lattice()
  (a, b) = lattice.wait_out_silence(is_crossing: false)
  end = lattice.extend(a, 3, 1)
  cost = each(5, 6)
  lattice.join(b, end, 3, cost)
  lattice.retire(a)
  lattice.retire(b)
  if cost == 5 {
    expect lattice.sweep().is_empty() and lattice.link_count() == 6
    expect lattice.settle() == [1, 3]
  } else {
    expect lattice.sweep() == [1, 3]
  }

  expect lattice.score(end) == 100_003
}

test "a silence is merged on each side of a candidate, and not into a word" {
  var lattice = usual_lattice()
  a = lattice.extend(lattice.start, 1, 2)
  p = lattice.extend(a, none, 1)
  q = lattice.extend(p, none, 2)
  r = lattice.extend(q, none, -3)
  s = lattice.extend(r, none, 10)
  retire_each(edit lattice, [a, p, r])
  expect lattice.sweep().is_empty()
  expect lattice.links() == [
    Link { from: 0, to: 1, word: 1, cost: 2 },
    Link { from: 1, to: lattice.node_of(q), word: none, cost: 3 },
    Link { from: lattice.node_of(q), to: lattice.node_of(s), word: none, cost: 7 },
  ]

  expect lattice.score(q) == 5 and lattice.score(s) == 12
}

test "a tie goes to the silence that arrived first, even if the other began first" {
  var lattice = usual_lattice()
  a = lattice.extend(lattice.start, 1, 0)
  b = lattice.extend(lattice.start, 2, 0)
  q = lattice.extend(b, none, 1)
  p = lattice.extend(a, none, 1)
  c = lattice.extend(p, none, 1)
  lattice.join(q, c, none, 1)
  retire_each(edit lattice, [lattice.start, a, b, q, p])
  expect lattice.sweep().is_empty() and lattice.link_count() == 4
  expect lattice.score(c) == 2 and lattice.pending_words(c) == [1]
  expect lattice.settle() == [1]
}

test "a merged silence has its exact cost, even across the whole range of scores" {
  var lattice = usual_lattice()
  far = each(1, -1) * pool.max_score
  first = lattice.extend(lattice.start, the, -far)
  middle = lattice.extend(first, none, far)
  end = lattice.extend(middle, none, far)
  retire_each(edit lattice, [first, middle])
  expect lattice.sweep().is_empty() and lattice.score(end) == far
  expect lattice.links().map(link => link.cost) == [-far, 2 * far]
}
