// Follows README.md's advice, as a caller whose candidates haven't all heard the same speech.

import lattice { Candidate, Lattice, Time, Word }
import random
import ./helpers { usual_lattice }

// A candidate, and how far into the speech it has heard.
type Hypothesis { candidate: Candidate, heard: Int }

// The cheapest of the candidates that have heard the most.
fn leader(routes: Lattice, current: [Hypothesis]) -> Candidate {
  found = current.min_by(hypothesis => (-hypothesis.heard, routes.score(hypothesis.candidate)))
  found?.candidate else panic("a search always has a candidate")
}

fn catch_up_as_advised(edit routes: Lattice, current: [Hypothesis], deadline: Int) -> List<Word> {
  routes.catch_up_with(leader(routes, current), deadline)
}

// The last resort for a full pool.
fn commit_as_advised(edit routes: Lattice, current: [Hypothesis]) -> List<Word> {
  routes.commit(leader(routes, current))
}

const cap: Word = 1
const captain: Word = 2
const tin: Word = 3

test "a candidate doesn't decide the captions just because it has heard less" {
  var routes = usual_lattice()
  routes.set_clock(300)
  a = routes.extend(routes.start, cap, 3, began: 0)
  routes.set_clock(700)
  b = routes.extend(routes.start, captain, 5, began: 0)
  c = routes.extend(a, tin, 9, began: 300)
  routes.retire(routes.start)
  routes.set_clock(1_000)
  current = [
    Hypothesis { candidate: a, heard: 300 },
    Hypothesis { candidate: b, heard: 700 },
    Hypothesis { candidate: c, heard: 700 },
  ]

  var unnamed = copy routes
  expect unnamed.catch_up(0) == [cap] and unnamed.released_times() == [0] and not unnamed.has(b)

  expect leader(routes, current) == b
  expect catch_up_as_advised(edit routes, current, deadline: 0) == [captain]
  expect routes.released_times() == [0]
  expect not routes.has(a) and not routes.has(c) and routes.score(b) == 5
}

test "the last resort for a pool that fills in mid-frame keeps the cheaper words" {
  var routes = Lattice(max_links: 4, max_candidates: 8, margin: 5)
  a = routes.extend(routes.start, 1, 1)
  b = routes.extend(routes.start, 2, 2)
  routes.retire(routes.start)
  c = routes.extend(a, 3, 9)
  d = routes.extend(b, 4, 1)
  expect routes.extend(b, 5, 1) fails :pool_full
  expect routes.sweep().is_empty() and routes.link_count() == 4
  expect routes.settle().is_empty() and routes.link_count() == 4
  current = [
    Hypothesis { candidate: a, heard: 1 },
    Hypothesis { candidate: b, heard: 1 },
    Hypothesis { candidate: c, heard: 2 },
    Hypothesis { candidate: d, heard: 2 },
  ]

  expect routes.best() == a and leader(routes, current) == d
  expect commit_as_advised(edit routes, current) == [2, 4] and routes.score(d) == 3
}

// A made-up recognizer, which adds each word once it has ended. The first part of every word sounds
// like a word of its own, and so does the rest, but the whole is cheaper than the two.
type Recognizer {
  routes: Lattice,
  current: List<Hypothesis>,
  end: Candidate,  // That of the cheapest transcript.
  spoken: List<(Word, Time)> = [],
  captions: List<(Word, Time)> = [],
}

const max_part_length = 5

// This allows for a word's length.
const max_delay = 2 * max_part_length

fn Recognizer.new(margin: lattice.Margin) -> Recognizer {
  routes = Lattice(max_links: 200, max_candidates: 200, margin: margin)
  start = routes.start
  Recognizer { routes, current: [Hypothesis { candidate: start, heard: 0 }], end: start }
}

fn Recognizer.add(edit self, from: Candidate, word: Word, cost: Int, began: Time) -> Candidate {
  candidate = @routes.extend(from, word, cost, began)
  @current.push(Hypothesis { candidate, heard: @routes.clock })
  candidate
}

fn Recognizer.catch_up(edit self) {
  deadline = @routes.clock - max_delay
  words = catch_up_as_advised(edit @routes, @current, deadline)
  for at, time in @routes.released_times() { @captions.push((words[at], time)) }
  @current.retain(hypothesis => @routes.has(hypothesis.candidate))
  expect @spoken.starts_with(@captions)
  expect @spoken[@captions.size..].all(((_, began)) => began > deadline)
}

fn Recognizer.hear_word(edit self, edit rng: random.Rng) {
  (word, began) = (Word(3 * @spoken.size), @routes.clock)
  middle = began + rng.between(1, max_part_length)
  @routes.set_clock(middle)
  first_part = @add(@end, word + 1, rng.between(1, 4), began)
  @catch_up()

  @routes.set_clock(middle + rng.between(1, max_part_length))
  _ = @add(first_part, word + 2, rng.between(5, 9), middle)
  @end = @add(@end, word, rng.between(1, 5), began)
  @spoken.push((word, began))
  @catch_up()
}

fn Recognizer.retire_older_than(edit self, age: Size) {
  for hypothesis in @current {
    if hypothesis.heard < @routes.clock - age { @routes.retire(hypothesis.candidate) }
  }

  @current.retain(hypothesis => @routes.has(hypothesis.candidate))
}

test "the captions are the cheapest transcript, on time, however long old candidates stay" (
  seed: u32,
) {
  var rng = random.new(seed)
  var recognizer = Recognizer(margin: rng.between(0, 10))
  age = rng.between(0, 4 * max_delay)
  for _ in 0..40 {
    recognizer.hear_word(edit rng)
    recognizer.retire_older_than(age)
  }
}

// A route through some frames of speech, with one word for each, worked out without the lattice.
type Path { candidate: Candidate, words: List<Word>, score: Int }

// Extends each frame's paths until the pool is full. Returns those of the last whole frame, and
// those that the next had by then.
fn fill_pool(edit routes: Lattice, edit rng: random.Rng) -> (List<Path>, List<Path>) {
  var before: List<Path> = [Path { candidate: routes.start, words: [], score: 0 }]
  loop {
    var newest = List<Path>()
    for _ in 0..rng.between(1, 4) {
      from = before[rng.below(before.size)]
      (word, cost) = (Word(routes.link_count()), rng.between(-2, 9))
      candidate = routes.extend(from.candidate, word, cost) catch :pool_full {
        return (before, newest)
      }

      newest.push(Path { candidate, words: from.words + [word], score: from.score + cost })
    }

    for path in before { routes.retire(path.candidate) }
    before = newest
  }
}

test "wherever a pool fills, the last resort commits the cheapest words for all that was heard" (
  seed: u32,
) {
  var rng = random.new(seed)
  var routes = Lattice(max_links: each(2..=12), max_candidates: 16, margin: 5)
  (before, newest) = fill_pool(edit routes, edit rng)
  current = (before + newest).map(path => {
    Hypothesis { candidate: path.candidate, heard: path.words.size }
  })

  longest = if newest.is_empty() { before } else { newest }
  words = commit_as_advised(edit routes, current)
  score = routes.score(routes.best())
  expect longest.any(path => path.words == words and path.score == score)
  expect longest.all(path => path.score >= score)
}
