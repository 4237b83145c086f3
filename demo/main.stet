// Captions one sentence, on a deadline. At each step the recognizer hears one word or several that
// sound alike, and a toy language model makes some pairs of words cheaper.

import lattice { Candidate, Lattice, Time, Word }

const vocabulary: List<Text> = [
  "we", "wee", "sail", "sell", "to", "two", "their", "there", "harbor", "at", "night", "knight",
]

// What was heard at each step, with the cost of each guess.
const speech: List<List<(Text, Int)>> = [
  [("we", 2), ("wee", 3)],
  [("sail", 3), ("sell", 4)],
  [("to", 1), ("two", 1)],
  [("their", 4), ("there", 3)],
  [("harbor", 1)],
  [("at", 1)],
  [("night", 2), ("knight", 2)],
]

// The cost of each word after another. Any other pair costs 9.
const likely_pairs: List<(Text, Text, Int)> = [
  ("we", "sail", 1),
  ("we", "sell", 1),
  ("sail", "to", 1),
  ("to", "their", 1),
  ("to", "there", 3),
  ("their", "harbor", 1),
  ("there", "harbor", 3),
  ("at", "night", 1),
]

// The clock counts milliseconds.
const step_length = 500
const max_delay = 1_000

// The search keeps one candidate for each word that the speech so far might end with.
type Hypothesis { last_word: Str, candidate: Candidate }

fn pair_cost(first: Str, second: Str) -> Int {
  likely_pairs.first_where(pair => pair.0 == first and pair.1 == second)?.2 else 9
}

fn id_of(text: Str) -> Word {
  Word(vocabulary.find_where(known => known == text) else panic("a guess is in the vocabulary"))
}

fn seconds(time: Time) -> Text { "{(F64(time) / 1000.0).to_fixed(1)} s" }

// Prints each word with the time when it was spoken, if there are any.
fn show(words: [Word], times: [Time], now: Time) {
  if words.is_empty() { return }
  timed = List.filled_by(words.size, at => "{vocabulary[words[at]]} ({seconds(times[at])})")
  Console.print("At {seconds(now)}: {timed.join(", ")}")
}

// Links every current hypothesis to one new candidate for this guess.
fn follow(edit routes: Lattice, current: [Hypothesis], text: Str, cost: Int) -> Candidate {
  first = current[0]
  next = routes.extend(first.candidate, id_of(text), cost + pair_cost(first.last_word, text))
  for other in current[1..] {
    routes.join(other.candidate, next, id_of(text), cost + pair_cost(other.last_word, text))
  }

  next
}

fn main() {
  var routes = Lattice(max_links: 32, max_candidates: 4, margin: 3)
  var current: List<Hypothesis> = [Hypothesis { last_word: "", candidate: routes.start }]
  for guesses in speech {
    routes.set_clock(routes.clock + step_length)
    var next = List<Hypothesis>()
    for (text, cost) in guesses {
      next.push(Hypothesis { last_word: text, candidate: follow(edit routes, current, text, cost) })
    }

    // The search decides which candidates to give up. This one keeps those within 5 of the best.
    for hypothesis in current { routes.retire(hypothesis.candidate) }
    limit = routes.score(routes.best()) + 5
    for hypothesis in next {
      if routes.score(hypothesis.candidate) > limit { routes.retire(hypothesis.candidate) }
    }

    // "their" and "there" rejoin within the margin, so only the deadline will choose between them.
    words = routes.catch_up(routes.clock - max_delay)
    show(words, routes.released_times(), routes.clock)

    // Catching up may have retired some candidates too.
    current = next.filter(hypothesis => routes.has(hypothesis.candidate))
  }

  best = routes.best()
  words = routes.commit(best)
  show(words, routes.released_times(), routes.clock)
  Console.print("The score is {routes.score(best)}.")
}
