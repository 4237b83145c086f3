// Captions one sentence. At each step the recognizer hears one word or several that sound alike,
// and a toy language model makes some pairs of words cheaper.

import lattice { Candidate, Lattice, Word }

const vocabulary: List<Text> = [
  "we", "wee", "sail", "sell", "to", "two", "their", "there", "harbor", "at", "night", "knight",
]

// What was heard at each step, with the cost of each guess.
const speech: List<List<(Text, Int)>> = [
  [("we", 2), ("wee", 3)],
  [("sail", 3), ("sell", 4)],
  [("to", 1), ("two", 1)],
  [("their", 4), ("there", 3)],
  [("harbor", 1)],
  [("at", 1)],
  [("night", 2), ("knight", 2)],
]

// The cost of each word after another. Any other pair costs 9.
const likely_pairs: List<(Text, Text, Int)> = [
  ("we", "sail", 1),
  ("we", "sell", 1),
  ("sail", "to", 1),
  ("to", "their", 1),
  ("to", "there", 3),
  ("their", "harbor", 1),
  ("there", "harbor", 3),
  ("at", "night", 1),
]

const max_waiting_words = 2

// The search keeps one candidate for each word that the speech so far might end with.
type Hypothesis { last_word: Str, candidate: Candidate }

fn pair_cost(first: Str, second: Str) -> Int {
  likely_pairs.first_where(pair => pair.0 == first and pair.1 == second)?.2 else 9
}

fn id_of(text: Str) -> Word {
  Word(vocabulary.find_where(known => known == text) else panic("a guess is in the vocabulary"))
}

fn spell(words: [Word]) -> Text { words.map(word => vocabulary[word]).join(" ") }

// Links every current hypothesis to one new candidate for this guess.
fn follow(edit routes: Lattice, current: [Hypothesis], text: Str, cost: Int) -> Candidate {
  first = current[0]
  next = routes.extend(first.candidate, id_of(text), cost + pair_cost(first.last_word, text))
  for other in current[1..] {
    routes.join(other.candidate, next, id_of(text), cost + pair_cost(other.last_word, text))
  }

  next
}

fn main() {
  var routes = Lattice(max_links: 32, max_candidates: 4, margin: 3)
  var current: List<Hypothesis> = [Hypothesis { last_word: "", candidate: routes.start }]
  var caption = List<Word>()
  for guesses in speech {
    var next = List<Hypothesis>()
    for (text, cost) in guesses {
      next.push(Hypothesis { last_word: text, candidate: follow(edit routes, current, text, cost) })
    }

    // The search decides which candidates to give up. This one keeps those within 5 of the best.
    for hypothesis in current { routes.retire(hypothesis.candidate) }
    limit = routes.score(routes.best()) + 5
    for hypothesis in next {
      if routes.score(hypothesis.candidate) > limit { routes.retire(hypothesis.candidate) }
    }

    current = next.filter(hypothesis => routes.has(hypothesis.candidate))
    caption.extend(routes.sweep())

    // "their" and "there" rejoin within the margin, so no sweep will ever choose between them.
    if routes.pending_words(routes.best()).size > max_waiting_words {
      caption.extend(routes.settle())
      Console.print("(settled)")
    }

    waiting = spell(routes.pending_words(routes.best()))
    Console.print(
      "{routes.link_count().with_noun("link", "links").pad_start(8)}: {spell(caption)} [{waiting}]"
    )
  }

  best = routes.best()
  caption.extend(routes.commit(best))
  Console.print("\"{spell(caption)}\", with a score of {routes.score(best)}")
}
