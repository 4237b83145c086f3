// A made-up recognizer that drives a Lattice. It also keeps each hypothesis's score and a hash of
// its words the plain way, and panics if the lattice ever disagrees.

import lattice { Candidate, Lattice, Word }
import random

pub const frames_per_second = 100
const frames_per_sweep = 25
const margin = 100
const max_cost = 1000

// The search settles if more words than this are waiting.
const max_pending_words = 12

// A link from one of the last frame's hypotheses.
type Guess { from: u32, word: Word?, cost: Int }

type Plain { score: Int, words_hash: u64 }

pub data Report {
  max_links: Int,
  links_offered: Int = 0,
  peak_links: Int = 0,
  words: Int = 0,
  words_hash: u64 = 0,
  settles: Int = 0,
  growing: Duration = 0s,
  sweeping: Duration = 0s,
  longest_sweep: Duration = 0s,
}

fn with_word(hash: u64, word: Word) -> u64 { (hash +% u64(word) +% 1) *% 0x9e37_79b9_7f4a_7c15 }

fn Plain.after(self, guess: Guess) -> Plain {
  words_hash = if guess.word is some(word) { with_word(@words_hash, word) } else { @words_hash }
  Plain { score: @score + guess.cost, words_hash }
}

// About one link in 32 ends a word.
fn random_guess(edit rng: random.Rng, width: Int) -> Guess {
  bits = rng.next()
  Guess {
    from: u32(((bits >> 32) * u64(width)) >> 32),
    word: if bits & 31 == 0 { u32((bits >> 5) & 0x7ff) } else { none },
    cost: Int((bits >> 16) & 0xffff) % max_cost,
  }
}

fn Report.add_words(edit self, words: [Word]) {
  @words += words.size
  for word in words { @words_hash = with_word(@words_hash, word) }
}

// Each frame replaces all `width` hypotheses, and each new one has two links into it.
pub fn run(frames: Int, width: Int, seed: Int) -> Report {
  require 2 <= width <= 1_000_000

  // There's room for the links between two sweeps, and as many again that survive.
  var report = Report { max_links: 2 * frames_per_sweep * 2 * width }
  var real = Lattice(report.max_links, max_candidates: 2 * width, margin: margin)
  var rng = random.new(seed), guesses = List<(Guess, Guess)>()
  var current: List<Candidate> = [real.start], next = List<Candidate>()
  var plain: List<Plain> = [Plain { score: 0, words_hash: 0 }], next_plain = List<Plain>()
  for frame in 1..=frames {
    guesses.clear()
    next_plain.clear()
    for _ in 0..width {
      (a, b) = (random_guess(edit rng, plain.size), random_guess(edit rng, plain.size))
      (by_a, by_b) = (plain[a.from].after(a), plain[b.from].after(b))
      guesses.push((a, b))
      next_plain.push(if by_b.score < by_a.score { by_b } else { by_a })
    }

    started = Clock.monotonic()
    grow(edit real, current, guesses, edit next)
    report.growing += Clock.monotonic() - started
    report.links_offered += 2 * width
    swap(edit current, edit next)
    swap(edit plain, edit next_plain)

    if frame % frames_per_sweep == 0 {
      sweep(edit real, edit report)
      check(real, current, plain, report, sample: rng.below(width))
    }
  }

  report.add_words(real.commit(current[0]))
  if report.words_hash != plain[0].words_hash { panic("the transcript is wrong") }
  report
}

fn grow(
  edit real: Lattice,
  current: [Candidate],
  guesses: [(Guess, Guess)],
  edit next: List<Candidate>,
) {
  next.clear()
  for (a, b) in guesses {
    candidate = real.extend(current[a.from], a.word, a.cost)
    real.join(current[b.from], candidate, b.word, b.cost)
    next.push(candidate)
  }

  for candidate in current { real.retire(candidate) }
}

fn sweep(edit real: Lattice, edit report: Report) {
  report.peak_links = max(report.peak_links, real.link_count())
  started = Clock.monotonic()
  report.add_words(real.sweep())
  is_crowded = real.link_count() > report.max_links / 2
  if is_crowded or real.pending_words(real.best()).size > max_pending_words {
    report.add_words(real.settle())
    report.settles += 1
  }

  took = Clock.monotonic() - started
  report.sweeping += took
  report.longest_sweep = max(report.longest_sweep, took)
}

// Checks every candidate's score, and the words of one.
fn check(real: Lattice, current: [Candidate], plain: [Plain], report: Report, sample: Int) {
  for at, candidate in current {
    if real.score(candidate) != plain[at].score { panic("a score is wrong") }
  }

  var hash = report.words_hash
  for word in real.pending_words(current[sample]) { hash = with_word(hash, word) }
  if hash != plain[sample].words_hash { panic("a candidate's words are wrong") }
}
