// Claims about the calls that return a place, which can't have claims of their own, and about a
// series of calls.

import ./lattice { Candidate, Lattice, Word }

pub fn sweep(edit lattice: Lattice) {
  claim never allocates
  claim terminates
  claim lattice.keeps_scores(old lattice)

  _ = lattice.sweep()
}

pub fn settle(edit lattice: Lattice) {
  claim never allocates
  claim terminates
  claim lattice.keeps_scores(old lattice)

  _ = lattice.settle()
}

pub fn commit(edit lattice: Lattice, candidate: Candidate) {
  claim never allocates
  claim terminates
  claim lattice.keeps_scores(old lattice)
  claim fails == not (old lattice).has(candidate)
  claim if fails { identical(lattice, old lattice) }
  claim if succeeds {
    every other: Candidate { lattice.has(other) == (other == candidate) }
  }

  _ = lattice.commit(candidate)
}

pub type Call =
  | extend(Candidate, Word?, Int)
  | join(Candidate, Candidate, Word?, Int)
  | retire(Candidate)
  | sweep
  | settle
  | commit(Candidate)

// Makes any one call that edits a lattice, and returns the words that it released.
fn make_call(edit lattice: Lattice, call: Call) -> List<Word> {
  claim every candidate: Candidate {
    if (old lattice).has_retired(candidate) { lattice.has_retired(candidate) }
  }

  match call {
    :extend(from, word, cost) => _ = lattice.extend(from, word, cost) catch _ { return [] }
    :join(from, to, word, cost) => lattice.join(from, to, word, cost) catch _ {}
    :retire(candidate) => lattice.retire(candidate) catch _ {}
    :sweep => return lattice.sweep()
    :settle => return lattice.settle()
    :commit(candidate) => return lattice.commit(candidate) catch _ { return [] }
  }

  []
}

// A retired candidate is never current again, whatever calls follow.
pub fn stays_retired(edit lattice: Lattice, candidate: Candidate, calls: [Call]) {
  claim if (old lattice).has_retired(candidate) { not lattice.has(candidate) }

  for call in calls { _ = make_call(edit lattice, call) }
}
