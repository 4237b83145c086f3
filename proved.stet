// Claims about the calls that return a place, which can't have claims of their own.

import ./lattice { Candidate, Lattice }

pub fn sweep(edit lattice: Lattice) {
  claim never allocates
  claim terminates

  _ = lattice.sweep()
}

pub fn settle(edit lattice: Lattice) {
  claim never allocates
  claim terminates

  _ = lattice.settle()
}

pub fn commit(edit lattice: Lattice, candidate: Candidate) {
  claim never allocates
  claim terminates
  claim fails == not (old lattice).has(candidate)
  claim if fails { identical(lattice, old lattice) }

  _ = lattice.commit(candidate)
}
