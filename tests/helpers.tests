// What the worked examples share, here and in lattice.tests.

import lattice { Candidate, Id, Lattice, Time, Word }

// The lattice that the tickets' cases use, unless they give other limits.
pub fn usual_lattice(id: Id = 0) -> Lattice {
  Lattice(max_links: 200, max_candidates: 8, margin: 5, id: id)
}

pub fn retire_each(edit routes: Lattice, gone: [Candidate]) {
  for candidate in gone { routes.retire(candidate) }
}

// Each link's word, which is none for a silent link.
pub fn link_words(routes: Lattice) -> List<Word?> { routes.links().map(link => link.word) }

pub fn link_stamps(routes: Lattice) -> List<Time> { routes.links().map(link => link.stamp) }
