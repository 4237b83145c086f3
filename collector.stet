// Decides which links to free, and frees them.
//
// It has four jobs, each with a file in collector/ and one of the same name in proofs/. Each lists
// the links that it keeps, and ends with `keep_only`. This file has what they share.

part collector/merging, collector/pruning, collector/reclaiming, collector/rivals
part proofs/merging, proofs/pruning, proofs/reclaiming, proofs/rivals

import ./agreement {
  Agreement, Surveyor, WordCount, all_begin_with, all_go_on_with, are_aligned, are_the_shared_words,
  are_counted, counts_bound_route, is_pruned, share_at_most, needed_links_lead_on,
}
import ./candidates { Candidates }
import ./due { Due, Owed, spares_just_those }
import ./pool {
  Link, LinkId, NodeId, Pool, Route, Word, is_close, is_rising, max_score, as_words, origin,
  without_first,
}

pub type Margin = Int where 0 <= it <= max_score

// Scratch space, with an item for each link or each node.
pub type Collector {
  kept: List<LinkId>,
  node_slack: List<Slack>,
  new_ids: List<NodeId>,
  node_marks: List<Bool>,  // Reclaiming marks the live nodes here, and merging the anchors.
  has_exit: List<Bool>,
  owed: List<Owed>,
  surveyor: Surveyor,
}

pub fn Collector.new(max_links: Size) -> Collector {
  Collector {
    kept: List.filled(max_links, LinkId(0)),
    node_slack: List.filled(max_links + 1, Slack(0)),
    new_ids: List.filled(max_links + 1, origin),
    node_marks: List.filled(max_links + 1, false),
    has_exit: List.filled(max_links + 1, false),
    owed: List.filled(max_links + 1, Owed(0)),
    surveyor: Surveyor(max_links),
  }
}

// Which links survive is hard to predict, so the loops that list them don't branch on it. They call
// one of these two, which write every link's id and move on only if it's kept. If it isn't, the
// next id takes its place.
inline fn append_if(is_kept: Bool, id: Int, edit kept: [LinkId], edit end: Int) {
  kept[end] = LinkId(id)
  end += Int(is_kept)
}

inline fn prepend_if(is_kept: Bool, id: Int, edit kept: [LinkId], edit first: Int) {
  kept[first - 1] = LinkId(id)
  first -= Int(is_kept)
}

// Frees every link that isn't listed in kept[first..end]. Returns each node's new id, for proofs.
fn Collector.keep_only(
  edit self,
  first: Int,
  end: Int,
  edit graph: Pool,
  edit ends: Candidates,
) -> ProofOnly<List<NodeId>> {
  spec kept = (old @kept)[first..end]

  proved require 0 <= first <= end <= @kept.size, graph.can_keep(kept), ends.fit(graph)
  proved require every slot in ends.slots {
    if slot.is_current() and slot.node != origin { kept.has(graph.best_link(slot.node)) }
  }

  claim graph.is_compacted(old graph, kept, result), ends.is_renumbered(old ends, result)
  claim ends.fit(graph)

  if end - first == graph.link_count {
    proof pool.keeping_all_moves_nothing(graph, kept)
    return proof_only(graph.node_ids())
  }

  graph.compact(@kept[first..end], edit @new_ids)
  ends.renumber_nodes(@new_ids)
  proof still_fit(old graph, old ends, graph, ends, kept, @new_ids)
  proof_only(@new_ids)
}

// Of the first `done` links, `kept` has just those into the marked nodes.
spec fn lists_links_into(kept: [LinkId], graph: Pool, is_marked: [Bool], done: Int) -> Bool {
  done <= graph.link_count
    and graph.node_count <= is_marked.size
    and is_rising(kept)
    and (every id in kept { id < done and is_marked[graph.links()[id].to] })
    and every id in 0..done {
      if is_marked[graph.links()[id].to] { kept.has(u32(id)) }
    }
}

// The same candidates are current, and each has the score that it had.
pub spec fn keeps_scores(was: Pool, old_ends: Candidates, now: Pool, ends: Candidates) -> Bool {
  old_ends.fit(was)
    and ends.fit(now)
    and ends.are_same_as(old_ends)
    and every index, slot in ends.slots {
      if slot.is_current() {
        now.score(slot.node) == was.score(old_ends.slots[index].node)
      }
    }
}

// Each also has its cheapest route, and its routes that were within the margin.
pub spec fn keeps_routes(
  was: Pool,
  old_ends: Candidates,
  now: Pool,
  ends: Candidates,
  margin: Int,
  erased: Size,
) -> Bool {
  keeps_scores(was, old_ends, now, ends) and every index, slot in ends.slots {
    if slot.is_current() {
      now.keeps_routes(slot.node, was, old_ends.slots[index].node, margin, erased)
    }
  }
}
