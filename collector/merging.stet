// Merges chains of silent links, so that a long silence takes no more room than a short one.

part of collector

// Makes one link of each chain of silent links in a pruned pool. The last of the chain is the one
// that stays, since its place among the links into its node decides a tie.
pub fn Collector.merge_silences(edit self, edit graph: Pool, edit ends: Candidates) {
  proved require every link in graph.links() { graph.excess(link) <= max_score }
  proved require is_pruned(graph, ends)
  claim every margin: Margin {
    keeps_routes(old graph, old ends, graph, ends, margin, erased: 0)
  }

  claim every margin: Margin {
    if (old ends).need_every_link(old graph, margin) { ends.need_every_link(graph, margin) }
  }

  claim every size: Size {
    if share_at_most(old graph, old ends, size) { share_at_most(graph, ends, size) }
  }

  claim ends.have_merged_silences(graph), @words() == (old self).words()
  claim if (old graph).has_no_rivals() { graph.has_no_rivals() }
  claim graph.has_no_later_stamp(old graph)

  mark_anchors(edit @node_marks, edit @has_exit, graph, ends)
  kept_count = bypass_and_list(edit @kept, edit graph, @node_marks)
  spec bypass = Bypass {
    was: old graph,
    now: graph,
    is_anchor: @node_marks,
    kept: @kept[..kept_count],
  }

  new_ids = @keep_only(0, kept_count, edit graph, edit ends)
  prove every margin: Margin {
    keeps_routes(old graph, old ends, graph, ends, margin, erased: 0)
  } by {
    merging_keeps_routes(bypass, old ends, graph, ends, new_ids, margin)
  }

  prove every margin: Margin {
    if (old ends).need_every_link(old graph, margin) { ends.need_every_link(graph, margin) }
  } by {
    merging_keeps_links_needed(bypass, old ends, graph, ends, new_ids, margin)
  }

  prove every size: Size {
    if share_at_most(old graph, old ends, size) { share_at_most(graph, ends, size) }
  } by {
    merging_shares_no_more(bypass, old ends, graph, ends, new_ids, size)
  }

  proof merging_leaves_no_chain(bypass, old ends, graph, ends, new_ids)
}

// A node is an anchor unless it has just one link in and one out, both silent, and isn't a
// candidate's.
fn mark_anchors(edit is_anchor: [Bool], edit has_exit: [Bool], graph: Pool, ends: Candidates) {
  claim only_skips_silence(graph, is_anchor, graph.link_count)
  claim every node in 1..graph.node_count {
    if is_anchor[node] { ends.has_node(node) or graph.has_word_or_fork_at(node) }
  }

  claim every slot in ends.slots {
    if slot.is_current() { slot.node < is_anchor.size and is_anchor[slot.node] }
  }

  is_anchor[..graph.node_count].fill(false)
  has_exit[..graph.node_count].fill(false)
  is_anchor[origin] = true

  // Where routes fork is hard to predict, so this loop doesn't branch on it.
  for id, link in graph.links() {
    // So if a link finds has_exit set, it's the second out of its node.
    invariant every node in 0..graph.node_count {
      if has_exit[node] {
        any i in 0..id { graph.links()[i].from == node }
      }
    }

    has_word = link.word is not none
    is_anchor[link.from] |= has_word | has_exit[link.from]
    is_anchor[link.to] |= has_word | (graph.best_link(link.to) != id)
    has_exit[link.from] = true
  }

  ends.each_node(node => { is_anchor[node] = true })
}

// Makes each link begin at an anchor, lists the links into those, and returns how many there
// are. The link before has had its turn, so one step back is enough.
fn bypass_and_list(edit kept: [LinkId], edit graph: Pool, is_anchor: [Bool]) -> Size {
  proved require graph.node_count <= is_anchor.size, is_anchor[origin]
  claim is_bypassed(old graph, graph, is_anchor, graph.link_count)
  claim result <= kept.size
    and lists_links_into(kept[..result], old graph, is_anchor, graph.link_count)

  var kept_count = 0
  for id in 0..graph.link_count {
    link = graph.links()[id]
    if not is_anchor[link.from] { graph.skip_back(u32(id)) }
    append_if(is_anchor[link.to], id, edit kept, edit kept_count)
  }

  kept_count
}
