// Frees the links of the words that all the routes share.

part of collector

// Finds the opening words that all the routes of a pruned pool share, and erases the aligned ones.
// A node with no words left before it is then freed, unless it's a candidate's, and the links out
// of it start from the origin instead. Their scores already include all that came before.
pub fn Collector.reclaim(edit self, edit graph: Pool, edit ends: Candidates) -> Agreement {
  proved require ends.fit(graph)
  proved require every link in graph.links() { graph.excess(link) <= max_score }
  proved require is_pruned(graph, ends)
  claim every margin: Margin {
    keeps_routes(old graph, old ends, graph, ends, margin, result.aligned)
  }

  claim every margin: Margin {
    if (old ends).need_every_link(old graph, margin) {
      ends.need_every_link(graph, margin) and is_pruned(graph, ends)
    }
  }

  claim every link in graph.links() { graph.excess(link) <= max_score }
  claim if (old graph).has_no_rivals() { graph.has_no_rivals() and result.aligned == result.shared }
  claim result.aligned <= result.shared <= @words().size
  claim are_the_shared_words(old graph, old ends, @words()[..result.shared])
  claim share_at_most(graph, ends, result.shared - result.aligned)
  claim graph.has_no_later_stamp(old graph)

  agreement = @surveyor.survey(graph, ends)
  counts = @surveyor.counts[..graph.node_count]
  mark_live(edit @node_marks, counts, agreement.aligned, ends)
  kept_count = erase_and_list(edit @kept, edit graph, counts, agreement.aligned, @node_marks)

  spec erasure = Erasure {
    was: old graph,
    now: graph,
    counts,
    aligned: agreement.aligned,
    is_live: @node_marks,
    kept: @kept[..kept_count],
  }

  new_ids = @keep_only(0, kept_count, edit graph, edit ends)
  prove every margin: Margin {
    keeps_routes(old graph, old ends, graph, ends, margin, agreement.aligned)
  } by {
    reclaiming_keeps_routes(erasure, old ends, graph, ends, new_ids, margin)
  }

  prove every margin: Margin {
    if (old ends).need_every_link(old graph, margin) {
      ends.need_every_link(graph, margin) and is_pruned(graph, ends)
    }
  } by {
    reclaiming_keeps_links_needed(erasure, old ends, graph, ends, new_ids, margin)
    needed_links_lead_on(graph, ends, margin)
  }

  proof reclaiming_leaves_no_word(
    erasure,
    old ends,
    graph,
    ends,
    new_ids,
    @words()[..agreement.shared],
  )
  agreement
}

// Erases the aligned words, lists the links into the live nodes, and returns how many there are.
fn erase_and_list(
  edit kept: [LinkId],
  edit graph: Pool,
  counts: [WordCount],
  aligned: Size,
  is_live: [Bool],
) -> Size {
  proved require counts.size == graph.node_count <= is_live.size
  claim is_erased(old graph, graph, counts, aligned, graph.link_count)
  claim result <= kept.size
    and lists_links_into(kept[..result], old graph, is_live, graph.link_count)

  var kept_count = 0
  for id in 0..graph.link_count {
    link = graph.links()[id]
    if counts[link.from].most < aligned { graph.erase_word(u32(id)) }
    append_if(is_live[link.to], id, edit kept, edit kept_count)
  }

  kept_count
}

// A node is live if it's a candidate's, or if a route to it has a word that isn't aligned.
fn mark_live(edit is_live: [Bool], counts: [WordCount], aligned: Size, ends: Candidates) {
  claim counts.size <= is_live.size
  claim every node, count in counts { is_live[node] or count.most <= aligned }
  claim every node, count in counts {
    if is_live[node] { count.most > aligned or ends.has_node(node) }
  }

  claim every slot in ends.slots {
    if slot.is_current() { slot.node < is_live.size and is_live[slot.node] }
  }

  for node, count in counts { is_live[node] = count.most > aligned }
  ends.each_node(node => { is_live[node] = true })
}

// Begins with the shared words that the last `reclaim` found.
pub fn Collector.words(self) -> edit [Word] { @surveyor.words[..] }
