// Decides which links to free, and frees them.

part proofs/deadlines, proofs/merging, proofs/pruning, proofs/reclaiming

import ./agreement {
  Agreement, Surveyor, WordCount, all_begin_with, all_go_on_with, are_aligned, are_the_shared_words,
  are_counted, counts_bound_route, is_pruned, share_at_most, needed_links_lead_on,
}
import ./candidates { Candidates }
import ./due { Due, Owed, spares_just_those }
import ./pool {
  Link, LinkId, NodeId, Pool, Route, Word, is_rising, max_score, as_words, origin, without_first,
}

pub type Margin = Int where 0 <= it <= max_score

// The slack of a link or a node is how much worse the best route through it is than the best route
// to the same candidate, for the candidate where that gap is smallest. Every slack beyond the
// margin is stored as margin + 1.
type Slack = Int where 0 <= it <= max_score + 1

// Scratch space, with an item for each link or each node.
pub type Collector {
  kept: List<LinkId>,
  node_slack: List<Slack>,
  new_ids: List<NodeId>,
  is_needed: List<Bool>,
  has_exit: List<Bool>,
  owed: List<Owed>,
  surveyor: Surveyor,
}

pub fn Collector.new(max_links: Size) -> Collector {
  Collector {
    kept: List.filled(max_links, LinkId(0)),
    node_slack: List.filled(max_links + 1, Slack(0)),
    new_ids: List.filled(max_links + 1, origin),
    is_needed: List.filled(max_links + 1, false),
    has_exit: List.filled(max_links + 1, false),
    owed: List.filled(max_links + 1, Owed(0)),
    surveyor: Surveyor(max_links),
  }
}

// Frees the links whose slack is beyond the margin, in one pass backward from the candidates. Each
// candidate's slack is 0, so one that's far behind the others keeps its routes too.
pub fn Collector.prune(edit self, edit graph: Pool, edit ends: Candidates, margin: Margin) {
  proved require ends.fit(graph)
  claim keeps_routes(old graph, old ends, graph, ends, margin, erased: 0)
  claim every link in graph.links() { graph.excess(link) <= margin }
  claim ends.need_every_link(graph, margin)
  claim if (old graph).has_no_rivals() { graph.has_no_rivals() }
  claim if ends.count() >= 1 { is_pruned(graph, ends) }
  claim makes_up_no_route(old graph, old ends, graph, ends)
  claim graph.has_no_later_stamp(old graph)

  first_kept = @list_within_margin(graph, ends, margin)
  spec kept = @kept[first_kept..graph.link_count]
  new_ids = @keep_only(first_kept, graph.link_count, edit graph, edit ends)
  prove every slot in (old ends).slots {
    if slot.is_current() {
      graph.keeps_routes(new_ids[slot.node], old graph, slot.node, margin, 0)
    }
  } by {
    pruning_keeps_routes(old graph, graph, kept, new_ids, @node_slack, margin, slot.node)
  }

  prove every at, link in graph.links() { ends.need(graph, link, margin) } by {
    kept_link_is_needed(old graph, old ends, graph, ends, kept, new_ids, @node_slack, margin, at)
  }

  proof pruning_makes_up_no_route(
    old graph,
    old ends,
    graph,
    ends,
    kept,
    new_ids,
    @node_slack,
    margin,
  )
  proof needed_links_lead_on(graph, ends, margin)
}

// Lists the links to keep in kept[result..graph.link_count].
fn Collector.list_within_margin(edit self, graph: Pool, ends: Candidates, margin: Margin) -> Int {
  claim 0 <= result <= graph.link_count <= @kept.size
  claim lists_within_margin(@kept[result..graph.link_count], graph, @node_slack, margin, 0)
  claim is_slack_earned(graph, ends, @node_slack, margin, 0)
  claim every slot in ends.slots {
    if slot.is_current() { slot.node < @node_slack.size and @node_slack[slot.node] == 0 }
  }

  edit node_slack = @node_slack[..graph.node_count]
  node_slack.fill(margin + 1)
  ends.each_node(node => { node_slack[node] = 0 })

  // Which links survive is hard to predict, so this loop doesn't branch on it. It writes every
  // link's id, and moves on only if the link is kept.
  var first_kept = graph.link_count
  for id, link in reverse graph.links() {
    // Each node's slack is the least over the links done so far, unless it's a candidate's.
    invariant is_slack_earned(graph, ends, node_slack, margin, id)
    invariant id == graph.link_count or graph.link_count <= @kept.size
    invariant if graph.link_count <= @kept.size {
      lists_within_margin(@kept[first_kept..graph.link_count], graph, node_slack, margin, id)
    }

    slack = node_slack[link.to] + (link.score - graph.score(link.to))
    node_slack[link.from] = min(node_slack[link.from], slack)
    @kept[first_kept - 1] = u32(id)
    first_kept -= Int(slack <= margin)
  }

  first_kept
}

// Frees every link into a node but the best, which leaves one route to each candidate.
pub fn Collector.drop_rivals(edit self, edit graph: Pool, edit ends: Candidates) {
  proved require ends.fit(graph)
  claim keeps_routes(old graph, old ends, graph, ends, only_the_cheapest, erased: 0)
  claim graph.has_no_rivals(), graph.has_no_later_stamp(old graph)

  var kept_count = 0
  for id, link in graph.links() {
    invariant every i in @kept[..kept_count] {
      i < id and graph.best_link(graph.links()[i].to) == i
    }

    invariant every i in 0..id {
      if graph.best_link(graph.links()[i].to) == i { @kept[..kept_count].has(u32(i)) }
    }

    @kept[kept_count] = u32(id)
    kept_count += Int(graph.best_link(link.to) == id)
  }

  new_ids = @keep_only(0, kept_count, edit graph, edit ends)
  prove every slot in (old ends).slots {
    if slot.is_current() {
      graph.keeps_routes(new_ids[slot.node], old graph, slot.node, only_the_cheapest, 0)
    }
  } by {
    settling_keeps_best_route(old graph, graph, @kept[..kept_count], new_ids, slot.node)
  }
}

// Retires the candidates whose cheapest routes don't say the due words.
pub fn Collector.retire_astray(edit self, graph: Pool, edit ends: Candidates, due: Due) {
  proved require ends.fit(graph)
  claim due.are_owed(graph, @owed), ends.is_part_of(old ends), ends.fit(graph)
  claim every index, slot in (old ends).slots {
    ends.slots[index].is_current()
      == (slot.is_current() and due.is_said(graph.best_route(slot.node).words()))
  }

  due.find_owed(graph, edit @owed)
  ends.retain(slot => @owed[slot.node] == 0)
}

// Then frees the rivals that the deadline doesn't spare. Those beyond the margin go too, as they
// would in the sweep that follows, since `compact` can't keep one at any distance.
pub fn Collector.drop_overdue(
  edit self,
  edit graph: Pool,
  edit ends: Candidates,
  due: Due,
  margin: Margin,
) {
  proved require ends.fit(graph), due.are_owed(graph, @owed)
  claim keeps_routes(old graph, old ends, graph, ends, only_the_cheapest, erased: 0)
  claim every route: Route {
    if graph.has_route(route) {
      route == graph.best_route(route.end()) or due.is_said(route.words())
    }
  }

  claim keeps_spared_routes(old graph, old ends, graph, ends, due, margin)
  claim graph.has_no_later_stamp(old graph)

  var kept_count = 0
  for id, link in graph.links() {
    invariant is_rising(@kept[..kept_count])
    invariant every i in @kept[..kept_count] {
      i < id and graph.excess(graph.links()[i]) <= margin and is_best_or_spared(graph, due, i)
    }

    invariant every i in 0..id {
      if graph.best_link(graph.links()[i].to) == i { @kept[..kept_count].has(u32(i)) }
    }

    invariant every i in 0..id {
      rival = graph.links()[i]
      if due.should_spare(graph, rival) and graph.excess(rival) <= margin {
        @kept[..kept_count].has(u32(i))
      }
    }

    proof spares_just_those(due, graph, @owed, link)
    is_close = graph.is_close(link.score, link.to, margin)
    @kept[kept_count] = u32(id)
    kept_count += Int(graph.best_link(link.to) == id or (is_close and due.spares(link, @owed)))
  }

  new_ids = @keep_only(0, kept_count, edit graph, edit ends)
  prove every slot in (old ends).slots {
    if slot.is_current() {
      graph.keeps_routes(new_ids[slot.node], old graph, slot.node, only_the_cheapest, 0)
    }
  } by {
    settling_keeps_best_route(old graph, graph, @kept[..kept_count], new_ids, slot.node)
  }

  prove every route: Route {
    if graph.has_route(route) {
      route == graph.best_route(route.end()) or due.is_said(route.words())
    }
  } by {
    detours_say_due_words(old graph, graph, @kept[..kept_count], new_ids, due, route)
  }

  prove keeps_spared_routes(old graph, old ends, graph, ends, due, margin) by {
    prove every route: Route {
      if (old graph).is_within(route, route.end(), margin) and due.spares_route(old graph, route) {
        graph.offers(route.words(), new_ids[route.end()], (old graph).detour(route))
      }
    } by {
      deadline_spares_route(old graph, graph, @kept[..kept_count], new_ids, due, margin, route)
      pool.compaction_keeps_route(old graph, graph, @kept[..kept_count], new_ids, route)
    }
  }
}

// Finds the opening words that all the routes of a pruned pool share, and erases the aligned ones.
// A node with no words left before it is then freed, unless it's a candidate's, and the links out
// of it start from the origin instead. Their scores already include all that came before.
pub fn Collector.reclaim(edit self, edit graph: Pool, edit ends: Candidates) -> Agreement {
  proved require ends.fit(graph)
  proved require every link in graph.links() { graph.excess(link) <= max_score }
  proved require is_pruned(graph, ends)
  claim every margin: Margin {
    keeps_routes(old graph, old ends, graph, ends, margin, result.aligned)
  }

  claim every margin: Margin {
    if (old ends).need_every_link(old graph, margin) { ends.need_every_link(graph, margin) }
  }

  claim every link in graph.links() { graph.excess(link) <= max_score }
  claim if (old graph).has_no_rivals() { graph.has_no_rivals() and result.aligned == result.shared }
  claim result.aligned <= result.shared <= @words().size
  claim are_the_shared_words(old graph, old ends, @words()[..result.shared])
  claim share_at_most(graph, ends, result.shared - result.aligned)
  claim graph.has_no_later_stamp(old graph)

  agreement = @surveyor.survey(graph, ends)
  counts = @surveyor.counts[..graph.node_count]
  mark_needed(edit @is_needed, counts, agreement.aligned, ends)
  kept_count = erase_and_list(edit @kept, edit graph, counts, agreement.aligned, @is_needed)

  spec erasure = Erasure {
    was: old graph,
    now: graph,
    counts,
    aligned: agreement.aligned,
    is_needed: @is_needed,
    kept: @kept[..kept_count],
  }

  new_ids = @keep_only(0, kept_count, edit graph, edit ends)
  prove every margin: Margin {
    keeps_routes(old graph, old ends, graph, ends, margin, agreement.aligned)
  } by {
    reclaiming_keeps_routes(erasure, old ends, graph, ends, new_ids, margin)
  }

  prove every margin: Margin {
    if (old ends).need_every_link(old graph, margin) { ends.need_every_link(graph, margin) }
  } by {
    reclaiming_keeps_links_needed(erasure, old ends, graph, ends, new_ids, margin)
  }

  proof reclaiming_leaves_no_word(
    erasure,
    old ends,
    graph,
    ends,
    new_ids,
    @words()[..agreement.shared],
  )
  agreement
}

// Erases the aligned words, lists the links into the needed nodes, and returns how many there are.
fn erase_and_list(
  edit kept: [LinkId],
  edit graph: Pool,
  counts: [WordCount],
  aligned: Size,
  is_needed: [Bool],
) -> Size {
  proved require counts.size == graph.node_count <= is_needed.size
  claim is_erased(old graph, graph, counts, aligned, graph.link_count)
  claim result <= kept.size and lists_needed(kept[..result], old graph, is_needed, graph.link_count)

  var kept_count = 0
  for id in 0..graph.link_count {
    link = graph.links()[id]
    if counts[link.from].most < aligned { graph.erase_word(u32(id)) }
    kept[kept_count] = u32(id)
    kept_count += Int(is_needed[link.to])
  }

  kept_count
}

// A node is needed if it's a candidate's, or if a route to it has a word that isn't aligned.
fn mark_needed(edit is_needed: [Bool], counts: [WordCount], aligned: Size, ends: Candidates) {
  claim counts.size <= is_needed.size
  claim every node, count in counts { is_needed[node] or count.most <= aligned }
  claim every node, count in counts {
    if is_needed[node] { count.most > aligned or ends.has_node(node) }
  }

  claim every slot in ends.slots {
    if slot.is_current() { slot.node < is_needed.size and is_needed[slot.node] }
  }

  for node, count in counts { is_needed[node] = count.most > aligned }
  ends.each_node(node => { is_needed[node] = true })
}

// Makes one link of each chain of silent links in a pruned pool. The last of the chain is the one
// that stays, since its place among the links into its node decides a tie.
pub fn Collector.merge_silences(edit self, edit graph: Pool, edit ends: Candidates) {
  proved require every link in graph.links() { graph.excess(link) <= max_score }
  proved require is_pruned(graph, ends)
  claim every margin: Margin {
    keeps_routes(old graph, old ends, graph, ends, margin, erased: 0)
  }

  claim every margin: Margin {
    if (old ends).need_every_link(old graph, margin) { ends.need_every_link(graph, margin) }
  }

  claim every size: Size {
    if share_at_most(old graph, old ends, size) { share_at_most(graph, ends, size) }
  }

  claim ends.have_merged_silences(graph), @words() == (old self).words()
  claim if (old graph).has_no_rivals() { graph.has_no_rivals() }
  claim graph.has_no_later_stamp(old graph)

  mark_all_but_mid_silence(edit @is_needed, edit @has_exit, graph, ends)
  kept_count = bypass_and_list(edit @kept, edit graph, @is_needed)
  spec bypass = Bypass {
    was: old graph,
    now: graph,
    is_needed: @is_needed,
    kept: @kept[..kept_count],
  }

  new_ids = @keep_only(0, kept_count, edit graph, edit ends)
  prove every margin: Margin {
    keeps_routes(old graph, old ends, graph, ends, margin, erased: 0)
  } by {
    merging_keeps_routes(bypass, old ends, graph, ends, new_ids, margin)
  }

  prove every margin: Margin {
    if (old ends).need_every_link(old graph, margin) { ends.need_every_link(graph, margin) }
  } by {
    merging_keeps_links_needed(bypass, old ends, graph, ends, new_ids, margin)
  }

  prove every size: Size {
    if share_at_most(old graph, old ends, size) { share_at_most(graph, ends, size) }
  } by {
    merging_shares_no_more(bypass, old ends, graph, ends, new_ids, size)
  }

  proof merging_leaves_no_chain(bypass, old ends, graph, ends, new_ids)
}

// A node is needed unless it has just one link in and one out, both silent, and isn't a
// candidate's.
fn mark_all_but_mid_silence(
  edit is_needed: [Bool],
  edit has_exit: [Bool],
  graph: Pool,
  ends: Candidates,
) {
  claim only_skips_silence(graph, is_needed, graph.link_count)
  claim every node in 1..graph.node_count {
    if is_needed[node] { ends.has_node(node) or graph.has_word_or_fork_at(node) }
  }

  claim every slot in ends.slots {
    if slot.is_current() { slot.node < is_needed.size and is_needed[slot.node] }
  }

  is_needed[..graph.node_count].fill(false)
  has_exit[..graph.node_count].fill(false)
  is_needed[origin] = true

  // Where routes fork is hard to predict, so this loop doesn't branch on it.
  for id, link in graph.links() {
    // So if a link finds has_exit set, it's the second out of its node.
    invariant every node in 0..graph.node_count {
      if has_exit[node] {
        any i in 0..id { graph.links()[i].from == node }
      }
    }

    has_word = link.word is not none
    is_needed[link.from] |= has_word | has_exit[link.from]
    is_needed[link.to] |= has_word | (graph.best_link(link.to) != id)
    has_exit[link.from] = true
  }

  ends.each_node(node => { is_needed[node] = true })
}

// Makes each link begin at a needed node, lists the links into those, and returns how many there
// are. The link before has had its turn, so one step back is enough.
fn bypass_and_list(edit kept: [LinkId], edit graph: Pool, is_needed: [Bool]) -> Size {
  proved require graph.node_count <= is_needed.size, is_needed[origin]
  claim is_bypassed(old graph, graph, is_needed, graph.link_count)
  claim result <= kept.size and lists_needed(kept[..result], old graph, is_needed, graph.link_count)

  var kept_count = 0
  for id in 0..graph.link_count {
    link = graph.links()[id]
    if not is_needed[link.from] { graph.skip_back(u32(id)) }
    kept[kept_count] = u32(id)
    kept_count += Int(is_needed[link.to])
  }

  kept_count
}

// Begins with the shared words that the last `reclaim` found.
pub fn Collector.words(self) -> edit [Word] { @surveyor.words[..] }

// Frees every link that isn't listed in kept[first..end]. Returns each node's new id, for proofs.
fn Collector.keep_only(
  edit self,
  first: Int,
  end: Int,
  edit graph: Pool,
  edit ends: Candidates,
) -> ProofOnly<List<NodeId>> {
  spec kept = (old @kept)[first..end]

  proved require 0 <= first <= end <= @kept.size, graph.can_keep(kept), ends.fit(graph)
  proved require every slot in ends.slots {
    if slot.is_current() and slot.node != origin { kept.has(graph.best_link(slot.node)) }
  }

  claim graph.is_compacted(old graph, kept, result), ends.is_renumbered(old ends, result)
  claim ends.fit(graph)

  if end - first == graph.link_count {
    proof pool.keeping_all_moves_nothing(graph, kept)
    return proof_only(graph.node_ids())
  }

  graph.compact(@kept[first..end], edit @new_ids)
  ends.renumber_nodes(@new_ids)
  proof still_fit(old graph, old ends, graph, ends, kept, @new_ids)
  proof_only(@new_ids)
}

// A margin for claims, which no route is within.
const only_the_cheapest = -1

// The same candidates are current, and each has the score that it had.
pub spec fn keeps_scores(was: Pool, old_ends: Candidates, now: Pool, ends: Candidates) -> Bool {
  old_ends.fit(was)
    and ends.fit(now)
    and ends.are_same_as(old_ends)
    and every index, slot in ends.slots {
      if slot.is_current() {
        now.score(slot.node) == was.score(old_ends.slots[index].node)
      }
    }
}

// Each also has its cheapest route, and its routes that were within the margin.
pub spec fn keeps_routes(
  was: Pool,
  old_ends: Candidates,
  now: Pool,
  ends: Candidates,
  margin: Int,
  erased: Size,
) -> Bool {
  keeps_scores(was, old_ends, now, ends) and every index, slot in ends.slots {
    if slot.is_current() {
      now.keeps_routes(slot.node, was, old_ends.slots[index].node, margin, erased)
    }
  }
}

// Each route to a candidate says what some route to it did before, and is no cheaper.
pub spec fn makes_up_no_route(
  was: Pool,
  old_ends: Candidates,
  now: Pool,
  ends: Candidates,
) -> Bool {
  ends.are_same_as(old_ends) and every index, slot in ends.slots {
    every route: Route {
      if slot.is_current() and now.has_route(route) and route.end() == slot.node {
        was.offers(route.words(), old_ends.slots[index].node, now.detour(route))
      }
    }
  }
}

// Each candidate has a route that's no worse for each that was within the margin and is spared.
pub spec fn keeps_spared_routes(
  was: Pool,
  old_ends: Candidates,
  now: Pool,
  ends: Candidates,
  due: Due,
  margin: Int,
) -> Bool {
  ends.are_same_as(old_ends) and every index, slot in ends.slots {
    every route: Route {
      if slot.is_current()
          and was.is_within(route, old_ends.slots[index].node, margin)
          and due.spares_route(was, route) {
        now.offers(route.words(), slot.node, was.detour(route))
      }
    }
  }
}
