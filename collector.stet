// Decides which links to free, and frees them.

import ./agreement { Agreement, Surveyor }
import ./candidates { Candidates }
import ./pool { LinkId, NodeId, Pool, Word, max_score, origin }

pub type Margin = Int where 0 <= it <= max_score

// The slack of a link or a node is how much worse the best route through it is than the best route
// to the same candidate, for the candidate where that gap is smallest. Every slack beyond the
// margin is stored as margin + 1.
type Slack = Int where 0 <= it <= max_score + 1

// Scratch space, with an item for each link or each node.
pub type Collector {
  kept: List<LinkId>,
  node_slack: List<Slack>,
  new_ids: List<NodeId>,
  is_needed: List<Bool>,
  surveyor: Surveyor,
}

pub fn Collector.new(max_links: Size) -> Collector {
  Collector {
    kept: List.filled(max_links, LinkId(0)),
    node_slack: List.filled(max_links + 1, Slack(0)),
    new_ids: List.filled(max_links + 1, origin),
    is_needed: List.filled(max_links + 1, false),
    surveyor: Surveyor(max_links),
  }
}

// Frees the links whose slack is beyond the margin, in one pass backward from the candidates. Each
// candidate's slack is 0, so one that's far behind the others keeps its routes too.
pub fn Collector.prune(edit self, edit graph: Pool, edit ends: Candidates, margin: Margin) {
  edit node_slack = @node_slack[..graph.node_count]
  node_slack.fill(margin + 1)
  ends.each_node(node => { node_slack[node] = 0 })

  // Which links survive is hard to predict, so this loop doesn't branch on it. It writes every
  // link's id, and moves on only if the link is kept.
  var first_kept = graph.link_count
  for id, link in reverse graph.links() {
    slack = node_slack[link.to] + (link.score - graph.score(link.to))
    node_slack[link.from] = min(node_slack[link.from], slack)
    @kept[first_kept - 1] = u32(id)
    first_kept -= Int(slack <= margin)
  }

  @keep_only(first_kept, graph.link_count, edit graph, edit ends)
}

// Frees every link into a node but the best, which leaves one route to each candidate.
pub fn Collector.drop_rivals(edit self, edit graph: Pool, edit ends: Candidates) {
  var kept_count = 0
  for id, link in graph.links() {
    @kept[kept_count] = u32(id)
    kept_count += Int(graph.best_link(link.to) == id)
  }

  @keep_only(0, kept_count, edit graph, edit ends)
}

// Finds the opening words that all the routes of a pruned pool share, and erases the aligned ones.
// A node with no words left before it is then freed, unless it's a candidate's, and the links out
// of it start from the origin instead. Their scores already include all that came before.
pub fn Collector.reclaim(edit self, edit graph: Pool, edit ends: Candidates) -> Agreement {
  agreement = @surveyor.survey(graph, ends)
  counts = @surveyor.counts[..graph.node_count]
  for node, count in counts { @is_needed[node] = count.most > agreement.aligned }
  ends.each_node(node => { @is_needed[node] = true })

  var kept_count = 0
  for id in 0..graph.link_count {
    link = graph.links()[id]
    if counts[link.from].most < agreement.aligned { graph.erase_word(u32(id)) }
    @kept[kept_count] = u32(id)
    kept_count += Int(@is_needed[link.to])
  }

  @keep_only(0, kept_count, edit graph, edit ends)
  agreement
}

// Begins with the shared words that the last `reclaim` found.
pub fn Collector.words(self) -> edit [Word] { @surveyor.words[..] }

// Frees every link that isn't listed in kept[first..end].
fn Collector.keep_only(edit self, first: Int, end: Int, edit graph: Pool, edit ends: Candidates) {
  if end - first == graph.link_count { return }
  graph.compact(@kept[first..end], edit @new_ids)
  ends.renumber_nodes(@new_ids)
}
