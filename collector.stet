// Decides which links to free, and frees them.

import ./candidates { Candidates }
import ./pool { LinkId, NodeId, Pool, max_score, origin }

pub type Margin = Int where 0 <= it <= max_score

// The slack of a link or a node is how much worse the best route through it is than the best route
// to the same candidate, for the candidate where that gap is smallest. Every slack beyond the
// margin is stored as margin + 1.
type Slack = Int where 0 <= it <= max_score + 1

// Scratch space, with an item for each link or each node.
pub type Collector { kept: List<LinkId>, node_slack: List<Slack>, new_ids: List<NodeId> }

pub fn Collector.new(max_links: Size) -> Collector {
  Collector {
    kept: List.filled(max_links, LinkId(0)),
    node_slack: List.filled(max_links + 1, Slack(0)),
    new_ids: List.filled(max_links + 1, origin),
  }
}

// Frees the links whose slack is beyond the margin, in one pass backward from the candidates. Each
// candidate's slack is 0, so one that's far behind the others keeps its routes too.
pub fn Collector.prune(edit self, edit graph: Pool, edit ends: Candidates, margin: Margin) {
  edit node_slack = @node_slack[..graph.node_count]
  node_slack.fill(margin + 1)
  ends.each_node(node => { node_slack[node] = 0 })

  // Which links survive is hard to predict, so this loop doesn't branch on it. It writes every
  // link's id, and moves on only if the link is kept.
  var first_kept = graph.link_count
  for id, link in reverse graph.links() {
    slack = node_slack[link.to] + (link.score - graph.score(link.to))
    node_slack[link.from] = min(node_slack[link.from], slack)
    @kept[first_kept - 1] = u32(id)
    first_kept -= Int(slack <= margin)
  }

  graph.compact(@kept[first_kept..graph.link_count], edit @new_ids)
  ends.renumber_nodes(@new_ids)
}
