// The fixed pool of links, and the nodes where they meet.
//
// Links lie side by side in the order they were added, and every link into a node comes before
// every link out of it. So one pass over them, in either direction, follows all the routes at once.

// The caller's number for a word.
pub type Word = u32

// The range leaves room to add a margin to the difference of two scores.
pub const max_score = 1 << 60
pub type Score = Int where -max_score <= it <= max_score

pub type NodeId = u32
pub type LinkId = u32

// Every route begins at this node, and no link leads to it.
pub const origin: NodeId = 0

// The score is that of the cheapest route that ends with this link, and not the link's own cost.
pub data Link { from: NodeId, to: NodeId, word: Word?, score: Score }

// The cheapest route to a node ends with best_link. The origin has no such link.
pub data Node { score: Score, best_link: LinkId }

pub type Pool {
  link_slots: List<Link>,
  pub readonly link_count: Size = 0,
  node_slots: List<Node>,
  pub readonly node_count: Size = 1,
}

pub fn Pool.new(max_links: Size) -> Pool {
  Pool {
    link_slots: List.filled(max_links, Link { from: origin, to: origin, word: none, score: 0 }),

    // Each node but the origin has a link into it, so the links run out first.
    node_slots: List.filled(max_links + 1, Node { score: 0, best_link: 0 }),
  }
}

pub fn Pool.links(self) -> [Link] { @link_slots[..@link_count] }

pub fn Pool.score(self, node: NodeId) -> Score { @node_slots[node].score }

pub fn Pool.best_link(self, node: NodeId) -> LinkId { @node_slots[node].best_link }

pub fn Pool.is_full(self) -> Bool { @link_count == @link_slots.size }

// Adds a link to a new node, and returns that node.
pub fn Pool.add_node(edit self, from: NodeId, word: Word?, score: Score) -> NodeId {
  require not @is_full()

  to = u32(@node_count)
  @node_slots[to] = Node { score, best_link: u32(@link_count) }
  @node_count += 1
  @link_slots[@link_count] = Link { from, to, word, score }
  @link_count += 1
  to
}

// Adds another link into a node that no link leaves yet. On a tie, the older link stays the best.
//
// A link that's more than `margin` worse than the node's best is left out. Neither that nor which
// link is best can be predicted, so there's no branch on them.
pub fn Pool.add_link(edit self, link: Link, margin: Int) {
  require not @is_full()

  id = u32(@link_count)
  edit node = @node_slots[link.to]
  excess = link.score - node.score
  node.best_link = max(node.best_link, id * u32(excess < 0))
  node.score = min(node.score, link.score)
  @link_slots[id] = link
  @link_count += Int(excess <= margin)
}

pub fn Pool.erase_word(edit self, link: LinkId) { @link_slots[link].word = none }

// Frees every link but those in `kept`, which is in rising order, and writes each node's new id.
// The kept links are added again from the front of the pool, so they never overtake one that's
// still to be read. A node that's left with no link into it becomes the origin.
pub fn Pool.compact(edit self, kept: [LinkId], edit new_ids: [NodeId]) {
  new_ids[..@node_count].fill(origin)
  @link_count = 0
  @node_count = 1
  for id in kept {
    link = @link_slots[id]
    from = new_ids[link.from]
    to = new_ids[link.to]
    if to == origin {
      new_ids[link.to] = @add_node(from, link.word, link.score)
    } else {
      @add_link(Link { ..link, from, to }, margin: max_score)
    }
  }
}

// The words on the cheapest route to a node.
pub fn Pool.best_words(self, end: NodeId) -> List<Word> {
  var words = List<Word>(), node = end
  while node != origin {
    link = @link_slots[@best_link(node)]
    if link.word is some(word) { words.push(word) }
    node = link.from
  }

  words.reverse()
  words
}
