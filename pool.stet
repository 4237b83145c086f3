// The fixed pool of links, and the nodes where they meet.
//
// Links lie side by side in the order they were added, and every link into a node comes before
// every link out of it. So one pass over them, in either direction, follows all the routes at once.

part routes, proofs/pool

// The caller's number for a word.
pub type Word = u32

// The range leaves room to add a margin to the difference of two scores.
pub const max_score = 1 << 60
pub type Score = Int where -max_score <= it <= max_score

// A reading of the caller's clock. It's an Int, so that the clock less a delay may be negative.
pub type Time = Int where 0 <= it <= 0xffff_ffff

pub type NodeId = u32
pub type LinkId = u32

// Every route begins at this node, and no link leads to it.
pub const origin: NodeId = 0

// The score is that of the cheapest route that ends with this link, and not the link's own cost.
pub data Link { from: NodeId, to: NodeId, word: Word?, stamp: Time, score: Score }

// The cheapest route to a node ends with best_link. The origin has no such link.
pub data Node { score: Score, best_link: LinkId }

pub type Pool {
  link_slots: List<Link>,
  pub readonly link_count: Size = 0,
  node_slots: List<Node>,
  pub readonly node_count: Size = 1,
}
  claim @link_count <= @link_slots.size < 0xffff_ffff, @node_slots.size == @link_slots.size + 1
  claim 1 <= @node_count <= @link_count + 1, @node_slots[origin].score == 0
  claim every id in 0..@link_count {
    link = @link_slots[id]
    link.from < @node_count and origin < link.to < @node_count
  }
  // Every link into a node comes before every link out of it.
  claim every later in 0..@link_count {
    every id in 0..later + 1 { @link_slots[id].from != @link_slots[later].to }
  }
  // A node has the score of its best link, which is the first of the cheapest links into it.
  claim every node in 1..@node_count {
    best = @node_slots[node].best_link
    best < @link_count
      and @link_slots[best].to == node
      and @link_slots[best].score == @node_slots[node].score
  }
  claim every id in 0..@link_count {
    link = @link_slots[id]
    node = @node_slots[link.to]
    node.score < link.score or (node.score == link.score and node.best_link <= id)
  }

pub fn Pool.new(max_links: Size) -> Pool {
  proved require max_links < 0xffff_ffff

  blank = Link { from: origin, to: origin, word: none, stamp: 0, score: 0 }
  Pool {
    link_slots: List.filled(max_links, blank),

    // Each node but the origin has a link into it, so the links run out first.
    node_slots: List.filled(max_links + 1, Node { score: 0, best_link: 0 }),
  }
}

pub fn Pool.links(self) -> [Link] { @link_slots[..@link_count] }

pub fn Pool.score(self, node: NodeId) -> Score { @node_slots[node].score }

pub fn Pool.best_link(self, node: NodeId) -> LinkId { @node_slots[node].best_link }

pub fn Pool.is_full(self) -> Bool { @link_count == @link_slots.size }

// Whether a link is worth storing, given how much worse it is than the best into the same node.
pub fn is_close(excess: Int, margin: Int) -> Bool { excess <= margin }

// Adds a link to a new node, and returns that node.
pub fn Pool.add_node(edit self, from: NodeId, word: Word?, stamp: Time, score: Score) -> NodeId {
  require not @is_full()
  proved require from < @node_count
  claim @keeps_best_routes(old self, except: result)
  claim @best_route(result).words() == (old self).best_route(from).words() + as_words(word)
  claim @best_route(result).stamps()
    == (old self).best_route(from).stamps() + as_stamps(word, stamp)

  to = u32(@node_count)
  @node_slots[to] = Node { score, best_link: u32(@link_count) }
  @node_count += 1
  @link_slots[@link_count] = Link { from, to, word, stamp, score }
  @link_count += 1
  to
}

// Adds another link into a node that no link leaves yet. On a tie, the older link stays the best.
//
// A link that isn't close to the node's best is left out. Neither that nor which link is best can
// be predicted, so there's no branch on them. Every link is written to the next slot, which has to
// be free, and only one that's kept is counted.
pub fn Pool.add_link(edit self, link: Link, margin: Int) {
  require not @is_full()
  proved require link.from < @node_count, origin < link.to < @node_count, link.from != link.to
  proved require @is_leaf(link.to), margin >= 0
  claim @keeps_best_routes(old self, except: link.to)
  claim @best_route(link.to).words()
    == if link.score < (old self).score(link.to) {
      (old self).best_route(link.from).words() + as_words(link.word)
    } else {
      (old self).best_route(link.to).words()
    }

  claim @best_route(link.to).stamps()
    == if link.score < (old self).score(link.to) {
      (old self).best_route(link.from).stamps() + as_stamps(link.word, link.stamp)
    } else {
      (old self).best_route(link.to).stamps()
    }

  id = u32(@link_count)
  edit node = @node_slots[link.to]
  excess = link.score - node.score
  node.best_link = max(node.best_link, id * u32(excess < 0))
  node.score = min(node.score, link.score)
  @link_slots[id] = link
  @link_count += Int(is_close(excess, margin))

  // No route to another node goes through this one.
  proof growth_keeps_best_routes(old self, self, link.to)
}

pub fn Pool.erase_word(edit self, link: LinkId) { @link_slots[link].word = none }

// Makes a link begin one step further back on the cheapest route to it. Its score stays, so its
// cost now includes that of the link which it skips.
pub fn Pool.skip_back(edit self, id: LinkId) {
  proved require id < @link_count, @link_slots[id].from != origin

  @link_slots[id].from = @link_slots[@best_link(@link_slots[id].from)].from
}

// Frees every link but those in `kept`, which is in rising order, and writes each node's new id.
// The kept links are added again from the front of the pool, so they never overtake one that's
// still to be read. A node that's left with no link into it becomes the origin.
pub fn Pool.compact(edit self, kept: [LinkId], edit new_ids: [NodeId]) {
  proved require @can_keep(kept)
  claim @is_compacted(old self, kept, new_ids)

  prove every at in 0..kept.size { kept[at] >= at }
  new_ids[..@node_count].fill(origin)
  @link_count = 0
  @node_count = 1
  for done, id in kept {
    invariant @link_slots.size == old @link_slots.size
    invariant every i in done..@link_slots.size { @link_slots[i] == (old @link_slots)[i] }
    invariant @has_moved_links(old self, kept[..done], new_ids)

    link = @link_slots[id]
    from = new_ids[link.from]
    to = new_ids[link.to]
    if to == origin {
      new_ids[link.to] = @add_node(from, link.word, link.stamp, link.score)
    } else {
      @add_link(Link { ..link, from, to }, margin: max_score)
    }
  }
}

// Walks the cheapest route to `node` backward, and yields each link on it.
type WalkBack { graph: read Pool, node: NodeId }
  claim @node < @graph.node_count

WalkBack is Iterator {
  fn next(edit self) -> Link? {
    if @node == origin { return none }
    link = @graph.link_slots[@graph.best_link(@node)]
    @node = link.from
    link
  }
}

// The part of the route that's still to be walked.
spec fn WalkBack.route(self) -> Route { @graph.best_route(@node) }

// It falls with each step, since the links into a node come before those out of it.
spec fn WalkBack.distance(self) -> Int {
  if @node == origin { 0 } else { @graph.best_link(@node) + 1 }
}

// The words on the cheapest route to a node.
pub fn Pool.best_words(self, end: NodeId) -> List<Word> {
  proved require end < @node_count
  claim result == @best_route(end).words()

  var words = List<Word>()
  for link in WalkBack { graph: self, node: end } {
    invariant _rest.route().words() + words.reversed() == @best_route(end).words()

    if link.word is some(word) { words.push(word) }
  }

  words.reverse()
  words
}

// The stamps of those words.
pub fn Pool.best_stamps(self, end: NodeId) -> List<Time> {
  proved require end < @node_count
  claim result == @best_route(end).stamps()

  var stamps = List<Time>()
  for link in WalkBack { graph: self, node: end } {
    invariant _rest.route().stamps() + stamps.reversed() == @best_route(end).stamps()

    if link.word is not none { stamps.push(link.stamp) }
  }

  stamps.reverse()
  stamps
}

// Writes those words and their stamps without allocating, and returns how many there are.
pub fn Pool.spell_best_route(self, end: NodeId, edit words: [Word], edit stamps: [Time]) -> Size {
  proved require end < @node_count
  claim result <= words.size and words[..result] == @best_route(end).words()
  claim result <= stamps.size and stamps[..result] == @best_route(end).stamps()

  var size = 0
  for link in WalkBack { graph: self, node: end } {
    invariant _rest.route().words() + words[..size].reversed() == @best_route(end).words()
    invariant _rest.route().stamps() + stamps[..size].reversed() == @best_route(end).stamps()
    decreases _rest.distance()

    if link.word is some(word) {
      words[size] = word
      stamps[size] = link.stamp
      size += 1
    }
  }

  words[..size].reverse()
  stamps[..size].reverse()
  size
}

pub spec fn Pool.capacity(self) -> Int { @link_slots.size }

// No link's stamp is later than this, whether it's silent, a rival or neither.
pub spec fn Pool.is_stamped_by(self, time: Time) -> Bool {
  every id in 0..@link_count { @link_slots[id].stamp <= time }
}

pub spec fn Pool.has_no_later_stamp(self, before: Pool) -> Bool {
  every time: Time {
    if before.is_stamped_by(time) { @is_stamped_by(time) }
  }
}

// No link leaves this node.
pub spec fn Pool.is_leaf(self, node: NodeId) -> Bool {
  every id in 0..@link_count { @link_slots[id].from != node }
}

// Each node has just one link into it, so no routes rejoin.
pub spec fn Pool.has_no_rivals(self) -> Bool {
  every id, link in @links() { @best_link(link.to) == id }
}

// A link into or out of this node has a word, or two links enter it, or two leave it.
pub spec fn Pool.has_word_or_fork_at(self, node: Int) -> Bool {
  links = @links()
  (any link in links {
    (link.from == node or link.to == node) and link.word is not none
  })
    or any j, link in links {
      any i in 0..j {
        links[i].to == link.to == node or links[i].from == link.from == node
      }
    }
}

// How much worse a link is than the best link into the same node.
pub spec fn Pool.excess(self, link: Link) -> Int {
  if link.to < @node_count { link.score - @score(link.to) } else { 0 }
}

pub spec fn is_rising(ids: [LinkId]) -> Bool {
  every j in 0..ids.size {
    every i in 0..j { ids[i] < ids[j] }
  }
}

// What `compact` needs of its list. A node that keeps any link has to keep its best one.
pub spec fn Pool.can_keep(self, kept: [LinkId]) -> Bool {
  is_rising(kept) and every id in kept {
    id < @link_count
      and @excess(@link_slots[id]) <= max_score
      and kept.has(@best_link(@link_slots[id].to))
  }
}

// This pool has just the kept links of an earlier one, and just the nodes that they lead to.
spec fn Pool.has_moved_links(self, before: Pool, kept: [LinkId], new_ids: [NodeId]) -> Bool {
  @link_count == kept.size
    and before.node_count <= new_ids.size
    and (every id in kept { id < before.link_count })
    and (every at in 0..kept.size {
      link = before.link_slots[kept[at]]
      @link_slots[at] == Link { ..link, from: new_ids[link.from], to: new_ids[link.to] }
    })
    and (every node in 0..before.node_count {
      new_ids[node] < @node_count
        and (new_ids[node] == origin
          or before.link_slots[kept[@best_link(new_ids[node])]].to == node)
    })
}

// And each of those nodes has the score and the best link that it had.
pub spec fn Pool.is_compacted(self, before: Pool, kept: [LinkId], new_ids: [NodeId]) -> Bool {
  @has_moved_links(before, kept, new_ids) and every node in 0..before.node_count {
    if new_ids[node] != origin {
      @score(new_ids[node]) == before.node_slots[node].score
        and kept[@best_link(new_ids[node])] == before.node_slots[node].best_link
    }
  }
}

// The nodes are as they were, and there are as many links.
pub spec fn Pool.has_same_nodes(self, before: Pool) -> Bool {
  @link_count == before.link_count
    and @node_count == before.node_count
    and @node_slots == before.node_slots
}

// Nothing has changed but the words on the links.
pub spec fn Pool.has_same_shape(self, before: Pool) -> Bool {
  @has_same_nodes(before) and every id in 0..@link_count {
    @link_slots[id] == Link { ..before.link_slots[id], word: @link_slots[id].word }
  }
}

spec fn Pool.keeps_best_routes(self, before: Pool, except: NodeId) -> Bool {
  every node: NodeId {
    if node < before.node_count and node != except { @best_route(node) == before.best_route(node) }
  }
}
