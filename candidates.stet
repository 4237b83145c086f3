// The table of current candidates. Nodes move when the pool is compacted, so the caller holds a
// slot in this table, and the slot says where the node is now.

part proofs/counting

import ./pool { Link, NodeId, Pool, Route }

type Serial = Int where it >= 1

// Stands for every route that ends at one point of the search. A lattice with another id refuses
// it.
pub type Candidate { lattice_id: u32, slot: u32, serial: Serial }

Candidate is Equal

// No two of a lattice's candidates have the same serial number. It takes 64 bits, since a busy slot
// could be reused 2^32 times in a few hours.
pub type Slot { serial: Int, pub readonly node: NodeId, pub readonly is_extended: Bool = false }

const vacant_serial = 0

fn Slot.is_in_use(self) -> Bool { @serial != vacant_serial }

pub type Candidates {
  pub readonly lattice_id: u32,
  pub readonly slots: List<Slot>,
  used: Size = 0,  // The slots from here on have never held a candidate.
  vacant: List<u32>,
  vacant_count: Size = 0,
  last_serial: Int = 0,
}
  claim @vacant_count <= @used <= @slots.size, @vacant.size == @slots.size, @last_serial >= 0
  claim every index, slot in @slots {
    0 <= slot.serial <= @last_serial and (index < @used or not slot.is_current())
  }
  claim every j, slot in @slots {
    every i in 0..j { not slot.is_current() or @slots[i].serial != slot.serial }
  }
  // The vacant list has only slots that are free, and has none twice.
  claim every at in 0..@vacant_count {
    @vacant[at] < @used and not @slots[@vacant[at]].is_current()
  }
  claim every j in 0..@vacant_count {
    every i in 0..j { @vacant[i] != @vacant[j] }
  }
  claim @used - @vacant_count == @slots.count(slot => slot.is_current())

pub fn Candidates.new(capacity: Size, lattice_id: u32) -> Candidates {
  Candidates {
    lattice_id,
    slots: List.filled(capacity, Slot { serial: vacant_serial, node: 0 }),
    vacant: List.filled(capacity, u32(0)),
  }
}

pub fn Candidates.count(self) -> Int { @used - @vacant_count }

pub fn Candidates.is_full(self) -> Bool { @count() == @slots.size }

pub fn Candidates.is_foreign(self, candidate: Candidate) -> Bool {
  candidate.lattice_id != @lattice_id
}

pub fn Candidates.get(self, candidate: Candidate) -> Slot? {
  if @is_foreign(candidate) { return none }
  slot = try @slots.get(candidate.slot)
  if slot.serial == candidate.serial { slot } else { none }
}

pub fn Candidates.add(edit self, node: NodeId) -> Candidate {
  require not @is_full()

  var slot = u32(@used)
  if @vacant_count > 0 {
    @vacant_count -= 1
    slot = @vacant[@vacant_count]
  } else {
    @used += 1
  }

  @last_serial += 1
  @slots[slot] = Slot { serial: @last_serial, node }
  @candidate_at(slot)
}

// The candidate in a slot that's in use.
fn Candidates.candidate_at(self, index: Int) -> Candidate {
  Candidate { lattice_id: @lattice_id, slot: u32(index), serial: @slots[index].serial }
}

pub fn Candidates.mark_extended(edit self, candidate: Candidate) {
  require @get(candidate) is not none

  @slots[candidate.slot].is_extended = true
}

pub fn Candidates.remove(edit self, candidate: Candidate) {
  require @get(candidate) is not none

  @slots[candidate.slot].serial = vacant_serial
  @vacant[@vacant_count] = candidate.slot
  @vacant_count += 1
}

pub fn Candidates.remove_all_but(edit self, kept: Candidate) {
  proved require @get(kept) is not none
  claim @is_part_of(old self) and @get(kept) == (old self).get(kept)
  claim every other: Candidate { other == kept or @get(other) is none }
  claim @count() == 1

  @retain(slot => slot.serial == kept.serial)
}

// Removes each candidate whose slot fails a test.
pub fn Candidates.retain(edit self, is_kept: fn(Slot) -> Bool) {
  claim @is_part_of(old self)
  claim every index, slot in (old self).slots {
    @slots[index].is_current() == (slot.is_current() and is_kept(slot))
  }

  for index in 0..@used {
    invariant @is_part_of(old self), @used == old @used
    invariant every i, slot in (old self).slots {
      @slots[i].is_current() == (slot.is_current() and (i >= index or is_kept(slot)))
    }

    slot = @slots[index]
    if slot.is_in_use() and not is_kept(slot) { @remove(@candidate_at(index)) }
  }
}

// The candidate whose node has the lowest key, or the oldest of them if there's a tie.
pub fn Candidates.min_by(self, key: fn(NodeId) -> Int) -> Candidate? {
  var best: Candidate? = none, lowest = (0, 0)
  for index, slot in @slots[..@used] {
    invariant if best is some(found) { @get(found) is some(held) and key(held.node) == lowest.0 }
    invariant every i in 0..index {
      if @slots[i].is_current() { best is not none and lowest.0 <= key(@slots[i].node) }
    }

    invariant if best is some(found) { found.serial == lowest.1 }
    invariant every i in 0..index {
      if @slots[i].is_current() and key(@slots[i].node) == lowest.0 { lowest.1 <= @slots[i].serial }
    }

    if not slot.is_in_use() { continue }
    rank = (key(slot.node), slot.serial)
    if best is none or rank < lowest {
      best = @candidate_at(index)
      lowest = rank
    }
  }

  best
}

pub fn Candidates.each_node(self, visit: fn(NodeId)) {
  for slot in @slots[..@used] {
    if slot.is_in_use() { visit(slot.node) }
  }
}

pub fn Candidates.renumber_nodes(edit self, new_ids: [NodeId]) {
  claim @is_renumbered(old self, new_ids)

  for edit slot in @slots[..@used] {
    if slot.is_in_use() { slot.node = new_ids[slot.node] }
  }
}

pub spec fn Candidate.is_older_than(self, other: Candidate) -> Bool { @serial < other.serial }

// The claims' own test, which is kept apart from the code's `is_in_use`.
pub spec fn Slot.is_current(self) -> Bool { @serial != vacant_serial }

// Whether a candidate's serial number has been used, so that `add` can never return it again.
pub spec fn Candidates.has_issued(self, candidate: Candidate) -> Bool {
  not @is_foreign(candidate) and candidate.serial <= @last_serial
}

// Nothing has changed, except that some candidates may have been removed.
pub spec fn Candidates.is_part_of(self, before: Candidates) -> Bool {
  @lattice_id == before.lattice_id
    and @last_serial == before.last_serial
    and @slots.size == before.slots.size
    and every index, slot in @slots { not slot.is_current() or slot == before.slots[index] }
}

// Nothing has changed, except that the candidates' nodes may have moved.
pub spec fn Candidates.are_same_as(self, before: Candidates) -> Bool {
  @lattice_id == before.lattice_id
    and @last_serial == before.last_serial
    and @count() == before.count()
    and @slots.size == before.slots.size
    and every index, slot in @slots { slot == Slot { ..before.slots[index], node: slot.node } }
}

pub spec fn Candidates.is_renumbered(self, before: Candidates, new_ids: [NodeId]) -> Bool {
  @are_same_as(before) and every index, slot in before.slots {
    if slot.is_current() {
      slot.node < new_ids.size and @slots[index].node == new_ids[slot.node]
    }
  }
}

// Each candidate has a node of its own in the pool, which no link leaves until it's extended.
pub spec fn Candidates.fit(self, graph: Pool) -> Bool {
  every j, slot in @slots {
    if slot.is_current() {
      slot.node < graph.node_count
        and (slot.is_extended or graph.is_leaf(slot.node))
        and every i in 0..j { not @slots[i].is_current() or @slots[i].node != slot.node }
    }
  }
}

pub spec fn Candidates.has_node(self, node: Int) -> Bool {
  any slot in @slots { slot.is_current() and slot.node == node }
}

// The route is in the pool, and ends at a candidate.
pub spec fn Candidates.has_route(self, graph: Pool, route: Route) -> Bool {
  graph.has_route(route) and @has_node(route.end())
}

// Some route through the link is within the margin of the best route to the same candidate.
pub spec fn Candidates.need(self, graph: Pool, link: Link, margin: Int) -> Bool {
  any route: Route {
    @has_route(graph, route) and route.has(link) and graph.detour(route) <= margin
  }
}

pub spec fn Candidates.need_every_link(self, graph: Pool, margin: Int) -> Bool {
  every link in graph.links() { @need(graph, link, margin) }
}

// A node with one link in and one out, both silent, is a candidate's.
pub spec fn Candidates.have_merged_silences(self, graph: Pool) -> Bool {
  every node in 1..graph.node_count { @has_node(node) or graph.has_word_or_fork_at(node) }
}
