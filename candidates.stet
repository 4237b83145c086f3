// The table of current candidates. Nodes move when the pool is compacted, so the caller holds a
// slot in this table, and the slot says where the node is now.

import ./pool { NodeId }

type Serial = Int where it >= 1

// Stands for every route that ends at one point of the search. Use it only with the lattice that
// it came from.
pub type Candidate { slot: u32, serial: Serial }

Candidate is Equal

// No two candidates have the same serial number. It takes 64 bits, since a busy slot could be
// reused 2^32 times in a few hours.
pub type Slot { serial: Int, pub readonly node: NodeId, pub readonly is_extended: Bool = false }

const vacant_serial = 0

pub type Candidates {
  slots: List<Slot>,
  used: Size = 0,  // The slots from here on have never held a candidate.
  vacant: List<u32>,
  vacant_count: Size = 0,
  last_serial: Int = 0,
}

pub fn Candidates.new(capacity: Size) -> Candidates {
  Candidates {
    slots: List.filled(capacity, Slot { serial: vacant_serial, node: 0 }),
    vacant: List.filled(capacity, u32(0)),
  }
}

pub fn Candidates.count(self) -> Int { @used - @vacant_count }

pub fn Candidates.is_full(self) -> Bool { @count() == @slots.size }

pub fn Candidates.get(self, candidate: Candidate) -> Slot? {
  slot = try @slots.get(candidate.slot)
  if slot.serial == candidate.serial { slot } else { none }
}

pub fn Candidates.add(edit self, node: NodeId) -> Candidate {
  require not @is_full()

  var slot = u32(@used)
  if @vacant_count > 0 {
    @vacant_count -= 1
    slot = @vacant[@vacant_count]
  } else {
    @used += 1
  }

  @last_serial += 1
  @slots[slot] = Slot { serial: @last_serial, node }
  Candidate { slot, serial: @last_serial }
}

pub fn Candidates.mark_extended(edit self, candidate: Candidate) {
  require @get(candidate) is not none

  @slots[candidate.slot].is_extended = true
}

pub fn Candidates.remove(edit self, candidate: Candidate) {
  require @get(candidate) is not none

  @slots[candidate.slot].serial = vacant_serial
  @vacant[@vacant_count] = candidate.slot
  @vacant_count += 1
}

pub fn Candidates.remove_all_but(edit self, kept: Candidate) {
  for index in 0..@used {
    serial = @slots[index].serial
    if serial != vacant_serial and serial != kept.serial {
      @remove(Candidate { slot: u32(index), serial })
    }
  }
}

// The candidate whose node has the lowest key, or the oldest of them if there's a tie.
pub fn Candidates.min_by(self, key: fn(NodeId) -> Int) -> Candidate? {
  var best: Candidate? = none, lowest = (0, 0)
  for index, slot in @slots[..@used] {
    if slot.serial == vacant_serial { continue }
    rank = (key(slot.node), slot.serial)
    if best is none or rank < lowest {
      best = Candidate { slot: u32(index), serial: slot.serial }
      lowest = rank
    }
  }

  best
}

pub fn Candidates.each_node(self, visit: fn(NodeId)) {
  for slot in @slots[..@used] {
    if slot.serial != vacant_serial { visit(slot.node) }
  }
}

pub fn Candidates.renumber_nodes(edit self, new_ids: [NodeId]) {
  for edit slot in @slots[..@used] {
    if slot.serial != vacant_serial { slot.node = new_ids[slot.node] }
  }
}
