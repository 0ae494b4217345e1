// Hands out a fixed number of slots, and keeps those that are taken in the order that they were
// taken. Any of them can be given back.

must not panic

import ./queues { LinkMap, LinkStore, Links, Queue, with_next, with_previous }
import ./slots { Slot, max_slots }

// The slots that are taken are in the queue, and those in `spare[count..]` are free.
pub type Lineup {
  queue: Queue<Taken> = Queue.new(Taken {}),
  table: LinkTable,
  spare: List<Slot>,
  pub readonly count: Size = 0,
}
  claim @count <= @spare.size <= max_slots and @table.by_slot.size == @spare.size
  claim are_free(@spare, @count, @queue)
  claim @queue.is_linked(@table.in_use)
    and every slot: Slot { @table.in_use.has(slot) == @queue.has(slot) }

// A lineup has just this one kind of queue.
data Taken {}

// Has the links of each slot, which mean nothing while that slot is free.
type LinkTable { by_slot: List<Links>, in_use: ProofOnly<LinkMap> = proof_only(SpecMap()) }
  claim every slot: Slot {
    if @in_use.get(slot) is some(own) { @by_slot.get(u32(slot)) == own }
  }

LinkTable is LinkStore<Taken> {
  spec fn links_of(self, _kind: Taken) -> LinkMap { @in_use }
  spec fn can_join(self, _kind: Taken, slot: Slot) -> Bool { u32(slot) < @by_slot.size }

  spec fn relinked_only(self, before: LinkTable, _kind: Taken) -> Bool {
    @by_slot.size == before.by_slot.size
  }

  fn links(self, _kind: Taken, slot: Slot) -> Links { @by_slot[u32(slot)] }

  fn set_links(edit self, _kind: Taken, slot: Slot, links: Links) {
    @by_slot[u32(slot)] = links
    @in_use = proof_only(@in_use.with_entry(slot, links))
  }

  fn set_next(edit self, _kind: Taken, slot: Slot, next: Slot?) {
    @by_slot[u32(slot)].next = next
    @in_use = proof_only(with_next(@in_use, slot, next))
  }

  fn set_previous(edit self, _kind: Taken, slot: Slot, previous: Slot?) {
    @by_slot[u32(slot)].previous = previous
    @in_use = proof_only(with_previous(@in_use, slot, previous))
  }

  fn forget_links(edit self, _kind: Taken, slot: Slot) {
    @in_use = proof_only(@in_use.without(slot))
  }
}

pub spec fn Lineup.size(self) -> Int { @spare.size }

// A slot that's taken has a turn, and one that was taken later has a higher one.
pub spec fn Lineup.turn(self, slot: Slot) -> Int? {
  if @queue.has(slot) { @queue.turn(slot) } else { none }
}

pub spec fn Lineup.next_turn(self) -> Int { @queue.next_turn() }

pub fn Lineup.new(size: u32) -> Lineup {
  proved require size <= max_slots
  claim result.size() == size and result.count == 0
  claim every slot: Slot { result.turn(slot) is none }

  Lineup {
    table: LinkTable { by_slot: List.filled(size, Links {}) },
    spare: List.filled_by(size, i => Slot(u32(i))),
  }
}

// Returns the slot that has been taken for longest.
pub fn Lineup.earliest(self) -> Slot? {
  claim if result is some(first) { @turn(first) is not none }
  claim every slot: Slot {
    if @turn(slot) is some(turn) {
      result is some(first) and @turn(first) is some(least) and (slot == first or least < turn)
    }
  }

  @queue.first
}

pub fn Lineup.join(edit self) -> Slot {
  proved require @count < @size()
  claim @size() == (old self).size() and @count == old @count + 1
  claim u32(result) < @size() and (old self).turn(result) is none
  claim @next_turn() == (old self).next_turn() + 1
  claim every slot: Slot {
    @turn(slot) == if slot == result { some((old self).next_turn()) } else { (old self).turn(slot) }
  }

  slot = @spare[@count]
  @count += 1
  @queue.push(edit @table, slot)
  slot
}

pub fn Lineup.leave(edit self, slot: Slot) {
  proved require @turn(slot) is not none and @count > 0
  claim @size() == (old self).size() and @count == old @count - 1
  claim @next_turn() == (old self).next_turn()
  claim every other: Slot {
    @turn(other) == if other == slot { none } else { (old self).turn(other) }
  }

  @queue.remove(edit @table, slot)
  @count -= 1
  @spare[@count] = slot
}

spec fn are_free(spare: [Slot], count: Int, taken: Queue<Taken>) -> Bool {
  opaque
  0 <= count and every j in count..spare.size {
    u32(spare[j]) < spare.size
      and not taken.has(spare[j])
      and every i in count..j { spare[i] != spare[j] }
  }
}
