// Doubly linked queues of slots. The links are kept in a store, so a queue takes no memory of its
// own, and a member can leave from anywhere in it. The ledger's queues keep theirs in the pool's
// records, and a lineup in a table.
//
// For proofs, each member has a turn, and one that joined later has a higher one.

must not panic

import ./slots { Slot }

pub data Links { previous: Slot? = none, next: Slot? = none }

pub type LinkMap = SpecMap<Slot, Links>

// Keeps the links of queues. A slot has separate links for each kind of queue that it can be in.
pub trait LinkStore<Kind> {
  // The links of the slots that are in a queue of this kind.
  spec links_of(self, kind: Kind) -> LinkMap

  spec can_join(self, kind: Kind, slot: Slot) -> Bool

  // Nothing has changed but links of this kind.
  spec relinked_only(self, before: Self, kind: Kind) -> Bool

  links(self, kind: Kind, slot: Slot) -> Links
    proved require @links_of(kind).has(slot)
    claim result == @links_of(kind)[slot]

  set_links(edit self, kind: Kind, slot: Slot, links: Links)
    proved require @links_of(kind).has(slot) or @can_join(kind, slot)
    claim @relinked_only(old self, kind)
    claim identical(@links_of(kind), (old self).links_of(kind).with_entry(slot, links))

  // These two change half of a neighbor's links, which is faster than reading and writing both.
  set_next(edit self, kind: Kind, slot: Slot, next: Slot?)
    proved require @links_of(kind).has(slot)
    claim @relinked_only(old self, kind)
    claim identical(@links_of(kind), with_next((old self).links_of(kind), slot, next))

  set_previous(edit self, kind: Kind, slot: Slot, previous: Slot?)
    proved require @links_of(kind).has(slot)
    claim @relinked_only(old self, kind)
    claim identical(@links_of(kind), with_previous((old self).links_of(kind), slot, previous))

  // Tells proofs that a slot has left its queue. It does nothing at run time.
  forget_links(edit self, kind: Kind, slot: Slot)
    claim @relinked_only(old self, kind)
    claim identical(@links_of(kind), (old self).links_of(kind).without(slot))
}

pub spec fn with_next(links: LinkMap, slot: Slot, next: Slot?) -> LinkMap {
  links.with_entry(slot, Links { ..links.get(slot) else Links {}, next })
}

pub spec fn with_previous(links: LinkMap, slot: Slot, previous: Slot?) -> LinkMap {
  links.with_entry(slot, Links { ..links.get(slot) else Links {}, previous })
}

// This is `spec data` so that turns can rise without limit.
spec data Turn { value: Int }

pub type Queue<Kind: Plain> {
  pub readonly kind: Kind,
  pub readonly first: Slot? = none,
  last: Slot? = none,
  turns: ProofOnly<SpecMap<Slot, Turn>> = proof_only(SpecMap()),
  upcoming: ProofOnly<Turn> = proof_only(Turn { value: 0 }),
}

pub spec fn Queue.has(self, slot: Slot) -> Bool { @turns.has(slot) }

pub spec fn Queue.turn(self, slot: Slot) -> Int { @turns.get(slot)?.value else 0 }

// The turn that the next to join will have. No turn is given out twice.
pub spec fn Queue.next_turn(self) -> Int { @upcoming.value }

// The links join the members in the order of their turns, and leave none out.
pub spec fn Queue.is_linked(self, links: LinkMap) -> Bool {
  opaque
  (if @first is some(first) { @has(first) })
    and (if @last is some(last) { @has(last) })
    and (every slot: Slot {
      if @has(slot) {
        links.get(slot) is some(own)
          and @first is some(first)
          and @last is some(last)
          and @turn(first) <= @turn(slot) <= @turn(last) < @next_turn()
          and if own.next is some(next) {
            @has(next)
              and @turn(slot) < @turn(next)
              and links.get(next) is some(other)
              and other.previous == slot
          } else {
            slot == last
          }
          and if own.previous is some(previous) {
            @has(previous)
              and @turn(previous) < @turn(slot)
              and links.get(previous) is some(other)
              and other.next == slot
          } else {
            slot == first
          }
      }
    })
    and @skips_none(links)
}

spec fn Queue.skips_none(self, links: LinkMap) -> Bool {
  every slot: Slot {
    every later: Slot {
      if @has(slot) and @has(later) and slot != later and @turn(slot) <= @turn(later) {
        links.get(slot) is some(own) and own.next is some(next) and @turn(next) <= @turn(later)
      }
    }
  }
}

pub fn Queue.new(kind: Kind) -> Queue<Kind> {
  claim result.kind == kind and result.first is none and every slot: Slot { not result.has(slot) }
  claim every links: LinkMap { result.is_linked(links) }

  Queue { kind }
}

pub fn Queue.push(edit self, edit store: any LinkStore<Kind>, slot: Slot) {
  spec before = (old store).links_of(old @kind)

  proved require @is_linked(before) and store.can_join(@kind, slot) and not before.has(slot)
  claim @kind == old @kind
    and @is_linked(store.links_of(@kind))
    and store.relinked_only(old store, @kind)
  claim @has(slot) and store.links_of(@kind).has(slot)
  claim every other: Slot {
    if other != slot {
      @treats_alike(old self, other, before, store.links_of(@kind))
    }
  }

  claim every other: Slot {
    if (old self).has(other) { @turn(other) < @turn(slot) }
  }

  claim @turn(slot) == (old self).next_turn() and @next_turn() == (old self).next_turn() + 1

  store.set_links(@kind, slot, Links { previous: @last })
  if @last is some(last) { store.set_next(@kind, last, slot) } else { @first = slot }
  @last = slot
  @turns = proof_only(@turns.with_entry(slot, @upcoming))
  @upcoming = proof_only(Turn { value: @upcoming.value + 1 })
}

pub fn Queue.remove(edit self, edit store: any LinkStore<Kind>, slot: Slot) {
  spec before = (old store).links_of(old @kind)

  proved require @is_linked(before) and @has(slot)
  claim @kind == old @kind
    and @is_linked(store.links_of(@kind))
    and store.relinked_only(old store, @kind)
  claim not @has(slot) and not store.links_of(@kind).has(slot)
  claim @next_turn() == (old self).next_turn()
  claim every other: Slot {
    if other != slot {
      @treats_alike(old self, other, before, store.links_of(@kind))
    }
  }

  Links { previous, next } = store.links(@kind, slot)
  if previous is some(other) { store.set_next(@kind, other, next) } else { @first = next }
  if next is some(other) { store.set_previous(@kind, other, previous) } else { @last = previous }

  store.forget_links(@kind, slot)
  @turns = proof_only(@turns.without(slot))
}

pub fn Queue.move_to_back(edit self, edit store: any LinkStore<Kind>, slot: Slot) {
  spec before = (old store).links_of(old @kind)

  proved require @is_linked(before) and @has(slot) and store.can_join(@kind, slot)
  claim @kind == old @kind
    and @is_linked(store.links_of(@kind))
    and store.relinked_only(old store, @kind)
  claim @has(slot) and store.links_of(@kind).has(slot) and @first is not none
  claim every other: Slot {
    if other != slot {
      @treats_alike(old self, other, before, store.links_of(@kind))
    }
  }

  claim every other: Slot {
    if other != slot and @has(other) { @turn(other) < @turn(slot) }
  }

  if @last == slot { return }
  @remove(edit store, slot)
  @push(edit store, slot)
}

// A member keeps its turn, and any other slot keeps its links.
pub spec fn Queue.treats_alike(
  self,
  was: Queue<Kind>,
  slot: Slot,
  before: LinkMap,
  now: LinkMap,
) -> Bool {
  @has(slot) == was.has(slot)
    and @turn(slot) == was.turn(slot)
    and now.has(slot) == before.has(slot)
    and (@has(slot) or now.get(slot) == before.get(slot))
}

// Returns the first slot that isn't spared. At most two are, and none is in a queue twice, so
// there's no need to look past the third.
pub fn Queue.first_except(
  self,
  store: any LinkStore<Kind>,
  spared: Slot,
  also_spared: Slot? = none,
) -> Slot? {
  proved require @is_linked(store.links_of(@kind))
  claim if result is some(slot) { @has(slot) and slot != spared and slot != also_spared }
  claim every other: Slot {
    if @has(other) and other != spared and other != also_spared {
      result is some(slot) and @turn(slot) <= @turn(other)
    }
  }

  first = try @first
  if first != spared and first != also_spared { return first }
  second = try store.links(@kind, first).next
  if second != spared and second != also_spared { return second }
  store.links(@kind, second).next
}

pub proof fn Queue.first_is_earliest(self, links: LinkMap) {
  require @is_linked(links)
  claim if @first is some(first) { @has(first) }
  claim every slot: Slot {
    if @has(slot) {
      links.has(slot) and @first is some(first) and (slot == first or @turn(first) < @turn(slot))
    }
  }
}

// A queue only depends on the links of its own members.
pub proof fn Queue.stays_linked(self, before: LinkMap, now: LinkMap) {
  require @is_linked(before)
  require every slot: Slot {
    if @has(slot) { now.get(slot) == before.get(slot) }
  }

  claim @is_linked(now)
}
