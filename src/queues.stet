// Doubly linked queues of records. The links are in the records' blocks, so a queue takes no memory
// of its own, and a record can leave from anywhere in it.

must not panic

import ./pool { BlockId, Pool }

pub data Links { previous: BlockId? = none, next: BlockId? = none }

// Says which records a queue holds, and which of their links it uses.
pub type Kind = all_partials | partials_by_progress | own_partials | accounts_over_share

// For proofs, each member has a ticket, and a later member has a higher one.
pub spec data Ticket { number: Int }

pub type Queue {
  pub readonly kind: Kind,
  pub readonly first: BlockId? = none,
  last: BlockId? = none,
  pub readonly members: ProofOnly<SpecMap<BlockId, Ticket>> = proof_only(SpecMap()),
}

pub spec fn Queue.has(self, record: BlockId) -> Bool { @members.has(record) }

pub spec fn Queue.place(self, record: BlockId) -> Int { @members.get(record)?.number else 0 }

// The links join the members in the order of their tickets, and leave none out.
pub spec fn Queue.is_linked(self, links: SpecMap<BlockId, Links>) -> Bool {
  opaque
  (if @first is some(first) { @has(first) })
    and (if @last is some(last) { @has(last) })
    and (every record: BlockId {
      if @has(record) {
        links.get(record) is some(own)
          and @first is some(first)
          and @last is some(last)
          and @place(first) <= @place(record) <= @place(last)
          and if own.next is some(next) {
            @has(next)
              and @place(record) < @place(next)
              and links.get(next) is some(other)
              and other.previous == record
          } else {
            record == last
          }
          and if own.previous is some(previous) {
            @has(previous)
              and @place(previous) < @place(record)
              and links.get(previous) is some(other)
              and other.next == record
          } else {
            record == first
          }
      }
    })
    and @skips_none(links)
}

spec fn Queue.skips_none(self, links: SpecMap<BlockId, Links>) -> Bool {
  every record: BlockId {
    every later: BlockId {
      if @has(record) and @has(later) and record != later and @place(record) <= @place(later) {
        links.get(record) is some(own) and own.next is some(next) and @place(next) <= @place(later)
      }
    }
  }
}

pub fn Queue.new(kind: Kind) -> Queue {
  claim result.kind == kind
    and result.first is none
    and every record: BlockId { not result.has(record) }
  claim every links: SpecMap<BlockId, Links> { result.is_linked(links) }

  Queue { kind }
}

pub fn Queue.push(edit self, edit pool: Pool, record: BlockId) {
  spec before = (old pool).links_of(old @kind)

  proved require @is_linked(before) and pool.can_join(@kind, record) and not before.has(record)
  claim @kind == old @kind
    and @is_linked(pool.links_of(@kind))
    and pool.relinked_only(old pool, @kind)
  claim @has(record) and pool.links_of(@kind).has(record)
  claim every other: BlockId {
    if other != record { @treats_alike(old self, other, before, pool.links_of(@kind)) }
  }

  claim every other: BlockId {
    if (old self).has(other) { @place(other) < @place(record) }
  }

  spec number = if @last is some(last) { @place(last) + 1 } else { 0 }
  pool.set_links(@kind, record, Links { previous: @last })
  if @last is some(last) {
    pool.set_links(@kind, last, Links { ..pool.links(@kind, last), next: record })
  } else {
    @first = record
  }

  @last = record
  @members = proof_only(@members.with_entry(record, Ticket { number }))
}

pub fn Queue.remove(edit self, edit pool: Pool, record: BlockId) {
  spec before = (old pool).links_of(old @kind)

  proved require @is_linked(before) and @has(record)
  claim @kind == old @kind
    and @is_linked(pool.links_of(@kind))
    and pool.relinked_only(old pool, @kind)
  claim not @has(record) and not pool.links_of(@kind).has(record)
  claim every other: BlockId {
    if other != record { @treats_alike(old self, other, before, pool.links_of(@kind)) }
  }

  Links { previous, next } = pool.links(@kind, record)
  if previous is some(other) {
    pool.set_links(@kind, other, Links { ..pool.links(@kind, other), next })
  } else {
    @first = next
  }

  if next is some(other) {
    pool.set_links(@kind, other, Links { ..pool.links(@kind, other), previous })
  } else {
    @last = previous
  }

  pool.forget_links(@kind, record)
  @members = proof_only(@members.without(record))
}

pub fn Queue.move_to_back(edit self, edit pool: Pool, record: BlockId) {
  spec before = (old pool).links_of(old @kind)

  proved require @is_linked(before) and @has(record) and pool.can_join(@kind, record)
  claim @kind == old @kind
    and @is_linked(pool.links_of(@kind))
    and pool.relinked_only(old pool, @kind)
  claim @has(record) and pool.links_of(@kind).has(record) and @first is not none
  claim every other: BlockId {
    if other != record { @treats_alike(old self, other, before, pool.links_of(@kind)) }
  }

  claim every other: BlockId {
    if other != record and @has(other) { @place(other) < @place(record) }
  }

  if @last == record { return }
  @remove(edit pool, record)
  @push(edit pool, record)
}

// A member keeps its place, and any other record keeps its links.
pub spec fn Queue.treats_alike(
  self,
  was: Queue,
  record: BlockId,
  before: SpecMap<BlockId, Links>,
  now: SpecMap<BlockId, Links>,
) -> Bool {
  @has(record) == was.has(record)
    and @place(record) == was.place(record)
    and now.has(record) == before.has(record)
    and (@has(record) or now.get(record) == before.get(record))
}

// Returns the first record that isn't spared. At most two are, and none is in a queue twice, so
// there's no need to look past the third.
pub fn Queue.first_except(
  self,
  pool: Pool,
  spared: BlockId,
  also_spared: BlockId? = none,
) -> BlockId? {
  proved require @is_linked(pool.links_of(@kind))
  claim if result is some(record) { @has(record) and record != spared and record != also_spared }
  claim every other: BlockId {
    if @has(other) and other != spared and other != also_spared {
      result is some(record) and @place(record) <= @place(other)
    }
  }

  first = try @first
  if first != spared and first != also_spared { return first }
  second = try pool.links(@kind, first).next
  if second != spared and second != also_spared { return second }
  pool.links(@kind, second).next
}

pub proof fn Queue.first_is_earliest(self, links: SpecMap<BlockId, Links>) {
  require @is_linked(links)
  claim if @first is some(first) { @has(first) }
  claim every record: BlockId {
    if @has(record) {
      links.has(record) and @first is some(first) and @place(first) <= @place(record)
    }
  }
}

// A queue only depends on the links of its own members.
pub proof fn Queue.stays_linked(
  self,
  before: SpecMap<BlockId, Links>,
  now: SpecMap<BlockId, Links>,
) {
  require @is_linked(before)
  require every record: BlockId {
    if @has(record) { now.get(record) == before.get(record) }
  }

  claim @is_linked(now)
}
