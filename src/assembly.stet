// Rebuilds one datagram. A fragment goes in by two steps, so that the caller can make room between
// them: `admit` checks it and fills its holes, and then `store` or `finish` takes its bytes.

must not panic

import ./fragments { DatagramId, Fragment, Offset, max_datagram_size }
import ./holes { Hole, HoleList }
import ./pages { Pages, most_blocks_for }
import ./pool { Holding, Pool }
import ./received { Received, byte_of, end_of }

pub type Assembly {
  holes: HoleList,
  pages: Pages,
  length: Length,
  pub readonly id: ProofOnly<DatagramId>,
  pub readonly received: ProofOnly<Received>,
}

// A datagram that's still incomplete has `advanced` if it gained a byte or its first end mark.
pub type Verdict = advanced | stalled | complete | conflicting_bytes | conflicting_lengths

// What some fragments say of their datagram's length.
type Length = at_least(Offset) | exactly(Offset)

spec fn Length.allows(self, size: Int) -> Bool {
  match self {
    :at_least(least) => size >= least
    :exactly(exact) => size == exact
  }
}

spec fn could_be_part_of(fragment: Fragment, size: Int) -> Bool {
  end = fragment.offset + fragment.payload.size
  if fragment.is_last { end == size } else { end <= size }
}

// Returns what's known after one more fragment, or none if it contradicts the others.
fn Length.after(self, fragment: Fragment) -> Length? {
  claim every size: Int {
    (result is some(length) and length.allows(size))
      == (@allows(size) and could_be_part_of(fragment, size))
  }

  end = fragment.end()
  match self {
    :at_least(least) if not fragment.is_last => Length.at_least(max(least, end))
    :at_least(least) if end >= least => Length.exactly(end)
    :exactly(exact) if end == exact or (end < exact and not fragment.is_last) => self
    else => none
  }
}

pub spec fn Assembly.block_count(self) -> Int {
  claim result >= 0

  @holes.block_count() + @pages.block_count()
}

// Its blocks are in the pool, so it can be freed.
pub spec fn Assembly.is_intact(self, pool: Pool) -> Bool {
  @holes.owner == :holes(@id)
    and @pages.owner == :pages(@id)
    and @holes.is_valid(pool.holding(:holes(@id)))
    and @pages.is_valid(pool.holding(:pages(@id)))
}

// The pool holds all that it has received.
pub spec fn Assembly.is_settled(self, pool: Pool) -> Bool {
  @is_intact(pool) and @has_right_holes() and @stores_outside(pool.holding(:pages(@id)), 0, 0)
}

// The same, but for the bytes of a fragment that it has just admitted.
pub spec fn Assembly.awaits(self, pool: Pool, fragment: Fragment) -> Bool {
  @is_intact(pool)
    and @has_right_holes()
    and @stores_outside(pool.holding(:pages(@id)), fragment.offset, end_of(fragment))
    and end_of(fragment) <= @received.reach
    and every offset in fragment.offset..end_of(fragment) {
      @received.bytes.get(offset) == byte_of(fragment, offset)
    }
}

spec fn Assembly.has_right_holes(self) -> Bool {
  opaque
  (match @length {
    :at_least(least) => @received.reach == least and not @received.has_end
    :exactly(exact) => @received.reach == exact and @received.has_end
  })
    and (every offset: Int {
      if @received.bytes.has(offset) { 0 <= offset < @received.reach }
    })
    and every offset: Int { @holes.is_missing(offset) == @received.lacks(offset) }
}

spec fn Assembly.stores_outside(self, holding: Holding, start: Int, end: Int) -> Bool {
  opaque
  every offset: Int {
    if @received.bytes.has(offset) and not start <= offset < end {
      @pages.byte_at(holding, offset) == @received.bytes.get(offset)
    }
  }
}

// If this is true, its next fragment needs no block for holes.
pub spec fn Assembly.has_slot(self) -> Bool { @holes.has_slot() }

pub spec fn Assembly.cost(self, fragment: Fragment) -> Int {
  @pages.cost(fragment.offset, end_of(fragment))
}

pub spec fn Assembly.is_new(self, pool: Pool, id: DatagramId) -> Bool {
  @id == id
    and @is_settled(pool)
    and identical(@received, Received.nothing())
    and @block_count() == 1
    and @has_slot()
}

pub fn Assembly.new(edit pool: Pool, id: ProofOnly<DatagramId>) -> Assembly {
  proved require pool.used < pool.size()
  claim pool.changed_only(old pool, :holes(id)) and pool.used == old pool.used + 1
  claim result.is_new(pool, id)

  Assembly {
    holes: HoleList.new(edit pool, proof_only(:holes(id))),
    pages: Pages.new(proof_only(:pages(id))),
    length: :at_least(0),
    id,
    received: proof_only(Received.nothing()),
  }
}

// Compares a fragment with what has arrived, and fills the holes that it covers. After a conflict,
// the assembly can only be freed.
pub fn Assembly.admit(edit self, edit pool: Pool, fragment: Fragment) -> Verdict {
  spec was = old self
  spec most_used = old pool.used + if was.has_slot() { 0 } else { 1 }

  proved require @is_settled(pool) and most_used <= pool.size()
  claim never allocates
  claim @id == was.id and @is_intact(pool) and pool.changed_only(old pool, :holes(@id))
  claim old pool.used <= pool.used <= most_used
  claim pool.used - old pool.used == @block_count() - was.block_count()
  claim (result is :conflicting_lengths) == was.received.disputes_length(fragment)
  claim if result is not :conflicting_lengths {
    (result is :conflicting_bytes) == was.received.disputes_bytes(fragment)
  }

  claim if result is :complete | :advanced | :stalled {
    identical(@received, was.received.plus(fragment))
      and @awaits(pool, fragment)
      and (result is :complete) == @received.is_whole()
  }

  claim if result is :advanced | :stalled {
    (result is :advanced) == was.received.gains_from(fragment)
  }

  var has_advanced = fragment.is_last and @length is :at_least(_)
  @length = @length.after(fragment) else return :conflicting_lengths
  end = fragment.end()

  // Nothing is missing past the datagram's end.
  if fragment.is_last { _ = @holes.fill_first(edit pool, end, max_datagram_size) }

  var at = fragment.offset
  while at < end {
    invariant fragment.offset <= at <= end
      and @is_intact(pool)
      and pool.changed_only(old pool, :holes(@id))
    invariant pool.used - old pool.used == @block_count() - was.block_count()
    invariant old pool.used <= pool.used <= most_used
    invariant at == end or (pool.used == old pool.used and @has_slot() == was.has_slot())
    invariant every offset: Int {
      @holes.is_missing(offset)
        == (was.holes.is_missing(offset)
          and not fragment.offset <= offset < at
          and not (fragment.is_last and offset >= end))
    }

    invariant every offset in fragment.offset..at {
      if @received.bytes.has(offset) { @received.bytes.get(offset) == byte_of(fragment, offset) }
    }

    invariant has_advanced
      == ((fragment.is_last and not @received.has_end)
        or any offset in fragment.offset..at { not @received.bytes.has(offset) })

    decreases end - at

    filled = @holes.fill_first(edit pool, at, end) else Hole { start: end, end }
    overlap = fragment.payload[at - fragment.offset..filled.start - fragment.offset]
    if not @pages.has_bytes(pool, at, overlap) { return :conflicting_bytes }
    if filled.start < filled.end { has_advanced = true }
    at = filled.end
  }

  @received = proof_only(@received.plus(fragment))
  proof @holes.is_empty_when_none_missing(pool.holding(:holes(@id)))
  prove every offset: Int { @holes.is_missing(offset) == @received.lacks(offset) }
  if @holes.is_empty() and @length is :exactly(_) { return :complete }
  if has_advanced { :advanced } else { :stalled }
}

// Returns how many blocks `store` would allocate.
pub fn Assembly.blocks_needed(self, pool: Pool, fragment: Fragment) -> Size {
  proved require @is_intact(pool)
  claim never allocates
  claim result == @cost(fragment) and result <= most_blocks_for(fragment.payload.size)

  @pages.blocks_needed(pool, fragment.offset, fragment.end())
}

// Keeps the bytes of an admitted fragment.
pub fn Assembly.store(edit self, edit pool: Pool, fragment: Fragment) {
  spec cost = (old self).cost(fragment)

  proved require @awaits(pool, fragment) and pool.used + cost <= pool.size()
  claim never allocates
  claim @id == old @id and identical(@received, old @received) and @is_settled(pool)
  claim pool.changed_only(old pool, :pages(@id))
  claim pool.used == old pool.used + cost and @block_count() == (old self).block_count() + cost

  @pages.write(edit pool, fragment.offset, fragment.payload)
}

// Returns the datagram, given the fragment that completed it. That one is never stored, so a
// datagram can be finished even when the pool is full.
pub fn Assembly.finish(self, pool: Pool, fragment: Fragment) -> List<u8> {
  proved require @awaits(pool, fragment) and @received.is_whole()
  claim @received.spells(result)

  :exactly(size) = @length else panic("a complete datagram has had its last fragment")
  var datagram = List<u8>()
  datagram.reserve(size)
  @pages.read(pool, 0, fragment.offset, edit datagram)
  datagram.extend(fragment.payload)
  @pages.read(pool, fragment.end(), size, edit datagram)
  datagram
}

pub fn Assembly.missing(self, pool: Pool) -> List<Hole> {
  proved require @is_settled(pool)
  claim @received.has_holes(result)

  @holes.list(pool)
}

pub fn Assembly.free(self, edit pool: Pool) {
  proved require @is_intact(pool)
  claim pool.has_same_records(old pool) and identical(pool.all_links, old pool.all_links)
  claim pool.keeps_all_but(old pool, @id) and pool.used == old pool.used - @block_count()

  @holes.free(edit pool)
  @pages.free(edit pool)
}
