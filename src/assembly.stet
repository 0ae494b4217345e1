// Rebuilds one datagram. A fragment goes in by two steps, so that the caller can make room between
// them: `admit` checks it and fills its holes, and then `store` or `finish` takes its bytes.
import ./fragments { DatagramId, Fragment, Offset, max_datagram_size }
import ./holes { Hole, HoleList }
import ./pages { Pages }
import ./pool { Pool }

pub type Assembly { holes: HoleList, pages: Pages, length: Length }

pub type Verdict = incomplete | complete | conflicting_bytes | conflicting_lengths

// What some fragments say of their datagram's length.
type Length = at_least(Offset) | exactly(Offset)

spec fn Length.allows(self, size: Int) -> Bool {
  match self {
    :at_least(least) => size >= least
    :exactly(exact) => size == exact
  }
}

spec fn could_be_part_of(fragment: Fragment, size: Int) -> Bool {
  end = fragment.offset + fragment.payload.size
  if fragment.is_last { end == size } else { end <= size }
}

// Returns what's known after one more fragment, or none if it contradicts the others.
fn Length.after(self, fragment: Fragment) -> Length? {
  claim every size: Int {
    (result is some(length) and length.allows(size))
      == (@allows(size) and could_be_part_of(fragment, size))
  }

  end = fragment.end()
  match self {
    :at_least(least) if not fragment.is_last => Length.at_least(max(least, end))
    :at_least(least) if end >= least => Length.exactly(end)
    :exactly(exact) if end == exact or (end < exact and not fragment.is_last) => self
    else => none
  }
}

// Allocates one block.
pub fn Assembly.new(edit pool: Pool, id: ProofOnly<DatagramId>) -> Assembly {
  Assembly {
    holes: HoleList.new(edit pool, proof_only(:holes(id))),
    pages: Pages.new(proof_only(:pages(id))),
    length: :at_least(0),
  }
}

// Compares a fragment with what has arrived, and fills the holes that it covers. It allocates at
// most one block, and none for a first fragment. After a conflict, the assembly can only be freed.
pub fn Assembly.admit(edit self, edit pool: Pool, fragment: Fragment) -> Verdict {
  claim never allocates

  @length = @length.after(fragment) else return :conflicting_lengths
  end = fragment.end()

  // Nothing is missing past the datagram's end.
  if fragment.is_last { _ = @holes.fill_first(edit pool, end, max_datagram_size) }

  var at = fragment.offset
  while at < end {
    filled = @holes.fill_first(edit pool, at, end) else Hole { start: end, end }
    overlap = fragment.payload[at - fragment.offset..filled.start - fragment.offset]
    if not @pages.has_bytes(pool, at, overlap) { return :conflicting_bytes }
    at = filled.end
  }

  if @holes.is_empty() and @length is :exactly(_) { :complete } else { :incomplete }
}

// Returns how many blocks `store` would allocate.
pub fn Assembly.blocks_needed(self, pool: Pool, fragment: Fragment) -> Size {
  claim never allocates

  @pages.blocks_needed(pool, fragment.offset, fragment.end())
}

// Keeps the bytes of an admitted fragment.
pub fn Assembly.store(edit self, edit pool: Pool, fragment: Fragment) {
  claim never allocates

  @pages.write(edit pool, fragment.offset, fragment.payload)
}

// Returns the datagram, given the fragment that completed it. That one is never stored, so a
// datagram can be finished even when the pool is full.
pub fn Assembly.finish(self, pool: Pool, fragment: Fragment) -> List<u8> {
  require @holes.is_empty()

  :exactly(size) = @length else panic("a complete datagram has had its last fragment")
  var datagram = List<u8>()
  datagram.reserve(size)
  @pages.read(pool, 0, fragment.offset, edit datagram)
  datagram.extend(fragment.payload)
  @pages.read(pool, fragment.end(), size, edit datagram)
  datagram
}

pub fn Assembly.missing(self, pool: Pool) -> List<Hole> { @holes.list(pool) }

pub fn Assembly.free(self, edit pool: Pool) {
  @holes.free(edit pool)
  @pages.free(edit pool)
}
