// What the claims mean by a datagram's bytes, a disagreement and a whole datagram. It's only for
// proofs, and says nothing of how a datagram is stored.
import ./fragments { Fragment, max_datagram_size }
import ./holes { Hole }

// All that some fragments have said of their datagram: its bytes by offset, how far they reach, and
// whether one was marked as last.
pub spec data Received { bytes: SpecMap<Int, u8>, reach: Int, has_end: Bool }

pub spec fn Received.nothing() -> Received {
  Received { bytes: SpecMap(), reach: 0, has_end: false }
}

pub spec fn byte_of(fragment: Fragment, offset: Int) -> u8? {
  fragment.payload.get(offset - fragment.offset)
}

pub spec fn end_of(fragment: Fragment) -> Int { fragment.offset + fragment.payload.size }

pub spec fn Received.plus(self, fragment: Fragment) -> Received {
  opaque

  claim every offset: Int {
    result.bytes.get(offset)
      == if fragment.offset <= offset < end_of(fragment) {
        byte_of(fragment, offset)
      } else {
        @bytes.get(offset)
      }
  }

  claim result.reach == max(@reach, end_of(fragment))
    and result.has_end == (@has_end or fragment.is_last)

  Received {
    bytes: with_bytes(@bytes, fragment, fragment.payload.size),
    reach: max(@reach, end_of(fragment)),
    has_end: @has_end or fragment.is_last,
  }
}

// The fragment goes past the datagram's end, or would end it before a place that another reached.
pub spec fn Received.disputes_length(self, fragment: Fragment) -> Bool {
  (@has_end and end_of(fragment) > @reach) or (fragment.is_last and end_of(fragment) < @reach)
}

pub spec fn Received.disputes_bytes(self, fragment: Fragment) -> Bool {
  any offset in fragment.offset..end_of(fragment) {
    @bytes.has(offset) and @bytes.get(offset) != byte_of(fragment, offset)
  }
}

// The fragment brings a missing byte, or the first end mark.
pub spec fn Received.gains_from(self, fragment: Fragment) -> Bool {
  (fragment.is_last and not @has_end)
    or any offset in fragment.offset..end_of(fragment) { not @bytes.has(offset) }
}

pub spec fn Received.is_whole(self) -> Bool {
  @has_end and every offset in 0..@reach { @bytes.has(offset) }
}

// Its end has come, and so has every byte of this datagram.
pub spec fn Received.spells(self, datagram: [u8]) -> Bool {
  @has_end
    and datagram.size == @reach
    and every offset in 0..@reach { @bytes.get(offset) == datagram[offset] }
}

// Until its end is known, a datagram could have the largest size.
pub spec fn Received.lacks(self, offset: Int) -> Bool {
  0 <= offset < (if @has_end { @reach } else { max_datagram_size }) and not @bytes.has(offset)
}

// These are the runs of bytes that it lacks, in order.
pub spec fn Received.has_holes(self, holes: [Hole]) -> Bool {
  (every i in 0..holes.size {
    from = if i == 0 { 0 } else { holes[i - 1].end }
    from <= holes[i].start < holes[i].end
      and not @lacks(holes[i].end)
      and every offset in from..holes[i].end { @lacks(offset) == (offset >= holes[i].start) }
  }) and every offset in (holes.last()?.end else 0)..max_datagram_size { not @lacks(offset) }
}

spec fn with_bytes(bytes: SpecMap<Int, u8>, fragment: Fragment, count: Int) -> SpecMap<Int, u8> {
  require 0 <= count <= fragment.payload.size
  decreases count
  claim every offset: Int {
    result.get(offset)
      == if 0 <= offset - fragment.offset < count {
        byte_of(fragment, offset)
      } else {
        bytes.get(offset)
      }
  }

  if count == 0 { return bytes }
  with_bytes(bytes, fragment, count - 1)
    .with_entry(fragment.offset + count - 1, fragment.payload[count - 1])
}
