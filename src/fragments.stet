// A fragment, and its form on a link. A packet is a header of four big-endian 32-bit words, and
// then the payload:
//
//   word 0  the sender
//   word 1  the number that the sender gave the datagram
//   word 2  the payload's offset in the datagram, plus 2^31 if this is the last fragment
//   word 3  the payload's size

must not panic

pub const header_size = 16

// The header has 31 bits for an offset.
pub const max_datagram_size = (1 << 31) - 1

const last_flag = 1 << 31

// A position in a datagram, in bytes.
pub type Offset = Int where 0 <= it <= max_datagram_size

// The largest packet that a link carries, with its header.
pub type Mtu = Int where it > header_size

// Names a datagram. Fragments with the same id are taken to be parts of the same datagram.
pub data DatagramId { sender: u32, number: u32 }

// A run of a datagram's bytes. It borrows them from the datagram or packet that it came from.
pub data Fragment { id: DatagramId, offset: Offset, is_last: Bool, payload: [u8] }
  where offset + payload.size <= max_datagram_size

pub type Invalid = truncated | too_long

pub Invalid is Shown {
  fn text(self) -> Text {
    match self {
      :truncated => "the packet is cut short"
      :too_long => "a datagram can't be longer than {max_datagram_size} bytes"
    }
  }
}

// Returns a datagram as a single fragment.
pub fn Fragment.whole(id: DatagramId, datagram: [u8]) -> Fragment fails Invalid {
  claim fails == (datagram.size > max_datagram_size)
  claim if succeeds {
    result.id == id and result.offset == 0 and result.is_last and result.payload == datagram
  }

  if datagram.size > max_datagram_size { fail :too_long }
  Fragment { id, offset: 0, is_last: true, payload: datagram }
}

// The offset just past the fragment's last byte.
pub fn Fragment.end(self) -> Offset { @offset + @payload.size }

pub fn Fragment.packet_size(self) -> Size { header_size + @payload.size }

// Returns the bytes that go before the payload, for a caller that builds packets in its own buffer.
pub fn Fragment.header(self) -> [u8; header_size] {
  var header = [u8(0); header_size]
  header.store_be32(0, @id.sender)
  header.store_be32(4, @id.number)
  header.store_be32(8, u32(if @is_last { @offset + last_flag } else { @offset }))
  header.store_be32(12, u32(@payload.size))
  header
}

pub fn Fragment.encode(self) -> List<u8> {
  claim result.size == @packet_size()

  concat([@header(), @payload])
}

// Reads a packet. Anything after the payload is ignored, since some links pad short packets.
pub fn Fragment.decode(packet: [u8]) -> Fragment fails Invalid {
  if packet.size < header_size { fail :truncated }
  id = DatagramId { sender: packet.load_be32(0), number: packet.load_be32(4) }
  place = Int(packet.load_be32(8))
  offset = place % last_flag
  size = Int(packet.load_be32(12))

  // A last fragment that had lost its tail would pass for the end of a shorter datagram.
  if size > packet.size - header_size { fail :truncated }
  if offset + size > max_datagram_size { fail :too_long }
  payload = packet[header_size..header_size + size]
  Fragment { id, offset, is_last: place >= last_flag, payload }
}

// Returns the fewest fragments that fit a link and have this one's bytes, in order. It copies
// nothing. A later hop can split each of them again.
pub fn Fragment.split(self, mtu: Mtu) -> Pieces {
  claim result.rest == self and result.mtu == mtu

  Pieces { rest: self, mtu }
}

// The pieces of a fragment, for a loop to go through. `rest` is what hasn't been returned yet.
pub type Pieces { pub readonly rest: Fragment?, pub readonly mtu: Mtu }

pub Pieces is Iterator {
  fn next(edit self) -> Fragment? {
    rest = try @rest.take()
    if rest.packet_size() <= @mtu { return rest }
    room = @mtu - header_size
    @rest = Fragment { ..rest, offset: rest.offset + room, payload: rest.payload[room..] }
    Fragment { ..rest, is_last: false, payload: rest.payload[..room] }
  }
}
