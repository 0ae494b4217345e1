const id = DatagramId { sender: 0x0a00_0001, number: 7 }

test "the format, worked by hand" {
  middle = Fragment { id, offset: 258, is_last: false, payload: "hi" }
  expect middle.encode() == [10, 0, 0, 1, 0, 0, 0, 7, 0, 0, 1, 2, 0, 0, 0, 2, 'h', 'i']
  expect Fragment.whole(id, "").encode() == [10, 0, 0, 1, 0, 0, 0, 7, 0x80, 0, 0, 0, 0, 0, 0, 0]
}

test "a packet that's cut short anywhere is refused" {
  packet = Fragment.whole(id, "hello").encode()
  for size in 0..packet.size { expect Fragment.decode(packet[..size]) fails :truncated }
}

test "a link's padding is ignored" {
  fragment = Fragment.whole(id, "hello")
  packet = fragment.encode() + [0, 0, 0]
  expect Fragment.decode(packet) == fragment
}

test "a fragment may reach the largest size, but not pass it" {
  fragment = Fragment {
    id,
    offset: max_datagram_size - 1,
    is_last: each(false, true),
    payload: "z",
  }

  var packet = fragment.encode()
  expect Fragment.decode(packet) == fragment
  packet[11] += 1
  expect Fragment.decode(packet) fails :too_long
}

// Returns the words of the failure to decode a packet.
fn complaint(packet: [u8]) -> Text? {
  _ = Fragment.decode(packet) catch invalid { return "{invalid}" }
  none
}

test "a packet that's both cut short and too long is refused as cut short" {
  var packet = List<u8>()
  for word in [u32(1), 1, 2_147_483_646, 2] { packet.put_be32(word) }
  packet.push('a')
  expect complaint(packet) == "the packet is cut short"
  packet.push('b')
  expect complaint(packet) == "a datagram can't be longer than 2147483647 bytes"
}

test "a datagram is split, and a later hop splits a piece again" {
  pieces = Fragment.whole(id, "abcdefgh").split(header_size + 5).list()
  expect pieces == [
    Fragment { id, offset: 0, is_last: false, payload: "abcde" },
    Fragment { id, offset: 5, is_last: true, payload: "fgh" },
  ]

  expect pieces[1].split(header_size + 2).list() == [
    Fragment { id, offset: 5, is_last: false, payload: "fg" },
    Fragment { id, offset: 7, is_last: true, payload: "h" },
  ]

  expect pieces[0].split(header_size + 2).all(piece => not piece.is_last)
}

test "a fragment that fits is passed on as it is, even an empty one" {
  fragment = Fragment.whole(id, each("", "ab", "abc"))
  expect fragment.split(each(header_size + 3, Int.max_value())).list() == [fragment]
}

test "no more pieces are made than the link needs" (datagram: List<u8>, extra_room: u8) {
  room = 1 + Int(extra_room)
  count = Fragment.whole(id, datagram).split(header_size + room).count()
  expect count == max(1, datagram.size.ceil_div(room))
}
