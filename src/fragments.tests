const id = DatagramId { sender: 0x0a00_0001, number: 7 }

test "the format, worked by hand" {
  middle = Fragment { id, offset: 258, is_last: false, payload: "hi" }
  expect middle.encode() == [10, 0, 0, 1, 0, 0, 0, 7, 0, 0, 1, 2, 0, 0, 0, 2, 'h', 'i']
  expect Fragment.whole(id, "").encode() == [10, 0, 0, 1, 0, 0, 0, 7, 0x80, 0, 0, 0, 0, 0, 0, 0]
}

test "a packet that's cut short anywhere is refused" {
  packet = Fragment.whole(id, "hello").encode()
  for size in 0..packet.size { expect Fragment.decode(packet[..size]) fails :truncated }
}

test "a link's padding is ignored" {
  fragment = Fragment.whole(id, "hello")
  packet = fragment.encode() + [0, 0, 0]
  expect Fragment.decode(packet) == fragment
}

test "a fragment may reach the largest size, but not pass it" {
  fragment = Fragment {
    id,
    offset: max_datagram_size - 1,
    is_last: each(false, true),
    payload: "z",
  }

  var packet = fragment.encode()
  expect Fragment.decode(packet) == fragment
  packet[11] += 1
  expect Fragment.decode(packet) fails :too_long
}
