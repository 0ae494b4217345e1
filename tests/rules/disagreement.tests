// Fragments that disagree discard their datagram, and leave a tombstone.
import reassembly { DatagramId, Hole }
import ../receiver { Receiver, block_size, last, middle, pages }

test "one wrong byte in an overlap discards the datagram, even from a fragment that's all of it" {
  var receiver = Receiver.new(100), bytes = pages(3)
  expect receiver.receive(middle(1, 1, 0, bytes)) == :incomplete
  bytes[each(0, 255, 256, 767)] = 'X'
  expect receiver.receive(last(1, 1, 0, bytes)) == :discarded
  expect receiver.reports == [(1, 1, :conflicting_bytes)]
}

test "a fragment that disagrees on both a byte and the end is reported once, for the end" {
  var receiver = Receiver.new(4096, share: 256), lines = List<Text>()
  expect receiver.receive(middle(1, 1, 0, "abc")) == :incomplete
  _ = receiver.reassembler.receive(last(1, 1, 0, "X"), report => lines.push("{report}"))
  expect lines == ["abandoned datagram 1 from sender 1: fragments disagree about where it ends"]
}

test "an empty fragment starts a datagram, and disagrees with an end before its offset" {
  var receiver = Receiver.new(4096, share: 256)
  id = DatagramId { sender: 1, number: 1 }
  expect receiver.receive(middle(1, 1, 500, "")) == :incomplete
  expect receiver.reassembler.used() == 768
  expect receiver.reassembler.holes(id) == [Hole { start: 0, end: 2_147_483_647 }].list()
  expect receiver.pin(1, 1)

  expect receiver.receive(last(1, 1, 0, "ab")) == :discarded
  expect receiver.reports == [(1, 1, :conflicting_lengths)]
  expect receiver.pinned() is none and receiver.reassembler.holes(id) is none
  expect receiver.reassembler.used() == 512
}

test "a forged fragment that's sent twice doesn't get into the datagram" {
  var receiver = Receiver.new(100)
  receiver.start(1, 1)
  for _ in 0..2 { expect receiver.receive(middle(1, 1, 0, "X")) == :discarded }
  expect receiver.receive(last(1, 1, 1, "b")) == :discarded
  expect receiver.reports == [(1, 1, :conflicting_bytes)]
  expect receiver.reassembler.used() == 2 * block_size
}

test "a tombstone gives way when room runs out, with no second report" {
  var receiver = Receiver.new(4)
  receiver.start(1, 1)
  expect receiver.receive(last(1, 1, 0, "")) == :discarded
  receiver.start(2, 1)
  expect receiver.reports == [(1, 1, :conflicting_lengths)]
  expect receiver.reassembler.used_by(1) == 0
}

test "a discarded datagram's number can be used again after two sweeps" {
  var receiver = Receiver.new(100)
  receiver.start(1, 1)
  expect receiver.receive(middle(1, 1, 0, "X")) == :discarded
  for _ in 0..2 { receiver.sweep() }
  receiver.start(1, 1)
  expect receiver.can_finish(1, 1) and receiver.reports == [(1, 1, :conflicting_bytes)]
}
