// What fits in the pool, and what needs no room there.
import ../receiver { Receiver, delivered, last, middle, pages }

test "a pool's size is rounded down to whole blocks" {
  var receiver = Receiver.in_bytes(1023, share: 64 << 10)
  expect receiver.receive(middle(1, 1, 0, "a")) == :discarded
  expect receiver.reports == [(1, 1, :too_large)]

  receiver = Receiver.in_bytes(1279, share: 64 << 10)
  receiver.start(1, 1)
  expect receiver.reassembler.used() == 1024
  expect receiver.receive(middle(1, 1, 256, "b")) == :discarded
  expect receiver.reports == [(1, 1, :too_large)] and receiver.reassembler.used() == 0
}

test "a pool that's too small for anything says so" {
  var receiver = Receiver.new(each(0..4))
  expect receiver.receive(middle(1, 1, 0, "a")) == :discarded
  expect receiver.reports == [(1, 1, :too_large)] and receiver.reassembler.used() == 0
}

test "a repeat, a final piece and a whole datagram need no room" {
  var receiver = Receiver.new(4)
  receiver.start(1, 1)
  receiver.start(1, 1)
  expect receiver.receive(last(2, 1, 0, pages(9))) == delivered(pages(9))
  expect receiver.receive(last(1, 1, 1, pages(9))) == delivered(pages(9) + ['a'])
  expect receiver.reports.is_empty()
}
