// A fragment that's refused for room costs no other datagram of its sender, or of one within its
// share.
import ../receiver { Receiver, middle, pages }

test "nothing is abandoned for a fragment that could never fit" {
  var receiver = Receiver.new(10)
  receiver.start(1, 1)
  expect receiver.receive(middle(2, 1, 0, pages(8))) == :discarded
  expect receiver.reports == [(2, 1, :too_large)]
  expect receiver.can_finish(1, 1)
}

test "a sender keeps its other datagrams if losing them all wouldn't make room for its fragment" {
  var receiver = Receiver.new(14, share: 7)
  for sender in [u32(1), 2] {
    for number in [u32(1), 2] { receiver.start(sender, number) }
  }

  expect receiver.receive(middle(1, 3, 0, pages(4))) == :discarded
  expect receiver.reports == [(1, 3, :over_share)]
  expect receiver.can_finish(1, 1) and receiver.can_finish(1, 2)
}

test "a sender gives up its other datagrams if that makes just enough room for its fragment" {
  // The new datagram exactly fills what the other sender leaves, and is more than a share.
  var receiver = Receiver.new(11, share: 6)
  receiver.start(2, 1)
  for number in [u32(1), 2] { receiver.start(1, number) }
  expect receiver.receive(middle(1, 3, 0, pages(3))) == :incomplete
  expect receiver.reports == [(1, 1, :over_share), (1, 2, :over_share)]
}

test "a sender that's already over its share pays first, even for a fragment that's then refused" {
  var receiver = Receiver.new(11, share: 4)
  receiver.start(1, 1)
  for number in [u32(1), 2] { receiver.start(2, number) }
  expect receiver.receive(middle(1, 2, 0, pages(4))) == :discarded
  expect receiver.reports == [(2, 1, :over_share), (1, 2, :over_share)]
}
