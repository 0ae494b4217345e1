// A sender that's over its share loses its datagrams before anyone within theirs does.
import reassembly { Reason }
import ../receiver { Receiver, block_size, middle, pages }

test "a flood only costs the sender that's over its share, though another's datagram is older" {
  var receiver = Receiver.new(20, share: 4)
  receiver.start(1, 0)
  for number in 0..5 { receiver.start(2, u32(number)) }
  expect receiver.reports.is_empty() and receiver.reassembler.used_by(2) == 16 * block_size

  for number in 5..105 { receiver.start(2, u32(number)) }
  expect receiver.reports == List.filled_by(100, number => (u32(2), u32(number), Reason.over_share))
  expect receiver.can_finish(1, 0) and receiver.reassembler.used_by(1) == 0
}

test "a sender stops paying first once it's back within its share" {
  var receiver = Receiver.new(12, share: 4)
  receiver.start(1, 1)
  receiver.start(2, 1)
  receiver.start(2, 2)
  receiver.start(3, 1)
  receiver.start(4, 1)
  expect receiver.reports == [(2, 1, :over_share), (1, 1, :pool_full)]
}

test "a sender that goes over its share again pays after one that stayed over" {
  var receiver = Receiver.new(18, share: 4)
  for sender in [u32(1), 2] {
    for number in [u32(1), 2] { receiver.start(sender, number) }
  }

  expect receiver.can_finish(1, 2)
  receiver.start(1, 3)
  receiver.start(3, 1)
  expect receiver.reports.is_empty()
  receiver.start(4, 1)
  expect receiver.reports == [(2, 1, :over_share), (1, 1, :over_share)]
  expect receiver.reassembler.used() == 4096
}

test "the fragment that takes a sender over its share can't push out one that's within" {
  var receiver = Receiver.new(10, share: 5)
  receiver.start(1, 1)
  expect receiver.receive(middle(2, 1, 0, pages(4))) == :discarded
  expect receiver.reports == [(2, 1, :over_share)]
  expect receiver.can_finish(1, 1)
}

test "holes count toward a share, as bytes do" {
  var receiver = Receiver.new(12, share: 4)
  receiver.start(1, 1)
  for offset in 0..140 by 2 { _ = receiver.receive(middle(2, 1, offset, "a")) }
  expect receiver.reports == [(2, 1, :over_share)]
}

test "a pool that's full of other senders' scraps still has room for a newcomer's share" {
  var receiver = Receiver.new(100, share: 30)
  for sender in 100..200 { receiver.start(u32(sender), 1) }
  expect receiver.receive(middle(1, 1, 0, pages(26))) == :incomplete
  expect receiver.reassembler.used_by(1) == 30 * block_size
}

test "a share is rounded down to whole blocks" {
  (share, reason) = each((1023, Reason.over_share), (1024, Reason.pool_full))
  var receiver = Receiver.in_bytes(2048, share)
  for sender in 1..=3 { receiver.start(u32(sender), 1) }
  expect receiver.reports == [(1, 1, reason)]
}
