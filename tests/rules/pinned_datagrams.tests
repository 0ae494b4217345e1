// The pinned datagram is passed over for room, unless the rule on shares takes it.
import reassembly { Reason }
import ../receiver { Receiver, ample_share, middle, pages }

// Returns a receiver in which 1/1 has started, and is pinned.
fn with_a_pin(blocks: Int, share: Int = ample_share) -> Receiver {
  var receiver = Receiver.new(blocks, share)
  receiver.start(1, 1)
  expect receiver.pin(1, 1)
  receiver
}

test "the pinned datagram is passed over for room until it's delivered" {
  var receiver = Receiver.new(7)
  for number in [u32(1), 2] { receiver.start(1, number) }
  expect receiver.pin(1, 1)
  receiver.start(1, 3)
  expect receiver.reports == [(1, 2, :pool_full)]
  receiver.start(1, 4)
  expect receiver.reports == [(1, 2, :pool_full), (1, 3, :pool_full)]
  expect receiver.can_finish(1, 1)
  expect receiver.pinned() is none and receiver.reassembler.used() == 1024
}

test "the most stalled datagram is passed over while it's pinned, and keeps its turn" {
  var receiver = Receiver.new(10, stalled_first: true)
  for number in 1..=3 { receiver.start(1, u32(number)) }
  expect receiver.receive(middle(1, 1, 1, "b")) == :incomplete
  expect receiver.pin(1, 2)
  receiver.start(1, 4)
  expect receiver.reports == [(1, 3, :pool_full)]
  receiver.reassembler.unpin()
  receiver.start(1, 5)
  expect receiver.reports == [(1, 3, :pool_full), (1, 2, :pool_full)]
}

test "both the pinned datagram and the one that needs the room are passed over" {
  (pinned, growing) = each((u32(1), u32(2)), (u32(2), u32(1)))
  var receiver = Receiver.new(12, remember: 8)
  for sender in 1..=3 { receiver.start(u32(sender), 1) }
  expect receiver.pin(pinned, 1)
  expect receiver.receive(middle(growing, 1, 256, "b")) == :incomplete
  expect receiver.reports == [(3, 1, :pool_full)] and receiver.reassembler.used() == 2560
  expect not receiver.pin(3, 1) and receiver.pinned() == (pinned, 1)
}

test "a datagram that can't fit beside the pinned one goes alone" {
  // The newcomer takes six blocks, and another sender's takes one more for its account.
  (sender, enough) = each((u32(1), 10), (u32(2), 11))
  fits = each(false, true)
  var receiver = with_a_pin(if fits { enough } else { enough - 1 })
  receiver.start(3, 1)
  expect receiver.receive(middle(sender, 2, 0, pages(3)))
    == if fits { :incomplete } else { :discarded }
  expect receiver.reports == [if fits { (3, 1, :pool_full) } else { (sender, 2, :pool_full) }]
  expect receiver.can_finish(1, 1)
}

test "a sender that's over its share keeps its others if its fragment can't fit beside the pin" {
  var receiver = with_a_pin(10, share: 7)
  receiver.start(2, 1)
  expect receiver.receive(middle(2, 2, 0, pages(3))) == :discarded
  expect receiver.reports == [(2, 2, :over_share)]
}

test "a sender that's over its share pays with the datagrams that aren't pinned" {
  var receiver = with_a_pin(11, share: 7)
  receiver.start(2, 1)
  for number in [u32(2), 3] { receiver.start(1, number) }
  expect receiver.reports == [(1, 2, :over_share)]

  // Only the loss of both 1/1 and 1/3 would make room for this.
  expect receiver.receive(middle(1, 4, 0, pages(3))) == :discarded
  expect receiver.reports == [(1, 2, :over_share), (1, 4, :over_share)]
}

test "a pinned datagram that's more than a share goes after others over theirs, and before the rest" {
  var receiver = with_a_pin(13, share: 4)
  expect receiver.receive(middle(1, 1, 256, "b")) == :incomplete
  for number in [u32(1), 2, 3] { receiver.start(2, number) }
  expect receiver.reports == [(2, 1, :over_share)]
  receiver.start(3, 1)
  expect receiver.reports == [(2, 1, :over_share), (2, 2, :over_share), (1, 1, :over_share)]
  expect receiver.pinned() is none
}

test "a pinned datagram outgrows its share only at the cost of senders that are over theirs" {
  var receiver = with_a_pin(14, share: 4)
  receiver.start(1, 2)
  for number in [u32(1), 2] { receiver.start(2, number) }
  size = each(3, 6, 7, 11)
  outcome = receiver.receive(middle(1, 1, 0, pages(size)))
  expected: List<(u32, u32, Reason)> = match size {
    3 => [(1, 2, :over_share)]
    6 => [(2, 1, :over_share), (1, 2, :over_share)]
    7 => [(2, 1, :over_share), (1, 1, :over_share)]
    else => [(1, 1, :too_large)]
  }

  expect receiver.reports == expected
  expect (outcome is :discarded) == (size > 6) and (receiver.pinned() is none) == (size > 6)
}
