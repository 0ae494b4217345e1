// When a pin begins and ends.
import ../receiver { Receiver, delivered, last, middle }

test "only a datagram that's being rebuilt can be pinned, and a failure leaves the earlier pin" {
  var receiver = Receiver.new(100, remember: each(0, 8))
  receiver.reassembler.unpin()
  for number in 1..=3 { receiver.start(1, u32(number)) }
  expect receiver.pinned() is none
  expect receiver.pin(1, 1)
  expect receiver.can_finish(1, 2)
  expect receiver.receive(middle(1, 3, 0, "X")) == :discarded
  for number in 2..=4 { expect not receiver.pin(1, u32(number)) }
  expect receiver.pinned() == (1, 1)
}

test "a pin ends with a delivery, and a later datagram with that id isn't pinned" {
  var receiver = Receiver.new(7)
  receiver.start(1, 1)
  expect receiver.pin(1, 1) and receiver.can_finish(1, 1)
  receiver.start(1, 1)
  expect receiver.pinned() is none
}

test "a pinned datagram that's delivered is remembered, and can't be pinned again" {
  var receiver = Receiver.new(4096, share: 256, remember: 8, stalled_first: true)
  receiver.start(1, 1)
  expect receiver.pin(1, 1)
  expect receiver.receive(last(1, 1, 0, "abc")) == delivered("abc")
  expect receiver.pinned() is none and not receiver.pin(1, 1)
  expect receiver.fate(1, 1) == :delivered
  expect receiver.receive(middle(1, 1, 0, "a")) == :duplicate
  expect receiver.reassembler.used() == 0
}

test "a pinned datagram still times out, which ends the pin" {
  var receiver = Receiver.new(7)
  receiver.start(1, 1)
  receiver.sweep()
  expect receiver.pin(1, 1)
  receiver.sweep()
  expect receiver.reports == [(1, 1, :timed_out)] and receiver.pinned() is none
  for number in 1..=3 {
    receiver.start(1, u32(number))
    expect receiver.pinned() is none
  }

  expect receiver.reports == [(1, 1, :timed_out), (1, 1, :pool_full)]
}

test "a pinned datagram is still discarded for a disagreement, and its tombstone gives way" {
  var receiver = Receiver.new(7)
  receiver.start(1, 1)
  expect receiver.pin(1, 1)
  expect receiver.receive(middle(1, 1, 0, "X")) == :discarded
  expect receiver.pinned() is none and not receiver.pin(1, 1)
  for number in [u32(2), 3] { receiver.start(1, number) }
  expect receiver.reports == [(1, 1, :conflicting_bytes)] and receiver.reassembler.used() == 1792
}

test "one unpinning undoes two pinnings, and the datagram is the oldest again" {
  var receiver = Receiver.new(7)
  for number in [u32(1), 2] { receiver.start(1, number) }
  for _ in 0..2 { expect receiver.pin(1, 1) }
  receiver.start(1, 3)
  expect receiver.reports == [(1, 2, :pool_full)]
  receiver.reassembler.unpin()
  expect receiver.pinned() is none
  receiver.start(1, 4)
  expect receiver.reports == [(1, 2, :pool_full), (1, 1, :pool_full)]
}

test "pinning another datagram moves the pin, and takes no room" {
  var receiver = Receiver.new(7)
  for number in [u32(1), 2] { receiver.start(1, number) }
  expect receiver.pin(1, 1)
  expect not receiver.pin(1, 9) and receiver.pinned() == (1, 1)
  expect receiver.pin(1, 2) and receiver.pinned() == (1, 2)
  expect receiver.reassembler.used() == 1792
  receiver.start(1, 3)
  expect receiver.reports == [(1, 1, :pool_full)]
}
