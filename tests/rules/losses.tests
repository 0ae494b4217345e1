// Which datagram goes for room or for its age, when nobody is over their share.
import ../receiver { Receiver, middle, pages }

test "when room runs out the oldest datagram goes, unless it's the one that needs the room" {
  var receiver = Receiver.new(11)
  for number in 1..=4 { receiver.start(1, u32(number)) }
  expect receiver.reports == [(1, 1, :pool_full)]
  expect receiver.receive(middle(1, 2, 0, pages(3))) == :incomplete
  expect receiver.reports == [(1, 1, :pool_full), (1, 3, :pool_full)]
  expect receiver.can_finish(1, 4)
}

test "a datagram that goes while an older one stays isn't reported as the oldest" {
  var receiver = Receiver.new(8), lines = List<Text>()
  receiver.start(1, 1)
  receiver.start(2, 5)
  _ = receiver.reassembler.receive(middle(1, 1, 256, "a"), report => lines.push("{report}"))
  expect lines == ["abandoned datagram 5 from sender 2: room ran out with nobody over their share"]
}

test "a datagram times out at its second sweep, even if fragments keep coming" {
  var receiver = Receiver.new(100)
  receiver.start(1, 1)
  receiver.sweep()
  expect receiver.reports.is_empty()
  expect receiver.receive(middle(1, 1, 5, "f")) == :incomplete
  receiver.start(1, 2)
  receiver.sweep()
  expect receiver.reports == [(1, 1, :timed_out)]
  expect receiver.can_finish(1, 2) and receiver.reassembler.used() == 0
}

test "a sweep goes by age and reports the oldest first, whichever made progress last" {
  var receiver = Receiver.new(100, stalled_first: true)
  for number in [u32(1), 2] { receiver.start(1, number) }
  receiver.sweep()
  receiver.start(1, 3)
  expect receiver.receive(middle(1, 1, 1, "b")) == :incomplete
  receiver.sweep()
  expect receiver.reports == [(1, 1, :timed_out), (1, 2, :timed_out)]
}
