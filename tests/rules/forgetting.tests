// An id is forgotten by the caller, by a sweep, or to make way for a later one.
import ../receiver { Receiver, delivered, last }

test "forgetting frees a slot, and does nothing to an id that isn't remembered" {
  var receiver = Receiver.new(100, remember: 2)
  receiver.start(2, 1)
  for number in [u32(1), 2] { _ = receiver.receive(last(1, number, 0, "a")) }
  receiver.forget(1, 2)
  receiver.forget(2, 1)
  expect receiver.can_finish(2, 1) and receiver.fate(1, 1) == :delivered
}

test "the id that finished first is forgotten first, however lately it was repeated" {
  var receiver = Receiver.new(4096, remember: 2)
  outcomes = [u32(1), 2, 1, 3, 2, 1].map(number => receiver.receive(last(1, number, 0, "a")))
  fresh = delivered("a")
  expect outcomes == [fresh, fresh, :duplicate, fresh, :duplicate, fresh]
}

test "a datagram that timed out is remembered until the next sweep" {
  var receiver = Receiver.new(4096, remember: 8)
  receiver.start(1, 1)
  for _ in 0..2 { receiver.sweep() }
  expect receiver.receive(last(1, 1, 1, "b")) == :discarded
  receiver.sweep()
  expect receiver.receive(last(1, 1, 1, "b")) == :incomplete
  expect receiver.reports == [(1, 1, :timed_out)]
}

test "a sweep that times out more than can be remembered keeps the last that it reported" {
  var receiver = Receiver.new(100, remember: 2)
  for number in 1..=3 { receiver.start(1, u32(number)) }
  for _ in 0..2 { receiver.sweep() }
  expect [u32(1), 2, 3].filter(number => receiver.fate(1, number) is not none) == [2, 3]
}
