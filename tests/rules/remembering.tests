// While an id is remembered, its fragments are turned away.
import reassembly { Reassembler }
import ../receiver { Receiver, delivered, last, middle }

fn after_a_late_disagreement() -> Receiver {
  var receiver = Receiver.new(4096, remember: 8)
  receiver.start(1, 1)
  receiver.sweep()
  expect receiver.receive(middle(1, 1, 0, "X")) == :discarded
  expect receiver.reports == [(1, 1, :conflicting_bytes)]
  receiver
}

test "by default nothing is remembered" {
  var receiver = Reassembler.new(1 << 20, 1 << 20, [7; 16])
  whole = last(1, 1, 0, "a")
  for _ in 0..2 {
    expect receiver.receive(whole, _ => {}) == delivered("a")
  }

  receiver.forget(whole.id)
  expect receiver.fate(whole.id) is none
}

test "a delivered datagram's fragments are duplicates until its second sweep" {
  var receiver = Receiver.new(4096, remember: 8)
  expect receiver.receive(middle(1, 1, 0, "ab")) == :incomplete
  expect receiver.receive(last(1, 1, 2, "cd")) == delivered("abcd")
  expect receiver.receive(middle(1, 1, 0, "XY")) == :duplicate
  expect receiver.reassembler.used() == 0 and receiver.fate(1, 1) == :delivered
  receiver.sweep()
  expect receiver.receive(last(1, 1, 0, "abcd")) == :duplicate
  receiver.sweep()
  expect receiver.receive(last(1, 1, 0, "abcd")) == delivered("abcd")
  expect receiver.reports.is_empty()
}

test "a forged whole datagram silences the real one until the caller forgets its id" {
  var receiver = Receiver.new(16_384, share: 256, remember: 8)
  expect receiver.receive(last(1, 1, 0, "")) == delivered("")
  expect receiver.receive(middle(1, 1, 0, "a")) == :duplicate
  expect receiver.receive(last(1, 1, 1, "b")) == :duplicate
  expect receiver.fate(1, 1) == :delivered
  receiver.forget(1, 1)
  receiver.start(1, 1)
  expect receiver.can_finish(1, 1) and receiver.reports.is_empty()
}

test "a forged whole datagram silences nothing if its id isn't remembered, or is forgotten at once" {
  remember = each(0, 8)
  var receiver = Receiver.new(16_384, share: 256, remember: remember)
  expect receiver.receive(last(1, 1, 0, "")) == delivered("")
  if remember > 0 { receiver.forget(1, 1) }
  receiver.start(1, 1)
  expect receiver.can_finish(1, 1) and receiver.reports.is_empty()
}

test "an abandoned datagram doesn't start again until the caller forgets it" {
  var receiver = Receiver.new(7, remember: 8)
  for number in 1..=3 { receiver.start(1, u32(number)) }
  expect receiver.reports == [(1, 1, :pool_full)]
  expect receiver.receive(last(1, 1, 1, "b")) == :discarded
  expect receiver.fate(1, 1) == :abandoned(:pool_full)
  receiver.forget(1, 1)
  expect receiver.receive(last(1, 1, 0, "ab")) == delivered("ab")
  expect receiver.can_finish(1, 2) and receiver.can_finish(1, 3)
  expect receiver.reports == [(1, 1, :pool_full)]
}

test "a disagreement is remembered after its tombstone has gone, but not afresh" {
  var receiver = after_a_late_disagreement()
  receiver.sweep()
  expect receiver.reassembler.used() == 0 and receiver.receive(last(1, 1, 0, "Xb")) == :discarded
  receiver.sweep()
  expect receiver.receive(last(1, 1, 0, "Xb")) == delivered("Xb")
  expect receiver.reports == [(1, 1, :conflicting_bytes)]
}

test "a tombstone still refuses fragments once its id is forgotten, which it then stays" {
  var receiver = after_a_late_disagreement()
  receiver.forget(1, 1)
  expect receiver.receive(last(1, 1, 0, "Xb")) == :discarded
  expect receiver.reassembler.used() == 512 and receiver.fate(1, 1) is none
  receiver.sweep()
  expect receiver.reassembler.used() == 0 and receiver.fate(1, 1) is none
}
