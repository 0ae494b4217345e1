import ./tests/receiver { Receiver, ample_share, delivered, last, middle, pages }

test "nothing is abandoned for a fragment that could never fit" {
  var receiver = Receiver.new(10)
  receiver.start(1, 1)
  expect receiver.receive(middle(2, 1, 0, pages(8))) == :discarded
  expect receiver.reports == [(2, 1, :too_large)]
  expect receiver.can_finish(1, 1)
}

test "a share is rounded down to whole blocks" {
  (share, reason) = each((1023, Reason.over_share), (1024, Reason.pool_full))
  var receiver = Receiver.in_bytes(2048, share)
  for sender in 1..=3 { receiver.start(u32(sender), 1) }
  expect receiver.reports == [(1, 1, reason)]
}

test "a sender that goes over its share again pays after one that stayed over" {
  var receiver = Receiver.new(18, share: 4)
  for sender in [u32(1), 2] {
    for number in [u32(1), 2] { receiver.start(sender, number) }
  }

  expect receiver.can_finish(1, 2)
  receiver.start(1, 3)
  receiver.start(3, 1)
  expect receiver.reports.is_empty()
  receiver.start(4, 1)
  expect receiver.reports == [(2, 1, :over_share), (1, 1, :over_share)]
  expect receiver.reassembler.used() == 4096
}

test "a flood only costs the sender that's over its share, though another's datagram is older" {
  var receiver = Receiver.new(20, share: 4)
  receiver.start(1, 0)
  for number in 0..5 { receiver.start(2, u32(number)) }
  expect receiver.reports.is_empty() and receiver.reassembler.used_by(2) == 16 * block_size

  for number in 5..105 { receiver.start(2, u32(number)) }
  expect receiver.reports == List.filled_by(100, number => (u32(2), u32(number), Reason.over_share))
  expect receiver.can_finish(1, 0) and receiver.reassembler.used_by(1) == 0
}

test "a sender stops paying first once it's back within its share" {
  var receiver = Receiver.new(12, share: 4)
  receiver.start(1, 1)
  receiver.start(2, 1)
  receiver.start(2, 2)
  receiver.start(3, 1)
  receiver.start(4, 1)
  expect receiver.reports == [(2, 1, :over_share), (1, 1, :pool_full)]
}

test "the fragment that takes a sender over its share can't push out one that's within" {
  var receiver = Receiver.new(10, share: 5)
  receiver.start(1, 1)
  expect receiver.receive(middle(2, 1, 0, pages(4))) == :discarded
  expect receiver.reports == [(2, 1, :over_share)]
  expect receiver.can_finish(1, 1)
}

test "a sender keeps its other datagrams if losing them all wouldn't make room for its fragment" {
  var receiver = Receiver.new(14, share: 7)
  for sender in [u32(1), 2] {
    for number in [u32(1), 2] { receiver.start(sender, number) }
  }

  expect receiver.receive(middle(1, 3, 0, pages(4))) == :discarded
  expect receiver.reports == [(1, 3, :over_share)]
  expect receiver.can_finish(1, 1) and receiver.can_finish(1, 2)
}

test "a sender gives up its other datagrams if that makes just enough room for its fragment" {
  // The new datagram exactly fills what the other sender leaves, and is more than a share.
  var receiver = Receiver.new(11, share: 6)
  receiver.start(2, 1)
  for number in [u32(1), 2] { receiver.start(1, number) }
  expect receiver.receive(middle(1, 3, 0, pages(3))) == :incomplete
  expect receiver.reports == [(1, 1, :over_share), (1, 2, :over_share)]
}

test "a sender that's already over its share pays first, even for a fragment that's then refused" {
  var receiver = Receiver.new(11, share: 4)
  receiver.start(1, 1)
  for number in [u32(1), 2] { receiver.start(2, number) }
  expect receiver.receive(middle(1, 2, 0, pages(4))) == :discarded
  expect receiver.reports == [(2, 1, :over_share), (1, 2, :over_share)]
}

test "holes count toward a share, as bytes do" {
  var receiver = Receiver.new(12, share: 4)
  receiver.start(1, 1)
  for offset in 0..140 by 2 { _ = receiver.receive(middle(2, 1, offset, "a")) }
  expect receiver.reports == [(2, 1, :over_share)]
}

test "a pool that's full of other senders' scraps still has room for a newcomer's share" {
  var receiver = Receiver.new(100, share: 30)
  for sender in 100..200 { receiver.start(u32(sender), 1) }
  expect receiver.receive(middle(1, 1, 0, pages(26))) == :incomplete
  expect receiver.reassembler.used_by(1) == 30 * block_size
}

test "the stalled datagram goes in place of the oldest, only if the caller chose that" {
  stalled_first = each(false, true)
  var receiver = Receiver.new(7, stalled_first: stalled_first)
  for number in [u32(1), 2] { receiver.start(1, number) }
  expect receiver.receive(middle(1, 1, 1, "b")) == :incomplete
  for number in [u32(2), 3] { receiver.start(1, number) }
  expect receiver.reports == [(1, if stalled_first { 2 } else { 1 }, :pool_full)]
}

// Returns whether a fragment for 1/1, after these earlier ones, saves it at a younger one's cost.
fn is_progress(earlier: [Fragment], fragment: Fragment, share: Int) -> Bool {
  var receiver = Receiver.new(7, share, stalled_first: true)
  for piece in earlier { expect receiver.receive(piece) == :incomplete }
  receiver.start(1, 2)
  _ = receiver.receive(fragment)
  receiver.start(1, 3)
  not receiver.can_finish(1, 2)
}

test "only a missing byte or a first end mark is progress, whoever has to pay" {
  share = each(4, ample_share)
  held = [middle(1, 1, 1, "bc")].list()
  expect is_progress(held, middle(1, 1, 0, "ab"), share)
  expect is_progress(held, middle(1, 1, 2, "cd"), share)
  expect is_progress(held, last(1, 1, 2, "c"), share)
  expect is_progress(held, last(1, 1, 9, ""), share)
  expect not is_progress(held, middle(1, 1, 2, "c"), share)
  expect not is_progress(held, middle(1, 1, 9, ""), share)
  expect not is_progress([last(1, 1, 1, "bc")], last(1, 1, 2, "c"), share)

  // This one has a missing byte before the one that disagrees, and its tombstone goes first.
  expect not is_progress(held, middle(1, 1, 0, "aX"), share)
}

test "a delivered datagram's fragments are duplicates until its second sweep" {
  var receiver = Receiver.new(4096, remember: 8)
  expect receiver.receive(middle(1, 1, 0, "ab")) == :incomplete
  expect receiver.receive(last(1, 1, 2, "cd")) == delivered("abcd")
  expect receiver.receive(middle(1, 1, 0, "XY")) == :duplicate
  expect receiver.reassembler.used() == 0 and receiver.fate(1, 1) == :delivered
  receiver.sweep()
  expect receiver.receive(last(1, 1, 0, "abcd")) == :duplicate
  receiver.sweep()
  expect receiver.receive(last(1, 1, 0, "abcd")) == delivered("abcd")
  expect receiver.reports.is_empty()
}

test "a forged whole datagram silences the real one until the caller forgets its id" {
  var receiver = Receiver.new(16_384, share: 256, remember: 8)
  expect receiver.receive(last(1, 1, 0, "")) == delivered("")
  expect receiver.receive(middle(1, 1, 0, "a")) == :duplicate
  expect receiver.receive(last(1, 1, 1, "b")) == :duplicate
  expect receiver.fate(1, 1) == :delivered
  receiver.forget(1, 1)
  receiver.start(1, 1)
  expect receiver.can_finish(1, 1) and receiver.reports.is_empty()
}

test "a forged whole datagram silences nothing if its id isn't remembered, or is forgotten at once" {
  remember = each(0, 8)
  var receiver = Receiver.new(16_384, share: 256, remember: remember)
  expect receiver.receive(last(1, 1, 0, "")) == delivered("")
  if remember > 0 { receiver.forget(1, 1) }
  receiver.start(1, 1)
  expect receiver.can_finish(1, 1) and receiver.reports.is_empty()
}

test "the id that finished first is forgotten first, however lately it was repeated" {
  var receiver = Receiver.new(4096, remember: 2)
  outcomes = [u32(1), 2, 1, 3, 2, 1].map(number => receiver.receive(last(1, number, 0, "a")))
  fresh = delivered("a")
  expect outcomes == [fresh, fresh, :duplicate, fresh, :duplicate, fresh]
}

test "an abandoned datagram doesn't start again until the caller forgets it" {
  var receiver = Receiver.new(7, remember: 8)
  for number in 1..=3 { receiver.start(1, u32(number)) }
  expect receiver.reports == [(1, 1, :pool_full)]
  expect receiver.receive(last(1, 1, 1, "b")) == :discarded
  expect receiver.fate(1, 1) == :abandoned(:pool_full)
  receiver.forget(1, 1)
  expect receiver.receive(last(1, 1, 0, "ab")) == delivered("ab")
  expect receiver.can_finish(1, 2) and receiver.can_finish(1, 3)
  expect receiver.reports == [(1, 1, :pool_full)]
}

test "a datagram that timed out is remembered until the next sweep" {
  var receiver = Receiver.new(4096, remember: 8)
  receiver.start(1, 1)
  for _ in 0..2 { receiver.sweep() }
  expect receiver.receive(last(1, 1, 1, "b")) == :discarded
  receiver.sweep()
  expect receiver.receive(last(1, 1, 1, "b")) == :incomplete
  expect receiver.reports == [(1, 1, :timed_out)]
}

fn after_a_late_disagreement() -> Receiver {
  var receiver = Receiver.new(4096, remember: 8)
  receiver.start(1, 1)
  receiver.sweep()
  expect receiver.receive(middle(1, 1, 0, "X")) == :discarded
  expect receiver.reports == [(1, 1, :conflicting_bytes)]
  receiver
}

test "a disagreement is remembered after its tombstone has gone, but not afresh" {
  var receiver = after_a_late_disagreement()
  receiver.sweep()
  expect receiver.reassembler.used() == 0 and receiver.receive(last(1, 1, 0, "Xb")) == :discarded
  receiver.sweep()
  expect receiver.receive(last(1, 1, 0, "Xb")) == delivered("Xb")
  expect receiver.reports == [(1, 1, :conflicting_bytes)]
}

test "a tombstone still refuses fragments once its id is forgotten, which it then stays" {
  var receiver = after_a_late_disagreement()
  receiver.forget(1, 1)
  expect receiver.receive(last(1, 1, 0, "Xb")) == :discarded
  expect receiver.reassembler.used() == 512 and receiver.fate(1, 1) is none
  receiver.sweep()
  expect receiver.reassembler.used() == 0 and receiver.fate(1, 1) is none
}

test "with both settings, a sender's stalled datagram goes first, and each loss is remembered" {
  var receiver = Receiver.new(11, share: 4, remember: 8, stalled_first: true)
  receiver.start(1, 1)
  for number in [u32(1), 2] { receiver.start(2, number) }
  expect receiver.receive(middle(2, 1, 1, "b")) == :incomplete
  receiver.start(3, 1)
  expect receiver.reports == [(2, 2, :over_share), (1, 1, :pool_full)]
  expect receiver.fate(2, 2) == :abandoned(:over_share)
  expect receiver.fate(1, 1) == :abandoned(:pool_full)
  expect receiver.reassembler.used() == 2048
}

test "forgetting frees a slot, and does nothing to an id that isn't remembered" {
  var receiver = Receiver.new(100, remember: 2)
  receiver.start(2, 1)
  for number in [u32(1), 2] { _ = receiver.receive(last(1, number, 0, "a")) }
  receiver.forget(1, 2)
  receiver.forget(2, 1)
  expect receiver.can_finish(2, 1) and receiver.fate(1, 1) == :delivered
}

test "a sweep that times out more than can be remembered keeps the last that it reported" {
  var receiver = Receiver.new(100, remember: 2)
  for number in 1..=3 { receiver.start(1, u32(number)) }
  for _ in 0..2 { receiver.sweep() }
  expect [u32(1), 2, 3].filter(number => receiver.fate(1, number) is not none) == [2, 3]
}

test "by default nothing is remembered" {
  var receiver = Reassembler.new(1 << 20, 1 << 20, [7; 16])
  whole = last(1, 1, 0, "a")
  for _ in 0..2 {
    expect receiver.receive(whole, _ => {}) == delivered("a")
  }

  receiver.forget(whole.id)
  expect receiver.fate(whole.id) is none
}

test "only a datagram that's being rebuilt can be pinned, and a failure leaves the earlier pin" {
  var receiver = Receiver.new(100, remember: each(0, 8))
  receiver.reassembler.unpin()
  for number in 1..=3 { receiver.start(1, u32(number)) }
  expect receiver.pinned() is none
  expect receiver.pin(1, 1)
  expect receiver.can_finish(1, 2)
  expect receiver.receive(middle(1, 3, 0, "X")) == :discarded
  for number in 2..=4 { expect not receiver.pin(1, u32(number)) }
  expect receiver.pinned() == (1, 1)
}

test "a pin ends with a delivery, and a later datagram with that id isn't pinned" {
  var receiver = Receiver.new(7)
  receiver.start(1, 1)
  expect receiver.pin(1, 1) and receiver.can_finish(1, 1)
  receiver.start(1, 1)
  expect receiver.pinned() is none
}

test "a pinned datagram that's delivered is remembered, and can't be pinned again" {
  var receiver = Receiver.new(4096, share: 256, remember: 8, stalled_first: true)
  receiver.start(1, 1)
  expect receiver.pin(1, 1)
  expect receiver.receive(last(1, 1, 0, "abc")) == delivered("abc")
  expect receiver.pinned() is none and not receiver.pin(1, 1)
  expect receiver.fate(1, 1) == :delivered
  expect receiver.receive(middle(1, 1, 0, "a")) == :duplicate
  expect receiver.reassembler.used() == 0
}

test "a pinned datagram still times out, which ends the pin" {
  var receiver = Receiver.new(7)
  receiver.start(1, 1)
  receiver.sweep()
  expect receiver.pin(1, 1)
  receiver.sweep()
  expect receiver.reports == [(1, 1, :timed_out)] and receiver.pinned() is none
  for number in 1..=3 {
    receiver.start(1, u32(number))
    expect receiver.pinned() is none
  }

  expect receiver.reports == [(1, 1, :timed_out), (1, 1, :pool_full)]
}

test "a pinned datagram is still discarded for a disagreement, and its tombstone gives way" {
  var receiver = Receiver.new(7)
  receiver.start(1, 1)
  expect receiver.pin(1, 1)
  expect receiver.receive(middle(1, 1, 0, "X")) == :discarded
  expect receiver.pinned() is none and not receiver.pin(1, 1)
  for number in [u32(2), 3] { receiver.start(1, number) }
  expect receiver.reports == [(1, 1, :conflicting_bytes)] and receiver.reassembler.used() == 1792
}

test "the pinned datagram is passed over for room until it's delivered" {
  var receiver = Receiver.new(7)
  for number in [u32(1), 2] { receiver.start(1, number) }
  expect receiver.pin(1, 1)
  receiver.start(1, 3)
  expect receiver.reports == [(1, 2, :pool_full)]
  receiver.start(1, 4)
  expect receiver.reports == [(1, 2, :pool_full), (1, 3, :pool_full)]
  expect receiver.can_finish(1, 1)
  expect receiver.pinned() is none and receiver.reassembler.used() == 1024
}

test "one unpinning undoes two pinnings, and the datagram is the oldest again" {
  var receiver = Receiver.new(7)
  for number in [u32(1), 2] { receiver.start(1, number) }
  for _ in 0..2 { expect receiver.pin(1, 1) }
  receiver.start(1, 3)
  expect receiver.reports == [(1, 2, :pool_full)]
  receiver.reassembler.unpin()
  expect receiver.pinned() is none
  receiver.start(1, 4)
  expect receiver.reports == [(1, 2, :pool_full), (1, 1, :pool_full)]
}

test "pinning another datagram moves the pin, and takes no room" {
  var receiver = Receiver.new(7)
  for number in [u32(1), 2] { receiver.start(1, number) }
  expect receiver.pin(1, 1)
  expect not receiver.pin(1, 9) and receiver.pinned() == (1, 1)
  expect receiver.pin(1, 2) and receiver.pinned() == (1, 2)
  expect receiver.reassembler.used() == 1792
  receiver.start(1, 3)
  expect receiver.reports == [(1, 1, :pool_full)]
}

test "the most stalled datagram is passed over while it's pinned, and keeps its place in line" {
  var receiver = Receiver.new(10, stalled_first: true)
  for number in 1..=3 { receiver.start(1, u32(number)) }
  expect receiver.receive(middle(1, 1, 1, "b")) == :incomplete
  expect receiver.pin(1, 2)
  receiver.start(1, 4)
  expect receiver.reports == [(1, 3, :pool_full)]
  receiver.reassembler.unpin()
  receiver.start(1, 5)
  expect receiver.reports == [(1, 3, :pool_full), (1, 2, :pool_full)]
}

test "both the pinned datagram and the one that needs the room are passed over" {
  (pinned, growing) = each((u32(1), u32(2)), (u32(2), u32(1)))
  var receiver = Receiver.new(12, remember: 8)
  for sender in 1..=3 { receiver.start(u32(sender), 1) }
  expect receiver.pin(pinned, 1)
  expect receiver.receive(middle(growing, 1, 256, "b")) == :incomplete
  expect receiver.reports == [(3, 1, :pool_full)] and receiver.reassembler.used() == 2560
  expect not receiver.pin(3, 1) and receiver.pinned() == (pinned, 1)
}

// Returns a receiver in which 1/1 has started, and is pinned.
fn with_a_pin(blocks: Int, share: Int = ample_share) -> Receiver {
  var receiver = Receiver.new(blocks, share)
  receiver.start(1, 1)
  expect receiver.pin(1, 1)
  receiver
}

test "a datagram that can't fit beside the pinned one goes alone" {
  // The newcomer takes six blocks, and another sender's takes one more for its account.
  (sender, enough) = each((u32(1), 10), (u32(2), 11))
  fits = each(false, true)
  var receiver = with_a_pin(if fits { enough } else { enough - 1 })
  receiver.start(3, 1)
  expect receiver.receive(middle(sender, 2, 0, pages(3)))
    == if fits { :incomplete } else { :discarded }
  expect receiver.reports == [if fits { (3, 1, :pool_full) } else { (sender, 2, :pool_full) }]
  expect receiver.can_finish(1, 1)
}

test "a sender that's over its share keeps its others if its fragment can't fit beside the pin" {
  var receiver = with_a_pin(10, share: 7)
  receiver.start(2, 1)
  expect receiver.receive(middle(2, 2, 0, pages(3))) == :discarded
  expect receiver.reports == [(2, 2, :over_share)]
}

test "a sender that's over its share pays with the datagrams that aren't pinned" {
  var receiver = with_a_pin(11, share: 7)
  receiver.start(2, 1)
  for number in [u32(2), 3] { receiver.start(1, number) }
  expect receiver.reports == [(1, 2, :over_share)]

  // Only the loss of both 1/1 and 1/3 would make room for this.
  expect receiver.receive(middle(1, 4, 0, pages(3))) == :discarded
  expect receiver.reports == [(1, 2, :over_share), (1, 4, :over_share)]
}

test "a pinned datagram that's more than a share goes after others over theirs, and before the rest" {
  var receiver = with_a_pin(13, share: 4)
  expect receiver.receive(middle(1, 1, 256, "b")) == :incomplete
  for number in [u32(1), 2, 3] { receiver.start(2, number) }
  expect receiver.reports == [(2, 1, :over_share)]
  receiver.start(3, 1)
  expect receiver.reports == [(2, 1, :over_share), (2, 2, :over_share), (1, 1, :over_share)]
  expect receiver.pinned() is none
}

test "a pinned datagram outgrows its share only at the cost of senders that are over theirs" {
  var receiver = with_a_pin(14, share: 4)
  receiver.start(1, 2)
  for number in [u32(1), 2] { receiver.start(2, number) }
  size = each(3, 6, 7, 11)
  outcome = receiver.receive(middle(1, 1, 0, pages(size)))
  expected: List<(u32, u32, Reason)> = match size {
    3 => [(1, 2, :over_share)]
    6 => [(2, 1, :over_share), (1, 2, :over_share)]
    7 => [(2, 1, :over_share), (1, 1, :over_share)]
    else => [(1, 1, :too_large)]
  }

  expect receiver.reports == expected
  expect (outcome is :discarded) == (size > 6) and (receiver.pinned() is none) == (size > 6)
}
