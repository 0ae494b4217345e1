// With `stalled_first`, the datagram that has gone longest without progress goes for room.
import reassembly { Fragment }
import ../receiver { Receiver, ample_share, last, middle }

// Returns whether a fragment for 1/1, after these earlier ones, saves it at a younger one's cost.
fn is_progress(earlier: [Fragment], fragment: Fragment, share: Int) -> Bool {
  var receiver = Receiver.new(7, share, stalled_first: true)
  for piece in earlier { expect receiver.receive(piece) == :incomplete }
  receiver.start(1, 2)
  _ = receiver.receive(fragment)
  receiver.start(1, 3)
  not receiver.can_finish(1, 2)
}

test "the stalled datagram goes in place of the oldest, only if the caller chose that" {
  stalled_first = each(false, true)
  var receiver = Receiver.new(7, stalled_first: stalled_first)
  for number in [u32(1), 2] { receiver.start(1, number) }
  expect receiver.receive(middle(1, 1, 1, "b")) == :incomplete
  for number in [u32(2), 3] { receiver.start(1, number) }
  expect receiver.reports == [(1, if stalled_first { 2 } else { 1 }, :pool_full)]
}

test "only a missing byte or a first end mark is progress, whoever has to pay" {
  share = each(4, ample_share)
  held = [middle(1, 1, 1, "bc")].list()
  expect is_progress(held, middle(1, 1, 0, "ab"), share)
  expect is_progress(held, middle(1, 1, 2, "cd"), share)
  expect is_progress(held, last(1, 1, 2, "c"), share)
  expect is_progress(held, last(1, 1, 9, ""), share)
  expect not is_progress(held, middle(1, 1, 2, "c"), share)
  expect not is_progress(held, middle(1, 1, 9, ""), share)
  expect not is_progress([last(1, 1, 1, "bc")], last(1, 1, 2, "c"), share)

  // This one has a missing byte before the one that disagrees, and its tombstone goes first.
  expect not is_progress(held, middle(1, 1, 0, "aX"), share)
}

test "with both settings, a sender's stalled datagram goes first, and each loss is remembered" {
  var receiver = Receiver.new(11, share: 4, remember: 8, stalled_first: true)
  receiver.start(1, 1)
  for number in [u32(1), 2] { receiver.start(2, number) }
  expect receiver.receive(middle(2, 1, 1, "b")) == :incomplete
  receiver.start(3, 1)
  expect receiver.reports == [(2, 2, :over_share), (1, 1, :pool_full)]
  expect receiver.fate(2, 2) == :abandoned(:over_share)
  expect receiver.fate(1, 1) == :abandoned(:pool_full)
  expect receiver.reassembler.used() == 2048
}
