// Compares with the plain version where ordinary traffic doesn't go: far offsets, crowds of
// senders, and datagrams that need a taller tree of pages.
import random { Rng }
import reassembly { Abandoned, DatagramId, Fragment, Reason }
import ./pair { Pair }
import ./settings { Settings, all_settings }

const largest = reassembly.max_datagram_size

// The offsets where the tree of pages needs another level, and some where it needs another branch.
const edges = [0, 256, 1 << 13, 1 << 18, 1 << 23, 1 << 28, 3 << 13, 5 << 23, 7 << 28, largest]

// No power of two is a multiple of this, so a byte that's stored in the wrong page is noticed.
const cycle = 251
const noise: List<u8> = List.filled_by(1000, i => u8(i % cycle))

// Returns a fragment that's near an edge. Most agree with the others, and a few don't.
fn far_fragment(edit rng: Rng, id: DatagramId) -> Fragment {
  offset = (edges[rng.below(edges.size)] + rng.below(600) - 400).clamp(0, largest)
  size = min(rng.below(if rng.chance(0.3) { 4 } else { 700 }), largest - offset)
  shift = if rng.chance(0.03) { 1 } else { 0 }
  Fragment {
    id,
    offset,
    is_last: rng.chance(0.03),
    payload: noise[offset % cycle + shift..][..size],
  }
}

// Returns the reports that both made. A few senders are busy, and the rest come now and then.
fn compare_far_traffic(
  seed: u32,
  capacity: Int,
  share: Int,
  crowd: Int,
  settings: Settings,
) -> List<Abandoned> {
  var rng = random.new(seed), pair = Pair.new(capacity, share, settings)
  senders = [u32(0), 0xffff_ffff].list() + List.filled_by(crowd, _ => u32(rng.below(1 << 32)))
  for _ in 0..200 {
    sender = senders[rng.below(if rng.chance(0.5) { 2 } else { senders.size })]
    id = DatagramId { sender, number: if rng.chance(0.7) { 0 } else { 0xffff_ffff } }
    _ = pair.receive(far_fragment(edit rng, id))
    if rng.chance(0.01) { pair.sweep() }
  }

  for _ in 0..2 { pair.sweep() }
  expect pair.real.used() == 0
  pair.reports
}

test "far fragments from a crowd have the plain version's outcomes, holes and losers" (
  seed: u32,
  capacity: u8,
  share: u8,
  crowd: u8,
) {
  for settings in all_settings {
    _ = compare_far_traffic(seed, Int(capacity) * 2, share % 64, crowd, settings)
  }
}

test "the far fragments meet every reason for abandoning a datagram" {
  settings = each(all_settings)
  var reports = List<Abandoned>()
  for seed in 0..18 {
    reports.append(compare_far_traffic(u32(seed), 12 + seed % 6 * 60, 20, 100, settings))
  }

  expect Reason.all.all(reason => reports.any(report => report.reason == reason))
}

test "datagrams that need a third level of indexes are rebuilt as the plain version does" {
  var rng = random.new(each(1, 2)), pair = Pair.new(each(1500, 2500), 1000)
  datagram = rng.bytes((1 << 18) + each(0, 1, 9000))
  var fragments = List<Fragment>(), delivered = 0
  for sender in [u32(1), 2] {
    fragments.append(
      Fragment.whole(DatagramId { sender, number: 1 }, datagram).split(20_000).list()
    )
  }

  rng.shuffle(edit fragments)
  for fragment in fragments {
    :delivered(rebuilt) = pair.receive(fragment) else continue
    expect rebuilt == datagram
    delivered += 1
  }

  pair.compare_all()
  expect delivered + pair.reports.size >= 2
}
