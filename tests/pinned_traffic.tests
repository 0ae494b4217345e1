// Has a few datagrams fight over a tiny pool, so that the pinned one is often the one that needs
// the room, is all that its sender has, or leaves no room for another.
import random { Rng }
import reassembly { Abandoned, DatagramId, Fragment, Reason }
import ./pair { Pair }
import ./settings { Settings, all_settings }

const senders: [u32; 3] = [0, 1, 2]
const filler: List<u8> = List.filled(1024, 'a')

// None of these finishes a datagram, or disagrees with another.
fn any_fragment(edit rng: Rng) -> Fragment {
  id = DatagramId { sender: senders[rng.below(senders.size)], number: u32(rng.below(3)) }
  size = if rng.chance(0.6) { 1 } else { rng.below(filler.size) }
  Fragment { id, offset: rng.below(3) * filler.size, is_last: false, payload: filler[..size] }
}

data Loss { reason: Reason, was_pinned: Bool, needed_room: Bool }

// Returns the kinds of loss that both reported. Sizes are in blocks.
fn compare_fight(seed: u32, capacity: Int, share: Int, settings: Settings) -> Set<Loss> {
  var rng = random.new(seed), pair = Pair.new(capacity, share, settings), losses = Set<Loss>()
  for _ in 0..100 {
    fragment = any_fragment(edit rng)
    pair.forget(fragment.id)
    if rng.chance(0.3) { pair.pin(fragment.id) }

    pinned = pair.real.pinned()
    reported = pair.reports.size
    _ = pair.receive(fragment)
    for report in pair.reports[reported..] {
      losses.add(Loss {
        reason: report.reason,
        was_pinned: report.id == pinned,
        needed_room: report.id == fragment.id,
      })
    }
  }

  pair.compare_all()
  losses
}

test "the same datagrams go as in the plain version" (seed: u32, capacity: u8, share: u8) {
  for settings in all_settings { _ = compare_fight(seed, capacity % 40, share % 24, settings) }
}

test "the fight meets each loss that's special to a pin" {
  var losses = Set<Loss>()
  settings = each(all_settings)
  for seed in 0..20 {
    losses.add_all(compare_fight(u32(seed), 10 + seed, 10, settings))
  }

  expect losses.has(Loss { reason: :over_share, was_pinned: true, needed_room: false })
  expect losses.has(Loss { reason: :over_share, was_pinned: true, needed_room: true })
  expect losses.has(Loss { reason: :pool_full, was_pinned: false, needed_room: true })
}

// This knows nothing of the plain version, so it can't share a mistake with it.
test "a pin gives way only to shares, and costs others nothing that the rules forbid" (
  seed: u32,
  pool_blocks: u8,
  share_blocks: u8,
) {
  pool = Int(pool_blocks % 40) * 256
  share = Int(share_blocks % 24) * 256
  var rng = random.new(seed), real = each(all_settings).receiver(pool, share)
  for _ in 0..200 {
    fragment = any_fragment(edit rng)
    real.forget(fragment.id)
    if rng.chance(0.3) { _ = real.pin(fragment.id) }
    pinned = real.pinned()
    held_before = senders.map(sender => real.used_by(sender))
    var reports = List<Abandoned>()
    outcome = real.receive(fragment, report => reports.push(report))

    expect real.pinned() == if reports.any(report => report.id == pinned) { none } else { pinned }
    for report in reports {
      loser = report.id.sender
      if report.id == pinned { expect report.reason is :over_share | :too_large }
      if report.reason is :pool_full or (report.id == pinned and report.reason is :over_share) {
        expect senders.all(sender => sender == loser or real.used_by(sender) <= share)
      }

      if report.id == fragment.id { continue }
      if report.id == pinned { expect real.used_by(loser) == 0 }
      if report.id == pinned or outcome is :discarded {
        expect loser != fragment.id.sender and held_before[loser] > share
      }
    }
  }
}
