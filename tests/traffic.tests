// Runs interleaved traffic from several senders through pools that are too small for it.
import random { Rng }
import reassembly { Abandoned, DatagramId, Fate, Fragment, Reason }
import ./pair { Pair }
import ./settings { Settings, all_settings }

const senders: [u32; 4] = [0, 1, 2, 3]

// A datagram's size, by its number.
const sizes = [0, 5, 90, 256, 700, 1500, 8500]
const noise: List<u8> = List.filled_by(9000, i => u8(i * i % 251))

fn every_id() -> List<DatagramId> {
  senders.flat_map(sender => List.filled_by(sizes.size, i => DatagramId { sender, number: u32(i) }))
}

fn contents(id: DatagramId) -> [u8] { noise[id.sender * 10 + id.number..][..sizes[id.number]] }

// Returns a few true fragments of one datagram, or now and then a spray of single bytes, which
// leaves many holes. Senders with lower numbers are busier.
fn honest_burst(edit rng: Rng) -> List<List<u8>> {
  sender = senders[min(rng.below(senders.size), rng.below(senders.size))]
  id = DatagramId { sender, number: u32(rng.below(sizes.size)) }
  datagram = contents(id)
  is_spray = rng.chance(0.05)
  room = if is_spray { 1 } else { 1 + datagram.size / 4 + rng.below(datagram.size + 1) }
  pieces = Fragment.whole(id, datagram).split(reassembly.header_size + room).list()
  List.filled_by(if is_spray { 30 } else { 2 }, _ => pieces[rng.below(pieces.size)].encode())
}

// Changes a packet's last byte, its offset, or whether it's marked as last.
fn forge(edit rng: Rng, edit packet: List<u8>) {
  match rng.below(3) {
    0 if packet.size > reassembly.header_size => packet[packet.size - 1] ^= 1
    1 => packet[11] ^= 1
    else => packet[8] ^= 0x80
  }
}

// Now and then pins the latest fragment's id, or any other, or unpins.
fn change_pin(edit rng: Rng, edit pair: Pair, latest: DatagramId) {
  if rng.chance(if pair.real.pinned() is none { 0.5 } else { 0.1 }) {
    ids = every_id()
    pair.pin(if rng.chance(0.7) { latest } else { ids[rng.below(ids.size)] })
  } else if rng.chance(0.02) {
    pair.unpin()
  }
}

// Returns the reports that both made. Sizes are in blocks.
fn compare_bursts(
  seed: u32,
  capacity: Int,
  share: Int,
  settings: Settings,
  pins: Bool = false,
) -> List<Abandoned> {
  ids = every_id()
  var rng = random.new(seed), pair = Pair.new(capacity, share, settings, ids)

  // This has its own generator, so that a seed gives the same traffic with any settings.
  var caller = random.new(~seed)
  for _ in 0..60 {
    var burst = honest_burst(edit rng)
    for edit packet in burst {
      if rng.chance(0.05) { forge(edit rng, edit packet) }
      fragment = Fragment.decode(packet)
      _ = pair.receive(fragment)
      if pins { change_pin(edit caller, edit pair, fragment.id) }
    }

    if rng.chance(0.06) { pair.sweep() }
    if caller.chance(0.3) { pair.forget(ids[caller.below(ids.size)]) }
    pair.compare_all()
  }

  pair.reports
}

test "it agrees with the plain version" (seed: u32, capacity: u8, share: u8) {
  for settings in all_settings { _ = compare_bursts(seed, capacity, share % 64, settings) }
}

test "it agrees with the plain version when the caller pins" (seed: u32, capacity: u8, share: u8) {
  for settings in all_settings {
    _ = compare_bursts(seed, capacity % 80, share % 40, settings, pins: true)
  }
}

test "the bursts meet every reason for abandoning a datagram" {
  settings = each(all_settings)
  pins = each(false, true)
  var reports = List<Abandoned>()
  for seed in 0..10 {
    reports.append(compare_bursts(u32(seed), 20 + seed * 5, 20, settings, pins))
  }

  expect Reason.all.all(reason => reports.any(report => report.reason == reason))
}

// This knows nothing of how blocks are counted or victims are chosen, so it can't share a mistake
// with the plain version.
test "honest senders come to no harm that the rules forbid" (seed: u32, pool: u16, share: u16) {
  var rng = random.new(seed), real = each(all_settings).receiver(pool, share)
  var waiting = Set<DatagramId>()
  for _ in 0..100 {
    for packet in honest_burst(edit rng) {
      fragment = Fragment.decode(packet)
      held_before = senders.map(sender => real.used_by(sender))
      var reports = List<Abandoned>()
      if real.fate(fragment.id) is none { waiting.add(fragment.id) }
      outcome = real.receive(fragment, report => reports.push(report))
      if outcome is :delivered(datagram) {
        expect datagram == contents(fragment.id) and reports.is_empty()
        waiting.swap_remove(fragment.id)
      }

      for report in reports {
        expect waiting.swap_remove(report.id)
        expect report.reason is :over_share | :pool_full | :too_large
        loser = report.id.sender
        if loser != fragment.id.sender and held_before[loser] <= share {
          expect senders.all(sender => real.used_by(sender) <= share)
        }

        if outcome is :discarded {
          expect report.id == fragment.id
            or (loser != fragment.id.sender and held_before[loser] > share)
        }

        // Here, a fragment never needs more than 2 KiB for bookkeeping and rounding up.
        expect held_before.sum() + fragment.payload.size + 2048 > pool
      }

      expect real.used() <= pool
      expect waiting.all(id => real.holes(id) is not none)
    }
  }

  for _ in 0..2 {
    real.sweep(report => { expect waiting.swap_remove(report.id) })
  }

  expect waiting.is_empty() and real.used() == 0
}

// This also knows nothing of the plain version. There's a slot for every id, and no sweep.
test "no datagram finishes twice, and its late fragments cost nothing" (
  seed: u32,
  pool: u16,
  share: u16,
) {
  settings = Settings { remember: every_id().size, stalled_first: each(false, true) }
  var rng = random.new(seed), real = settings.receiver(pool, share)
  var fates = Map<DatagramId, Fate>()
  for _ in 0..100 {
    var burst = honest_burst(edit rng)
    for edit packet in burst {
      if rng.chance(0.05) { forge(edit rng, edit packet) }
      fragment = Fragment.decode(packet)
      is_late = fates.has(fragment.id)
      held_before = senders.map(sender => real.used_by(sender))
      outcome = real.receive(fragment, report => {
        expect not is_late and not fates.has(report.id)
        fates[report.id] = :abandoned(report.reason)
      })

      if is_late {
        expect outcome == if fates[fragment.id] is :delivered { :duplicate } else { :discarded }
        expect senders.map(sender => real.used_by(sender)) == held_before
      } else if outcome is :delivered(_) {
        fates[fragment.id] = :delivered
      }
    }
  }

  expect every_id().all(id => real.fate(id) == fates.get(id))
}

data WildPacket { sender: u8, number: u8, place: u32, payload: List<u8> }

test "no header overfills the pool or leaks from it" (packets: List<WildPacket>, pool: u16) {
  var real = each(all_settings).receiver(pool, pool / 2)
  for wild in packets {
    var packet = List<u8>()
    for word in [u32(wild.sender % 3), u32(wild.number % 2), wild.place, u32(wild.payload.size)] {
      packet.put_be32(word)
    }

    packet.extend(wild.payload)
    fragment = Fragment.decode(packet) catch :too_long { continue }
    _ = real.receive(fragment, _ => {})
    expect real.used() <= pool
  }

  for _ in 0..2 {
    real.sweep(_ => {})
  }

  expect real.used() == 0
}

// The claims are about a report's case. This checks its words, against what a caller can see.
test "all that a report says about a lack of room is true" (seed: u32, pool: u16, share: u16) {
  var rng = random.new(seed), real = each(all_settings).receiver(pool, share)
  for _ in 0..50 {
    for packet in honest_burst(edit rng) {
      fragment = Fragment.decode(packet)
      var most_needed = senders.map(sender => real.used_by(sender)), reports = List<Abandoned>()
      most_needed[fragment.id.sender] += fragment.payload.size + 2048
      _ = real.receive(fragment, report => reports.push(report))
      is_full = most_needed.sum() > pool
      is_nobody_over = senders.all(sender => real.used_by(sender) <= share)

      for report in reports {
        for clause in report.reason.explanation.split_text(", and ") {
          expect match clause {
            "room ran out" => is_full
            "room ran out with nobody over their share" => is_full and is_nobody_over
            "its sender was over its share" => most_needed[report.id.sender] > share
            "it wouldn't fit even in an empty pool" => most_needed[report.id.sender] > pool
            else => false
          }
        }
      }
    }
  }
}
