// Checks that a sender is never charged more blocks than README.md says.
import random { Rng }
import reassembly { DatagramId, Fragment, Offset, Reassembler }
import ./readme

const id = DatagramId { sender: 1, number: 1 }
const image: List<u8> = List.filled(65_000, 'a')

fn piece(offset: Offset, size: Size) -> Fragment {
  Fragment { id, offset, is_last: false, payload: image[..size] }
}

// Returns the bytes that their sender is charged. None of these may fill a hole.
fn charge_for(fragments: [Fragment]) -> Int {
  var receiver = Reassembler.new(4 << 20, 64 << 10, [7; 16])
  for fragment in fragments {
    expect receiver.receive(fragment, _ => {}) == :incomplete
  }

  holes = receiver.holes(id) else panic("it's incomplete")
  expect receiver.used_by(id.sender) <= (1 + readme.blocks_for(fragments, holes.size)) * 256
  receiver.used_by(id.sender)
}

test "single bytes cost more the further they're spread, and no more than the README says" {
  expect charge_for([piece(0, 1)]) == 1024
  expect charge_for([piece(2_147_483_646, 1)]) == 2304
  for (gap, charge) in [(256, 9728), (8 << 10, 17_920), (64 << 20, 36_352)] {
    expect charge_for(List.filled_by(32, i => piece(i * gap, 1))) == charge
  }
}

test "65,000 bytes in order take more than 64 KiB, and no more than the README says" {
  expect charge_for(piece(0, 65_000).split(1500).list()) == 68_096
}

// Pins the image, floods the pool from other senders, and returns whether the image was delivered.
fn survives_a_flood(share: Size, fragments: [Fragment]) -> Bool {
  var receiver = Reassembler.new(share + 4096, share, [7; 16])
  for fragment in fragments {
    expect receiver.receive(fragment, _ => {}) == :incomplete
  }

  expect receiver.pin(id)
  for sender in 2..100 {
    other = Fragment { ..piece(0, 1), id: DatagramId { sender: u32(sender), number: 1 } }
    _ = receiver.receive(other, _ => {})
  }

  receiver.receive(Fragment { ..piece(65_000, 0), is_last: true }, _ => {}) == :delivered(image)
}

test "the README's share saves a pinned 65,000 bytes in any order, and 64 KiB doesn't" (seed: u32) {
  var rng = random.new(seed), fragments = piece(0, 65_000).split(1500).list()
  rng.shuffle(edit fragments)
  expect fragments.size == 44
  expect survives_a_flood(68_864, fragments) and not survives_a_flood(64 << 10, fragments)
}

test "the README's larger share is just enough for the most holes that 65,000 bytes can have" {
  fragments = List.filled_by(32_500, i => piece(2 * i + 1, 1)) + [piece(0, 65_000)]
  expect survives_a_flood(708_096, fragments) and not survives_a_flood(708_095, fragments)
}

// The most that a datagram and its fragments can have, as powers of two.
type LengthBits = Int where 0 <= it <= 31
type SizeBits = Int where 0 <= it <= 12

// Many of these begin near the start of a stretch of some size, and a few are marked as last.
fn any_piece(edit rng: Rng, length: Offset, size_bits: SizeBits) -> Fragment {
  size = min(rng.below((1 << size_bits) + 1), length)
  if rng.chance(0.03) {
    return Fragment { ..piece(length - size, size), is_last: true }
  }

  offset = rng.below(length - size + 1)
  if rng.chance(0.5) { return piece(offset, size) }
  stretch = 256 << (5 * rng.below(5))
  piece(max(offset - offset % stretch - rng.below(3), 0), size)
}

test "the README's count is the charge after every fragment, however the bytes are spread" (
  seed: u32,
  length_bits: LengthBits,
  size_bits: SizeBits,
) {
  var rng = random.new(seed), receiver = Reassembler.new(1 << 20, 64 << 10, [7; 16])
  var fragments = List<Fragment>(), most_holes = 1
  length = rng.below(1 << length_bits)
  for _ in 0..60 {
    fragment = any_piece(edit rng, length, size_bits)
    fragments.push(fragment)
    if receiver.receive(fragment, _ => {}) is :delivered(_) { return }

    holes = receiver.holes(id) else panic("nothing here disagrees or fills the pool")
    most_holes = max(most_holes, holes.size)
    expect most_holes <= min(fragments.size, length / 2) + 1
    expect receiver.used_by(id.sender) == (1 + readme.blocks_for(fragments, most_holes)) * 256
  }
}
