// Runs the package at sizes that the other tests don't reach.
import random
import reassembly { DatagramId, Fragment, Reassembler, header_size }

// Each datagram is `size` bytes of `noise`, from the offset that's its number.
fn deliver_all(fragments: [Fragment], noise: [u8], size: Int, count: Int) {
  var reassembler = Reassembler.new(64 << 20, 64 << 10, Random.bytes(16)), delivered = 0
  for fragment in fragments {
    :delivered(datagram) = reassembler.receive(fragment, _ => {}) else continue
    if datagram != noise[fragment.id.number..][..size] { panic("wrong bytes") }
    delivered += 1
  }

  if delivered != count { panic("{delivered} of {count} were delivered") }
  if reassembler.used() != 0 { panic("the pool leaked") }
}

fn ten_thousand_at_once(noise: [u8]) {
  var fragments = List<Fragment>(), rng = random.new(2)
  for number in 0..10_000 {
    id = DatagramId { sender: u32(number % 1000), number: u32(number) }
    for piece in Fragment.whole(id, noise[number..][..5000]).split(1500) {
      for smaller in piece.split(576) { fragments.push(smaller) }
    }
  }

  rng.shuffle(edit fragments)
  deliver_all(fragments, noise, 5000, 10_000)
}

// Sends the even bytes and then the odd ones. A list that's searched from its front would take over
// a hundred billion steps.
fn half_a_million_holes(noise: [u8]) {
  id = DatagramId { sender: 1, number: 0 }
  var fragments = Fragment.whole(id, noise).split(header_size + 1).list()
  fragments.sort_by_int(fragment => fragment.offset % 2)
  deliver_all(fragments, noise, noise.size, 1)
}

// Holds back a pinned datagram's last byte while a million others crowd through the pool.
fn a_pin_in_a_flood(noise: [u8], stalled_first: Bool) {
  var reassembler =
    Reassembler.new(8 << 20, 2 << 20, Random.bytes(16), stalled_first: stalled_first)
  id = DatagramId { sender: 1, number: 0 }
  end = noise.size - 1
  _ = reassembler.receive(
    Fragment { id, offset: 0, is_last: false, payload: noise[..end] },
    _ => {},
  )
  if not reassembler.pin(id) { panic("pinning failed") }

  for number in 1..=1_000_000 {
    other = DatagramId { sender: u32(number % 1000), number: u32(number) }
    _ = reassembler.receive(
      Fragment { id: other, offset: 0, is_last: false, payload: "a" },
      _ => {},
    )
  }

  last = Fragment { id, offset: end, is_last: true, payload: noise[end..] }
  if reassembler.receive(last, _ => {}) != :delivered(noise.list()) {
    panic("the pinned datagram wasn't delivered")
  }
}

fn main() {
  var rng = random.new(1)
  noise = rng.bytes(1_000_000)
  ten_thousand_at_once(noise)
  half_a_million_holes(noise)
  for stalled_first in [false, true] { a_pin_in_a_flood(noise, stalled_first) }
}
