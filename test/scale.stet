// Runs the package at sizes that the other tests don't reach.
import random
import reassembly { DatagramId, Fragment, Reassembler, header_size }

data Wrong { what: Text }

Wrong is Shown {
  fn text(self) -> Text { @what }
}

// Each datagram is `size` bytes of `noise`, from the offset that's its number.
fn deliver_all(fragments: [Fragment], noise: [u8], size: Int, count: Int) {
  var reassembler = Reassembler.new(64 << 20, 64 << 10, Random.bytes(16)), delivered = 0
  for fragment in fragments {
    :delivered(datagram) = reassembler.receive(fragment, _ => {}) else continue
    if datagram != noise[fragment.id.number..][..size] { fail Wrong { what: "wrong bytes" } }
    delivered += 1
  }

  if delivered != count { fail Wrong { what: "{delivered} of {count} were delivered" } }
  if reassembler.used() != 0 { fail Wrong { what: "the pool leaked" } }
}

fn ten_thousand_at_once(noise: [u8]) {
  var fragments = List<Fragment>(), rng = random.new(2)
  for number in 0..10_000 {
    id = DatagramId { sender: u32(number % 1000), number: u32(number) }
    for piece in Fragment.whole(id, noise[number..][..5000]).split(1500) {
      for smaller in piece.split(576) { fragments.push(smaller) }
    }
  }

  rng.shuffle(edit fragments)
  deliver_all(fragments, noise, 5000, 10_000)
}

// Sends the even bytes and then the odd ones. A list that's searched from its front would take over
// a hundred billion steps.
fn half_a_million_holes(noise: [u8]) {
  id = DatagramId { sender: 1, number: 0 }
  var fragments = Fragment.whole(id, noise).split(header_size + 1).list()
  fragments.sort_by_int(fragment => fragment.offset % 2)
  deliver_all(fragments, noise, noise.size, 1)
}

fn main() {
  var rng = random.new(1)
  noise = rng.bytes(1_000_000)
  ten_thousand_at_once(noise)
  half_a_million_holes(noise)
}
