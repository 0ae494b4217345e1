// A datagram is delivered when every byte has arrived, and it's those bytes.
import random
import reassembly { Fragment, Mtu, header_size }
import ../receiver { Receiver, delivered, last }

fn over_link(packets: [List<u8>], mtu: Mtu) -> List<List<u8>> {
  packets.flat_map(packet => Fragment.decode(packet).split(mtu).map(piece => piece.encode()))
}

test "a datagram that's split at three hops and shuffled is delivered by its final piece" (
  seed: u32,
) {
  // The pool has room for the bytes, and for a hole at every other one of them.
  var rng = random.new(seed), receiver = Receiver.new(500)
  datagram = rng.bytes(rng.below(10_000))
  var packets: List<List<u8>> = [last(1, 1, 0, datagram).encode()]
  for widest in [3000, 600, 200] {
    packets = over_link(packets, header_size + 1 + rng.below(widest))
  }

  rng.shuffle(edit packets)

  for index, packet in packets {
    expected = if index == packets.size - 1 { delivered(datagram) } else { :incomplete }
    expect receiver.receive(Fragment.decode(packet)) == expected
  }

  expect receiver.reports.is_empty() and receiver.reassembler.used() == 0
}

test "datagrams that share only a sender or only a number aren't mixed" {
  var receiver = Receiver.new(100)
  receiver.start(1, 1)
  expect not receiver.can_finish(1, 2) and not receiver.can_finish(2, 1)
  expect receiver.can_finish(1, 1)
}
