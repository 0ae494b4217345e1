// Rebuilds the largest datagram that the format allows. It needs about 7 GB of memory, so it's run
// by hand.
import random
import reassembly { DatagramId, Fragment, Reassembler, max_datagram_size }

const id = DatagramId { sender: 1, number: 1 }

fn is_refused(datagram: [u8]) -> Bool {
  _ = Fragment.whole(id, datagram) catch _ { return true }
  false
}

fn is_rebuilt(datagram: [u8]) -> Bool {
  var rng = random.new(2), fragments = Fragment.whole(id, datagram).split(1500).list()
  rng.shuffle(edit fragments)
  var reassembler = Reassembler.new(2200 << 20, 64 << 10, Random.bytes(16))
  for index, fragment in fragments {
    packet = fragment.encode()
    if reassembler.receive(Fragment.decode(packet), _ => {}) is :delivered(rebuilt) {
      return index == fragments.size - 1 and rebuilt == datagram and reassembler.used() == 0
    }
  }

  false
}

fn main() -> u8 {
  var rng = random.new(1)
  bytes = rng.bytes(max_datagram_size + 1)
  has_passed = is_refused(bytes) and is_rebuilt(bytes[..max_datagram_size])
  Console.print(if has_passed { "passed" } else { "FAILED" })
  if has_passed { 0 } else { 1 }
}
