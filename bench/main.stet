// Times the receiver on ordinary and hostile traffic.
import random { Rng }
import reassembly { DatagramId, Fragment, IdLimit, Mtu, PoolSize, Reassembler, header_size }

const mebibyte = 1 << 20

// Returns the fragments of `count` datagrams from 1,000 senders. `at_once` datagrams at a time are
// shuffled together.
fn traffic(edit rng: Rng, datagram: [u8], mtu: Mtu, count: Int, at_once: Int) -> List<Fragment> {
  var fragments = List<Fragment>()
  for first in 0..count by at_once {
    start = fragments.size
    for number in first..first + at_once {
      id = DatagramId { sender: u32(number % 1000), number: u32(number) }
      for piece in Fragment.whole(id, datagram).split(mtu) { fragments.push(piece) }
    }

    rng.shuffle(edit fragments[start..])
  }

  fragments
}

fn time(
  name: Str,
  pool_size: PoolSize,
  fragments: [Fragment],
  remember: IdLimit = 0,
  stalled_first: Bool = false,
) {
  var reassembler =
    Reassembler.new(pool_size, pool_size / 1000, Random.bytes(16), remember, stalled_first)
  var delivered = 0, abandoned = 0
  start = Clock.monotonic()
  for fragment in fragments {
    if reassembler.receive(fragment, _ => { abandoned += 1 }) is :delivered(_) { delivered += 1 }
  }

  micros = (Clock.monotonic() - start).micros()
  bytes = fragments.sum(fragment => fragment.payload.size)
  speed = "{micros * 1000 / fragments.size} ns a fragment, {bytes / micros} MB/s"
  Console.print("{name}: {speed}, {delivered} delivered, {abandoned} abandoned")
}

fn main() {
  var rng = random.new(1)
  bytes = rng.bytes(4_000_000)
  pool = 64 * mebibyte
  time("8 KB, one at a time", pool, traffic(edit rng, bytes[..8000], 1500, 500_000, 1))
  time("8 KB, 5,000 at once", pool, traffic(edit rng, bytes[..8000], 1500, 500_000, 5000))
  time("the same, in 4 MiB", 4 * mebibyte, traffic(edit rng, bytes[..8000], 1500, 500_000, 5000))
  time("1 KB at MTU 127, 5,000 at once", pool, traffic(edit rng, bytes[..1000], 127, 300_000, 5000))
  time("4 MB as single bytes", pool, traffic(edit rng, bytes, header_size + 1, 1, 1))

  crowded = traffic(edit rng, bytes[..8000], 1500, 500_000, 5000)
  time("8 KB, 5,000 at once, stalled first", pool, crowded, stalled_first: true)
  time("8 KB, 5,000 at once, remembering 65,536", pool, crowded, remember: 1 << 16)
  time("8 KB, 5,000 at once, remembering 16,777,216", pool, crowded, remember: 1 << 24)
}
