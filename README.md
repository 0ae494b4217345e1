# reassembly
A Stet package that splits large datagrams for narrow links, and rebuilds them from shuffled
fragments inside one fixed memory pool. When room runs out, it chooses which partial datagram to
abandon, and reports why. It uses no sockets and no clock: you pass it the bytes.

Add it to a program with `stet add DIR net/reassembly`, where DIR is this folder.

```stet
import net/reassembly { DatagramId, Fragment, Reassembler }

fn main() {
  // The sender splits a datagram for a link that carries 24 bytes. A later hop can decode any of
  // these packets and split it again.
  id = DatagramId { sender: 1, number: 1 }
  datagram = Fragment.whole(id, "Too long for one packet")
  packets = datagram.split(mtu: 24).map(piece => piece.encode())

  var receiver = Reassembler.new(pool_size: 4 << 20, share: 64 << 10, secret: Random.bytes(16))
  for packet in reverse packets {
    fragment = Fragment.decode(packet) catch invalid {
      Log.line("dropped a packet: {invalid}")
      continue
    }

    if receiver.receive(fragment, report => Log.line("{report}")) is :delivered(bytes) {
      Console.print(bytes.utf8_lossy())
    }
  }

  // Call this on a timer, such as every 30 seconds.
  receiver.sweep(report => Log.line("{report}"))
}
```

`stet build demo/main.stet -o tmp/demo && tmp/demo` runs a longer example, with three hops, a flood,
a lost fragment and a forged one.

| Call | What it does |
|-|-|
| `Fragment.whole(id, bytes)` | Makes one fragment of a datagram, which can have up to 2^31 - 1 bytes. |
| `fragment.split(mtu)` | Yields pieces whose packets fit a link, without copying. |
| `fragment.encode()`, `Fragment.decode(packet)` | Write and read a packet. Its 16-byte header is described in src/fragments.stet. For another format, build each `Fragment` from its fields, which panics if it ends past that size. |
| `Reassembler.new(pool_size, share, secret)` | Sets the pool aside. Both sizes are in bytes. The secret keys its hash table. |
| `receive(fragment, report)` | Returns `:delivered(bytes)`, `:incomplete` or `:discarded`, and reports each datagram that it abandons. |
| `sweep(report)` | Abandons what was already incomplete at the previous sweep. |
| `holes(id)`, `used()`, `used_by(sender)` | Say what's missing from a datagram, and how much of the pool is in use. |

## Why a datagram is abandoned
| Reason | When |
|-|-|
| `conflicting_bytes` | Overlapping fragments disagree. Overlaps that agree are fine. |
| `conflicting_lengths` | Fragments disagree about where it ends. |
| `over_share` | Room ran out, and its sender was over its share. A sender may exceed its share while there's room. |
| `pool_full` | Room ran out with nobody over their share, and it was the oldest. |
| `too_large` | It wouldn't fit even in an empty pool. |
| `timed_out` | It was still incomplete at a second sweep. |

As with IP, a datagram whose fragments all arrive twice may be delivered twice, and a sender shouldn't
reuse a number until two sweeps after its last fragment could have arrived. There's no checksum or
signature, so damage is only noticed where fragments overlap, and a packet's sender is taken on
trust. If you know better who sent it, put that in the fragment's id.

## Memory and speed
The pool is made of 256-byte blocks, and bookkeeping counts toward a share. A partial datagram takes
a block for its record, one for every 13 holes, one for each 256-byte page that it has bytes in, and
about one more for every 32 pages. Each sender takes one too. Block tags and the hash table add a
fixed 9% to `pool_size`. Make the pool large enough for all the datagrams that are in flight
together, since hardly any finish in one that's many times too small.

These times are from bench/main.stet, on one core, with a 64 MiB pool:

| Shuffled traffic | A fragment | Payload |
|-|-:|-:|
| 8 KB datagrams at MTU 1,500, one at a time | 280 ns | 4.7 GB/s |
| The same, 5,000 at once | 490 ns | 2.7 GB/s |
| 1 KB datagrams at MTU 127, 5,000 at once | 200 ns | 0.5 GB/s |
| 4 MB as single bytes, which leaves a million holes | 870 ns | |

## What's proved
- Every piece of a split fits the link and says truly where its bytes belong, and the pieces, end to
  end, are the original.
- Decoding a packet gives back the fragment that was encoded, and no packet can make `decode` panic.
- The check on lengths accepts a fragment exactly when some length fits both it and what was known.
- The routines that find, check, store and free partial datagrams never use the heap. A delivered
  datagram is a new list.

## What's only tested
Rebuilding isn't proved: that a datagram is delivered only when every byte is present, that a
disagreement discards it, who loses when room runs out, that each loss is reported, and that the pool
never overfills or leaks. tests/ checks those on generated traffic, both directly and against a plain
version. test/scale.stet runs 10,000 datagrams at once, and slow/largest.stet the largest datagram.

That `receive` never panics is only tested too. Its indexes, its sums and the kind of each block that
it uses are checked at run time.
