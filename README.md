# reassembly
A Stet package that splits large datagrams for narrow links, and rebuilds them from shuffled
fragments inside one fixed memory pool. When room runs out, it chooses which partial datagram to
abandon, and reports why. It uses no sockets and no clock: you pass it the bytes.

Add it to a program with `stet add DIR net/reassembly`, where DIR is this folder.

```stet
import net/reassembly { DatagramId, Fragment, Reassembler }

fn main() {
  // The sender splits a datagram for a link that carries 24 bytes. A later hop can decode any of
  // these packets and split it again.
  id = DatagramId { sender: 1, number: 1 }
  datagram = Fragment.whole(id, "Too long for one packet")
  packets = datagram.split(mtu: 24).map(piece => piece.encode())

  var receiver = Reassembler.new(pool_size: 4 << 20, share: 64 << 10, secret: Random.bytes(16))
  for packet in reverse packets {
    fragment = Fragment.decode(packet) catch invalid {
      Log.line("dropped a packet: {invalid}")
      continue
    }

    if receiver.receive(fragment, report => Log.line("{report}")) is :delivered(bytes) {
      Console.print(bytes.utf8_lossy())
    }
  }

  // Call this on a timer, such as every 30 seconds.
  receiver.sweep(report => Log.line("{report}"))
}
```

`stet build demo/main.stet -o tmp/demo && tmp/demo` runs a longer example, with three hops, a flood,
a lost fragment and a forged one.

| Call | What it does |
|-|-|
| `Fragment.whole(id, bytes)` | Makes one fragment of a datagram, which can have up to 2^31 - 1 bytes. |
| `fragment.split(mtu)` | Yields pieces whose packets fit a link, without copying. |
| `fragment.encode()`, `Fragment.decode(packet)` | Write and read a packet. Its 16-byte header is described in src/fragments.stet. For another format, build each `Fragment` from its fields, which panics if it ends past that size. |
| `Reassembler.new(pool_size, share, secret)` | Sets the pool aside. Both sizes are in bytes. The secret keys its hash table. |
| `receive(fragment, report)` | Returns `:delivered(bytes)`, `:incomplete` or `:discarded`, and reports each datagram that it abandons. |
| `sweep(report)` | Abandons what was already incomplete at the previous sweep. |
| `holes(id)`, `used()`, `used_by(sender)` | Say what's missing from a datagram, and how much of the pool is in use. |

## Why a datagram is abandoned
| Reason | When |
|-|-|
| `conflicting_bytes` | Overlapping fragments disagree. Overlaps that agree are fine. |
| `conflicting_lengths` | Fragments disagree about where it ends. |
| `over_share` | Room ran out, and its sender was over its share. A sender may exceed its share while there's room. |
| `pool_full` | Room ran out with nobody over their share. The oldest goes, unless it's the one that needs the room. |
| `too_large` | It wouldn't fit even in an empty pool. |
| `timed_out` | It was still incomplete at a second sweep. |

As with IP, a datagram whose fragments all arrive twice may be delivered twice, and a sender shouldn't
reuse a number until two sweeps after its last fragment could have arrived. There's no checksum or
signature, so damage is only noticed where fragments overlap, and a packet's sender is taken on
trust. If you know better who sent it, put that in the fragment's id.

## Memory and speed
The pool is made of 256-byte blocks, and bookkeeping counts toward a share. A partial datagram takes
a block for its record, one for every 13 holes, one for each 256-byte page that it has bytes in, and
about one more for every 32 pages. Each sender takes one too. Block tags and the hash table add a
fixed 9% to `pool_size`. Make the pool large enough for all the datagrams that are in flight
together, since hardly any finish in one that's many times too small.

These times are from bench/main.stet, on one core, with a 64 MiB pool:

| Shuffled traffic | A fragment | Payload |
|-|-:|-:|
| 8 KB datagrams at MTU 1,500, one at a time | 280 ns | 4.7 GB/s |
| The same, 5,000 at once | 490 ns | 2.7 GB/s |
| 1 KB datagrams at MTU 127, 5,000 at once | 200 ns | 0.5 GB/s |
| 4 MB as single bytes, which leaves a million holes | 870 ns | |

## What's proved
These hold for any fragments, at any offsets, from any number of senders, and for any pool size,
share and secret. The claims are in reassembly.stet and proved.stet, and src/received.stet says what
they mean by a whole datagram and a disagreement.

- **Delivery.** A datagram is delivered exactly when its end and every byte have arrived without a
  disagreement, and it's those bytes. What arrived before a datagram was abandoned doesn't count. If
  all its fragments are true, it's the original, however they were split, shuffled or repeated.
- **Disagreement.** A fragment that disagrees with what's held, on a byte or on the end, discards the
  whole datagram. Later fragments are refused until a sweep or a lack of room removes the tombstone.
- **Shares.** At the moment that a datagram is abandoned to make room, the pool is really full, and
  either its sender is over its share or nobody is. The arriving fragment counts toward both. So a
  sender that's within its share loses nothing for room in a call that leaves anyone over theirs.
  A fragment is only refused for room if losing its sender's other datagrams wouldn't have been
  enough. Then that sender keeps them, and nobody else who's within their share loses any.
- **Losses.** A datagram is either left as it was or lost whole. Each loss is reported once, with a
  reason that's true, and nothing else is reported. Nothing is lost for room while the pool has space
  for the fragment's bytes, a sixteenth more and 6 KiB. A sweep takes exactly the datagrams that were
  there at the previous one.
- **The pool.** `used()` is the true count of its blocks, and never passes `pool_size`. A sender is
  charged for just the blocks that it has. All are given back when their datagrams leave, and two
  sweeps empty the pool. During `receive`, it may use the three spare blocks that `new` sets aside.
- **No crash.** No packet can make `decode` or `receive` panic or loop forever, and nor can `sweep`.
  `holes`, `used` and `used_by` can't panic, and nor can `new`, given valid sizes and a
  16-byte secret.
- **No heap.** `sweep` never uses the heap, and `receive` only does in a call that delivers.
- **Holes.** `holes` lists exactly the runs of missing bytes, in order.
- **Splitting.** Every piece fits the link and says truly where its bytes belong, and the pieces, end
  to end, are the original. They're the fewest that fit, and the mark of a datagram's end is never
  lost. Decoding a packet gives back the fragment that was encoded, or fails if it was cut short.

### Where the proofs stop
- The claims on crashes and the heap are for a `report` that does nothing. Yours may panic or
  allocate. They assume that memory doesn't run out for `new`, `holes` or a delivered datagram, and
  that the stack has room for the one recursion, which is at most six calls deep.
- The claims on reports are about a proof-only record that `State.tell` keeps. That it also calls
  your `report` is only tested.
- The claim that `receive` doesn't use the heap is on `State.take_in`, which is all of it but the
  few lines that hand over a finished datagram.

A program that imports the package proves the inner claims again, which takes about a minute once.
`sh slow/importer.sh` checks that it can, with the example above. Run it after changing a proof.

## What's only tested
- Which datagram goes, among those that the rule on shares allows: the oldest first, and the sender
  that went over first.
- The exact number of blocks that a datagram takes, and that a repeated fragment needs no room.
- The header's layout, that `decode` ignores a link's padding, and the words of a report.

tests/ compares outcomes, holes, reports and charges with a plain version, on ordinary and forged
traffic, at offsets up to the largest, and with up to 257 senders. test/scale.stet runs 10,000
datagrams at once and half a million holes, and slow/largest.stet the largest datagram. Speed is only
measured, by bench/main.stet.
