# reassembly
This Stet package splits messages that are too large for a network link, and rebuilds them at the
other end, in whatever order the pieces arrive. The receiver works inside a fixed amount of memory.
When that runs out, it chooses which unfinished message to abandon, and reports why. It uses no
sockets and no clock, so your program moves the bytes and keeps the time.

## The words that it uses
- A **datagram** is a whole message. Its **id** is its sender and a number that the sender chose.
- A **fragment** is a run of a datagram's bytes, and a **packet** is a fragment with a 16-byte
  header. A link's **MTU** is the size of the largest packet that it carries.
- A **partial** datagram is one that's being rebuilt, and its **holes** are the runs of bytes that it
  still lacks.
- The **pool** is the memory that a receiver sets aside for all its partial datagrams. It's made of
  256-byte **blocks**, which hold both their bytes and their bookkeeping.
- A **share** is how much of the pool each sender may use without being the first to lose datagrams.
  It's the same for all senders, and one may use more while there's room.
- A **sweep** is a call that you make on a timer. It abandons the datagrams that were already partial
  at the previous sweep, and nothing else times one out.
- A **tombstone** is a one-block marker that's left when a datagram's fragments disagree. It refuses
  that datagram's later fragments.

## Try it
Make a project and add the package to it, where DIR is the full path of this folder. Adding it takes
a minute or two the first time.

```sh
stet new hello tool empty
cd hello
stet add DIR net/reassembly
```

Then replace src/main.stet with this program.

```stet
import net/reassembly { DatagramId, Fragment, Reassembler }

fn main() {
  // The sender splits a datagram for a link that carries 24 bytes. A later hop can decode any of
  // these packets and split it again.
  id = DatagramId { sender: 1, number: 1 }
  datagram = Fragment.whole(id, "Too long for one packet")
  packets = datagram.split(mtu: 24).map(piece => piece.encode())

  // The receiver has a pool of 4 MiB, and gets the packets in reverse order.
  var receiver = Reassembler.new(pool_size: 4 << 20, share: 64 << 10, secret: Random.bytes(16))
  for packet in reverse packets {
    fragment = Fragment.decode(packet) catch invalid {
      Log.line("dropped a packet: {invalid}")
      continue
    }

    if receiver.receive(fragment, report => Log.line("{report}")) is :delivered(bytes) {
      Console.print(bytes.utf8_lossy())
    }
  }

  // Call this on a timer, such as every 30 seconds.
  receiver.sweep(report => Log.line("{report}"))
}
```

`stet run` now prints this line:

```text
Too long for one packet
```

For a longer example, run `stet run demo/main.stet` in this package's folder. It has three hops, a
flood, a lost fragment and a forged one.

## The calls
| Call | What it does |
|-|-|
| `Fragment.whole(id, bytes)` | Makes one fragment of a datagram, which can have up to 2^31 - 1 bytes. |
| `fragment.split(mtu)` | Yields pieces whose packets fit a link, without copying. |
| `fragment.encode()`, `Fragment.decode(packet)` | Write and read a packet. Its header is described in src/fragments.stet. For another format, build each `Fragment` from its fields, which panics if it ends past that size. |
| `Reassembler.new(pool_size, share, secret)` | Sets the pool aside. Both sizes are in bytes. The secret is 16 bytes that senders can't guess, and keys its hash tables. It also takes `remember` and `stalled_first`, which are described below. |
| `receive(fragment, report)` | Returns `:delivered(bytes)`, `:incomplete`, `:discarded` or `:duplicate`, and reports each datagram that it abandons. |
| `sweep(report)` | Forgets the ids that have been remembered ever since the previous sweep ended, and then abandons what was already incomplete at it. |
| `fate(id)` | Returns `:delivered` or `:abandoned(reason)`, or none if the id isn't remembered. |
| `forget(id)` | Forgets an id, so that its sender can resend under the same number. A disagreement's tombstone stays in the pool, and refuses fragments until it leaves. |
| `pin(id)` | Pins a datagram in place of any other, so that it's passed over for room. Returns false, and changes nothing, if it isn't being rebuilt. |
| `pinned()`, `unpin()` | Return the pinned id, or none, and end the pin if there is one. |
| `holes(id)`, `used()`, `used_by(sender)` | Say what's missing from a datagram, and how much of the pool is in use. |

Remembering ids and pinning a datagram are both optional, and each has a section below.

## Why a datagram is abandoned
Each report has the datagram's id and one of these reasons. src/victims.stet gives the whole policy
for choosing which datagram goes for room.

| Reason | When |
|-|-|
| `conflicting_bytes` | Overlapping fragments disagree. Overlaps that agree are fine. |
| `conflicting_lengths` | Fragments disagree about where it ends. |
| `over_share` | Room ran out, and its sender was over its share. A sender may exceed its share while there's room. |
| `pool_full` | Room ran out with nobody over their share. The oldest goes, or with `stalled_first` the one that has gone longest without progress, unless it's pinned or needs the room. The one that needs the room only goes if it can't fit beside the pinned one. |
| `too_large` | It wouldn't fit even in an empty pool. |
| `timed_out` | It was still incomplete at a second sweep. |

As with IP, a datagram whose fragments all arrive twice may be delivered twice, unless its id is
remembered. A sender shouldn't reuse a number until two sweeps after its last fragment could have
arrived, or three if ids are remembered. There's no checksum or signature, so damage is only noticed
where fragments overlap, and a packet's sender is taken on trust. If you know better who sent it, put
that in the fragment's id.

## Overload and late fragments
Two independent settings keep a receiver delivering when its pool is too small. Both are off by
default. To use them, add `remember: 4096` or `stalled_first: true` to the call of `new`. This is
what they do for 3,000 datagrams that need 1,233 KiB at their peak, in a 1,024 KiB pool
(tests/overload.tests):

| `remember` | `stalled_first` | Delivered | Reports |
|-:|-|-:|-:|
| 0 | false | 286 | 5,334 |
| 0 | true | 648 | 5,299 |
| 4,096 | false | 1,663 | 1,337 |
| 4,096 | true | 2,303 | 697 |

**`remember`** is how many slots to set aside for the ids of finished datagrams, up to 16,777,216.
Use it if the pool may fill, or if links repeat packets. A datagram finishes when it's delivered or
reported. While its id is remembered, its fragments come back `:duplicate` if it was delivered and
otherwise `:discarded`, without being compared, reported or given any room.
- **One forged packet can silence a datagram.** An empty, whole datagram takes just 16 bytes. If it
  comes first, it's delivered and its id is remembered. The real one's fragments then come back
  `:duplicate`, with no report, and it's never delivered. Without `remember`, both would be. A
  receiver can't tell which is real, so if packets can be forged, do one of these:
  - Authenticate each packet before you pass it to `receive`.
  - Check each delivered datagram, as by a signature inside it, and call `forget(id)` at once if it's
    false. Any real fragments that were turned away before that have to be sent again.
  - Leave `remember` off.
- **Remember at least as many as can finish,** at the busiest, while one datagram's
  fragments are still arriving. Count those that are abandoned, and those of a single fragment. A
  sweep forgets an id within two intervals, so there's no use for more than finish in that time.
- **A flood can push ids out early.** When there's no slot for another, the id that finished first
  is forgotten, whoever sent it, and one 16-byte packet is enough to take a slot. So this doesn't
  stop a replay: a forgotten datagram can be delivered or reported again.
- **Senders wait a sweep longer to reuse a number,** which is three after its last fragment could
  have arrived: the second may time it out, and the third forgets that. That's 90 seconds if you
  sweep every 30. Any sooner, the new datagram may be turned away with no report, unless you call
  `forget(id)`. If you never sweep, an id stays until it's pushed out.

**`stalled_first`** abandons the datagram that has gone longest without progress, wherever the
oldest would go for room. Progress is a first fragment, a missing byte or a first end mark, and
never a repeat or a disagreement. Use it if the pool may fill while many datagrams arrive together,
since the oldest is then often the nearest to done. It does most along with `remember`. A sender can
keep its datagram from going first by trickling new bytes, but shares still decide who pays, and
sweeps still go by age.

## Pinning the datagram that matters
Pin a datagram that would cost much more to lose than the rest, such as a firmware image among sensor
readings. While you wait for its `holes` to be sent again, it becomes both the oldest and the most
stalled, and so the first to go. After `pin(id)` it's passed over, and the next in line goes with its
usual report. That's the arriving fragment's own datagram, if it can't fit beside the pinned one.

A receiver has one pin, which takes no room. It lasts until you move it, you call `unpin()`, or its
datagram is delivered or reported. An unpinned datagram has the turn in line that it would have had
anyway, and a later one with the same id isn't pinned.
- **Shares come first, so make the share large enough for it,** as the next section shows. A sender
  that's over its share pays with its other datagrams. If the pinned one alone puts it over, that
  goes as `over_share` when room runs out and no other sender is over theirs.
- **It gets no more time.** It still times out at its second sweep. It's also still discarded for a
  disagreement, or for being too large for the pool.

## Choosing a share
Bookkeeping counts toward a share, as bytes do. A sender is charged one block for itself, one for
each tombstone, and these for each partial datagram:

1. **One for its record.**
2. **One for every 13 holes,** rounded up, by the most that it has had at once. Until its end has
   arrived, what follows its last byte is a hole too. If you don't know how many there will be, take
   the number of its fragments or half its size, whichever is less, and add one.
3. **One for each stretch that has any of its bytes.** Cut it from offset 0 into stretches of 256
   bytes, and count those that have a byte. Do the same for 8 KiB, 256 KiB, 8 MiB, 256 MiB and 2 GiB
   in turn, but stop after the first size that's more than the offset of its last byte.

| What has arrived | Sender and record | For holes | For stretches | Blocks |
|-|-:|-:|-|-:|
| One byte at offset 0 | 2 | 1 | 1 | 4 |
| One byte at the largest offset | 2 | 1 | 1 + 1 + 1 + 1 + 1 + 1 | 9 |
| 32 bytes from 0, 256 bytes apart | 2 | 3 | 32 + 1 | 38 |
| 32 bytes from 0, 8 KiB apart | 2 | 3 | 32 + 32 + 1 | 70 |
| 32 bytes from 0, 64 MiB apart | 2 | 3 | 32 + 32 + 32 + 32 + 8 + 1 | 142 |
| The first 65,000 bytes, in order | 2 | 1 | 254 + 8 + 1 | 266 |

So 65,000 bytes don't fit a share of 64 KiB, which is 256 blocks. Say that's your largest datagram,
and it arrives at MTU 1,500 as 44 fragments, in any order. Allow for 45 holes, which take 4 blocks.
That makes 2 + 4 + 263 = 269 blocks, so **choose a share of at least 68,864 bytes,** and add 268
blocks for each other such datagram that a sender may have in flight. If hops or resends could split
it in any way, allow for 32,501 holes, which makes 2,766 blocks, or 708,096 bytes.

## Memory and speed
A receiver takes at most **`pool_size` and 14% more, 44 bytes for each id in `remember`, and 6 MiB,**
however full it is and with any settings. For a 1 GiB pool and no ids, that's 1,201,521 KiB. The 14%
is for the blocks' own overhead and the hash table, and the 6 MiB is for the allocator's rounding.
`new` sets it all aside, though some only becomes resident as it's used. A delivered datagram and a
list from `holes` are yours, and aren't counted.

Make the pool large enough for all the datagrams that are in flight together, since hardly any finish
in one that's many times too small. Remembered ids are outside the pool and the shares.

These times are from one run of `stet build bench/main.stet -o tmp/bench && tmp/bench`, on one core
of a shared Intel Xeon. That machine is noisy, and other runs differed by up to a half, so measure
on your own. The fragments are shuffled. The pool is 64 MiB and both settings are off, unless a row
says otherwise.

| Traffic | A fragment | Payload |
|-|-:|-:|
| 8 KB datagrams at MTU 1,500, one at a time | 432 ns | 3,085 MB/s |
| The same, 5,000 at once | 1,230 ns | 1,083 MB/s |
| 5,000 at once, with `stalled_first` | 1,451 ns | 918 MB/s |
| 5,000 at once, remembering 65,536 ids | 1,652 ns | 806 MB/s |
| 5,000 at once, remembering 16,777,216 ids | 1,725 ns | 772 MB/s |
| 5,000 at once in a 4 MiB pool, which delivers only 2 of 500,000 | 840 ns | 1,585 MB/s |
| 1 KB datagrams at MTU 127, 5,000 at once | 328 ns | 304 MB/s |
| 4 MB as single bytes, which leaves a million holes | 1,774 ns | under 1 MB/s |

Allow for either setting to add up to 60% to a fragment's time when many datagrams arrive together.

## What's proved
These rules hold for any fragments, at any offsets, from any number of senders, and for any pool
size, share, secret and settings. Each rule's claims are headed by its name, so
`grep -n "Rule: Shares" *.stet src/*.stet` finds all of those on shares. src/received.stet says what
they mean by a whole datagram and a disagreement, and src/history.stet by remembering.

- **Delivery.** A datagram is delivered exactly when its end and every byte have arrived without a
  disagreement, and it's those bytes. What arrived before a datagram was abandoned doesn't count, and
  nor does a fragment that's turned away. If all the fragments with its id are true parts of one
  datagram, nothing else is delivered, however they were split, shuffled or repeated.
- **Disagreement.** A fragment that disagrees with what's held, on a byte or on the end, discards the
  whole datagram. It leaves a tombstone, which refuses later fragments until a sweep or
  a lack of room removes it. Then they can start the datagram again, unless its id is remembered.
- **Shares.** At the moment that a datagram is abandoned to make room, the pool is really full, and
  either its sender is over its share or nobody is. The arriving fragment counts toward both. So a
  sender that's within its share loses nothing for room in a call that leaves anyone over theirs.
- **Refusals.** A fragment is only refused for room if losing its sender's other unpinned datagrams
  wouldn't have been enough. Then that sender keeps them, and nobody else who's within their share
  loses any. It's only refused as `pool_full` while another datagram is pinned.
- **Pinning.** `pin` works exactly for a datagram that's being rebuilt, and nothing else sets a pin.
  `pin` and `unpin` change nothing but the pin. Unless you move it or unpin, it ends exactly when its
  datagram is delivered or reported.
- **Pinned datagrams.** A pinned datagram never goes as `pool_full`. It only goes as `over_share` if
  it alone puts its sender over its share, and no other sender is over theirs. So while its sender
  is within its share, no flood from others can take it, though it can still time out or be
  discarded for a disagreement.
- **Losses.** A datagram is either left as it was or lost whole. Each loss is reported once, with a
  reason that's true, and nothing else is reported. Nothing is lost for room while the pool has space
  for the fragment's bytes, a sixteenth more and 6 KiB. A sweep takes exactly the datagrams that were
  there at the previous one.
- **Remembering.** While an id is remembered, nothing under it is delivered or reported, and its
  fragments change nothing. They come back `:duplicate` exactly if it was delivered. Only delivered
  or reported datagrams are remembered, and `fate` says truly how each finished. Every one is
  remembered, unless more than `remember` finish in one call.
- **Forgetting.** `forget` forgets its id, and changes no other id and nothing in the pool. A sweep
  forgets the ids that have been remembered ever since the previous one ended. Otherwise an id is
  only forgotten when every slot is taken by ids that finished later. After three sweeps with no
  fragment between them, any number can be used again.
- **The pool.** `used()` is the true size of the blocks in use, and never passes `pool_size`. A
  sender is charged for just the blocks that it has. All are given back when their datagrams leave,
  and two sweeps in a row empty the pool. While it runs, `receive` may use three spare blocks that
  `new` sets aside.
- **No crash.** No packet can make `decode` or `receive` panic or loop forever, and nor can `sweep`.
  `holes`, `fate`, `forget`, `pin`, `unpin`, `pinned`, `used` and `used_by` can't panic, and nor can
  `new`, given valid sizes and a 16-byte secret.
- **No heap.** `sweep`, `pin` and `unpin` never use the heap, and `receive` only does in a call that
  delivers.
- **Holes.** `holes` lists exactly the runs of missing bytes, in order. Until the datagram's end has
  arrived, the last one runs to the largest size, 2^31 - 1.
- **Splitting.** Every piece fits the link and says truly where its bytes belong, and the pieces, end
  to end, are the original. They're the fewest that fit, and the mark of a datagram's end is never
  lost. Decoding a packet gives back the fragment that was encoded, or fails if it was cut short.

### Where the proofs stop
- Ids are taken on trust. A forged fragment, or one that's left from an earlier datagram with the
  same id, can be delivered as part of a datagram, or get it discarded even if it's pinned. With
  `remember`, a forged whole datagram can get the real one turned away.
- Room, shares and `too_large` go by the blocks that a datagram has, which include those for holes
  that it has since filled. That can be eleven times its size, if it first comes as every other byte.
- The claims count blocks, and not the process's memory, which is more than `pool_size`.
- The claims on crashes and the heap are for a `report` that does nothing. Yours may panic or
  allocate. They assume that memory doesn't run out for `new`, `holes` or a delivered datagram, and
  that the stack has room for the one recursion, which is at most six calls deep.
- The claims on reports are about a proof-only record that `State.tell` keeps. That it also calls
  your `report` is only tested.
- The claim that `receive` doesn't use the heap is on `State.take_in`, which is all of it but the
  few lines that hand over a finished datagram.

`stet prove` prints "Not proved, since this program doesn't build their code" for three loop
invariants in `State.time_out`. That takes nothing from the claims on sweeps. The prover goes through
each program in this folder, and the line comes from those that never sweep, such as
bench/main.stet. The invariants are proved with each one that does sweep, and so are the claims on
sweeps. `stet prove proved.stet` shows that, and doesn't print the line.

### Releasing a program that imports it
A program that imports the package proves the inner claims again, which takes a few minutes once.

It can be released whichever calls and settings it uses, and it can say `must only panic explicitly`.
But if it receives or sweeps, its release is refused if it says `must not panic` or `must terminate`,
in spite of the claims on crashes above.

## What's only tested
- Which datagram goes, among those that the rule on shares allows, is only tested. That covers the
  oldest or the most stalled going first, the sender that went over first paying first, which goes in
  place of a pinned one, and an unpinned one's turn in line.
- So is the rule that the ids which finish in one call are forgotten in the order of their reports.
- So are the count of a datagram's blocks that's given above, and that a repeated fragment needs no
  room.
- So are the header's layout, that `decode` ignores a link's padding, and the words of a report.
- That an importer can be released is only tried, with the example above and with a program that
  uses every call and both settings.
- Speed and memory are only measured, and memory only in a native build on x86-64 Linux.

## Where things are
reassembly.stet has the calls and their claims, and proved.stet has the claims about several calls in
a row. The code behind them is in src/, where each file begins by saying what it's for.

To check a change, run `stet prove --thorough` and then `stet test --thorough --scripts`. The folders
tests/ and test/ differ in how Stet runs them. It runs the tests in tests/ in a sandbox, without
optimizing, and it builds each file in test/ as a program of its own, but only with `--scripts`.

| Where | What's tested there |
|-|-|
| tests/rules/ | These are cases worked by hand. Each file is named for a rule above, and `stalled_first` has one too. |
| tests/ | Generated traffic is checked against the rules, and compared with a plain version by pair.tests. It's ordinary and forged, with and without each setting and pins, at offsets up to the largest, and from up to 257 senders. This page's counts of blocks and deliveries are checked here too. |
| src/*.tests | These test one module each. Those of splitting and packets are in src/fragments.tests. |
| test/ | scale.stet runs 10,000 datagrams at once, half a million holes and a pin in a flood. remembering.stet remembers the most ids. |

The checks in slow/ take too long for that, so they're run by hand.
- Run `sh slow/importer.sh` after changing any code or proof. No other test shows that an importer
  can be released.
- Run `sh slow/memory.sh` after changing what a block or an id holds.
- `stet build slow/largest.stet -o tmp/largest && tmp/largest` rebuilds the largest datagram, which
  needs about 7 GB of memory.
