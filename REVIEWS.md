# Reviews
Both bugs below have since been fixed, and the owner has settled the questions. README.md and
NOTES.md say what holds today.

## 2027-01-07, a second look, at c637e64
One bug: a program that imports the package and receives with it can't be released. No wrong
delivery, unreported loss or panic was found. The first review's bug, below, is still open.

### Bugs
1. **`stet release` refuses README.md's example, and the two other importers tried that call
   `receive`.**
   - Input, with stet 20270105-b000e3838: `stet new app tool empty`, and in it `stet add DIR
     net/reassembly`. Put README.md's example in src/main.stet, unchanged, and run `stet release`.
   - Right answer: it writes out/main. SPEC.md asks for "a package that other programs import",
     README.md gives these steps, and a release is how a Stet program ships.
   - What it did: it built nothing, and said:
     ```
     deps/net.reassembly/src/history.stet:110:3: error: unproved: This index may be out of range, and
     `must not panic` covers it. This is in package `net/reassembly`. Its author needs to fix it.
     ```
   - It fails every time, with or without `remember`, with `--fresh` or `--thorough`, and after
     `stet prove deps`. An importer that splits, sweeps, pins and asks for a `fate`, but never calls
     `receive`, is released. With the same toolchain, the example is released at 0fddffa, before the
     ticket on overload, and refused at 5571f0c, after it.
   - Other checks don't show it. slow/importer.sh passes, and so do `stet prove --thorough` and
     `stet build` in the importer, and `stet release` of this package and of its demo. No index was
     seen to go out of range in a run.

### For the owner to decide
README.md or NOTES.md allows each of these, but each could hurt a user. All were seen, with the sizes
in README.md's example.
- **Should the sender that went over first pay, however slightly it's over?** 1/1 has 65,000 bytes,
  which take 68,096 of a 65,536-byte share. Sender 2 then floods. At its 5,373rd one-byte fragment,
  1/1 is lost as `over_share`, while the flooder holds 4,126,720 bytes and has lost nothing.
- **Is it all right that `remember` lets one packet silence a datagram?** A forged, empty, whole 1/1,
  16 bytes in all, is delivered. The real 1/1's fragments then come back `:duplicate`, with no report,
  and its bytes are never delivered. Without `remember`, they are.
- **Should one sender be able to push out everyone's ids?** With `remember: 4096`, 4,096 empty
  datagrams from sender 2 let a repeat of 1/1 be delivered again. Shares don't cover ids.
- **Should README.md count the blocks of a sparse datagram?** Its "about one more for every 32 pages"
  only holds for pages that are close together. One byte at the largest offset takes 9 blocks, where
  that gives about 4, and 32 bytes that are 8 KiB apart take 70, where it gives about 38.

### What was tried
The first review was mostly of pins. This one was mostly of importers, remembering and large sizes.
- 5.4 million fragments of known datagrams, split by up to three hops and padded, with sizes on each
  side of 256 bytes, 8 KiB and 256 KiB, under each setting. A separate log agreed on every delivery,
  fate and forgotten id, and on the order of sweeps and of losses within a line.
- An importer, under `stet run`, in which 16 tasks share a receiver and every packet comes twice. Also
  a `report` that waits and is canceled during a sweep, and a copy of a receiver. All were right.
- 150,000 random fragments, with the largest ids and offsets, built natively, as JavaScript and as
  WebAssembly. The three gave the same answers.
- A 9 GiB pool that remembers 16,777,216 ids, overfilled with 1 MB datagrams. Each was delivered
  intact or reported. A sweep of 12 million datagrams took 3.5 seconds, and emptied it.
- Five patterns of ids, with a secret of zeros, took about the same time. With two million holes, a
  jump from the last to the first took 24 ms, and `holes` took 28 ms. The demo runs as README.md says.

## 2027-01-07, at 4f243bd
One small bug, in how much memory a pool takes. No wrong delivery, unreported loss or panic was found.

### Bugs
1. **A pool takes 13% more than `pool_size`, where README.md says "a fixed 9%".**
   - Input: `Reassembler.new(1 << 30, 1 << 20, secret)`, and then five million one-byte first
     fragments, each with a new id, to fill it. Read the process's resident memory.
   - Right answer: about 1,143,000 KiB, which is the pool's 1,048,576 and 9%. Someone who budgets for
     a fixed pool goes by that figure.
   - What it did: it grew by 1,187,876 KiB, which is 13.3% over, or 44 MiB more than README.md says.
     It was 11.4% over straight after `new`. Pools of 4, 64, 1,000 and 2,048 MiB were 13% over or more.
     The commit that first gave the figure, 6a321cb, measures the same with today's toolchain.

### For the owner to decide
README.md or NOTES.md allows each of these, but each could hurt a user. All were seen. `1/2` is sender
1's datagram 2.
- **Should a pin save a datagram that's larger than a share?** This is NOTES.md's open question, and
  the ticket's firmware image is likely to be that large. With the sizes in README.md's example, a
  4 MiB pool and a 64 KiB share, `pin` returns true for a 1 MB partial datagram. It then goes as
  `over_share` at the 3,949th one-byte fragment from others. The only remedy is to raise everyone's share.
- **Should a pin be able to shut everyone else out?** With a pool and a share of 64 KiB, and 62,000
  bytes pinned, another sender's one-byte first fragment is refused as `pool_full`. Nothing of more
  than one fragment gets through until the pin ends, which may be never if the caller doesn't sweep.
- **Should datagrams be lost for a fragment that can't fit beside the pin anyway?** With a pool of
  5,120 and a share of 3,072, 1/1 has 1,536 bytes and is pinned, and 1/2 has one byte. A first fragment
  of 2,048 bytes for 2/1 reports 1/2 as `over_share`, and then itself as `pool_full`.
- **Is it all right that one forged packet ends a pinned datagram?** An empty last fragment at offset
  0 under its id, 16 bytes in all, discards a pinned 1 MB. Its tombstone then refuses a whole resend.

These were settled by an earlier ticket, and still happen with the default settings:
- `a`, a sweep, a disagreeing `X`, a sweep, `X` again and a last `b` deliver `Xb`.
- After `ab` is delivered, a late repeat of `b` and a new `c` under the same number deliver `cb`.
- 1,821 packets of 17 bytes from made-up senders push a sender that's within its share out of 4 MiB.
- 8,000 bytes that first come as every other byte are `too_large` for a 64 KiB pool.

### What was tried
- The ticket's seven cases, a pool of no bytes, empty fragments, the largest ids, offset and MTU, and
  slow/largest.stet. An MTU of 16 panics, as its type says.
- 4.5 million random fragments of known datagrams, in tiny pools with each setting, each given to a
  receiver that pins and to an unpinned copy. Deliveries were right and shares were respected. A pin
  never lost a datagram that the copy kept, or changed an answer unless the copy lost the pinned one.
- 4 million random fragments with no pin, here and at 5571f0c, before pinning. The answers were the
  same, and so were the benchmark's times, within this machine's considerable noise.
- Floods past a pin, from one sender to three million, in pools of 4 to 256 MiB. A pin added about 10
  to 25% to each fragment. Two million holes, made in four orders, took 1 to 7 seconds.
- A program that imports the package and pins. It proves and runs. A `report` that fails, or that reads
  the receiver, doesn't compile. A remembered id takes 44 bytes, as README.md says.
