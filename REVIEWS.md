# Reviews

## 2027-01-07, at 4f243bd
One small bug, in how much memory a pool takes. No wrong delivery, unreported loss or panic was found.

### Bugs
1. **A pool takes 13% more than `pool_size`, where README.md says "a fixed 9%".**
   - Input: `Reassembler.new(1 << 30, 1 << 20, secret)`, and then five million one-byte first
     fragments, each with a new id, to fill it. Read the process's resident memory.
   - Right answer: about 1,143,000 KiB, which is the pool's 1,048,576 and 9%. Someone who budgets for
     a fixed pool goes by that figure.
   - What it did: it grew by 1,187,876 KiB, which is 13.3% over, or 44 MiB more than README.md says.
     It was 11.4% over straight after `new`. Pools of 4, 64, 1,000 and 2,048 MiB were 13% over or more.
     The commit that first gave the figure, 6a321cb, measures the same with today's toolchain.

### For the owner to decide
README.md or NOTES.md allows each of these, but each could hurt a user. All were seen. `1/2` is sender
1's datagram 2.
- **Should a pin save a datagram that's larger than a share?** This is NOTES.md's open question, and
  the ticket's firmware image is likely to be that large. With the sizes in README.md's example, a
  4 MiB pool and a 64 KiB share, `pin` returns true for a 1 MB partial datagram. It then goes as
  `over_share` at the 3,949th one-byte fragment from others. The only remedy is to raise everyone's share.
- **Should a pin be able to shut everyone else out?** With a pool and a share of 64 KiB, and 62,000
  bytes pinned, another sender's one-byte first fragment is refused as `pool_full`. Nothing of more
  than one fragment gets through until the pin ends, which may be never if the caller doesn't sweep.
- **Should datagrams be lost for a fragment that can't fit beside the pin anyway?** With a pool of
  5,120 and a share of 3,072, 1/1 has 1,536 bytes and is pinned, and 1/2 has one byte. A first fragment
  of 2,048 bytes for 2/1 reports 1/2 as `over_share`, and then itself as `pool_full`.
- **Is it all right that one forged packet ends a pinned datagram?** An empty last fragment at offset
  0 under its id, 16 bytes in all, discards a pinned 1 MB. Its tombstone then refuses a whole resend.

These were settled by an earlier ticket, and still happen with the default settings:
- `a`, a sweep, a disagreeing `X`, a sweep, `X` again and a last `b` deliver `Xb`.
- After `ab` is delivered, a late repeat of `b` and a new `c` under the same number deliver `cb`.
- 1,821 packets of 17 bytes from made-up senders push a sender that's within its share out of 4 MiB.
- 8,000 bytes that first come as every other byte are `too_large` for a 64 KiB pool.

### What was tried
- The ticket's seven cases, a pool of no bytes, empty fragments, the largest ids, offset and MTU, and
  slow/largest.stet. An MTU of 16 panics, as its type says.
- 4.5 million random fragments of known datagrams, in tiny pools with each setting, each given to a
  receiver that pins and to an unpinned copy. Deliveries were right and shares were respected. A pin
  never lost a datagram that the copy kept, or changed an answer unless the copy lost the pinned one.
- 4 million random fragments with no pin, here and at 5571f0c, before pinning. The answers were the
  same, and so were the benchmark's times, within this machine's considerable noise.
- Floods past a pin, from one sender to three million, in pools of 4 to 256 MiB. A pin added about 10
  to 25% to each fragment. Two million holes, made in four orders, took 1 to 7 seconds.
- A program that imports the package and pins. It proves and runs. A `report` that fails, or that reads
  the receiver, doesn't compile. A remembered id takes 44 bytes, as README.md says.
