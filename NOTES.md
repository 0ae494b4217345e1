# Notes

## Open questions
- **How big is a sender's share?** The spec doesn't say. Here the caller sets one size for all
  senders. Dividing the pool by the number of senders was rejected, since a flood from made-up
  addresses would shrink every honest share to nothing.
- **Does discarding a datagram cover its fragments that are still on their way?** Here it does, for
  as long as the pool remembers the discard. Otherwise a second copy of the bad fragment could start
  the datagram again, and the remaining good ones would finish it. That can still happen once the
  tombstone is gone. It keeps its datagram's age, so the very next sweep may take it, and so may a
  flood. Restarting its age would give it a full period, but would block its number for longer.
- **Should partial datagrams time out?** The spec doesn't say. Here they only do if the caller
  sweeps.
- **Should a sender within its share be safe from a crowd?** It isn't: made-up senders each stay
  within theirs, and about 1,800 packets of 17 bytes push everything else out of a 4 MiB pool. The
  alternative is to reserve shares for senders that the caller names.
- **Should a full pool refuse new datagrams, and not abandon the oldest?** Of 5,000 shuffled 8 KB
  datagrams, all finish in 32 MiB, about 600 in 16 MiB, and none in 4 MiB. Refusing newcomers would
  let those that have begun finish, but scraps could then hold the pool until they're swept.
- **Should delivered and abandoned datagrams be remembered?** They aren't, so a late repeat of a
  delivered one starts it again, and it's later reported as abandoned. One that's far too large is
  reported each time that it fills the pool. Remembering would take a block for each.
- **Should filled holes stop counting toward a share?** Their blocks are kept. So 8,000 bytes that
  first came as every other byte are charged 86 KiB, and 9 KiB if they came in order. Giving the
  blocks back would mean moving the holes that remain.

## Rules that must always hold
1. A datagram is delivered only when every byte is present, and it's the bytes that were sent,
   however its fragments were split, shuffled or repeated.
2. Every fragment fits the link that it was split for, and splitting loses nothing.
3. Overlapping fragments that disagree cause the whole datagram to be discarded.
4. A sender over its share of the pool loses its partial datagrams before anyone within their share
   does.
5. Partial datagrams never take more memory than the pool, and give all of it back when they leave.
6. No partial datagram is abandoned without a report that says why, or for room while there's room.
7. Nothing that arrives from a link can crash the receiver.
8. A fragment that isn't kept costs no other datagram of its sender, or of one within its share.

## Other rules
- An arriving fragment counts toward its sender's share before anything is abandoned for it.
- If several senders are over their share, the one that went over first pays until it's back within
  its share, and then the next. It pays even if the fragment is then refused.
- A datagram's age runs from its first fragment, and the oldest goes first. The one that needs the
  room is passed over, unless its sender has to pay and would still have to after losing all its
  others. Then it goes alone, and those stay.
- A repeated fragment, one that completes its datagram, and a whole datagram need no room.
- A datagram that's discarded for a disagreement is reported once, and leaves a one-block tombstone
  that's charged to its sender. Its later fragments come back `:discarded` until the tombstone is
  swept or gives way for room, as a partial datagram would.
- A datagram that's abandoned for any other reason is forgotten, and a later fragment starts it again.
- A datagram keeps the blocks for the most holes that it has had, until it leaves the pool.
- Fragments needn't be aligned, and may be empty. One that isn't marked as last may reach the
  datagram's end, but nothing is delivered until a marked one has come.
- The pool's size and the share are rounded down to whole blocks. A pool can be up to 64 GiB.
