# Notes

## Open questions
- Does rule 14 cover a program that says `must not panic` or `must terminate`? It's taken not to, as
  those are the program's own demands, and not calls or settings of the package. One that says either,
  and receives or sweeps, is refused a release, as README.md says.

## Rules that must always hold
These hold with any settings.

1. A datagram is delivered only when every byte is present, and it's the bytes that were sent,
   however its fragments were split, shuffled or repeated.
2. Every fragment fits the link that it was split for, and splitting loses nothing.
3. Overlapping fragments that disagree cause the whole datagram to be discarded.
4. A sender over its share of the pool loses its partial datagrams before anyone within their share
   does.
5. Partial datagrams never take more memory than the pool, and give all of it back when they leave.
6. No partial datagram is abandoned without a report that says why, or for room while there's room.
7. Nothing that arrives from a link can crash the receiver.
8. A fragment that isn't kept costs no other datagram of its sender, or of one within its share.
9. While an id is remembered, nothing under it is delivered or reported again, and its fragments
   cost nobody any room.
10. An id is only remembered if its datagram really finished that way. It's only forgotten by the
    caller, by a sweep if it has been remembered ever since the previous one ended, or as the first
    to have finished when there's no place for another.
11. Sweeping never uses the heap, and receiving only does for a datagram that it delivers.
12. Only the caller sets a pin, and it never outlives its datagram.
13. A receiver that never pins gives the same answers, as fast, as if there were no pins.
14. A program that imports the package can be released, whichever of its calls and settings it uses.
15. A receiver never takes more memory, and a sender is never charged more blocks, than README.md
    says.

## Other rules
- The caller sets one share for all senders. None is reserved, so a crowd of made-up senders can
  push out one that's within its share. A full pool never refuses a datagram for being new.
- Only sweeps time a datagram out.
- An arriving fragment counts toward its sender's share before anything is abandoned for it.
- If several senders are over their share, the one that went over first pays until it's back within
  its share, and then the next. It pays however slightly it's over, and even if the fragment is then
  refused.
- A datagram's age runs from its first fragment. The oldest goes first for room, or with
  `stalled_first`, the one that has gone longest without progress. The one that needs the room is
  passed over, unless its sender has to pay and would still have to after losing all its others that
  aren't pinned. Then it goes alone, and those stay.
- The caller can pin one datagram that's being rebuilt, and pinning another moves the pin. Pinning
  any other id fails and changes nothing. Pinning and unpinning change only the pin, and use no heap.
- The pinned datagram is passed over for room, and the next in line goes. If its sender is over its
  share with nothing else to lose, the next sender that's over pays, even if the pinned one then has
  to go too. It still times out, is discarded for a disagreement, and can be `too_large`.
- A pin doesn't outrank shares, so it only makes sure of a datagram that fits in one. It may leave no
  room for others.
- A datagram that can't fit in the pool beside the pinned one goes itself, unless rule 4 takes the
  pinned one. It's reported as `over_share` if its sender is over its share, and else as `pool_full`.
- If the pinned datagram needs room, and its sender would still have to pay after losing all its
  others, the other senders that are over their share pay before it does, whenever they went over.
  Its sender's others only go once that would save it, which keeps rule 8.
- A datagram makes progress with its first fragment, and with each that brings a missing byte or its
  first end mark, and doesn't disagree. Sweeps go by age whatever the settings, oldest first.
- A repeated fragment, one that completes its datagram, and a whole datagram need no room.
- A datagram that's discarded for a disagreement is reported once, and leaves a one-block tombstone
  that's charged to its sender. Its later fragments come back `:discarded` until the tombstone is
  swept or gives way for room, as a partial datagram would, even if its id is forgotten. It keeps
  its datagram's age and last progress.
- A datagram finishes when it's delivered or reported, and within a call, in the order of the
  reports. Its id is then remembered, if the caller asked for any to be. Neither refusing a fragment
  nor leaving the pool makes a tombstone's id remembered afresh.
- A fragment with a remembered id isn't compared with anything, and changes nothing, not even how
  long the id is remembered. One whose id has no record or memory starts a new datagram.
- A sweep forgets ids before it times anything out. The next sweep forgets those that it timed out.
- Forgetting an id frees its place, and touches nothing in the pool.
- Remembering takes at most 64 bytes an id, set aside at the start, outside the pool and all shares.
  Whatever ids senders choose, a fragment's cost doesn't grow in proportion to how many there are.
- A datagram keeps the blocks for the most holes that it has had, until it leaves the pool.
- Fragments needn't be aligned, and may be empty. One that isn't marked as last may reach the
  datagram's end, but nothing is delivered until a marked one has come.
- The pool's size and the share are rounded down to whole blocks. A pool can be up to 64 GiB.
