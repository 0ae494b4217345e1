# Notes

## Rules that must always hold
These hold with any settings.

1. A datagram is delivered only when every byte is present, and it's the bytes that were sent,
   however its fragments were split, shuffled or repeated.
2. Every fragment fits the link that it was split for, and splitting loses nothing.
3. Overlapping fragments that disagree cause the whole datagram to be discarded.
4. A sender over its share of the pool loses its partial datagrams before anyone within their share
   does.
5. Partial datagrams never take more than the pool, and give all of it back when they leave. A
   receiver never takes more memory, and a sender is never charged more blocks, than README.md says.
6. No partial datagram is abandoned without a report that says why, or for room while there's room.
7. Nothing that arrives from a link can crash the receiver.
8. A fragment that isn't kept costs no other datagram of its sender, or of one within its share.
9. An id is only remembered if its datagram really finished that way. While it is, nothing under it
   is delivered or reported again, and its fragments cost nobody any room. It's only forgotten by the
   caller, by a sweep if it has been remembered ever since the previous one ended, or as the first
   to have finished when there's no slot for another.
10. Sweeping never uses the heap, and receiving only does for a datagram that it delivers.
11. Only the caller sets a pin, and it never outlives its datagram.
12. A program that imports the package can be released, whichever of its calls and settings it uses.
    This doesn't cover one that itself says `must not panic` or `must terminate`.

## Other rules
These are the rules that neither SPEC.md nor README.md gives.

- **Sizes.** The pool's size and the share are rounded down to whole blocks. A pool can be up to
  64 GiB.
- **Fragments** needn't be aligned, and may be empty. One that isn't marked as last may reach the
  datagram's end, but nothing is delivered until a marked one has come. One that disagrees on both a
  byte and the end is reported as `conflicting_lengths`.
- **Room.** A fragment that completes its datagram needs no room, and nor does a whole datagram. A
  full pool never refuses a datagram for being new. No share is reserved, so a crowd of made-up
  senders can push out one that's within its share.
- **Who pays.** If several senders are over their share, the one that went over first pays until
  it's back within its share, and then the next. It pays however slightly it's over, and even if the
  fragment is then refused.
- **Which datagram goes.** Age runs from a datagram's first fragment, and a sweep reports the oldest
  first. The one that needs the room is passed over, unless its sender has to pay and would still
  have to after losing all its others that aren't pinned. Then it goes alone, and those stay.
- **Pins.** If a sender that has to pay would lose the pinned datagram next, the other senders that
  are over their share pay first, whenever they went over, and even if the pinned one then has to go
  too. When the pinned one needs the room, its sender's others only go once that would save it, which
  keeps rule 8. A pin may leave no room for others. A datagram that can't fit beside it goes itself,
  unless rule 4 takes the pinned one, and is reported as `over_share` if its sender is over its
  share, and otherwise as `pool_full`.
- **A tombstone** keeps its datagram's age and last progress, so it's swept or gives way for room
  when that datagram would have, but with no second report.
- **Remembering.** Nothing makes an id remembered afresh or for longer: not a late fragment, and not
  a tombstone that refuses one or leaves the pool. Forgetting an id frees its slot. A fragment whose
  id is neither in the pool nor remembered starts a new datagram. Whatever ids senders choose, a
  fragment's cost doesn't grow in proportion to how many are remembered.
