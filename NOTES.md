# Notes

## Open questions
- **How big is a sender's share?** The spec doesn't say. Here the caller sets one size for all
  senders. Dividing the pool by the number of senders was rejected, since a flood from made-up
  addresses would shrink every honest share to nothing.
- **Does discarding a datagram cover its fragments that are still on their way?** Here it does, for
  as long as the pool remembers the discard. Otherwise a second copy of the bad fragment could start
  the datagram again, and the remaining good ones would finish it.

## Rules that must always hold
1. A datagram is delivered only when every byte is present, and it's the bytes that were sent,
   however its fragments were split, shuffled or repeated.
2. Every fragment fits the link that it was split for, and splitting loses nothing.
3. Overlapping fragments that disagree cause the whole datagram to be discarded.
4. A sender over its share of the pool loses its partial datagrams before anyone within their share
   does.
5. Partial datagrams never take more memory than the pool, and give all of it back when they leave.
6. No partial datagram is abandoned without a report that says why, or for room while there's room.
7. Nothing that arrives from a link can crash the receiver.
