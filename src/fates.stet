// The ways that a datagram can finish.

pub type Fate = delivered | abandoned(Reason)

pub table Reason      | explanation: Str {
  conflicting_bytes   | "overlapping fragments disagree"
  conflicting_lengths | "fragments disagree about where it ends"
  over_share          | "room ran out, and its sender was over its share"
  pool_full           | "room ran out with nobody over their share"
  too_large           | "it wouldn't fit even in an empty pool"
  timed_out           | "it was still incomplete at a second sweep"
}
