// Chooses which datagram to abandon when a fragment needs more room than the pool has. This is the
// whole policy, and the comments below cite its steps. NOTES.md gives the same rules under "Who
// pays", "Which datagram goes" and "Pins".
//
// 1. A datagram that wouldn't fit even in an empty pool goes at once, and costs nobody else.
// 2. While any senders are over their share, the one that went over first pays. Otherwise any
//    sender's datagram may go.
// 3. Of those datagrams, the first in line goes. That's the oldest, or with `stalled_first` the one
//    that has gone longest without progress. The growing one and the pinned one are passed over.
// 4. But if the growing one is among them, and losing the others wouldn't save it, it goes and they
//    stay.
// 5. If the payer could only pay with the pinned datagram, the next sender that's over pays
//    instead. The pinned one only goes when there's no such sender.
//
// `State.make_room` repeats steps 2 to 5 until everything fits.
part of ledger

// A lack of room. `growing` is the datagram that needs it, which has already been charged for its
// new fragment. It may be the pinned one too. `capacity` is in blocks.
pub data Shortage { growing: BlockId, pinned: BlockId?, capacity: Size }

// The datagram to abandon next.
pub data Victim { record: BlockId, is_over_share: Bool }

// Step 1. Even alone in the pool, a datagram has to leave a block for its sender's account.
pub fn Partial.is_too_large(self, capacity: Size) -> Bool { @blocks >= capacity }

pub fn Ledger.choose_victim(self, pool: Pool, shortage: Shortage) -> Victim {
  spec growing = pool.partials[shortage.growing]

  proved require @is_valid(pool) and @is_short(pool, shortage)
  claim never allocates
  claim pool.partials.get(result.record) is some(victim)
    and @records.get(victim.id) == result.record
    and if result.is_over_share {
      @blocks_of(pool, victim.id.sender) > @share
    } else {
      not @is_anyone_over(pool)
    }

  claim if pool.partials[result.record].id.sender == growing.id.sender or not result.is_over_share {
    (result.record == shortage.growing) == @growing_is_unaffordable(pool, shortage)
  }

  claim if result.record == shortage.pinned {
    result.is_over_share
      and @is_last_over(pool, pool.partials[result.record])
      and (result.record == shortage.growing
        or @is_only_one(pool, pool.partials[result.record], growing))
  }

  proof @over_share.first_is_earliest(pool.links_of(:accounts_over_share))

  // Step 2.
  payer = @over_share.first
    else return Victim { record: @victim_among_all(pool, shortage), is_over_share: false }

  var record = @victim_of(pool, payer, shortage)

  // Step 5. There's only one pin, so the next payer can't have it too.
  if record == shortage.pinned and @over_share.first_except(pool, payer) is some(next_payer) {
    record = @victim_of(pool, next_payer, shortage)
  }

  Victim { record, is_over_share: true }
}

// Steps 3 and 4, for a sender that's over its share.
fn Ledger.victim_of(self, pool: Pool, payer: BlockId, shortage: Shortage) -> BlockId {
  spec growing = pool.partials[shortage.growing]

  proved require @is_valid(pool) and @is_short(pool, shortage)
  proved require pool.accounts.get(payer) is some(account) and account.blocks > @share
  claim pool.partials.get(result)?.account == payer
  claim if payer == growing.account {
    (result == shortage.growing) == @growing_is_unaffordable(pool, shortage)
  }

  claim if result == shortage.pinned {
    pool.partials[result].blocks + 1 > @share
      and (result == shortage.growing or @is_only_one(pool, pool.partials[result], growing))
  }

  if payer == pool.partial(shortage.growing).account and @is_hopeless(pool, shortage) {
    return shortage.growing
  }

  proof @has_sibling(pool, payer, shortage)
  line = pool.account(payer).partials
  if line.first_except(pool, shortage.growing, shortage.pinned) is some(record) { return record }

  // The payer has nothing but what's passed over. If the growing one were among that, it would have
  // been hopeless, so all that the payer has is the pinned one.
  shortage.pinned else panic("every account has a datagram")
}

// Steps 3 and 4, when nobody is over their share.
fn Ledger.victim_among_all(self, pool: Pool, shortage: Shortage) -> BlockId {
  proved require @is_valid(pool) and @is_short(pool, shortage) and not @is_anyone_over(pool)
  claim pool.partials.has(result) and result != shortage.pinned
  claim (result == shortage.growing) == @growing_is_unaffordable(pool, shortage)

  proof @covers(pool, shortage.growing)

  // Within its share, only a pin can leave a datagram hopeless, so without one there's no need to
  // ask.
  if shortage.pinned is not none and @is_hopeless(pool, shortage) { return shortage.growing }

  proof @is_not_alone(pool, shortage)
  line = if @stalled_first { @by_progress } else { @partials }
  line.first_except(pool, shortage.growing, shortage.pinned)
    else panic("those two alone fit the pool")
}

// Step 4's test. Returns whether the growing datagram would have to go even if its sender lost all
// its others that aren't pinned. That's asked before each loss, so that those aren't lost for a
// fragment that's then refused.
fn Ledger.is_hopeless(self, pool: Pool, shortage: Shortage) -> Bool {
  proved require @is_valid(pool) and pool.partials.has(shortage.growing)
  proved require if shortage.pinned is some(record) { pool.partials.has(record) }
  claim result == @growing_is_unaffordable(pool, shortage)

  growing = pool.partial(shortage.growing)

  // What its sender would be left with: the account, this datagram and a pinned one of its own.
  var kept = 1 + growing.blocks

  // What a pin holds on to for another sender: the pinned datagram and its account. If those are
  // more than a share, they don't count, since step 5 would take them in the end.
  var held_by_pin = 0

  if shortage.pinned is some(record) and record != shortage.growing {
    pinned = pool.partial(record)
    if pinned.account == growing.account {
      kept += pinned.blocks
    } else if 1 + pinned.blocks <= @share {
      held_by_pin = 1 + pinned.blocks
    }
  }

  freed = pool.account(growing.account).blocks - kept
  would_still_pay = kept > @share and @blocks - freed > shortage.capacity
  would_still_pay or kept + held_by_pin > shortage.capacity
}

// The rest are the words that the claims use.

// More is charged than fits, though the growing datagram has passed step 1.
pub spec fn Ledger.is_short(self, pool: Pool, shortage: Shortage) -> Bool {
  pool.partials.get(shortage.growing) is some(growing)
    and growing.blocks < shortage.capacity < @blocks
    and if shortage.pinned is some(record) { pool.partials.has(record) }
}

// What the claims mean by hopeless.
pub spec fn Ledger.growing_is_unaffordable(self, pool: Pool, shortage: Shortage) -> Bool {
  pinned = if shortage.pinned is some(record) { pool.partials.get(record) } else { none }
  pool.partials.get(shortage.growing) is some(growing)
    and @is_unaffordable(pool, growing, pinned, shortage.capacity)
}

// Even with its sender's other unpinned datagrams gone, this one would overfill both the share and
// the pool. Or else it can't fit beside a pinned datagram that wouldn't give way to it.
pub spec fn Ledger.is_unaffordable(
  self,
  pool: Pool,
  partial: Partial,
  pinned: Partial?,
  capacity: Int,
) -> Bool {
  sender = partial.id.sender
  spared = if pinned is some(other) and other.id != partial.id { other.blocks } else { 0 }
  is_own = pinned?.id.sender == sender
  kept = 1 + partial.blocks + if is_own { spared } else { 0 }
  held_by_pin = if not is_own and 0 < spared < @share { 1 + spared } else { 0 }
  (kept > @share and @blocks - @blocks_of(pool, sender) + kept > capacity)
    or kept + held_by_pin > capacity
}

// This datagram alone puts its sender over its share, and no other sender is over theirs.
pub spec fn Ledger.is_last_over(self, pool: Pool, partial: Partial) -> Bool {
  partial.blocks + 1 > @share and every sender: u32 {
    sender == partial.id.sender or @blocks_of(pool, sender) <= @share
  }
}

// This datagram is all that its sender has, and that sender isn't the one that needs the room.
pub spec fn Ledger.is_only_one(self, pool: Pool, partial: Partial, growing: Partial) -> Bool {
  partial.id.sender != growing.id.sender
    and @blocks_of(pool, partial.id.sender) == partial.blocks + 1
}
