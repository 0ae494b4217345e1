// Splits large datagrams for narrow links, and rebuilds them from shuffled fragments inside one
// fixed memory pool.
//
// A comment that begins with "Rule:" heads the claims for that rule of README.md's "What's proved".

pub module

part src/state, src/proofs/state

import ./src/assembly { Assembly, Verdict }
import ./src/fates
import ./src/fragments
import ./src/history { History }
import ./src/holes
import ./src/ledger { Ledger, Partial, Shortage }
import ./src/pages { most_blocks_for }
import ./src/pool { BlockId, Pool, block_size, max_pool_blocks }
import ./src/received

pub const header_size = fragments.header_size
pub const max_datagram_size = fragments.max_datagram_size

pub type DatagramId = fragments.DatagramId
pub type Fate = fates.Fate
pub type Fragment = fragments.Fragment
pub type Hole = holes.Hole
pub type IdLimit = history.IdLimit
pub type Invalid = fragments.Invalid
pub type Mtu = fragments.Mtu
pub type Offset = fragments.Offset
pub type Pieces = fragments.Pieces
pub type Reason = fates.Reason
pub type Received = received.Received

// A pool's size in bytes. The limit comes from the 32-bit addresses that are used inside it.
pub type PoolSize = Int where 0 <= it <= 1 << 36

// What became of a fragment's datagram. If it's `discarded`, a report has said why. A `duplicate`
// is a fragment of one that's remembered as delivered.
pub type Outcome = delivered(List<u8>) | incomplete | discarded | duplicate

// The report of a partial datagram that was given up.
pub data Abandoned { id: DatagramId, reason: Reason }

pub Abandoned is Shown {
  fn text(self) -> Text {
    "abandoned datagram {@id.number} from sender {@id.sender}: {@reason.explanation}"
  }
}

// Rebuilds datagrams from their fragments.
pub type Reassembler { state: State }
  claim @state.is_sound()

  // Rule: Pinning
  //
  // A pin never outlives its datagram.
  claim if @state.pinned is some(id) { status_of(@state.entry(id)) is :partial(_) }

  // Only the caller sets a pin.
  claim every pub method except [pin] {
    @state.pinned is none or @state.pinned == old @state.pinned
  }

  // The settings never change.
  claim every pub method {
    @pool_size() == (old self).pool_size()
      and @share() == (old self).share()
      and @id_limit() == (old self).id_limit()
  }

// Sets aside all the memory that partial datagrams will use. Each sender has a share of this many
// bytes, and may use more while there's room. The secret is 16 bytes that senders can't guess, such
// as `Random.bytes(16)`.
//
// `remember` is how many finished datagrams' ids to keep, so that their late fragments are turned
// away. Each takes 44 bytes outside the pool. With `stalled_first`, the datagram that has
// gone longest without progress is abandoned for room, in place of the oldest.
pub fn Reassembler.new(
  pool_size: PoolSize,
  share: Size,
  secret: [u8],
  remember: IdLimit = 0,
  stalled_first: Bool = false,
) -> Reassembler {
  require secret.size == 16

  // Rule: No crash
  claim never panics

  // It starts empty, with these settings.
  claim result.pool_size() == pool_size - pool_size % 256 and result.share() == share - share % 256
  claim every id: DatagramId { result.status(id) is :unknown }
  claim result.id_limit() == remember and every id: DatagramId { result.remembered(id) is none }
  claim result.pinned() is none

  var key = [u8(0); 16]
  key.copy_from(secret)
  capacity = pool_size / block_size
  blocks = u32(capacity + spare_blocks)
  pool = Pool.new(blocks)
  ledger = Ledger.new(blocks, share / block_size, stalled_first, key, proof_only(pool))
  Reassembler { state: State { pool, ledger, history: History.new(remember, key), capacity } }
}

// Takes in a fragment, and returns its datagram if that's now complete. It calls `report` for each
// datagram that it abandons, which may be this fragment's own.
pub fn Reassembler.receive(edit self, fragment: Fragment, report: fn(Abandoned)) -> Outcome {
  spec was = old self
  spec id = fragment.id
  spec earlier = was.status(id).received()
  spec is_refused = was.status(id) is :discarded or was.remembered(id) is not none
  spec disagrees = earlier.disputes_length(fragment) or earlier.disputes_bytes(fragment)

  // Rule: Delivery
  //
  // A datagram is delivered exactly when every byte is present, and it's those bytes.
  claim (result is :delivered(_))
    == (not is_refused and not disagrees and earlier.plus(fragment).is_whole())
  claim if result is :delivered(datagram) {
    earlier.plus(fragment).spells(datagram) and @status(id) is :unknown
  }

  // Until then, it keeps all that has arrived.
  claim if result is :incomplete {
    identical(@status(id), :partial(earlier.plus(fragment))) and @is_stale(id) == was.is_stale(id)
  }

  // Rule: Disagreement
  //
  // A disagreement discards the whole datagram, and its later fragments are refused.
  claim if disagrees or was.status(id) is :discarded {
    result is :discarded and @status(id) is :discarded and @is_stale(id) == was.is_stale(id)
  }

  // Rule: Shares
  //
  // No other sender is charged for the fragment.
  claim every sender: u32 {
    sender == id.sender or @bytes_of(sender) <= was.bytes_of(sender)
  }

  // Another sender that's within its share loses nothing while anyone is left over theirs.
  claim every other: DatagramId {
    if other.sender != id.sender
        and not was.is_over_share(other.sender)
        and not @keeps(was, other) {
      @loses_with_nobody_over(was, other)
    }
  }

  // Nor does this fragment's sender, if it's surely still within its share with the fragment.
  claim if was.bytes_of(id.sender) + most_bytes_for(fragment) <= @share() {
    @reported(id) != :over_share and every other: DatagramId {
      if other != id and other.sender == id.sender and not @keeps(was, other) {
        @loses_with_nobody_over(was, other)
      }
    }
  }

  // Rule: Refusals
  //
  // A fragment that isn't kept costs no other datagram of its sender, or of one within its share.
  claim if result is :discarded {
    every other: DatagramId {
      if other != id and (other.sender == id.sender or not was.is_over_share(other.sender)) {
        @keeps(was, other)
      }
    }
  }

  // A full pool only refuses a fragment for the sake of a pinned datagram, which stays.
  claim if @reported(id) == :pool_full { @pinned() is not none and @is_nobody_over_share() }

  // Rule: Pinning
  //
  // The pin ends exactly when its datagram is delivered or reported.
  claim if was.pinned() is some(pinned) {
    (@pinned() is none)
      == (@reported(pinned) is not none or (pinned == id and result is :delivered(_)))
  }

  // Rule: Pinned datagrams
  //
  // A full pool never takes the pinned datagram. Another datagram only pushes it out if that's from
  // another sender, its own was over its share, and nobody is left over theirs.
  claim if was.pinned() is some(pinned) {
    @reported(pinned) != :pool_full
      and if pinned != id and not @keeps(was, pinned) {
        pinned.sender != id.sender and was.is_over_share(pinned.sender) and @is_nobody_over_share()
      }
  }

  // Rule: Losses
  //
  // The fragment's own datagram is reported when it's lost, with the true reason.
  claim if is_refused or result is not :discarded {
    @reported(id) is none
  } else if earlier.disputes_length(fragment) {
    @reported(id) == :conflicting_lengths
  } else if earlier.disputes_bytes(fragment) {
    @reported(id) == :conflicting_bytes
  } else {
    @reported(id) is some(:over_share | :pool_full | :too_large) and @status(id) is :unknown
  }

  // Any other datagram is left as it was, or else lost whole for lack of room, with a report.
  claim every other: DatagramId {
    other == id
      or @keeps(was, other)
      or @loses(was, other, :over_share)
      or @loses(was, other, :pool_full)
  }

  // Nothing is lost for room while there's room.
  claim if was.has_room_for(fragment) or result is :delivered(_) or disagrees or is_refused {
    @reported(id) is not some(:over_share | :pool_full | :too_large)
      and every other: DatagramId { other == id or @keeps(was, other) }
  }

  // Only a delivery gets around `abandon`, whose callers prove that each reason is true.
  claim never uses Ledger.close except [State.abandon, State.close]

  // Rule: Remembering
  //
  // A fragment with a remembered id is turned away, and changes nothing.
  claim (result is :duplicate) == (was.remembered(id) is some(:delivered))
  claim if was.remembered(id) is not none {
    result is :duplicate | :discarded and @is_untouched(was)
  }

  // Nothing is reported under a remembered id.
  claim every other: DatagramId { was.remembered(other) is none or @reported(other) is none }

  // Just the datagrams that finish are remembered, and as they really finished.
  claim every other: DatagramId {
    if other == id and result is :delivered(_) {
      @learns(was, id, :delivered) and (@remembered(id) is none) == (@id_limit() == 0)
    } else if @reported(other) is some(reason) {
      @learns(was, other, :abandoned(reason))
    } else {
      @recalls(was, other)
    }
  }

  // Rule: Forgetting
  //
  // Receiving doesn't change when a sweep will forget an id. Above, `recalls` says when one is
  // pushed out.
  claim every other: DatagramId {
    @is_expiring(other) == (was.is_expiring(other) and @remembered(other) is not none)
  }

  @state.forget_reports()
  spec start = @state
  match @state.take_in(fragment, report) {
    :incomplete => :incomplete
    :discarded => :discarded
    :duplicate => :duplicate
    :whole => :delivered(fragment.payload.list())
    :complete(record) => {
      assembly = @state.pool.partial(record).assembly else panic("a tombstone is never complete")
      datagram = assembly.finish(@state.pool, fragment)
      @state.close(record, proof_only(start))
      :delivered(datagram)
    }
  }
}

// Abandons the datagrams that were already incomplete at the previous sweep. If you call this every
// 30 seconds, a datagram has from 30 to 60 seconds to arrive. That keeps the remains of an old
// datagram from being joined to a new one, once its sender has come round to the same number.
//
// Before that, it forgets the ids that have been remembered ever since the previous sweep ended.
pub fn Reassembler.sweep(edit self, report: fn(Abandoned)) {
  spec was = old self

  // Rule: Losses
  claim every id: DatagramId {
    if was.is_stale(id) {
      @loses(was, id, :timed_out)
    } else {
      identical(@status(id), was.status(id)) and @reported(id) is none
    }
  }

  claim every id: DatagramId { @status(id) is :unknown or @is_stale(id) }

  // Rule: Pinning
  claim if was.pinned() is some(id) { (@pinned() is none) == was.is_stale(id) }

  // Rule: Remembering
  // Rule: Forgetting
  //
  // It forgets the ids that were there when the previous sweep ended, and remembers what it
  // reports.
  claim every id: DatagramId {
    if @reported(id) is some(reason) {
      @learns(was, id, :abandoned(reason))
    } else if was.is_expiring(id) {
      @remembered(id) is none
    } else {
      @recalls(was, id)
    }
  }

  claim every id: DatagramId { @remembered(id) is none or @is_expiring(id) }

  @state.forget_reports()
  @state.time_out(report)
}

// Returns how a datagram finished, or none if its id isn't remembered.
pub fn Reassembler.fate(self, id: DatagramId) -> Fate? {
  // Rule: No crash
  claim never panics

  // Rule: Remembering
  claim result == @remembered(id)

  @state.history.fate(id)
}

// Forgets an id, so that its sender can resend under the same number. It touches nothing in the
// pool, so a disagreement's tombstone still refuses fragments.
pub fn Reassembler.forget(edit self, id: DatagramId) {
  spec was = old self

  // Rule: No crash
  claim never panics

  // Rule: Forgetting
  claim @remembered(id) is none
    and identical(@state, State { ..was.state, history: @state.history })
  claim every other: DatagramId {
    other == id
      or (@remembered(other) == was.remembered(other)
        and @is_expiring(other) == was.is_expiring(other)
        and @turn(other) == was.turn(other))
  }

  @state.history.forget(id)
}

// Pins a datagram in place of any other, until it's delivered or reported. Returns false, and
// changes nothing, if it isn't being rebuilt.
//
// When a datagram has to go for room, the pinned one is passed over. But shares come first, so it
// can still be lost if it alone puts its sender over its share.
pub fn Reassembler.pin(edit self, id: DatagramId) -> Bool {
  // Rule: No crash
  claim never panics

  // Rule: No heap
  claim never allocates

  // Rule: Pinning
  claim result == ((old self).status(id) is :partial(_))
  claim identical(@state, if result { State { ..old @state, pinned: id } } else { old @state })

  record = @state.ledger.find(@state.pool, id) else return false
  if @state.pool.partial(record).assembly is none { return false }
  @state.pinned = id
  true
}

// Ends the pin, if there is one. Its datagram has the turn that it would have had anyway.
pub fn Reassembler.unpin(edit self) {
  // Rule: No crash
  claim never panics

  // Rule: No heap
  claim never allocates

  // Rule: Pinning
  claim identical(@state, State { ..old @state, pinned: none })

  @state.pinned = none
}

// Returns the pinned datagram's id, or none if there's no pin.
pub fn Reassembler.pinned(self) -> DatagramId? {
  // Rule: No crash
  claim never panics

  // Rule: Pinning
  claim result == @state.pinned

  @state.pinned
}

// Returns a partial datagram's holes in order, or none if it isn't being rebuilt. Until its last
// fragment arrives, the last hole runs to `max_datagram_size`.
pub fn Reassembler.holes(self, id: DatagramId) -> List<Hole>? {
  // Rule: No crash
  claim never panics

  // Rule: Holes
  claim if @status(id) is :partial(so_far) {
    result is some(listed) and so_far.has_holes(listed)
  } else {
    result is none
  }

  record = try @state.ledger.find(@state.pool, id)
  assembly = try @state.pool.partial(record).assembly
  assembly.missing(@state.pool)
}

// Returns how many bytes of the pool are in use, bookkeeping included.
pub fn Reassembler.used(self) -> Size {
  // Rule: No crash
  claim never panics

  // Rule: The pool
  //
  // The pool never overfills, and nothing stays in it once its datagrams have left.
  claim result == @bytes_used() and result <= @pool_size()
  claim if every id: DatagramId { @status(id) is :unknown } { result == 0 }

  proof @state.ledger.charges_only_for_records(@state.pool)
  @state.pool.used * block_size
}

// Returns how many bytes of the pool count toward a sender's share.
pub fn Reassembler.used_by(self, sender: u32) -> Size {
  // Rule: No crash
  claim never panics

  // Rule: The pool
  claim result == @bytes_of(sender) and result <= @bytes_used()
  claim if every id: DatagramId { id.sender != sender or @status(id) is :unknown } { result == 0 }

  proof @state.ledger.charges_only_for_records(@state.pool)
  @state.ledger.charged_to(@state.pool, sender) * block_size
}

// The rest are the words that the claims use.

// What a reassembler knows of a datagram.
pub spec type Status = unknown | partial(Received) | discarded

pub spec fn Status.received(self) -> Received {
  if self is :partial(so_far) { so_far } else { Received.nothing() }
}

pub spec fn Reassembler.status(self, id: DatagramId) -> Status { status_of(@state.entry(id)) }

// It was there at the latest sweep.
pub spec fn Reassembler.is_stale(self, id: DatagramId) -> Bool { @state.is_stale(id) }

// What the latest `receive` or `sweep` reported of a datagram.
pub spec fn Reassembler.reported(self, id: DatagramId) -> Reason? { @state.reports.get(id) }

pub spec fn Reassembler.keeps(self, was: Reassembler, id: DatagramId) -> Bool {
  identical(@status(id), was.status(id))
    and @is_stale(id) == was.is_stale(id)
    and @reported(id) is none
}

// A datagram that was discarded has been reported already.
pub spec fn Reassembler.loses(self, was: Reassembler, id: DatagramId, reason: Reason) -> Bool {
  @status(id) is :unknown and match was.status(id) {
    :partial(_) => @reported(id) == reason
    :discarded => @reported(id) is none
    :unknown => false
  }
}

// It's lost to a full pool, and nobody is left over their share.
pub spec fn Reassembler.loses_with_nobody_over(self, was: Reassembler, id: DatagramId) -> Bool {
  @loses(was, id, :pool_full) and @is_nobody_over_share()
}

pub spec fn Reassembler.is_untouched(self, was: Reassembler) -> Bool {
  identical(@state, State { ..was.state, reports: proof_only(SpecMap()) })
}

pub spec fn Reassembler.remembered(self, id: DatagramId) -> Fate? {
  @state.history.memory(id)?.fate
}

// Of two remembered ids, the one that finished later has the higher turn.
pub spec fn Reassembler.turn(self, id: DatagramId) -> Int? { @state.history.memory(id)?.turn }

// It has been remembered ever since the latest sweep ended, so the next will forget it.
pub spec fn Reassembler.is_expiring(self, id: DatagramId) -> Bool { @state.history.is_stale(id) }

// The id wasn't remembered, and now is, unless others from the same call have taken every slot.
pub spec fn Reassembler.learns(self, was: Reassembler, id: DatagramId, fate: Fate) -> Bool {
  @state.history.has_added(was.state.history, id, fate)
}

// It knows the same of the id as before, unless ids that finished later have taken every slot.
pub spec fn Reassembler.recalls(self, was: Reassembler, id: DatagramId) -> Bool {
  @state.history.has_kept(was.state.history, id)
}

pub spec fn Reassembler.id_limit(self) -> Int { @state.history.limit() }
pub spec fn Reassembler.pool_size(self) -> Int { @state.capacity * block_size }
pub spec fn Reassembler.share(self) -> Int { @state.ledger.share * block_size }
pub spec fn Reassembler.bytes_used(self) -> Int { @state.pool.used * block_size }
pub spec fn Reassembler.bytes_of(self, sender: u32) -> Int { @state.blocks_of(sender) * block_size }
pub spec fn Reassembler.is_over_share(self, sender: u32) -> Bool { @bytes_of(sender) > @share() }

pub spec fn Reassembler.is_nobody_over_share(self) -> Bool {
  every sender: u32 { not @is_over_share(sender) }
}

pub spec fn Reassembler.has_room_for(self, fragment: Fragment) -> Bool {
  @bytes_used() + most_bytes_for(fragment) <= @pool_size()
}

// No fragment takes more of the pool than this, with all the indexes and records that it may need.
pub spec fn most_bytes_for(fragment: Fragment) -> Int {
  fragment.payload.size + fragment.payload.size / 16 + (6 << 10)
}
