// Splits large datagrams for narrow links, and rebuilds them from shuffled fragments inside one
// fixed memory pool.

pub module

import ./src/assembly { Assembly }
import ./src/fragments
import ./src/holes
import ./src/ledger { Ledger }
import ./src/pool { BlockId, Pool, block_size }

pub const header_size = fragments.header_size
pub const max_datagram_size = fragments.max_datagram_size

pub type DatagramId = fragments.DatagramId
pub type Fragment = fragments.Fragment
pub type Hole = holes.Hole
pub type Invalid = fragments.Invalid
pub type Mtu = fragments.Mtu
pub type Offset = fragments.Offset
pub type Pieces = fragments.Pieces

// A pool's size in bytes. The limit comes from the 32-bit addresses that are used inside it.
pub type PoolSize = Int where 0 <= it <= 1 << 36

// What became of a fragment's datagram. If it's `discarded`, a report has said why.
pub type Outcome = delivered(List<u8>) | incomplete | discarded

// The report of a partial datagram that was given up.
pub data Abandoned { id: DatagramId, reason: Reason }

pub table Reason      | explanation: Str {
  conflicting_bytes   | "overlapping fragments disagree"
  conflicting_lengths | "fragments disagree about where it ends"
  over_share          | "room ran out, and its sender was over its share"
  pool_full           | "room ran out with nobody over their share, and it was the oldest"
  too_large           | "it wouldn't fit even in an empty pool"
  timed_out           | "it was still incomplete at a second sweep"
}

pub Abandoned is Shown {
  fn text(self) -> Text {
    "abandoned datagram {@id.number} from sender {@id.sender}: {@reason.explanation}"
  }
}

// A fragment is checked before anything is abandoned for it. That can take a block each for its
// sender's account, its datagram's record and its holes, so the pool has these beyond its capacity.
const spare_blocks = 3

// Rebuilds datagrams from their fragments. `capacity` is in blocks.
pub type Reassembler { pool: Pool, ledger: Ledger, capacity: Size }

// Sets aside all the memory that partial datagrams will use. Each sender has a share of this many
// bytes, and may use more while there's room. The secret is 16 bytes that senders can't guess, such
// as `Random.bytes(16)`.
pub fn Reassembler.new(pool_size: PoolSize, share: Size, secret: [u8]) -> Reassembler {
  require secret.size == 16

  var key = [u8(0); 16]
  key.copy_from(secret)
  capacity = pool_size / block_size
  blocks = u32(capacity + spare_blocks)
  pool = Pool.new(blocks)
  ledger = Ledger.new(blocks, share / block_size, key, proof_only(pool))
  Reassembler { pool, ledger, capacity }
}

// Takes in a fragment, and returns its datagram if that's now complete. It calls `report` for each
// datagram that it abandons, which may be this fragment's own.
pub fn Reassembler.receive(edit self, fragment: Fragment, report: fn(Abandoned)) -> Outcome {
  record = @ledger.find(@pool, fragment.id) else {
    if fragment.offset == 0 and fragment.is_last { return :delivered(fragment.payload.list()) }
    @ledger.open(edit @pool, fragment.id)
  }

  var assembly = @pool.partial(record).assembly else return :discarded
  used_before = @pool.used
  verdict = assembly.admit(edit @pool, fragment)
  @ledger.update(edit @pool, record, assembly, @pool.used - used_before)

  match verdict {
    :incomplete => @hold(record, assembly, fragment, report)
    :conflicting_bytes => @discard(record, :conflicting_bytes, report)
    :conflicting_lengths => @discard(record, :conflicting_lengths, report)
    :complete => {
      datagram = assembly.finish(@pool, fragment)
      @ledger.close(edit @pool, record)
      :delivered(datagram)
    }
  }
}

// Abandons the datagrams that were already incomplete at the previous sweep. If you call this every
// 30 seconds, a datagram has from 30 to 60 seconds to arrive. That keeps the remains of an old
// datagram from being joined to a new one, once its sender has come round to the same number.
pub fn Reassembler.sweep(edit self, report: fn(Abandoned)) {
  while @ledger.first_stale(@pool) is some(record) { @abandon(record, :timed_out, report) }
  @ledger.begin_period(proof_only(@pool))
}

// Returns a partial datagram's holes in order, or none if it isn't being rebuilt. Until its last
// fragment arrives, the last hole runs to `max_datagram_size`.
pub fn Reassembler.holes(self, id: DatagramId) -> List<Hole>? {
  record = try @ledger.find(@pool, id)
  assembly = try @pool.partial(record).assembly
  assembly.missing(@pool)
}

// Returns how many bytes of the pool are in use, bookkeeping included.
pub fn Reassembler.used(self) -> Size { @pool.used * block_size }

// Returns how many bytes of the pool count toward a sender's share.
pub fn Reassembler.used_by(self, sender: u32) -> Size {
  account = @ledger.find_account(@pool, sender) else return 0
  @pool.account(account).blocks * block_size
}

// Makes room for an admitted fragment's bytes, and stores them. They're charged first, so that a
// sender can't push others out with the very fragment that takes it over its share.
fn Reassembler.hold(
  edit self,
  record: BlockId,
  take assembly: Assembly,
  fragment: Fragment,
  report: fn(Abandoned),
) -> Outcome {
  @ledger.update(edit @pool, record, assembly, assembly.blocks_needed(@pool, fragment))

  // Even alone in the pool, it would have to leave a block for its sender's account.
  if @pool.partial(record).blocks >= @capacity {
    @abandon(record, :too_large, report)
    return :discarded
  }

  while @ledger.blocks > @capacity {
    victim = @ledger.choose_victim(@pool, record)
    @abandon(victim.record, if victim.is_over_share { :over_share } else { :pool_full }, report)
    if victim.record == record { return :discarded }
  }

  assembly.store(edit @pool, fragment)
  @ledger.update(edit @pool, record, assembly, 0)
  :incomplete
}

// Leaves a tombstone. Without one, a second copy of the bad fragment could start the datagram
// again, and the good fragments that are still on their way would finish it.
fn Reassembler.discard(
  edit self,
  record: BlockId,
  reason: Reason,
  report: fn(Abandoned),
) -> Outcome {
  if @pool.partial(record).assembly is some(assembly) { assembly.free(edit @pool) }
  @ledger.update(edit @pool, record, none, 1 - @pool.partial(record).blocks)
  report(Abandoned { id: @pool.partial(record).id, reason })
  :discarded
}

fn Reassembler.abandon(edit self, record: BlockId, reason: Reason, report: fn(Abandoned)) {
  partial = @pool.partial(record)
  @ledger.close(edit @pool, record)

  // A tombstone's datagram was reported when it was discarded.
  if partial.assembly is not none { report(Abandoned { id: partial.id, reason }) }
}
