// Splits large datagrams for narrow links, and rebuilds them from shuffled fragments inside one
// fixed memory pool.

pub module

import ./src/assembly { Assembly }
import ./src/fragments
import ./src/holes
import ./src/ledger { Ledger }
import ./src/pool { BlockId, Pool, block_size }

pub const header_size = fragments.header_size
pub const max_datagram_size = fragments.max_datagram_size

pub type DatagramId = fragments.DatagramId
pub type Fragment = fragments.Fragment
pub type Hole = holes.Hole
pub type Invalid = fragments.Invalid
pub type Mtu = fragments.Mtu
pub type Offset = fragments.Offset
pub type Pieces = fragments.Pieces

// A pool's size in bytes. The limit comes from the 32-bit addresses that are used inside it.
pub type PoolSize = Int where 0 <= it <= 1 << 36

// What became of a fragment's datagram. If it's `discarded`, a report has said why.
pub type Outcome = delivered(List<u8>) | incomplete | discarded

// The report of a partial datagram that was given up.
pub data Abandoned { id: DatagramId, reason: Reason }

pub table Reason      | explanation: Str {
  conflicting_bytes   | "overlapping fragments disagree"
  conflicting_lengths | "fragments disagree about where it ends"
  pool_full           | "room ran out, and it was the oldest"
  too_large           | "it wouldn't fit even in an empty pool"
}

pub Abandoned is Shown {
  fn text(self) -> Text {
    "abandoned datagram {@id.number} from sender {@id.sender}: {@reason.explanation}"
  }
}

// A fragment is checked before anything is abandoned for it. That can take a block for its
// datagram's record and one for its holes, so the pool has this many beyond its capacity.
const spare_blocks = 2

// Rebuilds datagrams from their fragments. `capacity` is in blocks.
pub type Reassembler { pool: Pool, ledger: Ledger, capacity: Size }

// Sets aside all the memory that partial datagrams will use. The secret is 16 bytes that senders
// can't guess, such as `Random.bytes(16)`.
pub fn Reassembler.new(pool_size: PoolSize, secret: [u8]) -> Reassembler {
  require secret.size == 16

  var key = [u8(0); 16]
  key.copy_from(secret)
  capacity = pool_size / block_size
  blocks = u32(capacity + spare_blocks)
  Reassembler { pool: Pool.new(blocks), ledger: Ledger.new(blocks, key), capacity }
}

// Takes in a fragment, and returns its datagram if that's now complete. It calls `report` for each
// datagram that it abandons, which may be this fragment's own.
pub fn Reassembler.receive(edit self, fragment: Fragment, report: fn(Abandoned)) -> Outcome {
  record = @ledger.find(@pool, fragment.id) else {
    if fragment.offset == 0 and fragment.is_last { return :delivered(fragment.payload.list()) }
    @ledger.open(edit @pool, fragment.id)
  }

  var assembly = @pool.partial(record).assembly
  used_before = @pool.used
  verdict = assembly.admit(edit @pool, fragment)
  @pool.partial(record).assembly = assembly
  @ledger.charge(edit @pool, record, @pool.used - used_before)

  match verdict {
    :incomplete => @hold(record, assembly, fragment, report)
    :conflicting_bytes => @discard(record, :conflicting_bytes, report)
    :conflicting_lengths => @discard(record, :conflicting_lengths, report)
    :complete => {
      datagram = assembly.finish(@pool, fragment)
      @ledger.close(edit @pool, record)
      :delivered(datagram)
    }
  }
}

// Returns a partial datagram's holes in order, or none if it isn't being rebuilt. Until its last
// fragment arrives, the last hole runs to `max_datagram_size`.
pub fn Reassembler.holes(self, id: DatagramId) -> List<Hole>? {
  record = try @ledger.find(@pool, id)
  @pool.partial(record).assembly.missing(@pool)
}

// Returns how many bytes of the pool are in use, bookkeeping included.
pub fn Reassembler.used(self) -> Size { @pool.used * block_size }

// Makes room for an admitted fragment's bytes, and stores them.
fn Reassembler.hold(
  edit self,
  record: BlockId,
  take assembly: Assembly,
  fragment: Fragment,
  report: fn(Abandoned),
) -> Outcome {
  @ledger.charge(edit @pool, record, assembly.blocks_needed(@pool, fragment))
  if @pool.partial(record).blocks > @capacity {
    @abandon(record, :too_large, report)
    return :discarded
  }

  while @ledger.blocks > @capacity {
    @abandon(@ledger.choose_victim(@pool, record), :pool_full, report)
  }

  assembly.store(edit @pool, fragment)
  @pool.partial(record).assembly = assembly
  :incomplete
}

fn Reassembler.discard(
  edit self,
  record: BlockId,
  reason: Reason,
  report: fn(Abandoned),
) -> Outcome {
  @abandon(record, reason, report)
  :discarded
}

fn Reassembler.abandon(edit self, record: BlockId, reason: Reason, report: fn(Abandoned)) {
  id = @pool.partial(record).id
  @ledger.close(edit @pool, record)
  report(Abandoned { id, reason })
}
