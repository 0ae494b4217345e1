// Keeps a record of each partial datagram and of the blocks that it's charged for, and chooses
// which to abandon when room runs out. The records are blocks of the pool too.
import ./assembly { Assembly }
import ./directory { Directory, Hash }
import ./fragments { DatagramId }
import ./pool { BlockId, Pool }
import ./queues { Links, Queue }

// `blocks` counts this record too.
pub data Partial { id: DatagramId, hash: Hash, blocks: Size, assembly: Assembly, in_pool: Links }

pub type Ledger {
  directory: Directory,
  // Oldest first.
  partials: Queue,
  pub readonly blocks: Size,
}

pub fn Ledger.new(pool_size: u32, secret: [u8; 16]) -> Ledger {
  directory = Directory.new(pool_size, secret)
  Ledger { directory, partials: Queue.new(:all_partials), blocks: 0 }
}

pub fn Ledger.find(self, pool: Pool, id: DatagramId) -> BlockId? {
  @directory.find(@hash(id), block => pool.block(block) is :partial(partial) and partial.id == id)
}

fn Ledger.hash(self, id: DatagramId) -> Hash {
  @directory.hash((u64(id.sender) << 32) | u64(id.number))
}

// Starts a partial datagram, charges it for the blocks that this takes, and returns its record.
pub fn Ledger.open(edit self, edit pool: Pool, id: DatagramId) -> BlockId {
  used_before = pool.used
  hash = @hash(id)
  assembly = Assembly.new(edit pool)
  record = pool.allocate(:partial(Partial { id, hash, blocks: 0, assembly, in_pool: Links.new() }))
  @directory.add(hash, record)
  @partials.push(edit pool, record)
  @charge(edit pool, record, pool.used - used_before)
  record
}

// Frees a partial datagram and its record.
pub fn Ledger.close(edit self, edit pool: Pool, record: BlockId) {
  partial = pool.partial(record)
  partial.assembly.free(edit pool)
  @charge(edit pool, record, -partial.blocks)
  @partials.remove(edit pool, record)
  @directory.remove(partial.hash, record)
  pool.free(record)
}

// A negative number of blocks is a refund.
pub fn Ledger.charge(edit self, edit pool: Pool, record: BlockId, blocks: Int) {
  pool.partial(record).blocks += blocks
  @blocks += blocks
}

// Chooses the datagram to abandon when the one in `growing` needs room.
pub fn Ledger.choose_victim(self, pool: Pool, growing: BlockId) -> BlockId {
  @partials.first_except(pool, growing) else panic("a datagram that's alone in the pool fits")
}
