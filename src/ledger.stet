// Keeps a record of each partial datagram and each sender, with the blocks that they're charged
// for, and chooses what to abandon when room runs out. The records are blocks of the pool too.
import ./assembly { Assembly }
import ./directory { Directory, Hash }
import ./fragments { DatagramId }
import ./pool { BlockId, Pool, max_blocks }
import ./queues { Queue }

// Counts the sweeps that there have been.
pub type Period = distinct Int

// A partial datagram. `blocks` counts this record too. One with no assembly is a tombstone, which
// remembers that the datagram was discarded.
pub data Partial {
  id: DatagramId,
  hash: Hash,
  account: BlockId,
  assembly: Assembly?,
  opened_in: Period,
  blocks: Size = 0,
}

// A sender has an account for as long as it has a partial datagram. `blocks` counts this record and
// all of those datagrams.
pub data Account {
  sender: u32,
  hash: Hash,
  blocks: Size = 0,
  partials: Queue = Queue.new(:own_partials),
}

// The datagram to abandon next.
pub data Victim { record: BlockId, is_over_share: Bool }

// Sizes are in blocks. Each queue is in the order that its records joined it.
pub type Ledger {
  share: Size,
  directory: Directory,
  partials: Queue = Queue.new(:all_partials),
  over_share: Queue = Queue.new(:accounts_over_share),
  period: Period = 0,
  pub readonly blocks: Size = 0,
}

pub fn Ledger.new(pool_size: u32, share: Size, secret: [u8; 16]) -> Ledger {
  proved require 0 < pool_size <= max_blocks

  Ledger { share, directory: Directory.new(pool_size, secret) }
}

pub fn Ledger.find(self, pool: Pool, id: DatagramId) -> BlockId? {
  claim never allocates

  @directory.find(@hash(id), block => pool.is_partial_of(block, id))
}

pub fn Ledger.find_account(self, pool: Pool, sender: u32) -> BlockId? {
  hash = @directory.hash(sender)
  @directory.find(hash, block => pool.is_account_of(block, sender))
}

// Starts a partial datagram, charges it for the blocks that this takes, and returns its record.
pub fn Ledger.open(edit self, edit pool: Pool, id: DatagramId) -> BlockId {
  claim never allocates

  account = @find_account(pool, id.sender) else @open_account(edit pool, id.sender)
  used_before = pool.used
  hash = @hash(id)
  assembly = Assembly.new(edit pool, proof_only(id))
  record = pool.add_partial(Partial { id, hash, account, assembly, opened_in: @period })
  @directory.add(hash, record)
  @partials.push(edit pool, record)

  var own = pool.account(account).partials
  own.push(edit pool, record)
  pool.set_account(account, Account { ..pool.account(account), partials: own })
  @charge(edit pool, record, pool.used - used_before)
  record
}

// Frees a partial datagram and its record.
pub fn Ledger.close(edit self, edit pool: Pool, record: BlockId) {
  claim never allocates

  partial = pool.partial(record)
  if partial.assembly is some(assembly) { assembly.free(edit pool) }
  @charge(edit pool, record, -partial.blocks)
  @directory.remove(partial.hash, record)
  @partials.remove(edit pool, record)

  var own = pool.account(partial.account).partials
  own.remove(edit pool, record)
  pool.set_account(partial.account, Account { ..pool.account(partial.account), partials: own })
  pool.free_record(record)
  if own.first is none { @close_account(edit pool, partial.account) }
}

// Frees all of a datagram but its record, which stays as a tombstone.
pub fn Ledger.bury(edit self, edit pool: Pool, record: BlockId) {
  claim never allocates

  assembly = pool.partial(record).assembly else panic("a datagram is only buried once")
  pool.set_partial(record, Partial { ..pool.partial(record), assembly: none })
  assembly.free(edit pool)
  @charge(edit pool, record, 1 - pool.partial(record).blocks)
}

// Charges a datagram and its sender. A negative number of blocks is a refund.
pub fn Ledger.charge(edit self, edit pool: Pool, record: BlockId, blocks: Int) {
  claim never allocates

  partial = pool.partial(record)
  pool.set_partial(record, Partial { ..partial, blocks: partial.blocks + blocks })
  @charge_account(edit pool, partial.account, blocks)
}

// Chooses the datagram to abandon when the one in `growing` needs room. Senders that are over their
// share pay first, in the order that they went over it. `growing` is making progress, so it's only
// chosen if its sender has to pay and has nothing else.
pub fn Ledger.choose_victim(self, pool: Pool, growing: BlockId) -> Victim {
  claim never allocates

  if @over_share.first is some(account) {
    record = pool.account(account).partials.first_except(pool, growing) else growing
    return Victim { record, is_over_share: true }
  }

  record = @partials.first_except(pool, growing) else panic("a datagram that's alone fits the pool")
  Victim { record, is_over_share: false }
}

// Returns the oldest record, if it was opened before this period began.
pub fn Ledger.first_stale(self, pool: Pool) -> BlockId? {
  oldest = try @partials.first
  if pool.partial(oldest).opened_in < @period { oldest } else { none }
}

pub fn Ledger.begin_period(edit self) { @period += 1 }

fn Ledger.hash(self, id: DatagramId) -> Hash {
  @directory.hash((u64(id.sender) << 32) | u64(id.number))
}

fn Ledger.open_account(edit self, edit pool: Pool, sender: u32) -> BlockId {
  hash = @directory.hash(sender)
  account = pool.add_account(Account { sender, hash })
  @directory.add(hash, account)
  @charge_account(edit pool, account, 1)
  account
}

fn Ledger.close_account(edit self, edit pool: Pool, account: BlockId) {
  @charge_account(edit pool, account, -1)
  @directory.remove(pool.account(account).hash, account)
  pool.free_record(account)
}

// Every charge goes through here, so `over_share` has exactly the accounts that are over.
fn Ledger.charge_account(edit self, edit pool: Pool, account: BlockId, blocks: Int) {
  before = pool.account(account).blocks
  after = before + blocks
  pool.set_account(account, Account { ..pool.account(account), blocks: after })
  @blocks += blocks
  if before <= @share < after { @over_share.push(edit pool, account) }
  if after <= @share < before { @over_share.remove(edit pool, account) }
}
