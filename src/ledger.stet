// Keeps a record of each partial datagram and each sender, with the blocks that they're charged
// for. The records are blocks of the pool too. victims.stet chooses among them when room runs out.

must not panic

part victims, proofs/ledger, proofs/victims

import ./assembly { Assembly }
import ./directory { Directory, Hash, hash_id, hash_sender }
import ./fragments { DatagramId }
import ./periods { Period }
import ./pool { BlockId, Kind, Pool, max_pool_blocks }
import ./queues { LinkMap, Queue }

// A partial datagram. `blocks` counts this record too. One with no assembly is a tombstone, which
// remembers that the datagram was discarded.
pub data Partial {
  id: DatagramId,
  hash: Hash,
  account: BlockId,
  assembly: Assembly?,
  opened_in: Period,
  blocks: Size,
}

// A sender has an account for as long as it has a partial datagram. `blocks` counts this record and
// all of those datagrams.
pub data Account {
  sender: u32,
  hash: Hash,
  blocks: Size = 0,
  partials: Queue<Kind> = Queue.new(:own_partials),
}

// Sizes are in blocks. Each queue is in the order that its records joined it. With `stalled_first`,
// a datagram that makes progress rejoins `by_progress` and its account's queue. Without it,
// `by_progress` stays empty.
pub type Ledger {
  pub readonly share: Size,
  stalled_first: Bool,
  directory: Directory,
  partials: Queue<Kind> = Queue.new(:all_partials),
  by_progress: Queue<Kind> = Queue.new(:partials_by_progress),
  over_share: Queue<Kind> = Queue.new(:accounts_over_share),
  pub readonly period: Period = 0,
  pub readonly blocks: Size = 0,
  pub readonly records: ProofOnly<SpecMap<DatagramId, BlockId>> = proof_only(SpecMap()),
  senders: ProofOnly<SpecMap<u32, BlockId>> = proof_only(SpecMap()),
}

// No charge comes near this many blocks, so no sum overflows. A charge can be more than the pool
// has, until room is made.
const max_charge = 1 << 40

pub spec fn Ledger.is_valid(self, pool: Pool) -> Bool { @is_valid_but_for(pool, none) }

// The record of a datagram, unless the pool has none.
pub spec fn Ledger.entry(self, pool: Pool, id: DatagramId) -> Partial? {
  if @records.get(id) is some(record) { pool.partials.get(record) } else { none }
}

pub spec fn Ledger.blocks_of(self, pool: Pool, sender: u32) -> Int {
  if @senders.get(sender) is some(account) { pool.accounts.get(account)?.blocks else 0 } else { 0 }
}

// What would still be charged if this record were closed.
pub spec fn Ledger.blocks_without(self, pool: Pool, partial: Partial) -> Int {
  @blocks
    - partial.blocks
    - if @blocks_of(pool, partial.id.sender) == partial.blocks + 1 { 1 } else { 0 }
}

pub spec fn Ledger.is_anyone_over(self, pool: Pool) -> Bool {
  any sender: u32 { @blocks_of(pool, sender) > @share }
}

// Nothing has changed but one datagram's record, and its sender's charge.
pub spec fn Ledger.changed_only(
  self,
  pool: Pool,
  was: Ledger,
  before: Pool,
  id: DatagramId,
) -> Bool {
  @is_valid(pool)
    and @share == was.share
    and @period == was.period
    and pool.size() == before.size()
    and @blocks - was.blocks == @blocks_of(pool, id.sender) - was.blocks_of(before, id.sender)
    and (every sender: u32 {
      sender == id.sender or @blocks_of(pool, sender) == was.blocks_of(before, sender)
    })
    and every other: DatagramId {
      other == id
        or (@records.get(other) == was.records.get(other)
          and identical(@entry(pool, other), was.entry(before, other)))
    }
}

pub fn Ledger.new(
  block_count: u32,
  share: Size,
  stalled_first: Bool,
  secret: [u8; 16],
  pool: ProofOnly<Pool>,
) -> Ledger {
  proved require 0 < block_count <= max_pool_blocks and pool.size() == block_count
  proved require pool.partials.is_empty() and pool.accounts.is_empty()
  proved require every kind: Kind { pool.links_of(kind).is_empty() }
  claim result.is_valid(pool) and result.share == share and result.blocks == 0
  claim every id: DatagramId { result.entry(pool, id) is none }

  proof nothing_charged(pool.partials, none)
  Ledger { share, stalled_first, directory: Directory.new(block_count, secret) }
}

pub fn Ledger.find(self, pool: Pool, id: DatagramId) -> BlockId? {
  proved require @is_valid(pool)
  claim never allocates
  claim result == @records.get(id) and (result is none or @entry(pool, id)?.id == id)

  @directory.find(hash_id(@directory.secret, id), block => pool.is_partial_of(block, id))
}

// Returns how many blocks count toward a sender's share.
pub fn Ledger.charged_to(self, pool: Pool, sender: u32) -> Size {
  proved require @is_valid(pool)
  claim result == @blocks_of(pool, sender) and result <= @blocks

  proof @has_balance(pool, sender)
  pool.account(@find_account(pool, sender) else return 0).blocks
}

fn Ledger.find_account(self, pool: Pool, sender: u32) -> BlockId? {
  proved require @is_indexed(pool)
  claim result == @senders.get(sender)
    and (result is none or pool.accounts.get(result else never)?.sender == sender)

  @directory.find(
    hash_sender(@directory.secret, sender),
    block => pool.is_account_of(block, sender),
  )
}

// Starts a partial datagram, charges it for its record and its first block of holes, and returns
// that record.
pub fn Ledger.open(edit self, edit pool: Pool, id: DatagramId) -> BlockId {
  proved require @is_valid(pool)
    and not @records.has(id)
    and pool.used + 3 <= pool.size()
    and @blocks <= max_pool_blocks
  claim never allocates
  claim @changed_only(pool, old self, old pool, id) and pool.keeps_all_but(old pool, id)
  claim @records.get(id) == result and pool.used - old pool.used == @blocks - old @blocks
  claim @blocks <= old @blocks + 3
  claim pool.partials.get(result) is some(partial)
    and partial.id == id
    and partial.blocks == 2
    and partial.opened_in == @period
    and @blocks_without(pool, partial) == old @blocks
    and partial.assembly is some(assembly)
    and assembly.is_new(pool, id)

  proof @has_balance(pool, id.sender)
  account = @find_account(pool, id.sender) else @open_account(edit pool, id.sender)
  assembly = Assembly.new(edit pool, proof_only(id))
  @add(edit pool, Partial {
    id,
    hash: hash_id(@directory.secret, id),
    account,
    assembly,
    opened_in: @period,
    blocks: 2,
  })
}

// Frees a partial datagram and its record.
pub fn Ledger.close(edit self, edit pool: Pool, record: BlockId) {
  spec closed = (old pool).partials[record]

  proved require @is_valid(pool) and pool.partials.has(record)
  proved require if closed.assembly is some(assembly) {
    assembly.id == closed.id and assembly.is_intact(pool)
  }

  claim never allocates
  claim @changed_only(pool, old self, old pool, closed.id)
    and pool.keeps_all_but(old pool, closed.id)
  claim not @records.has(closed.id) and @blocks == (old self).blocks_without(old pool, closed)
  claim pool.used - @blocks == old pool.used - old @blocks + closed.blocks - closed.blocks_held()

  partial = pool.partial(record)
  if partial.assembly is some(assembly) { assembly.free(edit pool) }
  @remove(edit pool, record)
  proof @has_balance(pool, partial.id.sender)
  if pool.account(partial.account).partials.first is none {
    @close_account(edit pool, partial.account)
  }
}

// The blocks that a datagram really has, whatever it's charged for.
pub spec fn Partial.blocks_held(self) -> Int {
  if @assembly is some(assembly) { 1 + assembly.block_count() } else { 1 }
}

// Saves a datagram's assembly, and charges it and its sender for more blocks. A negative number is
// a refund.
pub fn Ledger.update(
  edit self,
  edit pool: Pool,
  record: BlockId,
  assembly: Assembly?,
  blocks: Int,
) {
  spec was = (old pool).partials[record]

  proved require @is_valid(pool) and pool.partials.has(record)
  proved require was.blocks + blocks >= 1 and @blocks + blocks <= max_charge
  claim @changed_only(pool, old self, old pool, was.id) and @blocks == old @blocks + blocks
  claim pool.used == old pool.used and identical(pool.holdings, old pool.holdings)
  claim @records.get(was.id) == record
  claim identical(
    pool.partials.get(record),
    some(Partial { ..was, assembly, blocks: was.blocks + blocks }),
  )

  proof @covers(pool, record)
  partial = pool.partial(record)
  updated = Partial { ..partial, assembly, blocks: partial.blocks + blocks }
  pool.set_partial(record, updated)
  proof @stays_queued(old pool, pool)
  @charge_account(edit pool, partial.account, blocks)
  proof still_add_up(
    old @blocks,
    (old pool).partials,
    (old pool).accounts,
    record,
    updated,
    pool.accounts,
  )
}

// Makes a datagram the last to go for room, if the stalled go first.
pub fn Ledger.note_progress(edit self, edit pool: Pool, record: BlockId) {
  proved require @is_valid(pool) and pool.partials.has(record)
  claim never allocates
  claim @changed_only(pool, old self, old pool, pool.partials[record].id) and @blocks == old @blocks
  claim identical(@records, old @records) and identical(pool.partials, old pool.partials)
  claim pool.used == old pool.used and identical(pool.holdings, old pool.holdings)

  if not @stalled_first { return }
  @by_progress.move_to_back(edit pool, record)

  key = pool.partial(record).account
  var account = copy pool.account(key)
  account.partials.move_to_back(edit pool, record)
  pool.set_account(key, account)
  proof others_stay_linked(
    (old pool).accounts,
    (old pool).partials,
    key,
    (old pool).links_of(:own_partials),
    pool.links_of(:own_partials),
  )
  prove @is_indexed(pool)
  prove are_in_accounts(pool.accounts, pool.partials, pool.links_of(:own_partials), none)
  prove @is_queued(pool, none)
  prove @knows_who_is_over(pool)
  prove @is_balanced(pool)
}

// Returns the oldest record, if it was opened before this period began.
pub fn Ledger.first_stale(self, pool: Pool) -> BlockId? {
  proved require @is_valid(pool)
  claim if result is some(record) {
    pool.partials.get(record) is some(partial)
      and partial.opened_in != @period
      and @records.get(partial.id) == record
  } else {
    every record: BlockId {
      if pool.partials.get(record) is some(partial) { partial.opened_in == @period }
    }
  }

  oldest = try @partials.first
  if pool.partial(oldest).opened_in != @period { oldest } else { none }
}

pub fn Ledger.begin_period(edit self, pool: ProofOnly<Pool>) {
  proved require @is_valid(pool)
  proved require every record: BlockId {
    if pool.partials.get(record) is some(partial) { partial.opened_in == @period }
  }

  claim @is_valid(pool)
    and @period != old @period
    and identical(self, Ledger { ..old self, period: @period })

  @period +%= 1
}

fn Ledger.add(edit self, edit pool: Pool, partial: Partial) -> BlockId {
  proved require @is_valid_but_for(pool, partial.account) and pool.used < pool.size()
  proved require not @records.has(partial.id) and @senders.get(partial.id.sender) == partial.account
  proved require partial.hash == hash_id(@directory.secret, partial.id)
    and partial.opened_in == @period
  proved require partial.blocks >= 1 and @blocks + partial.blocks <= max_charge
  claim @changed_only(pool, old self, old pool, partial.id)
    and @blocks == old @blocks + partial.blocks
  claim pool.used == old pool.used + 1 and identical(pool.holdings, old pool.holdings)
  claim @records.get(partial.id) == result and identical(pool.partials.get(result), some(partial))

  proof @has_balance(pool, partial.id.sender)
  record = pool.add_partial(partial)
  @records = proof_only(@records.with_entry(partial.id, record))
  @directory.add(partial.hash, record)
  @partials.push(edit pool, record)
  if @stalled_first { @by_progress.push(edit pool, record) }

  var account = copy pool.account(partial.account)
  account.partials.push(edit pool, record)
  proof account.partials.first_is_earliest(pool.links_of(:own_partials))
  pool.set_account(partial.account, account)
  proof others_stay_linked(
    (old pool).accounts,
    (old pool).partials,
    partial.account,
    (old pool).links_of(:own_partials),
    pool.links_of(:own_partials),
  )
  prove @is_indexed(pool)
  prove @is_queued(pool, none)
  @charge_account(edit pool, partial.account, partial.blocks)
  proof still_add_up(
    old @blocks,
    (old pool).partials,
    (old pool).accounts,
    record,
    partial,
    pool.accounts,
  )
  prove @is_indexed(pool)
  prove are_in_accounts(pool.accounts, pool.partials, pool.links_of(:own_partials), none)
  record
}

fn Ledger.remove(edit self, edit pool: Pool, record: BlockId) {
  spec removed = (old pool).partials[record]

  proved require @is_valid(pool) and pool.partials.has(record)
  claim @is_valid_but_for(pool, removed.account) and @has_same_settings(pool, old self, old pool)
  claim pool.used == old pool.used - 1 and identical(pool.holdings, old pool.holdings)
  claim identical(pool.partials, (old pool).partials.without(record))
  claim identical(@records, (old @records).without(removed.id))
    and identical(@senders, old @senders)
  claim @charged_only(pool, old self, old pool, removed.id.sender, -removed.blocks)

  proof @covers(pool, record)
  partial = pool.partial(record)
  @records = proof_only(@records.without(partial.id))
  @directory.remove(partial.hash, record)
  @partials.remove(edit pool, record)
  if @stalled_first { @by_progress.remove(edit pool, record) }

  var account = copy pool.account(partial.account)
  account.partials.remove(edit pool, record)
  pool.set_account(partial.account, account)
  pool.free_record(record)
  proof charged_after_removal((old pool).partials, record)
  proof others_stay_linked(
    (old pool).accounts,
    (old pool).partials,
    partial.account,
    (old pool).links_of(:own_partials),
    pool.links_of(:own_partials),
  )
  prove @is_indexed(pool)
  prove @is_queued(pool, partial.account)
  @charge_account(edit pool, partial.account, -partial.blocks)
}

fn Ledger.open_account(edit self, edit pool: Pool, sender: u32) -> BlockId {
  proved require @is_valid(pool)
    and not @senders.has(sender)
    and pool.used < pool.size()
    and @blocks < max_charge
  claim @is_valid_but_for(pool, result) and @senders.get(sender) == result
  claim @keeps_datagrams(pool, old self, old pool) and pool.used == old pool.used + 1
  claim @charged_only(pool, old self, old pool, sender, 1)

  proof nothing_charged(pool.partials, sender)
  hash = hash_sender(@directory.secret, sender)
  account = pool.add_account(Account { sender, hash })
  @senders = proof_only(@senders.with_entry(sender, account))
  @directory.add(hash, account)
  prove @is_indexed(pool)
  prove @is_queued(pool, account)
  @charge_account(edit pool, account, 1)
  account
}

fn Ledger.close_account(edit self, edit pool: Pool, account: BlockId) {
  proved require @is_valid_but_for(pool, account)
  proved require pool.accounts.get(account) is some(closed) and closed.partials.first is none
  claim @is_valid(pool)
    and @keeps_datagrams(pool, old self, old pool)
    and pool.used == old pool.used - 1
  claim @charged_only(pool, old self, old pool, (old pool).accounts[account].sender, -1)

  spec closed = pool.accounts[account]
  proof closed.partials.first_is_earliest(pool.links_of(:own_partials))
  proof nothing_charged(pool.partials, closed.sender)
  @charge_account(edit pool, account, -1)
  @directory.remove(pool.account(account).hash, account)
  @senders = proof_only(@senders.without(closed.sender))
  pool.free_record(account)
}

// Every charge goes through here, so `over_share` has exactly the accounts that are over.
fn Ledger.charge_account(edit self, edit pool: Pool, account: BlockId, blocks: Int) {
  spec was = (old pool).accounts[account]

  proved require pool.accounts.has(account) and @knows_who_is_over(pool)
  proved require 0 <= was.blocks + blocks <= max_charge and 0 <= @blocks + blocks <= max_charge
  claim @knows_who_is_over(pool)
  claim identical(self, Ledger {
    ..old self,
    over_share: @over_share,
    blocks: old @blocks + blocks,
  })

  claim identical(pool.accounts, (old pool).accounts.with_entry(account, Account {
    ..was,
    blocks: was.blocks + blocks,
  }))

  claim identical(pool.partials, old pool.partials) and identical(pool.holdings, old pool.holdings)
  claim pool.used == old pool.used and pool.size() == (old pool).size()
  claim identical(pool.links_of(:all_partials), (old pool).links_of(:all_partials))
  claim identical(pool.links_of(:partials_by_progress), (old pool).links_of(:partials_by_progress))
  claim identical(pool.links_of(:own_partials), (old pool).links_of(:own_partials))

  before = pool.account(account).blocks
  after = before + blocks
  pool.set_account(account, Account { ..pool.account(account), blocks: after })
  @blocks += blocks
  if before <= @share < after { @over_share.push(edit pool, account) }
  if after <= @share < before { @over_share.remove(edit pool, account) }
}
