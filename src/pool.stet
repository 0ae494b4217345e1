// The fixed memory that all partial datagrams share. It's a list of equal blocks, and any block can
// be put to any use. So there's only one resource to run out of, and freed memory always fits the
// next need.
//
// Proofs see the pool as separate maps: of records, of each kind of link, and of each owner's
// blocks. Each write changes just one of those, so other modules needn't show that their blocks
// don't overlap. They only have to prove that a block which they use is in the right map.

must not panic

part proofs/pool

import ./fragments { DatagramId }
import ./ledger { Account, Partial }
import ./queues { LinkMap, LinkStore, Links, with_next, with_previous }
import ./slots { Slot }

// A page holds this many bytes, and every block is charged as one. In memory, a block takes 280.
pub const block_size = 256

pub const index_bits = 5
pub const index_size = 1 << index_bits
pub const holes_per_block = 13

// The most blocks that a pool can have, which keeps a HoleId within 32 bits.
pub const max_pool_blocks = 0xffff_ffff / holes_per_block

pub type BlockId = Slot

pub type Block =
  | free(BlockId?)
  | page([u8; block_size])
  | index([BlockId?; index_size])
  | holes(HoleBlock)
  | partial(PartialBlock)
  | account(AccountBlock)

// Says which records a queue holds, and which of their links it uses.
pub type Kind = all_partials | partials_by_progress | own_partials | accounts_over_share

pub data PartialBlock {
  partial: Partial,
  in_pool: Links = Links {},
  in_progress_order: Links = Links {},
  in_account: Links = Links {},
}

pub data AccountBlock { account: Account, in_over_share: Links = Links {} }

// A block's number and a slot in it, as `block * holes_per_block + slot`.
pub type HoleId = distinct u32

// The bytes in start..end are missing. The children lead to the holes before and after this one.
pub data HoleNode { start: u32 = 0, end: u32 = 0, children: [HoleId?; 2] = [none; 2] }

// Slots for one datagram's holes. `older` is the block that it filled before this one.
pub data HoleBlock { slots: [HoleNode; holes_per_block], older: BlockId? }

// Whose a page, an index or a block of holes is. Only proofs keep track of this.
pub type Owner = holes(DatagramId) | pages(DatagramId)

// The blocks of one owner.
pub type Holding = SpecMap<BlockId, Block>

// Each free block names the next, and the last one to be freed is the first to be used again, while
// it's still in the processor's cache.
pub type Pool {
  blocks: List<Block>,
  first_free: BlockId?,
  pub readonly used: Size = 0,
  free_stack: ProofOnly<List<BlockId>>,
  owners: ProofOnly<SpecMap<BlockId, Owner>> = proof_only(SpecMap()),
  pub readonly holdings: ProofOnly<SpecMap<Owner, Holding>> = proof_only(SpecMap()),
  pub readonly partials: ProofOnly<SpecMap<BlockId, Partial>> = proof_only(SpecMap()),
  pub readonly accounts: ProofOnly<SpecMap<BlockId, Account>> = proof_only(SpecMap()),
  pub readonly all_links: ProofOnly<SpecMap<Kind, LinkMap>> = proof_only(SpecMap()),
}
  // `used` is the true count, and every other block can be allocated.
  claim @blocks.size <= max_pool_blocks and @used + @free_stack.size == @blocks.size
  claim counts_used(@blocks, @used)
  claim is_free_list(@blocks, @first_free, @free_stack)
  // The maps say what's really in the blocks.
  claim shows_holdings(@blocks, @owners, @holdings)
  claim shows_records(@blocks, @partials, @accounts)
  claim shows_links(@blocks, @all_links)

pub spec fn Pool.size(self) -> Int { @blocks.size }

pub spec fn Pool.holding(self, owner: Owner) -> Holding { holding_in(@holdings, owner) }

pub spec fn Pool.has_same_records(self, before: Pool) -> Bool {
  @size() == before.size()
    and identical(@partials, before.partials)
    and identical(@accounts, before.accounts)
}

pub spec fn Pool.changed_only(self, before: Pool, owner: Owner) -> Bool {
  @has_same_records(before) and identical(@all_links, before.all_links) and every other: Owner {
    other == owner or identical(@holding(other), before.holding(other))
  }
}

// No other datagram's holes or pages have changed.
pub spec fn Pool.keeps_all_but(self, before: Pool, id: DatagramId) -> Bool {
  every owner: Owner {
    owner == :holes(id) or owner == :pages(id) or identical(@holding(owner), before.holding(owner))
  }
}

pub fn Pool.new(size: u32) -> Pool {
  proved require size <= max_pool_blocks
  claim result.size() == size and result.used == 0
  claim result.partials.is_empty() and result.accounts.is_empty()
  claim every kind: Kind { result.links_of(kind).is_empty() }

  var blocks = List.filled(size, Block.free(none))
  for number in 1..size { blocks[number - 1] = :free(BlockId(number)) }

  Pool {
    blocks,
    first_free: if size > 0 { BlockId(0) } else { none },
    free_stack: proof_only(range_list(0, size).map(i => BlockId.wrap(size - 1 - i))),
  }
}

// Allocates a page, an index or a block of holes.
pub inline fn Pool.allocate(edit self, block: Block, owner: ProofOnly<Owner>) -> BlockId {
  proved require @used < @size() and is_storage(block)
  claim @used == old @used + 1 and @changed_only(old self, owner)
  claim u32(result) < max_pool_blocks and not (old self).holding(owner).has(result)
  claim identical(@holding(owner), (old self).holding(owner).with_entry(result, block))

  id = @place(block)
  @owners = proof_only(@owners.with_entry(id, owner))
  @holdings = proof_only(with_block(@holdings, owner, id, block))
  id
}

pub inline fn Pool.add_partial(edit self, partial: Partial) -> BlockId {
  proved require @used < @size()
  claim @used == old @used + 1 and @size() == (old self).size() and u32(result) < @size()
  claim not (old @partials).has(result) and not @accounts.has(result)
  claim identical(@partials, (old @partials).with_entry(result, partial))
  claim identical(@accounts, old @accounts) and identical(@all_links, old @all_links)
  claim identical(@holdings, old @holdings)

  id = @place(:partial(PartialBlock { partial }))
  @partials = proof_only(@partials.with_entry(id, partial))
  id
}

pub inline fn Pool.add_account(edit self, account: Account) -> BlockId {
  proved require @used < @size()
  claim @used == old @used + 1 and @size() == (old self).size() and u32(result) < @size()
  claim not (old @accounts).has(result) and not @partials.has(result)
  claim identical(@accounts, (old @accounts).with_entry(result, account))
  claim identical(@partials, old @partials) and identical(@all_links, old @all_links)
  claim identical(@holdings, old @holdings)

  id = @place(:account(AccountBlock { account }))
  @accounts = proof_only(@accounts.with_entry(id, account))
  id
}

pub fn Pool.free(edit self, id: BlockId, owner: ProofOnly<Owner>) {
  proved require @holding(owner).has(id)
  claim @used == old @used - 1 and @changed_only(old self, owner)
  claim identical(@holding(owner), (old self).holding(owner).without(id))

  @holdings = proof_only(@holdings.with_entry(owner, @holding(owner).without(id)))
  @release(id)
}

// Frees a datagram's record or an account, once it has left its queues.
pub fn Pool.free_record(edit self, id: BlockId) {
  proved require @partials.has(id) or @accounts.has(id)
  proved require every kind: Kind { not @links_of(kind).has(id) }
  claim @used == old @used - 1 and @size() == (old self).size()
  claim identical(
    @partials,
    if (old @partials).has(id) { (old @partials).without(id) } else { old @partials },
  )
  claim identical(
    @accounts,
    if (old @partials).has(id) { old @accounts } else { (old @accounts).without(id) },
  )
  claim identical(@all_links, old @all_links) and identical(@holdings, old @holdings)

  (@partials, @accounts) = (
    proof_only(if @partials.has(id) { @partials.without(id) } else { @partials }),
    proof_only(if @partials.has(id) { @accounts } else { @accounts.without(id) }),
  )
  @release(id)
}

inline fn Pool.place(edit self, block: Block) -> BlockId {
  proved require @used < @size() and block is not :free(_)
  claim u32(result) < @size() and (old @blocks)[u32(result)] is :free(_)
  claim identical(self, Pool {
    ..old self,
    blocks: @blocks,
    first_free: @first_free,
    used: @used,
    free_stack: @free_stack,
  })

  claim identical(@blocks, (old @blocks).with_item_at(u32(result), block))
    and @used == old @used + 1

  id = @first_free else panic("room is made before a block is allocated")
  :free(next) = @blocks[u32(id)] else panic("the free list has only free blocks")
  @first_free = next
  @blocks[u32(id)] = block
  @used += 1
  @free_stack = proof_only(@free_stack[..@free_stack.size - 1])
  id
}

fn Pool.release(edit self, id: BlockId) {
  proved require u32(id) < @size() and @blocks[u32(id)] is not :free(_)
  proved require not @partials.has(id) and not @accounts.has(id)
  proved require every kind: Kind { not @links_of(kind).has(id) }
  proved require every owner: Owner { not @holding(owner).has(id) }

  if @blocks[u32(id)] is :free(_) { panic("a block is only freed once") }
  @blocks[u32(id)] = :free(@first_free)
  @first_free = id
  @used -= 1
  @free_stack = proof_only(@free_stack + [id])
}

pub fn Pool.is_partial_of(self, block: BlockId, id: DatagramId) -> Bool {
  claim if @partials.has(block) or @accounts.has(block) {
    result == (@partials.get(block)?.id == id)
  }

  @blocks.get(u32(block)) is some(:partial(found)) and found.partial.id == id
}

pub fn Pool.is_account_of(self, block: BlockId, sender: u32) -> Bool {
  claim if @partials.has(block) or @accounts.has(block) {
    result == (@accounts.get(block)?.sender == sender)
  }

  @blocks.get(u32(block)) is some(:account(found)) and found.account.sender == sender
}

pub fn Pool.partial(self, id: BlockId) -> read Partial {
  proved require @partials.has(id)
  claim identical(result, @partials[id])

  :partial(block) = @blocks[u32(id)] else panic("expected a partial")
  block.partial
}

pub fn Pool.set_partial(edit self, id: BlockId, partial: Partial) {
  proved require @partials.has(id)
  claim identical(@partials, (old @partials).with_entry(id, partial))
  claim @used == old @used and @size() == (old self).size() and identical(@holdings, old @holdings)
  claim identical(@accounts, old @accounts) and identical(@all_links, old @all_links)

  :partial(block) = edit @blocks[u32(id)] else panic("expected a partial")
  block.partial = partial
  @partials = proof_only(@partials.with_entry(id, partial))
}

pub fn Pool.account(self, id: BlockId) -> read Account {
  proved require @accounts.has(id)
  claim identical(result, @accounts[id])

  :account(block) = @blocks[u32(id)] else panic("expected an account")
  block.account
}

pub fn Pool.set_account(edit self, id: BlockId, account: Account) {
  proved require @accounts.has(id)
  claim identical(@accounts, (old @accounts).with_entry(id, account))
  claim @used == old @used and @size() == (old self).size() and identical(@holdings, old @holdings)
  claim identical(@partials, old @partials) and identical(@all_links, old @all_links)

  :account(block) = edit @blocks[u32(id)] else panic("expected an account")
  block.account = account
  @accounts = proof_only(@accounts.with_entry(id, account))
}

// The ledger's queues keep their links in its records' blocks.
pub Pool is LinkStore<Kind> {
  spec fn links_of(self, kind: Kind) -> LinkMap { links_in(@all_links, kind) }

  spec fn can_join(self, kind: Kind, slot: Slot) -> Bool {
    if kind is :accounts_over_share { @accounts.has(slot) } else { @partials.has(slot) }
  }

  spec fn relinked_only(self, before: Pool, kind: Kind) -> Bool {
    @has_same_records(before)
      and @used == before.used
      and identical(@holdings, before.holdings)
      and every other: Kind {
        other == kind or identical(@links_of(other), before.links_of(other))
      }
  }

  fn links(self, kind: Kind, slot: Slot) -> Links {
    @blocks[u32(slot)].links(kind) else panic("expected a queue's record")
  }

  fn set_links(edit self, kind: Kind, slot: Slot, links: Links) {
    spec linked = @links_of(kind).with_entry(slot, links)
    edit own = @blocks[u32(slot)].links(kind) else panic("expected a queue's record")
    own = links
    @all_links = proof_only(@all_links.with_entry(kind, linked))
  }

  fn set_next(edit self, kind: Kind, slot: Slot, next: Slot?) {
    spec linked = with_next(@links_of(kind), slot, next)
    edit own = @blocks[u32(slot)].links(kind) else panic("expected a queue's record")
    own.next = next
    @all_links = proof_only(@all_links.with_entry(kind, linked))
  }

  fn set_previous(edit self, kind: Kind, slot: Slot, previous: Slot?) {
    spec linked = with_previous(@links_of(kind), slot, previous)
    edit own = @blocks[u32(slot)].links(kind) else panic("expected a queue's record")
    own.previous = previous
    @all_links = proof_only(@all_links.with_entry(kind, linked))
  }

  fn forget_links(edit self, kind: Kind, slot: Slot) {
    @all_links = proof_only(@all_links.with_entry(kind, @links_of(kind).without(slot)))
  }
}

// Returns none unless this is a record that such a queue can hold.
inline fn Block.links(self, kind: Kind) -> edit Links? {
  match edit self {
    :partial(block) if kind is :all_partials => block.in_pool
    :partial(block) if kind is :partials_by_progress => block.in_progress_order
    :partial(block) if kind is :own_partials => block.in_account
    :account(block) if kind is :accounts_over_share => block.in_over_share
    else => none
  }
}

pub fn Pool.page(self, id: BlockId, owner: ProofOnly<Owner>) -> [u8] {
  proved require @holding(owner).get(id) is some(:page(_))
  claim @holding(owner)[id] is :page(page) and result == page

  :page(page) = @blocks[u32(id)] else panic("expected a page")
  page
}

pub fn Pool.write_page(edit self, id: BlockId, at: Size, bytes: [u8], owner: ProofOnly<Owner>) {
  proved require @holding(owner).get(id) is some(:page(_)) and at + bytes.size <= block_size
  claim @rewrote(old self, owner, id)
  claim (old self).holding(owner)[id] is :page(was)
    and @holding(owner)[id] is :page(now)
    and every i in 0..block_size {
      now[i] == if at <= i < at + bytes.size { bytes[i - at] } else { was[i] }
    }

  :page(page) = edit @blocks[u32(id)] else panic("expected a page")
  page[at..at + bytes.size].copy_from(bytes)
  @holdings = proof_only(with_block(@holdings, owner, id, @blocks[u32(id)]))
}

pub fn Pool.entry(self, id: BlockId, entry: Size, owner: ProofOnly<Owner>) -> BlockId? {
  proved require @holding(owner).get(id) is some(:index(_)) and entry < index_size
  claim @holding(owner)[id] is :index(index) and result == index[entry]

  :index(index) = @blocks[u32(id)] else panic("expected an index")
  index[entry]
}

pub fn Pool.set_entry(
  edit self,
  id: BlockId,
  entry: Size,
  child: BlockId,
  owner: ProofOnly<Owner>,
) {
  proved require @holding(owner).get(id) is some(:index(_)) and entry < index_size
  claim @rewrote(old self, owner, id)
  claim (old self).holding(owner)[id] is :index(was)
    and @holding(owner)[id] is :index(now)
    and every i in 0..index_size {
      now[i] == if i == entry { some(child) } else { was[i] }
    }

  :index(index) = edit @blocks[u32(id)] else panic("expected an index")
  index[entry] = child
  @holdings = proof_only(with_block(@holdings, owner, id, @blocks[u32(id)]))
}

pub fn Pool.older_holes(self, id: BlockId, owner: ProofOnly<Owner>) -> BlockId? {
  proved require @holding(owner).get(id) is some(:holes(_))
  claim @holding(owner)[id] is :holes(holes) and result == holes.older

  :holes(holes) = @blocks[u32(id)] else panic("expected a block of holes")
  holes.older
}

pub fn Pool.hole(self, id: HoleId, owner: ProofOnly<Owner>) -> HoleNode {
  proved require hole_in(@holding(owner), id) is not none
  claim result == hole_in(@holding(owner), id)

  :holes(holes) = @blocks[u32(block_of(id))] else panic("expected a block of holes")
  holes.slots[u32(id) % holes_per_block]
}

pub fn Pool.set_hole(edit self, id: HoleId, node: HoleNode, owner: ProofOnly<Owner>) {
  spec before = (old self).holding(owner)

  proved require hole_in(before, id) is not none
  claim @used == old @used and @changed_only(old self, owner)
  claim every other: HoleId {
    hole_in(@holding(owner), other) == if other == id { some(node) } else { hole_in(before, other) }
  }

  claim every block: BlockId { older_in(@holding(owner), block) == older_in(before, block) }

  block = block_of(id)
  :holes(holes) = edit @blocks[u32(block)] else panic("expected a block of holes")
  holes.slots[u32(id) % holes_per_block] = node
  @holdings = proof_only(with_block(@holdings, owner, block, @blocks[u32(block)]))
}

pub fn hole_id(block: BlockId, slot: u8) -> HoleId {
  proved require u32(block) < max_pool_blocks and slot < holes_per_block
  claim u32(result) == u32(block) * holes_per_block + slot

  HoleId(u32(block) * holes_per_block + slot)
}

pub fn block_of(id: HoleId) -> BlockId { BlockId(u32(id) / holes_per_block) }

pub spec fn hole_in(holding: Holding, id: HoleId) -> HoleNode? {
  opaque
  if holding.get(block_of(id)) is some(:holes(holes)) {
    holes.slots[u32(id) % holes_per_block]
  } else {
    none
  }
}

// This is none unless it's a block of holes.
pub spec fn older_in(holding: Holding, id: BlockId) -> (BlockId?)? {
  opaque
  if holding.get(id) is some(:holes(holes)) { some(holes.older) } else { none }
}

pub spec fn Pool.rewrote(self, before: Pool, owner: Owner, id: BlockId) -> Bool {
  @used == before.used
    and @changed_only(before, owner)
    and @holding(owner).get(id) is some(block)
    and identical(@holding(owner), before.holding(owner).with_entry(id, block))
}
