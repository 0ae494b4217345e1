// The fixed memory that all partial datagrams share. It's a list of equal blocks, and any block can
// be put to any use. So there's only one resource to run out of, and freed memory always fits the
// next need.
//
// Using a block as the wrong kind, or while it's free, is a bug that panics.
import ./ledger { Account, Partial }

// No kind of block is larger than a page of this many bytes.
pub const block_size = 256

pub const index_bits = 5
pub const index_size = 1 << index_bits
pub const holes_per_block = 13

pub type BlockId = distinct u32

pub type Block =
  | free(BlockId?)
  | page([u8; block_size])
  | index([BlockId?; index_size])
  | holes(HoleBlock)
  | partial(Partial)
  | account(Account)

// A block's number and a slot in it, as `block * holes_per_block + slot`.
pub type HoleId = distinct u32

// The bytes in start..end are missing. The children lead to the holes before and after this one.
pub data HoleNode { start: u32 = 0, end: u32 = 0, children: [HoleId?; 2] = [none; 2] }

// Slots for one datagram's holes. `older` is the block that it filled before this one.
pub data HoleBlock { slots: [HoleNode; holes_per_block], older: BlockId? }

// Each free block names the next, and the last one to be freed is the first to be used again, while
// it's still in the processor's cache.
pub type Pool { blocks: List<Block>, first_free: BlockId?, pub readonly used: Size }

pub fn Pool.new(size: u32) -> Pool {
  var pool = Pool { blocks: List.filled(size, Block.free(none)), first_free: none, used: 0 }
  for number in reverse 0..size {
    pool.blocks[number] = :free(pool.first_free)
    pool.first_free = BlockId(number)
  }

  pool
}

pub inline fn Pool.allocate(edit self, block: Block) -> BlockId {
  id = @first_free else panic("room is made before a block is allocated")
  :free(next) = @blocks[u32(id)] else panic("the free list has only free blocks")
  @first_free = next
  @blocks[u32(id)] = block
  @used += 1
  id
}

pub fn Pool.free(edit self, id: BlockId) {
  if @blocks[u32(id)] is :free(_) { panic("a block is only freed once") }
  @blocks[u32(id)] = :free(@first_free)
  @first_free = id
  @used -= 1
}

pub fn Pool.block(self, id: BlockId) -> read Block { @blocks[u32(id)] }

pub fn Pool.partial(self, id: BlockId) -> edit Partial {
  if edit @blocks[u32(id)] is :partial(partial) { partial } else { panic("expected a partial") }
}

pub fn Pool.account(self, id: BlockId) -> edit Account {
  if edit @blocks[u32(id)] is :account(account) { account } else { panic("expected an account") }
}

pub fn Pool.page(self, id: BlockId) -> edit [u8; block_size] {
  if edit @blocks[u32(id)] is :page(page) { page } else { panic("expected a page") }
}

pub fn Pool.index(self, id: BlockId) -> edit [BlockId?; index_size] {
  if edit @blocks[u32(id)] is :index(index) { index } else { panic("expected an index") }
}

pub fn Pool.hole_block(self, id: BlockId) -> edit HoleBlock {
  if edit @blocks[u32(id)] is :holes(holes) { holes } else { panic("expected a block of holes") }
}

pub fn Pool.hole(self, id: HoleId) -> edit HoleNode {
  @hole_block(BlockId(u32(id) / holes_per_block)).slots[u32(id) % holes_per_block]
}

pub fn hole_id(block: BlockId, slot: u8) -> HoleId { HoleId(u32(block) * holes_per_block + slot) }
