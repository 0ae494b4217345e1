// The bytes of one partial datagram. They're kept in pages under a tree of index blocks, like a
// processor's page table, so a fragment at a far offset takes no memory for the gap before it.
import ./fragments { Offset, max_datagram_size }
import ./pool { BlockId, Owner, Pool, block_size, index_bits, index_size }

// Pages are at level 0, and the root is at level `height`. The blocks of a level are numbered from
// the start of the datagram, whether or not they exist.
pub type Pages { root: BlockId?, height: u8, owner: ProofOnly<Owner> }

pub fn Pages.new(owner: ProofOnly<Owner>) -> Pages { Pages { root: none, height: 0, owner } }

// Returns how many blocks `write` would allocate for the bytes in start..end.
pub fn Pages.blocks_needed(self, pool: Pool, start: Offset, end: Offset) -> Size {
  if start == end { return 0 }
  var first = start / block_size, last = (end - 1) / block_size, needed = 0
  for level in 0..=max(Int(@height), height_for(last)) {
    for number in first..=last {
      if @find(pool, level, number) is none { needed += 1 }
    }

    // A new level needs its first block too, to hold the tree that's already there.
    if level > @height and @root is not none and first > 0 { needed += 1 }
    first >>= index_bits
    last >>= index_bits
  }

  needed
}

pub fn Pages.write(edit self, edit pool: Pool, start: Offset, bytes: [u8]) {
  require start + bytes.size <= max_datagram_size

  if bytes.is_empty() { return }
  end = start + bytes.size
  root = @grow(edit pool, height_for((end - 1) / block_size))
  var at = start
  while at < end {
    within = at % block_size
    size = min(block_size - within, end - at)
    page = @find_or_add_page(edit pool, root, at / block_size)
    pool.write_page(page, within, bytes[at - start..at - start + size], @owner)
    at += size
  }
}

// Visits the bytes in start..end, which must have been written, as runs with their offsets.
pub fn Pages.read(self, pool: Pool, start: Offset, end: Offset, visit: fn(Offset, [u8])) {
  var at = start
  while at < end {
    within = at % block_size
    size = min(block_size - within, end - at)
    page = @find(pool, 0, at / block_size) else panic("only written bytes are read")
    visit(at, pool.page(page, @owner)[within..within + size])
    at += size
  }
}

pub fn Pages.free(self, edit pool: Pool) {
  if @root is some(root) { @free_tree(edit pool, root, @height) }
}

// The height of the lowest tree that reaches a page.
fn height_for(page_number: Int) -> Int { u64(page_number).bit_width().ceil_div(index_bits) }

// Which entry leads to a block, in the index that's `levels_above` it.
fn entry_for(number: Int, levels_above: Int) -> Int {
  (number >> ((levels_above - 1) * index_bits)) & (index_size - 1)
}

fn Pages.find(self, pool: Pool, level: Int, number: Int) -> BlockId? {
  depth = Int(@height) - level
  if depth < 0 or number >> (depth * index_bits) > 0 { return none }
  var block = try @root
  for levels_above in reverse 1..depth + 1 {
    block = try pool.entry(block, entry_for(number, levels_above), @owner)
  }

  block
}

// Makes the tree at least this high, and returns its root.
fn Pages.grow(edit self, edit pool: Pool, height: Int) -> BlockId {
  var root = @root else {
    @height = u8(height)
    @allocate_empty(edit pool, height)
  }

  while @height < height {
    @height += 1
    above = @allocate_empty(edit pool, @height)
    pool.set_entry(above, 0, root, @owner)
    root = above
  }

  @root = root
  root
}

fn Pages.find_or_add_page(self, edit pool: Pool, root: BlockId, number: Int) -> BlockId {
  var block = root
  for level in reverse 1..Int(@height) + 1 {
    entry = entry_for(number, level)
    block = pool.entry(block, entry, @owner) else {
      added = @allocate_empty(edit pool, level - 1)
      pool.set_entry(block, entry, added, @owner)
      added
    }
  }

  block
}

fn Pages.allocate_empty(self, edit pool: Pool, level: Int) -> BlockId {
  if level == 0 { return pool.allocate(:page([0; block_size]), @owner) }
  pool.allocate(:index([none; index_size]), @owner)
}

fn Pages.free_tree(self, edit pool: Pool, block: BlockId, level: u8) {
  claim terminates

  if level > 0 {
    for entry in 0..index_size {
      // allow(deep-input): Five levels of indexes reach the largest offset.
      if pool.entry(block, entry, @owner) is some(child) { @free_tree(edit pool, child, level - 1) }
    }
  }

  pool.free(block, @owner)
}
