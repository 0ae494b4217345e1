// The bytes of one partial datagram. They're kept in pages under a tree of index blocks, like a
// processor's page table, so a fragment at a far offset takes no memory for the gap before it.

must not panic

part proofs/pages

import ./fragments { Offset, max_datagram_size }
import ./pool { BlockId, Holding, Owner, Pool, block_size, index_bits, index_size }

// Five levels of indexes reach the largest offset.
const max_height = 5

type Level = u8 where it <= max_height

// Pages are at level 0, and the root is at level `height`. The blocks of a level are numbered from
// the start of the datagram, whether or not they exist.
pub type Pages {
  root: BlockId? = none,
  height: Level = 0,
  pub readonly owner: ProofOnly<Owner>,
  tree: ProofOnly<Tree> = proof_only(SpecMap()),
}

pub spec fn Pages.is_valid(self, holding: Holding) -> Bool {
  opaque
  is_shaped(@tree, @root, @height) and is_stored(holding, @tree, @tree)
}

pub spec fn Pages.block_count(self) -> Int { @tree.size() }

// The byte at an offset, if its page exists.
pub spec fn Pages.byte_at(self, holding: Holding, offset: Int) -> u8? {
  opaque
  if page_in(holding, @tree, offset / block_size) is some(page) and offset >= 0 {
    page[offset % block_size]
  } else {
    none
  }
}

// How many blocks it takes to write the bytes in start..end.
pub spec fn Pages.cost(self, start: Offset, end: Offset) -> Int {
  opaque

  claim result >= 0

  if start >= end { 0 } else { lacking(@tree, @goal(start, end)) }
}

// The pages for this many bytes, and the indexes above them, wherever the bytes begin.
pub spec fn most_blocks_for(size: Int) -> Int { (size + size / 16) / block_size + 20 }

pub fn Pages.new(owner: ProofOnly<Owner>) -> Pages {
  claim result.owner == owner and result.block_count() == 0
  claim every holding: Holding { result.is_valid(holding) }

  Pages { owner }
}

// Returns how many blocks `write` would allocate for the bytes in start..end.
pub fn Pages.blocks_needed(self, pool: Pool, start: Offset, end: Offset) -> Size {
  proved require @is_valid(pool.holding(@owner)) and start <= end
  claim result == @cost(start, end) and result <= most_blocks_for(end - start)

  if start == end { return 0 }
  spec goal = @goal(start, end)
  proof lacks_few(@tree, goal)
  var first = start / block_size, last = (end - 1) / block_size, needed = 0
  for level in 0..max(Int(@height), height_for(last)) + 1 {
    invariant first == ancestor(goal.first, level) and last == ancestor(goal.last, level)
    invariant needed == lacking_below(@tree, goal, level)

    spec below = needed
    for number in first..last + 1 {
      invariant needed == below + absent(@tree, level, first, number)
        and below <= needed <= below + number

      if @find(pool, level, number) is none { needed += 1 }
    }

    // A new level needs its first block too, to hold the tree that's already there.
    if level > @height and @root is not none and first > 0 { needed += 1 }
    first >>= index_bits
    last >>= index_bits
  }

  needed
}

pub fn Pages.write(edit self, edit pool: Pool, start: Offset, bytes: [u8]) {
  spec before = (old pool).holding(old @owner)
  spec cost = (old self).cost(start, start + bytes.size)

  require start + bytes.size <= max_datagram_size
  proved require @is_valid(before) and pool.used + cost <= pool.size()
  claim @owner == old @owner
    and pool.changed_only(old pool, @owner)
    and @is_valid(pool.holding(@owner))
  claim pool.used == old pool.used + cost and @block_count() == (old self).block_count() + cost
  claim @has_written(pool.holding(@owner), old self, before, start, bytes, start + bytes.size)

  if bytes.is_empty() { return }
  end = start + bytes.size
  goal: ProofOnly<Goal> = proof_only(@goal(start, end))
  @grow(edit pool, height_for((end - 1) / block_size), goal)
  var at = start
  while at < end {
    invariant start <= at <= end and (at == start or at == end or at % block_size == 0)
    invariant @spent(pool, old self, old pool, goal)
    invariant @has_written(pool.holding(@owner), old self, before, start, bytes, at)
    invariant every number in goal.first..goal.last + 1 {
      if max(start, number * block_size) < at { @tree.has((0, number)) }
    }

    decreases end - at

    within = at % block_size
    size = min(block_size - within, end - at)
    page = @find_or_add_page(edit pool, at / block_size, goal)
    spec unwritten = pool.holding(@owner)
    pool.write_page(page, within, bytes[at - start..at - start + size], @owner)
    proof @page_rewritten(unwritten, pool.holding(@owner), at / block_size)
    at += size
  }

  proof nothing_lacking(@tree, @root, goal)
}

// Says whether these bytes are the ones that were written here.
pub fn Pages.has_bytes(self, pool: Pool, start: Offset, bytes: [u8]) -> Bool {
  spec holding = pool.holding(@owner)

  proved require @is_valid(holding) and start + bytes.size <= max_datagram_size
  proved require every at in start..start + bytes.size { @byte_at(holding, at) is not none }
  claim result
    == every at in start..start + bytes.size { @byte_at(holding, at) == bytes[at - start] }

  var done = 0
  while done < bytes.size {
    // The bytes so far are the same.
    invariant every at in start..start + done { @byte_at(holding, at) == bytes[at - start] }
    decreases bytes.size - done

    run = @run(pool, start + done, start + bytes.size)
    if run != bytes[done..done + run.size] { return false }
    done += run.size
  }

  true
}

// Adds the bytes in start..end, which must have been written, to a list.
pub fn Pages.read(self, pool: Pool, start: Offset, end: Offset, edit out: List<u8>) {
  spec holding = pool.holding(@owner)
  spec base = old out.size

  proved require @is_valid(holding) and start <= end and base <= max_datagram_size
  proved require every at in start..end { @byte_at(holding, at) is not none }
  claim out.size == base + end - start and every i in 0..base { out[i] == (old out)[i] }
  claim every i in base..out.size { @byte_at(holding, start + i - base) == out[i] }

  var at = start
  while at < end {
    invariant start <= at <= end and out.size == base + at - start
    decreases end - at

    run = @run(pool, at, end)
    out.extend(run)
    at += run.size
  }
}

pub fn Pages.free(self, edit pool: Pool) {
  proved require @is_valid(pool.holding(@owner))
  claim pool.changed_only(old pool, @owner) and pool.used == old pool.used - @block_count()

  root = @root else return
  var left = @tree
  @free_tree(edit pool, root, @height, proof_only(0), edit left)
  prove every node: Node { not left.has(node) } by {
    has_ancestor(@tree, @root, @height, node, @height)
  }
}

// Returns as much of start..end as is in its first page.
inline fn Pages.run(self, pool: Pool, start: Offset, end: Offset) -> [u8] {
  spec holding = pool.holding(@owner)

  proved require @is_valid(holding) and start < end and @byte_at(holding, start) is not none
  claim 0 < result.size <= end - start
  claim every i in 0..result.size { @byte_at(holding, start + i) == result[i] }
  claim every at in start..start + result.size { @byte_at(holding, at) == result[at - start] }

  within = start % block_size
  page = @find(pool, 0, start / block_size) else panic("only written bytes are read")
  pool.page(page, @owner)[within..within + min(block_size - within, end - start)]
}

// The height of the lowest tree that reaches a page.
fn height_for(page_number: Int) -> Int {
  require 0 <= page_number < 1 << 23
  claim result == lowest_height(page_number)

  u64(page_number).bit_width().ceil_div(index_bits)
}

// The number of the block that's some levels above this one.
inline fn number_above(number: Int, levels: Int) -> Int {
  proved require number >= 0 and 0 <= levels <= max_height
  claim result == ancestor(number, levels)

  number >> (levels * index_bits)
}

// Which entry leads to a block, in the index that's `levels_above` it.
inline fn entry_for(number: Int, levels_above: Int) -> Size {
  proved require number >= 0 and 1 <= levels_above <= max_height
  claim result < index_size
  claim ancestor(number, levels_above - 1) == ancestor(number, levels_above) * index_size + result

  number_above(number, levels_above - 1) & (index_size - 1)
}

fn Pages.find(self, pool: Pool, level: Int, number: Int) -> BlockId? {
  proved require @is_valid(pool.holding(@owner)) and 0 <= level <= max_height and number >= 0
  claim result == @tree.get((level, number))

  depth = Int(@height) - level
  proof has_ancestor(@tree, @root, @height, (level, number), @height)
  if depth < 0 or number_above(number, depth) > 0 { return none }
  var block = try @root
  for levels_above in reverse 1..depth + 1 {
    invariant @tree.get((level + levels_above - 1, ancestor(number, levels_above - 1))) == block

    block = try pool.entry(block, entry_for(number, levels_above), @owner)
  }

  block
}

// Makes the tree at least this high.
fn Pages.grow(edit self, edit pool: Pool, height: Int, goal: ProofOnly<Goal>) {
  proved require @can_reach(pool, goal) and height == lowest_height(goal.last)
  proved require goal.top == max(Int(@height), height) and goal.kept == @kept_height()
  claim @keeps_bytes(pool.holding(@owner), old self, (old pool).holding(@owner))
  claim @spent(pool, old self, old pool, goal)
  claim @root is not none and @height == goal.top and @has_spine(goal)

  proof top_is_root(goal.last, height)
  proof ancestors_in_order(goal.first, goal.last, height)
  while @root is none or @height < height {
    invariant @spent(pool, old self, old pool, goal) and @has_spine(goal)
    invariant if old @root is none {
      @root is none or @height == height
    } else {
      @root is not none and old @height <= @height <= goal.top
    }

    decreases if @root is none { max_height + 1 } else { max_height - @height }

    level = if @root is none { height } else { @height + 1 }
    proof one_fewer_lacking(@tree, goal, (level, 0))
    @add_root(edit pool, u8(level))
  }
}

fn Pages.add_root(edit self, edit pool: Pool, level: Level) {
  proved require @is_valid(pool.holding(@owner)) and pool.used < pool.size()
  proved require @root is none or level == @height + 1
  claim @added(pool, old self, old pool, (level, 0)) and @height == level and @root is not none

  root = allocate_empty(edit pool, level, @owner)
  if @root is some(below) { pool.set_entry(root, 0, below, @owner) }
  @root = root
  @height = level
  @tree = proof_only(@tree.with_entry((level, 0), root))
}

fn Pages.find_or_add_page(
  edit self,
  edit pool: Pool,
  number: Int,
  goal: ProofOnly<Goal>,
) -> BlockId {
  proved require @can_reach(pool, goal) and @root is not none and @height == goal.top
  proved require goal.first <= number <= goal.last
  claim @keeps_bytes(pool.holding(@owner), old self, (old pool).holding(@owner))
  claim @spent(pool, old self, old pool, goal) and @root == old @root and @height == old @height
  claim @tree.get((0, number)) == result

  proof top_is_root(goal.last, @height)
  var block = @root else panic("the tree has been grown")
  for level in reverse 1..Int(@height) + 1 {
    invariant @spent(pool, old self, old pool, goal)
      and @root == old @root
      and @height == old @height
    invariant @tree.get((level - 1, ancestor(number, level - 1))) == block

    entry = entry_for(number, level)
    proof ancestors_in_order(goal.first, number, level - 1)
    proof ancestors_in_order(number, goal.last, level - 1)
    spec child = (level - 1, ancestor(number, level - 1))
    block = pool.entry(block, entry, @owner) else {
      proof one_fewer_lacking(@tree, goal, child)
      @add_child(edit pool, block, entry, level - 1, proof_only(ancestor(number, level - 1)))
    }
  }

  block
}

fn Pages.add_child(
  edit self,
  edit pool: Pool,
  parent: BlockId,
  entry: Size,
  level: Int,
  number: ProofOnly<Int>,
) -> BlockId {
  proved require @is_valid(pool.holding(@owner)) and pool.used < pool.size()
  proved require 0 <= level < @height and 0 <= number < 1 << 23 and not @tree.has((level, number))
  proved require @tree.get((level + 1, number / index_size)) == parent
    and entry == number % index_size
  claim @added(pool, old self, old pool, (level, number)) and @tree.get((level, number)) == result
  claim @root == old @root and @height == old @height

  child = allocate_empty(edit pool, level, @owner)
  pool.set_entry(parent, entry, child, @owner)
  @tree = proof_only(@tree.with_entry((level, number), child))
  child
}

fn allocate_empty(edit pool: Pool, level: Int, owner: ProofOnly<Owner>) -> BlockId {
  proved require pool.used < pool.size()
  claim pool.used == old pool.used + 1 and pool.changed_only(old pool, owner)
  claim not (old pool).holding(owner).has(result)
  claim pool.holding(owner).get(result) is some(block)
    and identical(pool.holding(owner), (old pool).holding(owner).with_entry(result, block))
    and if level == 0 {
      block is :page(_)
    } else {
      block is :index(index) and every entry in 0..index_size { index[entry] is none }
    }

  if level == 0 { return pool.allocate(:page([0; block_size]), owner) }
  pool.allocate(:index([none; index_size]), owner)
}

// `left` is the part of the tree that hasn't been freed yet.
fn Pages.free_tree(
  self,
  edit pool: Pool,
  block: BlockId,
  level: Level,
  number: ProofOnly<Int>,
  edit left: ProofOnly<Tree>,
) {
  proved require is_shaped(@tree, @root, @height) and is_stored(pool.holding(@owner), @tree, left)
  proved require @tree.get((level, number)) == block
  proved require every node: Node {
    if @tree.has(node) and is_under(node, level, number) { left.has(node) }
  }

  claim pool.changed_only(old pool, @owner) and is_stored(pool.holding(@owner), @tree, left)
  claim pool.used - left.size() == old pool.used - (old left).size()
  claim every node: Node {
    left.has(node) == ((old left).has(node) and not is_under(node, level, number))
  }

  decreases level

  if level > 0 {
    for entry in 0..index_size {
      invariant pool.changed_only(old pool, @owner) and is_stored(pool.holding(@owner), @tree, left)
      invariant every node: Node {
        left.has(node)
          == ((old left).has(node) and not is_under_entries(node, level, number, entry))
      }

      prove left.has((level, number))
      if pool.entry(block, entry, @owner) is some(child) {
        @free_tree(edit pool, child, level - 1, proof_only(number * index_size + entry), edit left)
      } else {
        prove every node: Node {
          if @tree.has(node) { not is_under(node, level - 1, number * index_size + entry) }
        } by {
          has_ancestor(@tree, @root, @height, node, level - 1)
        }
      }
    }
  }

  pool.free(block, @owner)
  left = proof_only(left.without((level, number)))
}
