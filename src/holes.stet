// The list of holes in one partial datagram, as in RFC 815. It starts as one hole that covers every
// possible offset, and each fragment removes, trims or splits the holes that it touches.
//
// The list is ordered by offset, and linked as a splay tree. With plain links, a sender could leave
// a million holes and have each later fragment walk past them all. In the tree, a search takes
// logarithmic time (amortized), and fragments that come in order find their hole at the root.
import ./fragments { Offset, max_datagram_size }
import ./pool { BlockId, HoleBlock, HoleId, HoleNode, Owner, Pool, hole_id, holes_per_block }

// The bytes in start..end haven't arrived.
pub data Hole { start: Offset, end: Offset }

// A datagram keeps its blocks of holes until it leaves the pool. The slots of filled holes wait in
// `spare`, linked by their `after` child.
pub type HoleList {
  root: HoleId?,
  spare: HoleId?,
  newest_block: BlockId?,
  untouched_slots: u8,
  owner: ProofOnly<Owner>,
}

// An index into a node's children.
type Side = Int where 0 <= it <= 1

const before = 0
const after = 1

// Allocates one block.
pub fn HoleList.new(edit pool: Pool, owner: ProofOnly<Owner>) -> HoleList {
  var holes = HoleList { root: none, spare: none, newest_block: none, untouched_slots: 0, owner }
  holes.root = holes.add_node(edit pool, HoleNode { start: 0, end: max_datagram_size })
  holes
}

pub fn HoleList.is_empty(self) -> Bool { @root is none }

// Marks the first missing run of bytes in start..end as present, and returns it. This may allocate
// a block, if start..end is in the middle of a hole.
pub fn HoleList.fill_first(edit self, edit pool: Pool, start: Offset, end: Offset) -> Hole? {
  id = try @raise_first_ending_after(edit pool, start)
  hole = pool.hole(id, @owner)
  filled = Hole { start: max(start, Int(hole.start)), end: min(end, Int(hole.end)) }
  if filled.start >= filled.end { return none }

  match (hole.start < filled.start, filled.end < hole.end) {
    (false, false) => @remove_root(edit pool, id)
    (true, false) => pool.set_hole(id, HoleNode { ..hole, end: u32(filled.start) }, @owner)
    (false, true) => pool.set_hole(id, HoleNode { ..hole, start: u32(filled.end) }, @owner)
    (true, true) => {
      pool.set_hole(id, HoleNode { ..hole, end: u32(filled.start) }, @owner)
      @link(edit pool, id, after, none)
      children: [HoleId?; 2] = [id, hole.children[after]]
      @root = @add_node(edit pool, HoleNode { start: u32(filled.end), end: hole.end, children })
    }
  }

  filled
}

// Returns the holes in order.
pub fn HoleList.list(self, pool: Pool) -> List<Hole> {
  var holes = List<Hole>(), ancestors = List<HoleId>(), next = @root
  loop {
    while next is some(id) {
      ancestors.push(id)
      next = pool.hole(id, @owner).children[before]
    }

    id = ancestors.pop() else return holes
    node = pool.hole(id, @owner)
    holes.push(Hole { start: node.start, end: node.end })
    next = node.children[after]
  }
}

pub fn HoleList.free(self, edit pool: Pool) {
  var next = @newest_block
  while next is some(block) {
    next = pool.older_holes(block, @owner)
    pool.free(block, @owner)
  }
}

fn HoleList.add_node(edit self, edit pool: Pool, node: HoleNode) -> HoleId {
  id = @take_slot(edit pool)
  pool.set_hole(id, node, @owner)
  id
}

fn HoleList.take_slot(edit self, edit pool: Pool) -> HoleId {
  if @spare is some(id) {
    @spare = pool.hole(id, @owner).children[after]
    return id
  }

  if @untouched_slots == 0 {
    empty = HoleBlock { slots: [HoleNode {}; holes_per_block], older: @newest_block }
    @newest_block = pool.allocate(:holes(empty), @owner)
    @untouched_slots = holes_per_block
  }

  @untouched_slots -= 1
  hole_id(@newest_block else panic("untouched slots are in a block"), @untouched_slots)
}

fn HoleList.remove_root(edit self, edit pool: Pool, id: HoleId) {
  removed = pool.hole(id, @owner)
  if removed.children[before] is some(earlier) {
    previous = @splay(edit pool, earlier, removed.start)
    @link(edit pool, previous, after, removed.children[after])
    @root = previous
  } else {
    @root = removed.children[after]
  }

  @link(edit pool, id, after, @spare)
  @spare = id
}

// Finds the hole that has this offset, or else the next one, and makes it the root.
fn HoleList.raise_first_ending_after(edit self, edit pool: Pool, offset: Offset) -> HoleId? {
  nearest = @splay(edit pool, try @root, offset)
  @root = nearest
  if offset < pool.hole(nearest, @owner).end { return nearest }

  later = try pool.hole(nearest, @owner).children[after]
  @link(edit pool, nearest, after, none)
  next = @splay(edit pool, later, offset)
  @link(edit pool, next, before, nearest)
  @root = next
  next
}

// Returns none if the offset is inside the hole.
fn side_of(hole: HoleNode, offset: Int) -> Side? {
  if offset < hole.start { before } else if offset >= hole.end { after } else { none }
}

// Rearranges a tree so that its root is the hole that has this offset, or else one of the two that
// are next to it, and returns that root. This is Sleator and Tarjan's top-down splay.
fn HoleList.splay(self, edit pool: Pool, root: HoleId, offset: Int) -> HoleId {
  // The nodes that are passed on the way down gather in a tree on each side of the offset. A tree's
  // tip is its node that's nearest to the offset.
  var trees: [HoleId?; 2] = [none; 2], tips: [HoleId?; 2] = [none; 2]
  var top = root
  while side_of(pool.hole(top, @owner), offset) is some(ahead) {
    behind = 1 - ahead
    var child = pool.hole(top, @owner).children[ahead] else break
    if side_of(pool.hole(child, @owner), offset) == ahead {
      @link(edit pool, top, ahead, pool.hole(child, @owner).children[behind])
      @link(edit pool, child, behind, top)
      top = child
      child = pool.hole(top, @owner).children[ahead] else break
    }

    if tips[behind] is some(tip) { @link(edit pool, tip, ahead, top) } else { trees[behind] = top }

    tips[behind] = top
    top = child
  }

  for side in [before, after] {
    tip = tips[side] else continue
    @link(edit pool, tip, 1 - side, pool.hole(top, @owner).children[side])
    @link(edit pool, top, side, trees[side])
  }

  top
}

inline fn HoleList.link(self, edit pool: Pool, id: HoleId, side: Side, child: HoleId?) {
  var node = pool.hole(id, @owner)
  node.children[side] = child
  pool.set_hole(id, node, @owner)
}
