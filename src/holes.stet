// The list of holes in one partial datagram, as in RFC 815. It starts as one hole that covers every
// possible offset, and each fragment removes, trims or splits the holes that it touches.
//
// The list is ordered by offset, and linked as a splay tree. With plain links, a sender could leave
// a million holes and have each later fragment walk past them all. In the tree, a search takes
// logarithmic time (amortized), and fragments that come in order find their hole at the root.

must not panic

part proofs/holes

import ./fragments { Offset, max_datagram_size }
import ./pool { BlockId, Holding, HoleBlock, HoleId, HoleNode, Owner, Pool }
import ./pool { block_of, hole_id, hole_in, holes_per_block, max_pool_blocks, older_in }

// The bytes in start..end haven't arrived.
pub data Hole { start: Offset, end: Offset }

// A datagram keeps its blocks of holes until it leaves the pool. The slots of filled holes wait in
// `spare`, linked by their `after` child.
pub type HoleList {
  root: HoleId? = none,
  spare: HoleId? = none,
  newest_block: BlockId? = none,
  untouched_slots: u8 = 0,
  pub readonly owner: ProofOnly<Owner>,
  model: ProofOnly<Model>,
  spares: ProofOnly<List<HoleId>> = proof_only([]),
  blocks: ProofOnly<List<BlockId>> = proof_only([]),
}

// An index into a node's children.
type Side = Int where 0 <= it <= 1

const before = 0
const after = 1

pub spec fn HoleList.is_valid(self, holding: Holding) -> Bool {
  opaque
  @is_stored(holding) and @model.is_tree(@root, everything())
}

pub spec fn HoleList.is_missing(self, offset: Int) -> Bool {
  0 <= offset < max_datagram_size and @model.missing.has(offset)
}

pub spec fn HoleList.block_count(self) -> Int { @blocks.size }

// If this is true, another hole needs no new block.
pub spec fn HoleList.has_slot(self) -> Bool { @untouched_slots > 0 }

pub fn HoleList.new(edit pool: Pool, owner: ProofOnly<Owner>) -> HoleList {
  proved require pool.used < pool.size()
  claim pool.changed_only(old pool, owner) and pool.used == old pool.used + 1
  claim result.owner == owner and result.is_valid(pool.holding(owner))
  claim result.block_count() == 1 and result.has_slot()
  claim every offset in 0..max_datagram_size { result.is_missing(offset) }

  var holes = HoleList {
    owner,
    model: proof_only(Model { nodes: SpecMap(), missing: offsets_below(max_datagram_size) }),
  }

  holes.root = holes.add_node(edit pool, HoleNode { start: 0, end: max_datagram_size })
  holes
}

pub fn HoleList.is_empty(self) -> Bool { @root is none }

pub proof fn HoleList.is_empty_when_none_missing(self, holding: Holding) {
  require @is_valid(holding)
  claim @is_empty() == every offset: Int { not @is_missing(offset) }
}

// Marks the first missing run of bytes in start..end as present, and returns it. This may allocate
// a block, if start..end is in the middle of a hole.
pub fn HoleList.fill_first(edit self, edit pool: Pool, start: Offset, end: Offset) -> Hole? {
  spec was = old self

  proved require @is_valid(pool.holding(@owner)) and (@has_slot() or pool.used < pool.size())
  claim @owner == was.owner
    and @is_valid(pool.holding(@owner))
    and pool.changed_only(old pool, @owner)
  claim pool.used - old pool.used == @block_count() - was.block_count()
  claim if result is some(filled) {
    start <= filled.start < filled.end <= end
      and (filled.end == end or not was.is_missing(filled.end))
      and every offset in start..filled.end { was.is_missing(offset) == (offset >= filled.start) }
  } else {
    every offset in start..end { not was.is_missing(offset) }
  }

  claim every offset: Int {
    @is_missing(offset)
      == (was.is_missing(offset)
        and not (result is some(filled) and filled.start <= offset < filled.end))
  }

  claim if result?.end == end and was.is_missing(end) {
    old pool.used <= pool.used <= old pool.used + if was.has_slot() { 0 } else { 1 }
  } else {
    pool.used == old pool.used and @has_slot() == was.has_slot()
  }

  id = try @raise_first_ending_after(edit pool, start)
  hole = @node(pool, id)
  proof @model.opens(id, everything())
  first = max(start, Int(hole.start))
  last = min(end, Int(hole.end))
  if first >= last { return none }

  spec unfilled = @model
  @mark_present(proof_only(Span { start: first, end: last }))
  match (hole.start < first, last < hole.end) {
    (false, false) => {
      proof children_stay(unfilled, @model, id, everything())
      @remove_root(edit pool, id)
    }
    (true, false) => {
      @set_node(edit pool, id, HoleNode { ..hole, end: u32(first) })
      proof children_stay(unfilled, @model, id, everything())
      proof @model.widens(hole.children[after], everything().beside(span_of(hole), after), Span {
        start: first,
        end: max_datagram_size,
      })

      proof @model.closes(id, everything())
    }
    (false, true) => {
      @set_node(edit pool, id, HoleNode { ..hole, start: u32(last) })
      proof children_stay(unfilled, @model, id, everything())
      proof @model.widens(hole.children[before], everything().beside(span_of(hole), before), Span {
        start: 0,
        end: last,
      })

      proof @model.closes(id, everything())
    }
    (true, true) => {
      @set_node(edit pool, id, HoleNode {
        ..hole,
        end: u32(first),
        children: [hole.children[before], none],
      })

      children: [HoleId?; 2] = [id, hole.children[after]]
      root = @add_node(edit pool, HoleNode { start: u32(last), end: hole.end, children })
      proof children_stay(unfilled, @model, id, everything())
      proof @model.closes(id, Span { start: 0, end: last })
      proof @model.closes(root, everything())
      @root = root
    }
  }

  Hole { start: first, end: last }
}

// These are the runs of missing bytes, in order.
pub spec fn HoleList.is_listed_by(self, holes: [Hole], end: Int) -> Bool {
  (every i in 0..holes.size {
    from = if i == 0 { 0 } else { holes[i - 1].end }
    from <= holes[i].start < holes[i].end
      and not @is_missing(holes[i].end)
      and every offset in from..holes[i].end { @is_missing(offset) == (offset >= holes[i].start) }
  }) and every offset in (holes.last()?.end else 0)..end { not @is_missing(offset) }
}

// Returns the holes in order.
pub fn HoleList.list(self, pool: Pool) -> List<Hole> {
  proved require @is_valid(pool.holding(@owner))
  claim @is_listed_by(result, max_datagram_size)

  var holes = List<Hole>(), ancestors = List<HoleId>(), next = @root
  loop {
    spec done = holes.last()?.end else 0

    // The holes before `done` are listed, and the walk has the rest.
    invariant @is_listed_by(holes, done)
    invariant @model.is_walk(ancestors, next, done)
    decreases max_datagram_size - done

    while next is some(id) {
      invariant @model.is_walk(ancestors, next, done)
      decreases @model.limit(ancestors, ancestors.size)

      proof @model.opens(id, Span { start: done, end: @model.limit(ancestors, ancestors.size) })
      ancestors.push(id)
      next = @node(pool, id).children[before]
    }

    id = ancestors.pop() else return holes
    node = @node(pool, id)
    holes.push(Hole { start: node.start, end: node.end })
    next = node.children[after]
  }
}

pub fn HoleList.free(self, edit pool: Pool) {
  proved require @is_valid(pool.holding(@owner))
  claim pool.changed_only(old pool, @owner) and pool.used == old pool.used - @block_count()

  var next = @newest_block
  spec var left = @blocks.size
  while next is some(block) {
    invariant 0 <= left <= @blocks.size and next == @blocks.get(left - 1)
    invariant every i in 0..left {
      older_in(pool.holding(@owner), @blocks[i]) == some(@blocks.get(i - 1))
    }

    decreases left

    next = pool.older_holes(block, @owner)
    pool.free(block, @owner)
    spec left -= 1
  }
}

inline fn HoleList.node(self, pool: Pool, id: HoleId) -> HoleNode {
  proved require @is_stored(pool.holding(@owner)) and @model.nodes.has(id)
  claim result == @model.nodes[id]

  pool.hole(id, @owner)
}

inline fn HoleList.set_node(edit self, edit pool: Pool, id: HoleId, node: HoleNode) {
  proved require @is_stored(pool.holding(@owner)) and @model.nodes.has(id)
  claim @keeps_blocks(pool, old self, old pool)
    and identical(@model, (old @model).with_node(id, node))

  pool.set_hole(id, node, @owner)
  @model = proof_only(@model.with_node(id, node))
}

inline fn HoleList.link(edit self, edit pool: Pool, id: HoleId, side: Side, child: HoleId?) {
  proved require @is_stored(pool.holding(@owner)) and @model.nodes.has(id)
  claim @keeps_blocks(pool, old self, old pool) and @model.is_relinked(old @model, id, side, child)

  var node = @node(pool, id)
  node.children[side] = child
  @set_node(edit pool, id, node)
}

// This only changes what proofs know.
inline fn HoleList.mark_present(edit self, span: ProofOnly<Span>) {
  claim identical(self, HoleList { ..old self, model: @model })
    and identical(@model.nodes, old @model.nodes)
  claim every offset: Int {
    @model.missing.has(offset)
      == ((old @model).missing.has(offset) and not span.start <= offset < span.end)
  }

  @model = proof_only(
    Model {
      ..@model,
      missing: @model.missing.filter(offset => not span.start <= offset < span.end),
    }
  )
}

fn HoleList.add_node(edit self, edit pool: Pool, node: HoleNode) -> HoleId {
  spec needs_block = old @spare is none and old @untouched_slots == 0

  proved require @is_stored(pool.holding(@owner)) and (@has_slot() or pool.used < pool.size())
  claim @owner == old @owner
    and @is_stored(pool.holding(@owner))
    and pool.changed_only(old pool, @owner)
  claim not (old @model).nodes.has(result)
    and identical(@model, (old @model).with_node(result, node))
  claim pool.used - old pool.used == @block_count() - (old self).block_count()
  claim if needs_block {
    pool.used == old pool.used + 1 and @has_slot()
  } else {
    pool.used == old pool.used
  }

  if @spare is none and @untouched_slots == 0 { @add_block(edit pool) }
  id = @take_slot(pool)
  pool.set_hole(id, node, @owner)
  @model = proof_only(@model.with_node(id, node))
  id
}

fn HoleList.add_block(edit self, edit pool: Pool) {
  proved require @is_stored(pool.holding(@owner))
    and pool.used < pool.size()
    and @untouched_slots == 0
  claim @owner == old @owner
    and @is_stored(pool.holding(@owner))
    and pool.changed_only(old pool, @owner)
  claim identical(@model, old @model)
    and @spare == old @spare
    and @untouched_slots == holes_per_block
  claim pool.used == old pool.used + 1 and @block_count() == (old self).block_count() + 1

  empty = HoleBlock { slots: [HoleNode {}; holes_per_block], older: @newest_block }
  block = pool.allocate(:holes(empty), @owner)
  @newest_block = block
  @untouched_slots = holes_per_block
  @blocks = proof_only(@blocks + [block])
}

inline fn HoleList.take_slot(edit self, pool: Pool) -> HoleId {
  proved require @is_stored(pool.holding(@owner)) and (@spare is not none or @has_slot())
  claim @owner == old @owner and @is_stored(pool.holding(@owner))
  claim identical(@model, old @model)
    and @blocks == old @blocks
    and @untouched_slots >= old @untouched_slots - 1
  claim hole_in(pool.holding(@owner), result) is not none and @is_touched(result)
  claim not @model.nodes.has(result) and every id in @spares { id != result }

  if @spare is some(id) {
    @spare = pool.hole(id, @owner).children[after]
    @spares = proof_only(@spares[..@spares.size - 1])
    return id
  }

  @untouched_slots -= 1
  hole_id(@newest_block else panic("untouched slots are in a block"), @untouched_slots)
}

inline fn HoleList.recycle(edit self, edit pool: Pool, id: HoleId) {
  proved require @is_stored(pool.holding(@owner)) and @model.nodes.has(id)
  claim @keeps_blocks(pool, old self, old pool)
  claim identical(@model, Model { ..old @model, nodes: (old @model).nodes.without(id) })

  pool.set_hole(id, HoleNode { children: [none, @spare] }, @owner)
  @spare = id
  @spares = proof_only(@spares + [id])
  @model = proof_only(Model { ..@model, nodes: @model.nodes.without(id) })
}

// Removes the root, once its bytes are present.
fn HoleList.remove_root(edit self, edit pool: Pool, id: HoleId) {
  proved require @is_stored(pool.holding(@owner))
  proved require @model.nodes.get(id) is some(node)
    and everything().holds(node)
    and @model.has_none(span_of(node))
    and @model.has_children(node, everything())
  claim @keeps_blocks(pool, old self, old pool) and identical(@model.missing, old @model.missing)
  claim @model.is_tree(@root, everything())

  removed = @node(pool, id)
  spec lower = everything().beside(span_of(removed), before)
  spec upper = everything().beside(span_of(removed), after)
  @recycle(edit pool, id)
  proof tree_stays(old @model, @model, removed.children[before], lower)
  if removed.children[before] is some(earlier) {
    previous = @splay(edit pool, earlier, removed.start, proof_only(lower))
    spec splayed = @model
    @link(edit pool, previous, after, removed.children[after])
    proof children_stay(splayed, @model, previous, lower)
    proof tree_stays(old @model, @model, removed.children[after], upper)
    proof @model.widens(
      removed.children[after],
      upper,
      everything().beside(@model.span(previous), after),
    )
    @root = previous
  } else {
    proof tree_stays(old @model, @model, removed.children[after], upper)
    @root = removed.children[after]
  }
}

// Finds the hole that has this offset, or else the next one, and makes it the root.
fn HoleList.raise_first_ending_after(edit self, edit pool: Pool, offset: Offset) -> HoleId? {
  proved require @is_stored(pool.holding(@owner)) and @model.is_tree(@root, everything())
  claim @keeps_blocks(pool, old self, old pool) and identical(@model.missing, old @model.missing)
  claim @model.is_tree(@root, everything())
  claim if result is some(id) {
    @root == id
      and offset < @model.span(id).end
      and @model.has_none(Span { start: offset, end: @model.span(id).start })
  } else {
    @model.has_none(Span { start: offset, end: max_datagram_size })
  }

  nearest = @splay(edit pool, try @root, offset, proof_only(everything()))
  @root = nearest
  spec splayed = @model
  proof splayed.opens(nearest, everything())
  if offset < @node(pool, nearest).end { return nearest }

  later = try @node(pool, nearest).children[after]
  spec upper = everything().beside(splayed.span(nearest), after)
  @link(edit pool, nearest, after, none)
  proof children_stay(splayed, @model, nearest, everything())
  next = @splay(edit pool, later, offset, proof_only(upper))
  spec resplayed = @model
  proof resplayed.opens(next, upper)
  prove @model.missing.has(@model.span(next).start)
  @link(edit pool, next, before, nearest)
  proof {
    children_stay(resplayed, @model, next, upper)
    tree_stays(
      splayed,
      @model,
      splayed.nodes[nearest].children[before],
      everything().beside(splayed.span(nearest), before),
    )
    @model.closes(nearest, everything().beside(@model.span(next), before))
  }

  @root = next
  next
}

// Returns none if the offset is inside the hole.
fn side_of(hole: HoleNode, offset: Int) -> Side? {
  if offset < hole.start { before } else if offset >= hole.end { after } else { none }
}

// The nodes that a splay has passed on one side of its offset. The tip is the nearest to it.
data Gathered { root: HoleId, tip: HoleId }

// Rearranges a tree so that its root is the hole that has this offset, or else one of the two that
// are next to it, and returns that root. This is Sleator and Tarjan's top-down splay.
fn HoleList.splay(
  edit self,
  edit pool: Pool,
  root: HoleId,
  offset: Int,
  span: ProofOnly<Span>,
) -> HoleId {
  proved require @is_stored(pool.holding(@owner)) and @model.is_tree(root, span)
  claim @keeps_blocks(pool, old self, old pool) and @model.is_rearranged(old @model, span)
  claim @model.is_tree(result, span) and @model.is_nearest(result, offset, span)

  var sides: [Gathered?; 2] = [none; 2], top = root
  spec var rest = span
  while side_of(@node(pool, top), offset) is some(ahead) {
    invariant @keeps_blocks(pool, old self, old pool) and @model.is_rearranged(old @model, span)

    // The holes are in three trees: those passed on each side, and the rest, under `top`.
    invariant @model.is_divided(span, sides[before], top, sides[after], rest)
      and @model.nodes.has(top)
    invariant (sides[before] is none or rest.start <= offset)
      and (sides[after] is none or offset < rest.end)
    decreases rest.end - rest.start

    proof @model.opens(top, rest)
    var child = @node(pool, top).children[ahead] else break
    if side_of(@node(pool, child), offset) == ahead {
      spec unrotated = @model
      @rotate(edit pool, top, child, ahead, proof_only(rest))
      proof sides_stay(unrotated, @model, span, sides[before], top, sides[after], rest)
      top = child
      proof @model.opens(top, rest)
      child = @node(pool, top).children[ahead] else break
    }

    spec passed = @model
    spec earlier = sides
    sides[1 - ahead] =
      @gather(edit pool, sides[1 - ahead], top, ahead, proof_only(span), proof_only(rest))
    proof {
      tree_stays(passed, @model, child, rest.beside(passed.span(top), ahead))
      side_stays(passed, @model, earlier[ahead], 1 - ahead, span.beside(rest, ahead))
    }

    spec rest = rest.beside(passed.span(top), ahead)
    top = child
  }

  spec divided = @model
  proof divided.opens(top, rest)

  // The walk stopped in the hole that has the offset, or at one with no child toward it.
  prove divided.is_nearest(top, offset, span)
  @attach(edit pool, top, before, sides[before], proof_only(span), proof_only(rest))
  spec half = @model
  proof {
    tree_stays(
      divided,
      half,
      divided.nodes[top].children[after],
      rest.beside(divided.span(top), after),
    )
    side_stays(divided, half, sides[after], before, span.beside(rest, after))
  }

  @attach(edit pool, top, after, sides[after], proof_only(span), proof_only(rest))
  proof {
    tree_stays(half, @model, half.nodes[top].children[before], span.beside(half.span(top), before))
    @model.closes(top, span)
  }

  top
}

// Puts a child above its parent.
inline fn HoleList.rotate(
  edit self,
  edit pool: Pool,
  top: HoleId,
  child: HoleId,
  side: Side,
  span: ProofOnly<Span>,
) {
  proved require @is_stored(pool.holding(@owner)) and @model.is_tree(top, span)
  proved require @model.nodes.get(top) is some(node) and node.children[side] == child
  claim @keeps_blocks(pool, old self, old pool) and @model.is_rearranged(old @model, span)
  claim @model.is_tree(child, span)

  spec was = @model
  spec ahead = span.beside(was.span(top), side)
  proof was.opens(top, span)
  proof was.opens(child, ahead)
  @link(edit pool, top, side, @node(pool, child).children[1 - side])
  @link(edit pool, child, 1 - side, top)
  proof {
    children_stay(was, @model, child, ahead)
    tree_stays(was, @model, was.nodes[top].children[1 - side], span.beside(was.span(top), 1 - side))
    @model.closes(top, span.beside(was.span(child), 1 - side))
  }
}

// Adds the top of the tree that's left, and all that's behind it, to the nodes that were passed.
inline fn HoleList.gather(
  edit self,
  edit pool: Pool,
  passed: Gathered?,
  top: HoleId,
  ahead: Side,
  span: ProofOnly<Span>,
  rest: ProofOnly<Span>,
) -> Gathered {
  spec behind = span.beside(rest, 1 - ahead)

  proved require @is_stored(pool.holding(@owner)) and span.has(rest)
  proved require @model.is_tree(top, rest) and @model.is_side(passed, ahead, behind)
  claim @keeps_blocks(pool, old self, old pool) and @model.is_rearranged(old @model, behind)
  claim @model.is_side(
    result,
    ahead,
    span.beside(rest.beside((old @model).span(top), ahead), 1 - ahead),
  )

  spec was = @model
  spec step = rest.beside(rest.beside(was.span(top), ahead), 1 - ahead)
  gathered = passed else return Gathered { root: top, tip: top }
  proof was.holds_tip(gathered.root, gathered.tip, ahead, behind)
  @link(edit pool, gathered.tip, ahead, top)
  proof {
    spine_stays(was, @model, top, top, ahead, step)
    spine_grows(was, @model, gathered.root, gathered.tip, ahead, behind, top, step)
  }

  Gathered { ..gathered, tip: top }
}

// Puts the nodes that were passed on one side under the new root.
inline fn HoleList.attach(
  edit self,
  edit pool: Pool,
  top: HoleId,
  side: Side,
  passed: Gathered?,
  span: ProofOnly<Span>,
  rest: ProofOnly<Span>,
) {
  spec was = old @model
  spec outer = span.beside(rest, side)
  spec inner = rest.beside(was.span(top), side)

  proved require @is_stored(pool.holding(@owner))
    and span.has(rest)
    and was.is_side(passed, 1 - side, outer)
  proved require was.nodes.get(top) is some(node)
    and rest.holds(node)
    and was.is_tree(node.children[side], inner)
  claim @keeps_blocks(pool, old self, old pool)
  claim @model.is_rearranged(was, span.beside(rest.beside(was.span(top), 1 - side), side))
  claim @model.nodes.get(top) is some(node)
    and node.children[1 - side] == was.nodes[top].children[1 - side]
    and @model.is_tree(node.children[side], span.beside(was.span(top), side))

  gathered = passed else return
  child = @node(pool, top).children[side]
  proof was.holds_tip(gathered.root, gathered.tip, 1 - side, outer)
  @link(edit pool, gathered.tip, 1 - side, child)
  spec joined = @model
  proof {
    tree_stays(was, joined, child, inner)
    spine_ends(was, joined, gathered.root, gathered.tip, 1 - side, outer, child, inner)
  }

  @link(edit pool, top, side, gathered.root)
  proof tree_stays(joined, @model, gathered.root, span.beside(was.span(top), side))
}
