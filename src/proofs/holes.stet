// What makes a tree of holes right, and why each step of a splay keeps it so. A subtree is known by
// the span of offsets that it covers, so a change to a node outside that span can't affect it.
part of holes

spec data Span { start: Int, end: Int }

spec fn everything() -> Span { Span { start: 0, end: max_datagram_size } }

spec fn span_of(node: HoleNode) -> Span { Span { start: node.start, end: node.end } }

spec fn Span.has(self, inner: Span) -> Bool { @start <= inner.start <= inner.end <= @end }

spec fn Span.holds(self, node: HoleNode) -> Bool { @start <= node.start < node.end <= @end }

// The part that's on one side of an inner span.
spec fn Span.beside(self, inner: Span, side: Int) -> Span {
  if side == before {
    Span { start: @start, end: inner.start }
  } else {
    Span { start: inner.end, end: @end }
  }
}

spec fn Span.meets(self, next: Span, side: Int) -> Bool {
  next.start <= next.end and if side == before { next.end == @start } else { next.start == @end }
}

spec fn Span.joined(self, next: Span) -> Span {
  Span { start: min(@start, next.start), end: max(@end, next.end) }
}

spec fn offsets_below(end: Offset) -> SpecSet<Int> {
  opaque

  decreases end
  claim every offset: Int { result.has(offset) == (0 <= offset < end) }

  if end == 0 { SpecSet() } else { offsets_below(end - 1).with_key(end - 1) }
}

// The nodes that are in use, and the offsets that they should cover.
spec data Model { nodes: SpecMap<HoleId, HoleNode>, missing: SpecSet<Int> }

spec fn Model.with_node(self, id: HoleId, node: HoleNode) -> Model {
  Model { ..self, nodes: @nodes.with_entry(id, node) }
}

spec fn Model.span(self, id: HoleId) -> Span { span_of(@nodes.get(id) else HoleNode {}) }

spec fn Model.has_none(self, span: Span) -> Bool {
  every offset in span.start..span.end { not @missing.has(offset) }
}

spec fn Model.is_hole(self, node: HoleNode) -> Bool {
  not @missing.has(node.end)
    and every offset in Int(node.start)..Int(node.end) { @missing.has(offset) }
}

// The tree's holes are in order, and are exactly the missing offsets in the span.
spec fn Model.is_tree(self, tree: HoleId?, span: Span) -> Bool {
  opaque

  decreases span.end - span.start

  id = tree else return @has_none(span)
  @nodes.get(id) is some(node)
    and span.holds(node)
    and @is_hole(node)
    and @is_tree(node.children[before], Span { start: span.start, end: node.start })
    and @is_tree(node.children[after], Span { start: node.end, end: span.end })
}

spec fn Model.has_children(self, node: HoleNode, span: Span) -> Bool {
  @is_tree(node.children[before], span.beside(span_of(node), before))
    and @is_tree(node.children[after], span.beside(span_of(node), after))
}

// It's a tree but for the tip's link ahead, which isn't set yet. The tip is at the span's edge.
spec fn Model.is_spine(self, top: HoleId, tip: HoleId, ahead: Side, span: Span) -> Bool {
  opaque

  decreases span.end - span.start

  node = @nodes.get(top) else return false
  rest = span.beside(span_of(node), ahead)
  span.holds(node)
    and @is_hole(node)
    and @is_tree(node.children[1 - ahead], span.beside(span_of(node), 1 - ahead))
    and if top == tip {
      rest.start == rest.end
    } else {
      node.children[ahead] is some(next) and @is_spine(next, tip, ahead, rest)
    }
}

spec fn Model.is_side(self, passed: Gathered?, ahead: Side, span: Span) -> Bool {
  if passed is some(gathered) {
    @is_spine(gathered.root, gathered.tip, ahead, span)
  } else {
    span.start == span.end
  }
}

// Partway through a splay, a span is divided among what was passed on each side and what's left.
spec fn Model.is_divided(
  self,
  span: Span,
  lower: Gathered?,
  top: HoleId,
  upper: Gathered?,
  rest: Span,
) -> Bool {
  span.has(rest)
    and @is_side(lower, after, span.beside(rest, before))
    and @is_tree(top, rest)
    and @is_side(upper, before, span.beside(rest, after))
}

// Nothing in the span is missing between this hole and the offset.
spec fn Model.is_nearest(self, id: HoleId, offset: Int, span: Span) -> Bool {
  @has_none(Span { start: max(span.start, offset), end: @span(id).start })
    and @has_none(Span { start: @span(id).end, end: min(span.end, offset + 1) })
}

// Only links have changed, and only those of the nodes in the span.
spec fn Model.is_rearranged(self, was: Model, span: Span) -> Bool {
  identical(@missing, was.missing) and every id: HoleId {
    if was.nodes.get(id) is some(node) {
      @nodes.get(id) is some(now)
        and now.start == node.start
        and now.end == node.end
        and (span.holds(node) or now == node)
    }
  }
}

spec fn Model.is_relinked(self, was: Model, id: HoleId, side: Side, child: HoleId?) -> Bool {
  was.nodes.get(id) is some(node)
    and @nodes.get(id) is some(now)
    and identical(self, was.with_node(id, now))
    and now.start == node.start
    and now.end == node.end
    and now.children[side] == child
    and now.children[1 - side] == node.children[1 - side]
}

// Nothing in the span has changed, and nothing has gone missing at its end.
spec fn Model.agrees(self, was: Model, span: Span) -> Bool {
  (every id: HoleId {
    if was.nodes.get(id) is some(node) and span.holds(node) { @nodes.get(id) == node }
  })
    and (every offset in span.start..span.end { @missing.has(offset) == was.missing.has(offset) })
    and (was.missing.has(span.end) or not @missing.has(span.end))
}

// Where the subtree under this many ancestors ends.
spec fn Model.limit(self, ancestors: [HoleId], count: Int) -> Int {
  if ancestors.get(count - 1) is some(id) { @span(id).start } else { max_datagram_size }
}

// From `done` on, a walk has yet to visit the tree `next`, and each ancestor and all that's after
// it.
spec fn Model.is_walk(self, ancestors: [HoleId], next: HoleId?, done: Int) -> Bool {
  0 <= done <= @limit(ancestors, ancestors.size) <= max_datagram_size - ancestors.size
    and @is_tree(next, Span { start: done, end: @limit(ancestors, ancestors.size) })
    and every i in 0..ancestors.size {
      @nodes.get(ancestors[i]) is some(node)
        and node.start < node.end <= @limit(ancestors, i) <= max_datagram_size - i
        and @is_hole(node)
        and @is_tree(node.children[after], Span { start: node.end, end: @limit(ancestors, i) })
    }
}

spec fn HoleList.is_stored(self, holding: Holding) -> Bool {
  are_slots_stored(holding, @model.nodes, @spare, @spares, @newest_block, @blocks, @untouched_slots)
}

spec fn HoleList.is_touched(self, id: HoleId) -> Bool {
  is_touched(id, @newest_block, @untouched_slots)
}

spec fn is_touched(id: HoleId, newest: BlockId?, untouched: Int) -> Bool {
  newest != block_of(id) or u32(id) % holes_per_block >= untouched
}

// The pool has the nodes, the spare slots and the chain of blocks, and no slot has two uses.
spec fn are_slots_stored(
  holding: Holding,
  nodes: SpecMap<HoleId, HoleNode>,
  spare: HoleId?,
  spares: [HoleId],
  newest: BlockId?,
  blocks: [BlockId],
  untouched: Int,
) -> Bool {
  opaque
  (every id: HoleId {
    if nodes.get(id) is some(node) {
      hole_in(holding, id) == node and is_touched(id, newest, untouched)
    }
  })
    and spare == spares.last()
    and (every i in 0..spares.size {
      hole_in(holding, spares[i]) is some(node)
        and node.children[after] == spares.get(i - 1)
        and not nodes.has(spares[i])
        and is_touched(spares[i], newest, untouched)
    })
    and (every j in 0..spares.size {
      every i in 0..j { spares[i] != spares[j] }
    })
    and newest == blocks.last()
    and untouched <= holes_per_block
    and (if newest is some(block) { u32(block) < max_pool_blocks } else { untouched == 0 })
    and (every i in 0..blocks.size { older_in(holding, blocks[i]) == some(blocks.get(i - 1)) })
    and (every j in 0..blocks.size {
      every i in 0..j { blocks[i] != blocks[j] }
    })
}

// It has only written to its own slots.
spec fn HoleList.keeps_blocks(self, pool: Pool, was: HoleList, earlier: Pool) -> Bool {
  @owner == was.owner
    and @is_stored(pool.holding(@owner))
    and pool.changed_only(earlier, @owner)
    and pool.used == earlier.used
    and @blocks.size == was.blocks.size
    and @untouched_slots == was.untouched_slots
}

proof fn Model.opens(self, id: HoleId, span: Span) {
  require @is_tree(id, span)
  claim @nodes.get(id) is some(node)
    and span.holds(node)
    and @is_hole(node)
    and @has_children(node, span)
  claim every side in 0..2 {
    if @nodes[id].children[side] is none { @has_none(span.beside(@span(id), side)) }
  }
}

proof fn Model.closes(self, id: HoleId, span: Span) {
  require @nodes.get(id) is some(node) and span.holds(node) and @is_hole(node)
  require every side in 0..2 {
    child = @nodes[id].children[side]
    if child is none {
      @is_tree(child, span.beside(@span(id), side)) or @has_none(span.beside(@span(id), side))
    } else {
      @is_tree(child, span.beside(@span(id), side))
    }
  }

  claim @is_tree(id, span)
}

proof fn Model.widens(self, tree: HoleId?, span: Span, wider: Span) {
  require @is_tree(tree, span) and wider.has(span)
  require @has_none(wider.beside(span, before)) and @has_none(wider.beside(span, after))
  decreases span.end - span.start
  claim @is_tree(tree, wider)

  if tree is some(id) {
    @widens(
      @nodes[id].children[before],
      span.beside(@span(id), before),
      wider.beside(@span(id), before),
    )
    @widens(
      @nodes[id].children[after],
      span.beside(@span(id), after),
      wider.beside(@span(id), after),
    )
  }
}

proof fn tree_stays(was: Model, now: Model, tree: HoleId?, span: Span) {
  require was.is_tree(tree, span) and now.agrees(was, span)
  decreases span.end - span.start
  claim now.is_tree(tree, span)

  if tree is some(id) {
    tree_stays(was, now, was.nodes[id].children[before], span.beside(was.span(id), before))
    tree_stays(was, now, was.nodes[id].children[after], span.beside(was.span(id), after))
  }
}

proof fn children_stay(was: Model, now: Model, id: HoleId, span: Span) {
  require was.is_tree(id, span)
  require now.agrees(was, span.beside(was.span(id), before))
  require now.agrees(was, span.beside(was.span(id), after))
  claim was.nodes.get(id) is some(node) and now.has_children(node, span)

  tree_stays(was, now, was.nodes[id].children[before], span.beside(was.span(id), before))

  // The other side is the same.
  tree_stays(was, now, was.nodes[id].children[after], span.beside(was.span(id), after))
}

proof fn Model.holds_tip(self, top: HoleId, tip: HoleId, ahead: Side, span: Span) {
  require @is_spine(top, tip, ahead, span)
  decreases span.end - span.start
  claim @nodes.get(tip) is some(node) and span.holds(node)

  if top != tip and @nodes[top].children[ahead] is some(next) {
    @holds_tip(next, tip, ahead, span.beside(@span(top), ahead))
  }
}

proof fn spine_stays(was: Model, now: Model, top: HoleId, tip: HoleId, ahead: Side, span: Span) {
  require was.is_spine(top, tip, ahead, span) and now.agrees(was, span)
  decreases span.end - span.start
  claim now.is_spine(top, tip, ahead, span)

  tree_stays(was, now, was.nodes[top].children[1 - ahead], span.beside(was.span(top), 1 - ahead))
  if top != tip and was.nodes[top].children[ahead] is some(next) {
    spine_stays(was, now, next, tip, ahead, span.beside(was.span(top), ahead))
  }
}

proof fn side_stays(was: Model, now: Model, passed: Gathered?, ahead: Side, span: Span) {
  require was.is_side(passed, ahead, span) and now.agrees(was, span)
  claim now.is_side(passed, ahead, span)

  if passed is some(gathered) {
    spine_stays(was, now, gathered.root, gathered.tip, ahead, span)
  }
}

proof fn sides_stay(
  was: Model,
  now: Model,
  span: Span,
  lower: Gathered?,
  top: HoleId,
  upper: Gathered?,
  rest: Span,
) {
  require was.is_divided(span, lower, top, upper, rest) and now.is_rearranged(was, rest)
  claim now.is_side(lower, after, span.beside(rest, before))
  claim now.is_side(upper, before, span.beside(rest, after))

  side_stays(was, now, lower, after, span.beside(rest, before))

  // The other side is the same.
  side_stays(was, now, upper, before, span.beside(rest, after))
}

// Linking the tip to the next node makes a longer spine.
proof fn spine_grows(
  was: Model,
  now: Model,
  top: HoleId,
  tip: HoleId,
  ahead: Side,
  span: Span,
  added: HoleId,
  more: Span,
) {
  require was.is_spine(top, tip, ahead, span) and now.is_relinked(was, tip, ahead, added)
  require span.meets(more, ahead) and now.is_spine(added, added, ahead, more)
  decreases span.end - span.start
  claim now.is_spine(top, added, ahead, span.joined(more))

  now.holds_tip(added, added, ahead, more)
  if top != tip and was.nodes[top].children[ahead] is some(next) {
    spine_grows(was, now, next, tip, ahead, span.beside(was.span(top), ahead), added, more)
  }

  tree_stays(was, now, was.nodes[top].children[1 - ahead], span.beside(was.span(top), 1 - ahead))
}

// Linking the tip to a tree makes a tree.
proof fn spine_ends(
  was: Model,
  now: Model,
  top: HoleId,
  tip: HoleId,
  ahead: Side,
  span: Span,
  added: HoleId?,
  more: Span,
) {
  require was.is_spine(top, tip, ahead, span) and now.is_relinked(was, tip, ahead, added)
  require span.meets(more, ahead) and now.is_tree(added, more)
  decreases span.end - span.start
  claim now.is_tree(top, span.joined(more))

  if top != tip and was.nodes[top].children[ahead] is some(next) {
    was.holds_tip(next, tip, ahead, span.beside(was.span(top), ahead))
    spine_ends(was, now, next, tip, ahead, span.beside(was.span(top), ahead), added, more)
  }

  tree_stays(was, now, was.nodes[top].children[1 - ahead], span.beside(was.span(top), 1 - ahead))
}
