// The shape of a tree of pages, and why a write takes just the blocks that were forecast.
part of pages

// A level, and a number in that level.
type Node = (Int, Int)
type Tree = SpecMap<Node, BlockId>

spec fn ancestor(number: Int, levels: Int) -> Int {
  decreases levels
  claim if number >= 0 { 0 <= result <= number }

  if levels <= 0 { number } else { ancestor(number, levels - 1) / index_size }
}

spec fn lowest_height(page: Int) -> Int {
  if page < 1 {
    0
  } else if page < 1 << 5 {
    1
  } else if page < 1 << 10 {
    2
  } else if page < 1 << 15 {
    3
  } else if page < 1 << 20 {
    4
  } else {
    5
  }
}

spec fn is_under(node: Node, level: Int, number: Int) -> Bool {
  node.0 <= level and ancestor(node.1, level - node.0) == number
}

// It's under one of the first entries of an index.
spec fn is_under_entries(node: Node, level: Int, number: Int, entries: Int) -> Bool {
  node.0 < level and 0 <= ancestor(node.1, level - 1 - node.0) - number * index_size < entries
}

// Each block but the root has a parent, and no block is at two nodes.
spec fn is_shaped(tree: Tree, root: BlockId?, height: Int) -> Bool {
  opaque
  root == tree.get((height, 0))
    and (root is not none or (tree.size() == 0 and height == 0))
    and (every node: Node {
      if tree.has(node) {
        0 <= node.0 <= height
          and 0 <= node.1 < 1 << 23
          and if node.0 == height {
            node.1 == 0
          } else {
            tree.has((node.0 + 1, node.1 / index_size))
          }
      }
    })
    and every node: Node {
      every other: Node {
        if tree.has(node) and node != other { tree.get(node) != tree.get(other) }
      }
    }
}

// The pool has these blocks of the tree, and their entries lead to their children.
spec fn is_stored(holding: Holding, tree: Tree, blocks: Tree) -> Bool {
  opaque
  every node: Node {
    if blocks.get(node) is some(block) {
      tree.get(node) == block
        and if node.0 == 0 {
          holding.get(block) is some(:page(_))
        } else {
          holding.get(block) is some(:index(index)) and every entry in 0..index_size {
            index[entry] == tree.get((node.0 - 1, node.1 * index_size + entry))
          }
        }
    }
  }
}

spec fn page_in(holding: Holding, tree: Tree, number: Int) -> [u8; block_size]? {
  if tree.get((0, number)) is some(block) and holding.get(block) is some(:page(page)) {
    page
  } else {
    none
  }
}

// A write to the pages first..=last. The tree has to reach the level `top`, and the levels above
// `kept` need their first block, to hold the tree that was there.
spec data Goal { first: Int, last: Int, top: Int, kept: Int }

spec fn Pages.kept_height(self) -> Int {
  if @root is none { max_height } else { @height }
}

spec fn Pages.goal(self, start: Int, end: Int) -> Goal {
  last = (end - 1) / block_size
  Goal {
    first: start / block_size,
    last,
    top: max(Int(@height), lowest_height(last)),
    kept: @kept_height(),
  }
}

spec fn Goal.is_valid(self) -> Bool {
  0 <= @first <= @last < 1 << 23 and lowest_height(@last) <= @top <= max_height and @kept >= 0
}

spec fn Goal.wants(self, node: Node) -> Bool {
  (level, number) = node
  0 <= level <= @top
    and (ancestor(@first, level) <= number <= ancestor(@last, level)
      or (level > @kept and number == 0))
}

spec fn absent(tree: Tree, level: Int, from: Int, to: Int) -> Int {
  decreases to - from
  claim 0 <= result <= max(to - from, 0)

  if to <= from { return 0 }
  absent(tree, level, from, to - 1) + if tree.has((level, to - 1)) { 0 } else { 1 }
}

spec fn lacking_below(tree: Tree, goal: Goal, levels: Int) -> Int {
  decreases levels
  claim result >= 0

  if levels <= 0 { return 0 }
  level = levels - 1
  first = ancestor(goal.first, level)
  lacking_below(tree, goal, level)
    + absent(tree, level, first, ancestor(goal.last, level) + 1)
    + if level > goal.kept and first > 0 and not tree.has((level, 0)) { 1 } else { 0 }
}

// How many of the nodes that a write wants have no block yet.
spec fn lacking(tree: Tree, goal: Goal) -> Int {
  opaque

  claim result >= 0

  lacking_below(tree, goal, goal.top + 1)
}

spec fn Pages.can_reach(self, pool: Pool, goal: Goal) -> Bool {
  @is_valid(pool.holding(@owner))
    and goal.is_valid()
    and pool.used + lacking(@tree, goal) <= pool.size()
}

spec fn Pages.has_spine(self, goal: Goal) -> Bool {
  every level in goal.kept + 1..@height + 1 { @tree.has((level, 0)) }
}

// It has only gained blocks, each of which was one more of the pool.
spec fn Pages.extends(self, pool: Pool, was: Pages, before: Pool) -> Bool {
  @owner == was.owner
    and pool.changed_only(before, @owner)
    and @is_valid(pool.holding(@owner))
    and pool.used - @tree.size() == before.used - was.tree.size()
    and every node: Node {
      if was.tree.has(node) { @tree.has(node) }
    }
}

spec fn Pages.keeps_bytes(self, holding: Holding, was: Pages, before: Holding) -> Bool {
  every offset: Int {
    if was.byte_at(before, offset) is some(byte) { @byte_at(holding, offset) == byte }
  }
}

spec fn Pages.added(self, pool: Pool, was: Pages, before: Pool, node: Node) -> Bool {
  @extends(pool, was, before)
    and @keeps_bytes(pool.holding(@owner), was, before.holding(@owner))
    and pool.used == before.used + 1
    and @tree.get(node) is some(block)
    and identical(@tree, was.tree.with_entry(node, block))
}

// Each block that it has gained was one that the goal lacked.
spec fn Pages.spent(self, pool: Pool, was: Pages, before: Pool, goal: Goal) -> Bool {
  @extends(pool, was, before)
    and pool.used + lacking(@tree, goal) == before.used + lacking(was.tree, goal)
}

// The bytes up to `end` are written, and no other byte has changed.
pub spec fn Pages.has_written(
  self,
  holding: Holding,
  was: Pages,
  before: Holding,
  start: Int,
  bytes: [u8],
  end: Int,
) -> Bool {
  every offset: Int {
    if start <= offset < end {
      bytes.get(offset - start) is some(byte) and @byte_at(holding, offset) == byte
    } else {
      was.byte_at(before, offset) is none
        or @byte_at(holding, offset) == was.byte_at(before, offset)
    }
  }
}

proof fn Pages.page_rewritten(self, before: Holding, now: Holding, number: Int) {
  require @is_valid(before)
  require @tree.get((0, number)) is some(block)
    and now.get(block) is some(page)
    and page is :page(_)
    and identical(now, before.with_entry(block, page))
  claim @is_valid(now)
  claim every offset: Int {
    if offset / block_size != number { @byte_at(now, offset) == @byte_at(before, offset) }
  }
}

proof fn ancestors_in_order(low: Int, high: Int, levels: Int) {
  require 0 <= low <= high
  claim ancestor(low, levels) <= ancestor(high, levels)
}

proof fn top_is_root(page: Int, levels: Int) {
  require 0 <= page < 1 << 23 and lowest_height(page) <= levels <= max_height
  claim ancestor(page, levels) == 0
}

proof fn has_ancestor(tree: Tree, root: BlockId?, height: Int, node: Node, level: Int) {
  require is_shaped(tree, root, height)
  decreases level - node.0
  claim if tree.has(node) and node.0 <= level <= height {
    tree.has((level, ancestor(node.1, level - node.0)))
  }

  if node.0 < level { has_ancestor(tree, root, height, node, level - 1) }
}

proof fn absent_after_adding(
  tree: Tree,
  node: Node,
  block: BlockId,
  level: Int,
  from: Int,
  to: Int,
) {
  require 0 <= node.0 <= max_height and 0 <= node.1 < 1 << 23 and not tree.has(node)
  decreases to - from
  claim absent(tree.with_entry(node, block), level, from, to)
    == absent(tree, level, from, to) - if node.0 == level and from <= node.1 < to { 1 } else { 0 }

  if from < to { absent_after_adding(tree, node, block, level, from, to - 1) }
}

proof fn lacking_after_adding(tree: Tree, goal: Goal, node: Node, block: BlockId, levels: Int) {
  require goal.is_valid() and goal.wants(node) and not tree.has(node)
  decreases levels
  claim lacking_below(tree.with_entry(node, block), goal, levels)
    == lacking_below(tree, goal, levels) - if node.0 < levels { 1 } else { 0 }

  if levels > 0 {
    level = levels - 1
    lacking_after_adding(tree, goal, node, block, level)
    absent_after_adding(
      tree,
      node,
      block,
      level,
      ancestor(goal.first, level),
      ancestor(goal.last, level) + 1,
    )
  }
}

proof fn one_fewer_lacking(tree: Tree, goal: Goal, node: Node) {
  require goal.is_valid() and goal.wants(node) and not tree.has(node)
  claim lacking(tree, goal) > 0
  claim every block: BlockId {
    lacking(tree.with_entry(node, block), goal) == lacking(tree, goal) - 1
  }

  lacking_after_adding(tree, goal, node, BlockId(0), goal.top + 1)
}

// Once the pages are there, so are the indexes above them.
proof fn level_is_whole(tree: Tree, root: BlockId?, goal: Goal, level: Int) {
  require goal.is_valid() and is_shaped(tree, root, goal.top) and 0 <= level <= goal.top
  require every number in goal.first..goal.last + 1 { tree.has((0, number)) }
  require every above in goal.kept + 1..goal.top + 1 { tree.has((above, 0)) }
  decreases level
  claim every number in ancestor(goal.first, level)..ancestor(goal.last, level) + 1 {
    tree.has((level, number))
  }

  claim lacking_below(tree, goal, level + 1) == 0

  if level > 0 {
    level_is_whole(tree, root, goal, level - 1)
    prove every number in ancestor(goal.first, level)..ancestor(goal.last, level) + 1 {
      tree.has((level, number))
    } by {
      prove tree.has((level - 1, max(number * index_size, ancestor(goal.first, level - 1))))
    }
  }
}

proof fn nothing_lacking(tree: Tree, root: BlockId?, goal: Goal) {
  require goal.is_valid() and is_shaped(tree, root, goal.top)
  require every number in goal.first..goal.last + 1 { tree.has((0, number)) }
  require every above in goal.kept + 1..goal.top + 1 { tree.has((above, 0)) }
  claim lacking(tree, goal) == 0

  level_is_whole(tree, root, goal, goal.top)
}

proof fn lacks_few(tree: Tree, goal: Goal) {
  require goal.is_valid()
  claim lacking(tree, goal) <= goal.last - goal.first + (goal.last - goal.first) / 30 + 17

  spec spread = goal.last - goal.first

  // Each level needs a 32nd as many blocks as the one below, and a few for its ends.
  prove lacking_below(tree, goal, 2) <= spread + spread / 32 + 4
  prove lacking_below(tree, goal, 3) <= spread + spread / 32 + spread / 1024 + 7
  prove lacking_below(tree, goal, 4) <= spread + spread / 32 + spread / 1024 + spread / 32768 + 10
  prove lacking_below(tree, goal, 5) <= spread + spread / 30 + 14
}
