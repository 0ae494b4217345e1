// What the claims on a Pool mean.
part of pool

spec fn counts_used(blocks: [Block], used: Int) -> Bool {
  opaque
  used == blocks.count(block => block is not :free(_))
}

// The top of the stack is the first free block, and each one names the one below it.
spec fn is_free_list(blocks: [Block], first: BlockId?, stack: [BlockId]) -> Bool {
  opaque
  first == stack.last()
    and (every i in 0..stack.size {
      blocks.get(u32(stack[i])) is some(:free(next)) and next == stack.get(i - 1)
    })
    and (every j in 0..stack.size {
      every i in 0..j { stack[i] != stack[j] }
    })
}

spec fn is_storage(block: Block) -> Bool { block is :page(_) | :index(_) | :holes(_) }

spec fn holding_in(holdings: SpecMap<Owner, Holding>, owner: Owner) -> Holding {
  holdings.get(owner) else SpecMap()
}

spec fn links_in(all_links: SpecMap<Kind, LinkMap>, kind: Kind) -> LinkMap {
  all_links.get(kind) else SpecMap()
}

spec fn with_block(
  holdings: SpecMap<Owner, Holding>,
  owner: Owner,
  id: BlockId,
  block: Block,
) -> SpecMap<Owner, Holding> {
  holdings.with_entry(owner, holding_in(holdings, owner).with_entry(id, block))
}

spec fn shows_holdings(
  blocks: [Block],
  owners: SpecMap<BlockId, Owner>,
  holdings: SpecMap<Owner, Holding>,
) -> Bool {
  opaque
  every owner: Owner {
    every id: BlockId {
      if holding_in(holdings, owner).get(id) is some(block) {
        owners.get(id) == owner
          and is_storage(block)
          and u32(id) < blocks.size
          and identical(blocks[u32(id)], block)
      }
    }
  }
}

spec fn shows_records(
  blocks: [Block],
  partials: SpecMap<BlockId, Partial>,
  accounts: SpecMap<BlockId, Account>,
) -> Bool {
  opaque
  (every id: BlockId {
    if partials.get(id) is some(partial) {
      blocks.get(u32(id)) is some(:partial(block)) and identical(block.partial, partial)
    }
  })
    and (every id: BlockId {
      if accounts.get(id) is some(account) {
        blocks.get(u32(id)) is some(:account(block)) and identical(block.account, account)
      }
    })
}

spec fn shows_links(blocks: [Block], all_links: SpecMap<Kind, LinkMap>) -> Bool {
  opaque
  every kind: Kind {
    every id: BlockId {
      if links_in(all_links, kind).get(id) is some(links) {
        u32(id) < blocks.size and link_in(blocks[u32(id)], kind) == links
      }
    }
  }
}

spec fn link_in(block: Block, kind: Kind) -> Links? {
  match (kind, block) {
    (:all_partials, :partial(record)) => record.in_pool
    (:partials_by_progress, :partial(record)) => record.in_progress_order
    (:own_partials, :partial(record)) => record.in_account
    (:accounts_over_share, :account(record)) => record.in_over_share
    else => none
  }
}
