// What it takes for the ledger to agree with the pool's records.
part of ledger

type Partials = SpecMap<BlockId, Partial>
type Accounts = SpecMap<BlockId, Account>

// `idle` is an account that may have no datagram, since it's being opened or closed.
spec fn Ledger.is_valid_but_for(self, pool: Pool, idle: BlockId?) -> Bool {
  @is_indexed(pool) and @is_queued(pool, idle) and @knows_who_is_over(pool) and @is_balanced(pool)
}

spec fn Ledger.is_indexed(self, pool: Pool) -> Bool {
  @directory.size() == pool.size()
    and are_indexed(@directory, @records, @senders, pool.partials, pool.accounts)
}

spec fn Ledger.is_queued(self, pool: Pool, idle: BlockId?) -> Bool {
  are_in_age_order(@partials, @period, pool.partials, pool.links_of(:all_partials))
    and are_ranked(
      @by_progress,
      @stalled_first,
      pool.partials,
      pool.links_of(:partials_by_progress),
    )
    and are_in_accounts(pool.accounts, pool.partials, pool.links_of(:own_partials), idle)
}

spec fn Ledger.knows_who_is_over(self, pool: Pool) -> Bool {
  are_over(@over_share, @share, pool.accounts, pool.links_of(:accounts_over_share))
}

spec fn Ledger.is_balanced(self, pool: Pool) -> Bool {
  @blocks <= max_charge and add_up(@blocks, pool.partials, pool.accounts)
}

// Each datagram and each sender has one record, and the hash table has just those.
spec fn are_indexed(
  directory: Directory,
  records: SpecMap<DatagramId, BlockId>,
  senders: SpecMap<u32, BlockId>,
  partials: Partials,
  accounts: Accounts,
) -> Bool {
  opaque
  (every record: BlockId {
    if partials.get(record) is some(partial) {
      records.get(partial.id) == record
        and senders.get(partial.id.sender) == partial.account
        and partial.hash == hash_id(directory.secret, partial.id)
        and directory.listed_under(record) == partial.hash
        and not accounts.has(record)
    }
  })
    and (every record: BlockId {
      if accounts.get(record) is some(account) {
        senders.get(account.sender) == record
          and account.hash == hash_sender(directory.secret, account.sender)
          and directory.listed_under(record) == account.hash
      }
    })
    and (every id: DatagramId {
      if records.get(id) is some(record) { partials.get(record)?.id == id }
    })
    and (every sender: u32 {
      if senders.get(sender) is some(record) { accounts.get(record)?.sender == sender }
    })
    and every block: BlockId {
      directory.listed_under(block) is none or partials.has(block) or accounts.has(block)
    }
}

// The queue has every datagram, and those of this period come last.
spec fn are_in_age_order(
  queue: Queue<Kind>,
  period: Period,
  partials: Partials,
  links: LinkMap,
) -> Bool {
  opaque
  queue.kind is :all_partials
    and queue.is_linked(links)
    and (every record: BlockId {
      queue.has(record) == partials.has(record) and links.has(record) == partials.has(record)
    })
    and every record: BlockId {
      every later: BlockId {
        if partials.get(record)?.opened_in == period
            and partials.get(later) is some(partial)
            and queue.turn(record) <= queue.turn(later) {
          partial.opened_in == period
        }
      }
    }
}

// The queue by progress has every datagram if it's in use, and otherwise none.
spec fn are_ranked(
  queue: Queue<Kind>,
  is_in_use: Bool,
  partials: Partials,
  links: LinkMap,
) -> Bool {
  opaque
  queue.kind is :partials_by_progress and queue.is_linked(links) and every record: BlockId {
    queue.has(record) == (is_in_use and partials.has(record))
      and links.has(record) == queue.has(record)
  }
}

// Each account's queue has just its sender's datagrams, and isn't empty.
spec fn are_in_accounts(
  accounts: Accounts,
  partials: Partials,
  links: LinkMap,
  idle: BlockId?,
) -> Bool {
  opaque
  (every record: BlockId { links.has(record) == partials.has(record) }) and every key: BlockId {
    if accounts.get(key) is some(account) {
      account.partials.kind is :own_partials
        and account.partials.is_linked(links)
        and (account.partials.first is not none or idle == key)
        and every record: BlockId {
          account.partials.has(record) == (partials.get(record)?.account == key)
        }
    }
  }
}

spec fn are_over(queue: Queue<Kind>, share: Int, accounts: Accounts, links: LinkMap) -> Bool {
  opaque
  queue.kind is :accounts_over_share and queue.is_linked(links) and every key: BlockId {
    queue.has(key) == (accounts.get(key) is some(account) and account.blocks > share)
      and links.has(key) == queue.has(key)
  }
}

// Each total is the sum of its parts, with a block for each account.
spec fn add_up(total: Int, partials: Partials, accounts: Accounts) -> Bool {
  opaque
  total == charged(partials, none) + accounts.size()
    and (every record: BlockId {
      if partials.get(record) is some(partial) { partial.blocks >= 1 }
    })
    and every key: BlockId {
      if accounts.get(key) is some(account) {
        account.blocks == 1 + charged(partials, account.sender)
      }
    }
}

// With no sender, these count every sender's datagrams.
spec fn charge(partial: Partial?, sender: u32?) -> Int {
  if partial is some(own) and (sender is none or sender == own.id.sender) { own.blocks } else { 0 }
}

spec fn charged(partials: Partials, sender: u32?) -> Int {
  opaque

  claim result >= 0

  partials.entry_list().sum(entry => charge(entry.value, sender))
}

spec fn Ledger.has_same_settings(self, pool: Pool, was: Ledger, before: Pool) -> Bool {
  @share == was.share
    and @period == was.period
    and pool.size() == before.size()
    and @directory.secret == was.directory.secret
}

spec fn Ledger.keeps_datagrams(self, pool: Pool, was: Ledger, before: Pool) -> Bool {
  @has_same_settings(pool, was, before)
    and identical(@records, was.records)
    and identical(pool.partials, before.partials)
    and identical(pool.holdings, before.holdings)
}

spec fn Ledger.charged_only(
  self,
  pool: Pool,
  was: Ledger,
  before: Pool,
  payer: u32,
  blocks: Int,
) -> Bool {
  @blocks == was.blocks + blocks and every sender: u32 {
    @blocks_of(pool, sender)
      == was.blocks_of(before, sender) + if sender == payer { blocks } else { 0 }
  }
}

// Adding or changing a record, and charging its account the difference, keeps the totals right.
proof fn still_add_up(
  total: Int,
  partials: Partials,
  accounts: Accounts,
  record: BlockId,
  partial: Partial,
  charged_accounts: Accounts,
) {
  spec more = partial.blocks - charge(partials.get(record), none)

  require add_up(total, partials, accounts) and partial.blocks >= 1
  require if partials.get(record) is some(was) { was.id == partial.id }
  require charged_accounts.size() == accounts.size()
  require every key: BlockId {
    if charged_accounts.get(key) is some(account) {
      accounts.get(key) is some(was)
        and account.sender == was.sender
        and account.blocks == was.blocks + if was.sender == partial.id.sender { more } else { 0 }
    }
  }

  claim add_up(total + more, partials.with_entry(record, partial), charged_accounts)

  prove every sender: u32? {
    charged(partials.with_entry(record, partial), sender)
      == charged(partials, sender) - charge(partials.get(record), sender) + charge(partial, sender)
  }
}

proof fn charged_after_removal(partials: Partials, record: BlockId) {
  claim every sender: u32? {
    charged(partials.without(record), sender)
      == charged(partials, sender) - charge(partials.get(record), sender)
  }

  claim every sender: u32? { charged(partials, sender) <= charged(partials, none) }
}

proof fn nothing_charged(partials: Partials, sender: u32?) {
  require every record: BlockId { charge(partials.get(record), sender) == 0 }
  claim charged(partials, sender) == 0
}

proof fn others_stay_linked(
  accounts: Accounts,
  partials: Partials,
  changed: BlockId,
  before: LinkMap,
  now: LinkMap,
) {
  require are_in_accounts(accounts, partials, before, changed)
    or are_in_accounts(accounts, partials, before, none)
  require every record: BlockId {
    if partials.get(record) is some(partial) and partial.account != changed {
      now.get(record) == before.get(record)
    }
  }

  claim every key: BlockId {
    if accounts.get(key) is some(account) and key != changed { account.partials.is_linked(now) }
  } by {
    // No other account's queue has a record whose links changed.
    if accounts.get(key) is some(own) and key != changed { own.partials.stays_linked(before, now) }
  }
}

// A change to a record's assembly or its charge leaves it where it was.
proof fn Ledger.stays_queued(self, before: Pool, pool: Pool) {
  require @is_indexed(before) and @is_queued(before, none) and pool.size() == before.size()
  require identical(pool.accounts, before.accounts) and identical(pool.all_links, before.all_links)
  require every record: BlockId {
    if before.partials.get(record) is some(was) {
      pool.partials.get(record) is some(now)
        and now.id == was.id
        and now.hash == was.hash
        and now.account == was.account
        and now.opened_in == was.opened_in
    } else {
      not pool.partials.has(record)
    }
  }

  claim @is_indexed(pool) and @is_queued(pool, none)
}

// A datagram's charge is part of its sender's, which is part of the total.
pub proof fn Ledger.covers(self, pool: Pool, record: BlockId) {
  require @is_valid(pool) and pool.partials.has(record)
  claim pool.partials.get(record) is some(partial)
    and @records.get(partial.id) == record
    and 1 <= partial.blocks < @blocks_of(pool, partial.id.sender) <= @blocks

  charged_after_removal(pool.partials, record)
}

// A sender is charged for more than its account exactly when it has a datagram.
proof fn Ledger.has_balance(self, pool: Pool, sender: u32) {
  require @is_valid(pool) or @is_valid_but_for(pool, @senders.get(sender))
  claim if @senders.get(sender) is some(key) {
    pool.accounts.get(key) is some(account)
      and 1 <= account.blocks <= @blocks
      and (account.blocks == 1) == (account.partials.first is none)
  }

  if @senders.get(sender) is some(key) {
    own = pool.accounts[key].partials
    prove pool.accounts[key].sender == sender
    prove pool.accounts[key].blocks == 1 + charged(pool.partials, sender)
      and @blocks > charged(pool.partials, none)
    own.first_is_earliest(pool.links_of(:own_partials))
    if own.first is some(first) {
      charged_after_removal(pool.partials, first)
    } else {
      nothing_charged(pool.partials, sender)
    }
  }
}

// Each account has a datagram.
proof fn Ledger.has_no_idle_account(self, pool: Pool) {
  require @is_valid(pool)
  claim every key: BlockId {
    if pool.accounts.get(key) is some(account) {
      account.partials.first is some(first) and pool.partials.get(first)?.account == key
    }
  }
}

// Nothing is charged but for datagrams that have a record.
pub proof fn Ledger.charges_only_for_records(self, pool: Pool) {
  require @is_valid(pool)
  claim if every id: DatagramId { not @records.has(id) } { @blocks == 0 }
  claim every sender: u32 {
    if every id: DatagramId { id.sender != sender or not @records.has(id) } {
      @blocks_of(pool, sender) == 0
    }
  }

  @has_no_idle_account(pool)
  if every id: DatagramId { not @records.has(id) } { nothing_charged(pool.partials, none) }
}
