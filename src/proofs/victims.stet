// Why there's always a datagram to abandon, besides the two that are passed over.
part of ledger

spec fn Shortage.passes_over(self, record: BlockId) -> Bool {
  record == @growing or record == @pinned
}

// What those two are charged, counted once if they're the same.
spec fn Shortage.charged_for_both(self, partials: Partials, sender: u32?) -> Int {
  charge(partials.get(@growing), sender)
    + if @pinned is some(record) and record != @growing {
      charge(partials.get(record), sender)
    } else {
      0
    }
}

proof fn Shortage.only_both_charged(self, partials: Partials, sender: u32?) {
  require every other: BlockId {
    @passes_over(other) or charge(partials.get(other), sender) == 0
  }

  claim charged(partials, sender) == @charged_for_both(partials, sender)

  rest = partials.without(@growing)
  charged_after_removal(partials, @growing)
  if @pinned is some(record) {
    charged_after_removal(rest, record)
    nothing_charged(rest.without(record), sender)
  }
}

// If more is charged than for those two and their accounts, there's another datagram.
proof fn Ledger.is_not_alone(self, pool: Pool, shortage: Shortage) {
  // With no pin, just one account is involved.
  spec one = pool.partials[shortage.growing].account
  spec two = if shortage.pinned is some(record) { pool.partials[record].account } else { one }

  require @is_valid(pool) and @is_short(pool, shortage)
  require @blocks > shortage.charged_for_both(pool.partials, none) + if one == two { 1 } else { 2 }

  claim any other: BlockId { not shortage.passes_over(other) and @partials.has(other) }

  if every other: BlockId { shortage.passes_over(other) or not pool.partials.has(other) } {
    shortage.only_both_charged(pool.partials, none)
    @has_no_idle_account(pool)
    prove pool.accounts.without(one).without(two).size() == 0
  }
}

// A sender has a datagram besides those two, or else it has one of them and is charged for no
// other.
proof fn Ledger.has_sibling(self, pool: Pool, key: BlockId, shortage: Shortage) {
  spec account = pool.accounts[key]

  require @is_valid(pool) and pool.accounts.has(key)

  claim (any other: BlockId {
    not shortage.passes_over(other) and account.partials.has(other)
  }) or 1 < account.blocks == 1 + shortage.charged_for_both(pool.partials, account.sender)

  @has_balance(pool, account.sender)
  if every other: BlockId {
    shortage.passes_over(other) or pool.partials.get(other)?.account != key
  } {
    shortage.only_both_charged(pool.partials, account.sender)
  }
}
